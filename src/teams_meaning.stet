// What the claims and invariants in teams.stet mean.
part of teams

spec fn changes_only_team(before: State, after: State, key: (Int, Text)) -> Bool {
  after.teams.differs_only_at(before.teams, key)
    and identical(after, State { ..before, teams: after.teams })
}

spec fn may_move(db: State, tx: Tx, walker: WalkerKey, from: Text?, to: Text?) -> Bool {
  db.is_open(walker.0, tx.now)
    and not db.has_ended(walker.0, tx.now)
    and db.places.row(walker) == from
    and if to is some(team_id) {
      db.usual_at(walker)?.review == :approved
        and db.teams.row((walker.0, team_id)) is not none
        and not account.is_disabled(tx.members, walker.1)
    }
}

// ## What `place_the_rest` has done so far

// Each of these walkers has a team, unless they're unapproved or disabled.
spec fn are_placed_if_ready(db: State, tx: Tx, number: Int, ids: [Text]) -> Bool {
  every id in ids {
    if db.usual_at((number, id))?.review == :approved and not account.is_disabled(tx.members, id) {
      db.places.row((number, id)) is not none
    }
  }
}

// Each place that has changed is that of a walker who was shown, and was waiting.
spec fn places_only_those_waiting(
  before: State,
  after: State,
  tx: Tx,
  number: Int,
  shown_ids: [Text],
) -> Bool {
  every key: WalkerKey {
    after.places.row(key) == before.places.row(key)
      or (key.0 == number
        and shown_ids.has(key.1)
        and before.places.row(key) is none
        and after.is_approved(key)
        and not account.is_disabled(tx.members, key.1))
  }
}

// After the start, each walker whose place has changed has one new line, and nobody else has any.
spec fn lists_each_placing(before: State, after: State, season: Season) -> Bool {
  every key: WalkerKey {
    is_listed = season.has_started and after.places.row(key) != before.places.row(key)
    after.lines.count_in(:under(key))
      == before.lines.count_in(:under(key)) + if is_listed { 1 } else { 0 }
  }
}

// Each new line says that the caller has today moved its walker from no team to their new one.
spec fn lists_only_placings(before: State, after: State, tx: Tx, season: Season) -> Bool {
  every key: LineKey {
    walker = (key.0, key.1)
    change = Change.team(none, after.team_name_of(walker))
    if after.lines.row(key) != before.lines.row(key) {
      season.has_started
        and before.places.row(walker) is none
        and after.places.row(walker) is not none
        and after.lines.row(key) == Line { date: season.today, author_id: tx.user_id, change }
    }
  }
}
