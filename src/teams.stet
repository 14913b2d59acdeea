// A coordinator's work on the teams: making them, and placing approved walkers on them.
part teams_meaning

import calls { Edit }
import extra/text_order
import server/backend { Now, Staff, Tx, User }
import server/http
import server/members { Members }
import ../share/change { Change }
import ../share/team { Team }
import ./access
import ./account
import ./challenges { Season }
import ./changes
import ./roles { Role }
import ./state { Line, LineKey, State, WalkerKey, database }
import ./team_names

pub data Member { key id: Text, name: Text, email: Text, team_id: Text?, is_disabled: Bool }
pub data ListedTeam { key id: Text, team: Team }

// `walkers` has everyone whose usual day is approved, unless they're disabled and have no team.
pub data Board { season: Season, teams: List<ListedTeam>, walkers: List<Member> }

// A query that takes `db` can't read the accounts.
export query board(staff: Staff, request: http.Request, now: Now) -> Board? {
  accounts = database.members()
  database.read(request, db => read_board(db, accounts, User.of_staff(staff), now))
}

fn read_board(db: State, accounts: Members, user: User, now: Moment) -> Board? {
  season = try challenges.latest(db, now)
  var walkers = approved_ids(db, user, season.number).map(id => Member {
    id,
    name: account.name_of(db, id),
    email: accounts.get(id)?.name else panic("an account that has been used is never deleted"),
    team_id: db.places.get((season.number, id)),
    is_disabled: account.is_disabled(accounts, id),
  })

  walkers.retain(walker => walker.team_id is not none or not walker.is_disabled)
  text_order.sort_by(edit walkers, walker => walker.name)
  Board { season, teams: all_in(db, season.number), walkers }
}

// A challenge's teams, in the order that they were made.
pub fn all_in(db: State, number: Int) -> List<ListedTeam> {
  claim every listed in result { db.teams.row((number, listed.id)) == listed.team }
  claim every id: Text {
    if db.teams.row((number, id)) is not none { result.any(it => it.id == id) }
  }

  claim result.all_distinct(it => it.id)

  db.teams.all().under(number).to_list().map(((key, team)) => ListedTeam { id: key.1, team })
}

pub fn of_walker(db: State, number: Int, walker_id: Text) -> ListedTeam? {
  id = try db.places.get((number, walker_id))
  ListedTeam { id, team: try db.teams.get((number, id)) }
}

fn approved_ids(db: State, user: User, number: Int) -> List<Text> {
  db.usuals.all()
    .under(number)
    .map(row => row.key().1)
    .filter(id => is_approved(db, user, number, id))
}

fn is_approved(db: State, user: User, number: Int, walker_id: Text) -> Bool {
  access.usual_of(db, user, number, walker_id)?.review == :approved
}

fn size_of(db: State, number: Int, team_id: Text) -> Int {
  db.places.count_by(it => it.team, (number, team_id))
}

// ## Making teams

// allow(mass-assignment): A coordinator chooses every field of a team.
export mutation add(_staff: Staff, edit db: State, edit tx: Tx, number: Int, team: Team) -> Text {
  claim if succeeds {
    db.teams.row((number, result)) == team and changes_only_team(old db, db, (number, result))
  }

  _ = challenges.still_open(db, number, tx.now)
  id = tx.new_id()
  team_names.check_is_free(db, number, id, team.name)
  db.teams.insert((number, id), team)
  id
}

// allow(mass-assignment): A coordinator chooses every field of a team.
export mutation change(
  _staff: Staff,
  edit db: State,
  now: Now,
  number: Int,
  id: Text,
  edited: Edit<Team>,
) -> Team {
  claim if succeeds { db.teams.row((number, id)) == result }
  claim changes_only_team(old db, db, (number, id))

  _ = challenges.still_open(db, number, now)
  changed = edited.over(existing(db, number, id))
  team_names.check_is_free(db, number, id, changed.name)
  db.teams.put((number, id), changed)
  changed
}

export mutation delete(_staff: Staff, edit db: State, now: Now, number: Int, id: Text) {
  claim if succeeds { db.teams.row((number, id)) is none }
  claim changes_only_team(old db, db, (number, id))

  _ = challenges.still_open(db, number, now)
  if size_of(db, number, id) > 0 {
    fail calls.invalid("Move its walkers to another team first.")
  }

  db.teams.remove((number, id))
}

fn existing(db: State, number: Int, id: Text) -> Team {
  db.teams.get((number, id)) else fail calls.not_found("That team has been deleted.")
}

// ## Placing walkers

// `from` is the id of the team that the coordinator saw them on, and `to` that of their new one.
// Either may be none, for no team.
export mutation place(
  staff: Staff,
  edit db: State,
  edit tx: Tx,
  number: Int,
  walker_id: Text,
  from: Text?,
  to: Text?,
) {
  spec walker = (number, walker_id)
  claim if staff.role >= Role.coordinator.rank() {
    succeeds == may_move(old db, old tx, walker, from, to)
  }

  claim if succeeds { db.places.row(walker) == to }
  claim db.places.differs_only_at(old db.places, walker)
  claim identical(db, State { ..old db, places: db.places, lines: db.lines })

  season = challenges.still_open(db, number, tx.now)
  season.check_not_ended()
  key = (number, walker_id)
  if db.places.get(key) != from { fail calls.invalid("Someone else has just moved them.") }
  if to is some(team_id) {
    if not is_approved(db, User.of_staff(staff), number, walker_id) {
      fail calls.invalid("Their usual day has to be approved before they join a team.")
    }

    if account.is_disabled(tx.members, walker_id) {
      fail calls.invalid("Their account is disabled, so they can't be put on a team.")
    }

    _ = existing(db, number, team_id)
  }

  move(edit db, season, tx.user_id, walker_id, to)
}

// `shown_ids` are the walkers whom the coordinator saw with no team. This puts each of them who is
// still approved and enabled, and still has none, on whichever is smallest by then.
export mutation place_the_rest(
  staff: Staff,
  edit db: State,
  edit tx: Tx,
  number: Int,
  shown_ids: List<Text>,
) {
  claim every key: WalkerKey {
    db.places.row(key) == (old db).places.row(key) or (key.0 == number and shown_ids.has(key.1))
  }

  claim if succeeds and staff.role >= Role.coordinator.rank() {
    are_placed_if_ready(db, tx, number, shown_ids)
  }

  claim identical(db, State { ..old db, places: db.places, lines: db.lines })

  // Nobody who already has a team is moved.
  claim every key: WalkerKey {
    if (old db).places.row(key) is some(team_id) { db.places.row(key) == team_id }
  }

  season = challenges.still_open(db, number, tx.now)
  season.check_not_ended()
  (user, choices) = (User.of_staff(staff), all_in(db, number))
  for done, walker_id in shown_ids {
    invariant if staff.role >= Role.coordinator.rank() {
      are_placed_if_ready(db, tx, number, shown_ids[..done])
    }

    invariant places_only_those_waiting(old db, db, tx, number, shown_ids)
    invariant lists_each_placing(old db, db, season) and lists_only_placings(old db, db, tx, season)

    if db.places.has((number, walker_id))
        or not is_approved(db, user, number, walker_id)
        or account.is_disabled(tx.members, walker_id) {
      continue
    }

    smallest =
      choices.min_by(it => size_of(db, number, it.id)) else fail calls.invalid("Add a team first.")
    move(edit db, season, tx.user_id, walker_id, smallest.id)
  }
}

// Puts a walker on a team, or on none, and has the race list that.
fn move(edit db: State, season: Season, coordinator_id: Text, walker_id: Text, to: Text?) {
  key = (season.number, walker_id)
  if db.places.get(key) == to { return }
  old_name = db.team_name_of(key)
  if to is some(team_id) { db.places.put(key, team_id) } else { db.places.remove(key) }
  new_name = db.team_name_of(key)
  changes.record(edit db, season, coordinator_id, walker_id, :team(old_name, new_name))
}
