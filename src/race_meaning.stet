// What the claims in race.stet mean. None of this calls the code that adds up or ranks the teams.
part of race

// Each team that has anyone on it is listed once.
pub spec fn has_each_team_once(db: State, number: Int, listed: [Standing]) -> Bool {
  listed.all_distinct(it => it.id) and every walker_id: Text {
    if db.places.row((number, walker_id)) is some(id) and db.teams.row((number, id)) is not none {
      listed.any(it => it.id == id)
    }
  }
}

spec fn is_empty_team(db: State, number: Int, team_id: Text) -> Bool {
  every walker_id: Text { db.places.row((number, walker_id)) != team_id }
}

// Its racers are the walkers who are placed on this team, and its tally adds up their saved points
// and their excused days.
pub spec fn Standing.is_as_saved(self, db: State, season: Season) -> Bool {
  days = season.challenge.days_so_far(season.today)
  db.teams.row((season.number, @id)) == @team
    and are_the_members(db, season.number, @id, @racers)
    and (every racer in @racers {
      racer.points == saved_total(db, season.number, racer.id, days)
        and racer.excused_days == excused_total(db, season.number, racer.id, days)
    })
    and @tally.members == @racers.size
    and @tally.points == @racers.sum(racer => racer.points)
    and @tally.days == days.size
    and @tally.excused_days == @racers.sum(racer => racer.excused_days)
}

spec fn are_the_members(db: State, number: Int, team_id: Text, racers: [Racer]) -> Bool {
  racers.all_distinct(racer => racer.id) and every id: Text {
    racers.any(racer => racer.id == id) == (db.places.row((number, id)) == team_id)
  }
}

spec fn saved_total(db: State, number: Int, walker_id: Text, days: [Date]) -> Int {
  days.sum(date => db.points.row((number, walker_id, date)) else 0)
}

spec fn excused_total(db: State, number: Int, walker_id: Text, days: [Date]) -> Int {
  days.count(date => db.is_excused_on((number, walker_id, date)))
}

// No team is listed below one that it's ahead of.
spec fn is_ranked(listed: [Standing]) -> Bool {
  has_right_ranks(listed) and every later in 0..listed.size {
    every earlier in 0..later { not is_ahead(listed[later].tally, listed[earlier].tally) }
  }
}

// A team's rank is one more than the number of teams that are ahead of it.
spec fn has_right_ranks(listed: [Standing]) -> Bool {
  every it in listed {
    it.rank == 1 + listed.count(other => is_ahead(other.tally, it.tally))
  }
}

// Whether `team` has a higher score than `other`.
spec fn is_ahead(team: Tally, other: Tally) -> Bool {
  team.scaled_points() * other.scaled_divisor() > other.scaled_points() * team.scaled_divisor()
}

spec fn is_at_most_three_a_day(team: Tally) -> Bool {
  team.scaled_points() <= 3 * team.days * team.scaled_divisor()
}

spec fn without_rank(it: Standing) -> Standing { Standing { ..it, rank: 1 } }

proof fn ahead_ranks_higher(listed: [Standing], i: Int, j: Int) {
  require has_right_ranks(listed) and 0 <= i < listed.size and 0 <= j < listed.size
  claim if is_ahead(listed[i].tally, listed[j].tally) { listed[i].rank < listed[j].rank }
}

proof fn ahead_as_specified(team: Tally, other: Tally) {
  claim team.is_ahead_of(other) == is_ahead(team, other)
}

proof fn ranks_as_specified(listed: [Standing], team: Tally) {
  claim team.rank_among(listed.map(it => it.tally))
    == 1 + listed.count(other => is_ahead(other.tally, team))

  prove every other in listed { other.tally.is_ahead_of(team) == is_ahead(other.tally, team) } by {
    ahead_as_specified(other.tally, team)
  }
}

// An excused day has no count, so it earns nothing.
proof fn only_other_days_earn(db: State, number: Int, walker_id: Text, days: [Date]) {
  require db.is_valid()
  claim saved_total(db, number, walker_id, days) + 3 * excused_total(db, number, walker_id, days)
    <= 3 * days.size

  prove every date in days {
    day = (number, walker_id, date)
    if db.is_excused_on(day) { db.points.row(day) is none }
  }
}

proof fn at_most_three_a_day(team: Tally) {
  require team.points + 3 * team.excused_days <= 3 * team.days * team.members
  claim is_at_most_three_a_day(team)
}
