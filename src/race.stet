// The team race, which everyone who is signed in may see.
part race_meaning

import time { Date }
import extra/text_order
import server/backend { Now, User }
import ../share/excuse
import ../share/ranking { Tally, TeamSize }
import ../share/scoring { Points }
import ../share/team { Team }
import ./access
import ./account
import ./challenges { Season }
import ./state { State }
import ./teams { ListedTeam }

// `latest` has their points on each of the last seven days, or on as many as there have been. It
// has none for a day that's excused.
pub data Racer { key id: Text, name: Text, points: Int, excused_days: Int, latest: List<Points?> }

pub data Standing {
  key id: Text,
  team: Team,
  rank: Int = 1,
  tally: Tally,
  is_mine: Bool,
  racers: List<Racer>,
  totals: List<Size>,          // the team's points so far, at the end of each day that has begun
  excused_totals: List<Size>,  // the same for its excused days
}

// The standings are in order of rank.
pub data Race { season: Season, standings: List<Standing> }

// Gives the challenge with this number, or else the current one, if one has been planned.
export query standings(user: User, db: State, now: Now, number: Int?) -> Race? {
  // The race reads no step count, no usual day and no request.
  claim never uses access.open

  spec wanted = number else db.challenges.size()
  claim (succeeds and result is not none) == (db.challenges.row(wanted) is not none)
  claim if succeeds and result is some(race) {
    race.season.is_as_saved(db, wanted, now)
      and has_each_team_once(db, wanted, race.standings)
      and (every it in race.standings { it.is_as_saved(db, race.season) })
      and is_ranked(race.standings)
  }

  claim if succeeds and db.is_valid() and result is some(race) {
    every it in race.standings { is_at_most_three_a_day(it.tally) }
  }

  season = if number is some(chosen) {
    challenges.numbered(db, chosen, now)
  } else {
    try challenges.latest(db, now)
  }

  Race { season, standings: ranked(unranked(db, user, season)) }
}

fn unranked(db: State, user: User, season: Season) -> List<Standing> {
  claim has_each_team_once(db, season.number, result)
  claim every it in result { it.is_as_saved(db, season) }
  claim if db.is_valid() {
    every it in result { is_at_most_three_a_day(it.tally) }
  }

  var found = List<Standing>()
  all_teams = teams.all_in(db, season.number)
  for done, listed in all_teams {
    // No team that's still to come has been listed, and each earlier one has, unless it's empty.
    invariant every it in found {
      every i in done..all_teams.size { it.id != all_teams[i].id }
    }

    invariant every i in 0..done {
      found.any(it => it.id == all_teams[i].id) or is_empty_team(db, season.number, all_teams[i].id)
    }

    if standing(db, user, season, listed) is some(it) { found.push(it) }
  }

  found
}

// Gives each team its rank, and puts them in that order.
fn ranked(take listed: List<Standing>) -> List<Standing> {
  claim is_ranked(result)
  claim is_permutation(result.map(without_rank), (old listed).map(without_rank))

  field = listed.map(it => it.tally)
  for edit it in listed { it.rank = it.tally.rank_among(field) }
  prove listed.map(it => it.tally) == field
  prove every it in listed { it.rank == it.tally.rank_among(field) }
  prove every it in listed {
    it.rank == 1 + listed.count(other => is_ahead(other.tally, it.tally))
  } by {
    ranks_as_specified(listed, it.tally)
  }

  prove has_right_ranks(listed)
  listed.sort_by(it => it.rank)
  prove has_right_ranks(listed)
  prove every i in 0..listed.size {
    every j in 0..listed.size {
      if is_ahead(listed[i].tally, listed[j].tally) { listed[i].rank < listed[j].rank }
    }
  } by {
    ahead_ranks_higher(listed, i, j)
  }

  listed
}

// Returns none for an empty team.
fn standing(db: State, user: User, season: Season, listed: ListedTeam) -> Standing? {
  proved require db.teams.row((season.number, listed.id)) == listed.team
  claim if result is some(it) { it.id == listed.id and it.is_as_saved(db, season) }
  claim if db.is_valid() and result is some(it) { is_at_most_three_a_day(it.tally) }
  claim if result is none { is_empty_team(db, season.number, listed.id) }

  member_ids = members_of(db, season.number, listed.id)
  members = try TeamSize.of(member_ids.size)
  days = season.challenge.days_so_far(season.today)
  var racers = List<Racer>(), totals = List.filled(days.size, Size(0))
  var excused_totals = List.filled(days.size, Size(0))
  for done, id in member_ids {
    invariant racers.size == done and totals.size == days.size and excused_totals.size == days.size
    invariant every i in 0..done { racers[i].id == member_ids[i] }
    invariant every racer in racers {
      racer.points == saved_total(db, season.number, racer.id, days)
        and racer.excused_days == excused_total(db, season.number, racer.id, days)
    }

    invariant (totals.last() else 0) == racers.sum(racer => racer.points)
    invariant (excused_totals.last() else 0) == racers.sum(racer => racer.excused_days)
    invariant if db.is_valid() {
      (totals.last() else 0) + 3 * (excused_totals.last() else 0) <= 3 * days.size * done
    }

    earned = points_by_day(db, season.number, id, days)
    excused = excused_by_day(db, season.number, id, days)
    proof if db.is_valid() { only_other_days_earn(db, season.number, id, days) }
    add_running_total(edit totals, earned)
    add_running_total(edit excused_totals, excused)
    racers.push(Racer {
      id,
      name: account.name_of(db, id),
      points: earned.sum(),
      excused_days: excused.sum(),
      latest: last_seven(earned, excused),
    })
  }

  racers.sort_by(racer => (-racer.points, text_order.sort_key(racer.name)))
  tally = Tally {
    points: totals.last() else 0,
    members,
    days: days.size,
    excused_days: excused_totals.last() else 0,
  }

  proof if db.is_valid() { at_most_three_a_day(tally) }
  Standing {
    id: listed.id,
    team: listed.team,
    tally,
    is_mine: member_ids.has(user.id),
    racers,
    totals,
    excused_totals,
  }
}

fn members_of(db: State, number: Int, team_id: Text) -> List<Text> {
  claim every id: Text { result.has(id) == (db.places.row((number, id)) == team_id) }
  claim result.all_distinct(id => id)

  db.places.all_with_key(it => it.team, (number, team_id)).keys().map(key => key.1)
}

fn points_by_day(db: State, number: Int, walker_id: Text, days: [Date]) -> List<Size> {
  claim result.size == days.size and result.sum() == saved_total(db, number, walker_id, days)

  days.map(date => db.points.get((number, walker_id, date)) else 0)
}

// Has 1 for each of these days that's excused, and 0 for the others.
fn excused_by_day(db: State, number: Int, walker_id: Text, days: [Date]) -> List<Size> {
  claim result.size == days.size and result.sum() == excused_total(db, number, walker_id, days)

  runs = db.excuses_of((number, walker_id))
  days.map(date => if excuse.is_in_any(runs, date) { 1 } else { 0 })
}

fn last_seven(earned: [Size], excused: [Size]) -> List<Points?> {
  first = max(0, earned.size - 7)
  List.filled_by(earned.size - first, i => if excused[first + i] == 1 {
    none
  } else {
    some(Points(earned[first + i]))
  })
}

fn add_running_total(edit totals: List<Size>, daily: [Size]) {
  proved require totals.size == daily.size
  claim totals.size == daily.size
  claim every day in 0..totals.size { totals[day] == (old totals)[day] + daily[..day + 1].sum() }

  var so_far = 0
  for day, amount in daily {
    so_far += amount
    totals[day] += so_far
  }
}
