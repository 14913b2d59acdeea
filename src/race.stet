// The team race, which everyone who is signed in may see.
import time { Date }
import extra/text_order
import server/backend { Now, User }
import ../share/ranking { Tally, TeamSize }
import ../share/scoring { Points }
import ../share/team { Team }
import ./access
import ./account
import ./challenges { Season }
import ./state { State }
import ./teams { ListedTeam }

// `latest` has their points on each of the last seven days, or on as many as there have been.
pub data Racer { key id: Text, name: Text, points: Int, latest: List<Points> }

pub data Standing {
  key id: Text,
  team: Team,
  rank: Int = 1,
  tally: Tally,
  is_mine: Bool,
  racers: List<Racer>,
  totals: List<Size>,  // the team's points so far, at the end of each day that has begun
}

// The standings are in order of rank.
pub data Race { season: Season, standings: List<Standing> }

// Gives the challenge with this number, or else the current one, if one has been planned.
export query standings(user: User, db: State, now: Now, number: Int?) -> Race? {
  // The race reads no step count and no usual day.
  claim never uses access.open

  season = if number is some(chosen) {
    challenges.numbered(db, chosen, now)
  } else {
    try challenges.latest(db, now)
  }

  var listed = teams.all_in(db, season.number).filter_map(it => standing(db, user, season, it))
  field = listed.map(it => it.tally)
  for edit it in listed { it.rank = it.tally.rank_among(field) }
  listed.sort_by(it => it.rank)
  Race { season, standings: listed }
}

// Returns none for an empty team.
fn standing(db: State, user: User, season: Season, listed: ListedTeam) -> Standing? {
  member_ids = db.places.all_with_key(it => it.team, listed.id).map(row => row.key().1)
  members = try TeamSize.of(member_ids.size)
  days = season.challenge.days_so_far(season.today)
  var racers = List<Racer>(), totals = List.filled(days.size, Size(0))
  for id in member_ids {
    earned = points_by_day(db, season.number, id, days)
    add_running_total(edit totals, earned)
    latest = earned[max(0, earned.size - 7)..]
    racers.push(Racer { id, name: account.name_of(db, id), points: earned.sum(), latest })
  }

  racers.sort_by(racer => (-racer.points, text_order.sort_key(racer.name)))
  Standing {
    id: listed.id,
    team: listed.team,
    tally: Tally { points: totals.last() else 0, members },
    is_mine: member_ids.has(user.id),
    racers,
    totals,
  }
}

fn points_by_day(db: State, number: Int, walker_id: Text, days: [Date]) -> List<Points> {
  days.map(date => db.points.get((number, walker_id, date)) else 0)
}

fn add_running_total(edit totals: List<Size>, earned: [Points]) {
  var so_far = 0
  for day, points in earned {
    so_far += points
    totals[day] += so_far
  }
}
