// The race as a spreadsheet. Everyone who is signed in may download it, but theirs only has the
// step counts that they may see.
part results_meaning

import csv
import server/backend { Now, User }
import ../share/scoring { Steps }
import ./access
import ./challenges { Season }
import ./race { Race, Racer, Standing }
import ./roles { Role }
import ./state { DayKey, State }

pub data Sheet { name: Text, text: Text }

// `counts` has those of the walker's counts that the reader may see.
data Row { place: Int, team: Text, score: Text, racer: Racer, counts: List<Steps> }

export query sheet(user: User, db: State, now: Now, number: Int) -> Sheet {
  claim succeeds == (db.challenges.row(number) is not none)
  claim if succeeds {
    race.standings(user, db, now, number) is some(raced) and result.is_of(db, user, raced)
  }

  shown = race.standings(user, db, now, number) else panic("a numbered race is found or refused")
  rows = rows_of(db, user, shown.season, shown.standings)
  Sheet { name: "results-{shown.season.challenge.first_day}.csv", text: as_csv(rows) }
}

fn rows_of(db: State, user: User, season: Season, standings: [Standing]) -> List<Row> {
  proved require race.has_each_team_once(db, season.number, standings)
  proved require every it in standings { it.is_as_saved(db, season) }
  claim succeeds
  claim if succeeds { result == rows_for_all(db, user, season, standings) }

  // Nobody in the race is left out or listed twice, and nobody else is listed.
  claim if succeeds { result.all_distinct(row => row.racer.id) }
  claim if succeeds and db.is_valid() {
    every id: Text {
      result.any(row => row.racer.id == id) == (db.places.row((season.number, id)) is not none)
    }
  }

  proof has_each_member_once(db, user, season, standings)
  standings.flat_map(standing => standing.racers.map(racer => Row {
    place: standing.rank,
    team: standing.team.name,
    score: standing.tally.shown_score(),
    racer,
    counts: visible_counts(db, user, season, racer.id),
  }))
}

// This goes through the last day, since later days can have counts if the clock was set back.
fn visible_counts(db: State, user: User, season: Season, walker_id: Text) -> List<Steps> {
  claim succeeds
  claim if succeeds { result == counts_for(db, user, season, walker_id) }

  if not access.may_see_steps(user, walker_id) { return [] }
  days = season.challenge.first_day.through(season.challenge.last_day)
  days.filter_map(date => access.count_on(db, user, (season.number, walker_id, date)))
}

fn as_csv(rows: [Row]) -> Text {
  claim csv.is_formula_free(result.bytes[3..])  // all but the byte-order mark

  var writer = csv.Writer.for_people(',', [:general, :words, :general, :words])
  writer.write_row([
    "Place", "Team", "Score", "Walker", "Points", "Days excused", "Total steps", "Best day",
  ])
  for row in rows { writer.write_row(row.cells()) }

  // Without this byte-order mark, Excel garbles accents.
  "\u{feff}{writer.take_text()}"
}

fn Row.cells(self) -> List<Text> {
  [
    "{@place}",
    @team,
    @score,
    @racer.name,
    "{@racer.points}",
    "{@racer.excused_days}",
    if @counts.is_empty() { "" } else { "{@counts.sum(steps => Int(steps))}" },
    if @counts.max() is some(best) { "{best}" } else { "" },
  ]
}
