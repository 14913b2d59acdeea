// How each team's points per member have grown, day by day.
import locale
import time { Date }
import ../../share/names { isolated }
import ../../share/ranking { Tally }
import ../../src/race { Standing }

// The lines are drawn in a square of 100 by 100, which is stretched to fit. The labels are outside
// it, so that they aren't stretched too.
pub view RaceChart(standings: [Standing], days: [Date]) {
  live top = axis_top(standings)

  <figure>
    <div class="y-axis" aria-hidden="true">
      for quarter in reverse 0..=4 { <span>"{@top * quarter / 4}"</span> }
    </div>
    <svg
      viewBox="0 0 100 100"
      preserveAspectRatio="none"
      role="img"
      aria-label="Each team's points per member, day by day"
    >
      for y in 0..=100 by 25 { <line x1="0" x2="100" y1={y} y2={y}/> }
      for standing in reverse standings {
        <polyline
          class="mascot-{standing.team.mascot.name}"
          class.mine={standing.is_mine}
          points={corners(standing, @top)}
        />
      }
    </svg>
    <div class="x-axis" aria-hidden="true">
      <span style.left="0%">"Start"</span>
      for day in labeled_days(days.size) {
        <span style.left="{across(day, days.size).round_to(1)}%">
          {locale.date(days[day - 1], :month_and_day)}
        </span>
      }
    </div>
    <figcaption class="row">
      for standing in standings {
        <span class="mascot-{standing.team.mascot.name}">{isolated(standing.team.name)}</span>
      }
    </figcaption>
  </figure>
}

// The team's score at the end of each day, by the days up to it.
fn scores(standing: Standing) -> List<F64> {
  List.filled_by(standing.totals.size, day => {
    (points, excused_days) = (standing.totals[day], standing.excused_totals[day])
    Tally { ..standing.tally, points, days: day + 1, excused_days }.per_member()
  })
}

// This is a multiple of four, so that each grid line is at a whole number.
fn axis_top(standings: [Standing]) -> Int {
  // A score can dip, so the latest may not be the highest.
  rounded_up =
    standings.flat_map(scores).map(score => score.ceil().to_int() else panic("it's finite"))
  highest = rounded_up.max() else 0
  max(1, highest.ceil_div(4)) * 4
}

// The days that get a date, counting from 1. So that a phone has room for them, they're at least a
// quarter of the width apart, and a fifth of it from "Start".
fn labeled_days(count: Int) -> List<Int> {
  step = count.ceil_div(4)
  List.filled_by(count, i => i + 1).filter(day => (count - day) % step == 0 and day * 5 >= count)
}

// How far along the chart a day ends, as a percentage.
fn across(day: Int, count: Int) -> F64 { F64(day) / F64(count) * 100.0 }

fn corners(standing: Standing, top: Int) -> Text {
  var line: Text = "0,100"
  for day, score in scores(standing) {
    x = across(day + 1, standing.totals.size)
    y = 100.0 - score / F64(top) * 100.0
    line.add(" {x.to_fixed(1)},{y.to_fixed(1)}")
  }

  line
}
