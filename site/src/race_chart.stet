// How each team's points per member have grown, day by day.
import locale
import time { Date }
import ../../share/ranking { Tally }
import ../../src/race { Standing }

// The lines are drawn in a square of 100 by 100, which is stretched to fit. The labels are outside
// it, so that they aren't stretched too.
pub view RaceChart(standings: [Standing], days: [Date]) {
  live top = axis_top(standings)

  <figure>
    <div class="y-axis" aria-hidden="true">
      for quarter in reverse 0..=4 { <span>"{@top * quarter / 4}"</span> }
    </div>
    <svg
      viewBox="0 0 100 100"
      preserveAspectRatio="none"
      role="img"
      aria-label="Each team's points per member, day by day"
    >
      for y in 0..=100 by 25 { <line x1="0" x2="100" y1={y} y2={y}/> }
      for standing in reverse standings {
        <polyline
          class="mascot-{standing.team.mascot.name}"
          class.mine={standing.is_mine}
          points={corners(standing, @top)}
        />
      }
    </svg>
    <div class="x-axis" aria-hidden="true">
      <span>"Start"</span>
      if days.last() is some(last) { <span>{locale.date(last, :month_and_day)}</span> }
    </div>
    <figcaption class="row">
      for standing in standings {
        <span class="mascot-{standing.team.mascot.name}">{standing.team.name}</span>
      }
    </figcaption>
  </figure>
}

// This is a multiple of four, so that each grid line is at a whole number.
fn axis_top(standings: [Standing]) -> Int {
  highest = standings.map(it => it.tally.points.ceil_div(it.tally.members)).max() else 0
  max(1, highest.ceil_div(4)) * 4
}

fn corners(standing: Standing, top: Int) -> Text {
  var line: Text = "0,100"
  for day, points in standing.totals {
    x = F64(day + 1) / F64(standing.totals.size) * 100.0
    y = 100.0 - Tally { ..standing.tally, points }.per_member() / F64(top) * 100.0
    line.add(" {x.to_fixed(1)},{y.to_fixed(1)}")
  }

  line
}
