// How a day's steps earn points. The server scores with this, and the page shows its targets.

pub type Steps = Int where 0 <= it <= 200_000, "Enter a whole number of steps from 0 to 200,000."

pub type UsualSteps = Int
  where 100 <= it <= 100_000, "Enter a whole number of steps from 100 to 100,000."

// What one day earns. No value of this type, saved or shown, can be over three.
pub type Points = Int where 0 <= it <= 3

// Each of a day's points is earned by beating the usual day by its margin, which is a percentage.
pub table Point | margin: Int {
  first         | 10
  second        | 25
  third         | 50
}

// The fewest steps that earn this point.
pub fn target(usual: UsualSteps, point: Point) -> Steps {
  (usual * (100 + point.margin) + 99) / 100
}

pub fn points_for(usual: UsualSteps, steps: Steps) -> Points {
  // These take the margins from NOTES.md, and not from the table above.
  claim (result >= 1) == (steps * 100 >= usual * 110)
  claim (result >= 2) == (steps * 100 >= usual * 125)
  claim (result >= 3) == (steps * 100 >= usual * 150)

  // Nobody scores without beating their usual day.
  claim if steps <= usual { result == 0 }

  if steps >= target(usual, :third) { return 3 }
  if steps >= target(usual, :second) { return 2 }
  if steps >= target(usual, :first) { 1 } else { 0 }
}

pub data NextPoint { point: Point, steps_to_go: Int }

// Returns none once the day has earned all that it can.
pub fn next_point(usual: UsualSteps, steps: Steps) -> NextPoint? {
  point = try Point.all.get(points_for(usual, steps))
  NextPoint { point, steps_to_go: target(usual, point) - steps }
}

// The steps that a walker is told to take earn exactly one more point, and any fewer don't.
pub proof fn next_point_is_exact(usual: UsualSteps, steps: Steps, later: Steps) {
  claim (next_point(usual, steps) is none) == (points_for(usual, steps) == 3)
  claim if next_point(usual, steps) is some(next) {
    next.steps_to_go > 0
      and steps + next.steps_to_go <= 200_000
      and (if later == steps + next.steps_to_go {
        points_for(usual, later) == points_for(usual, steps) + 1
      })
      and (if steps <= later < steps + next.steps_to_go {
        points_for(usual, later) == points_for(usual, steps)
      })
  }
}

pub proof fn walking_further_never_costs_a_point(usual: UsualSteps, fewer: Steps, more: Steps) {
  claim if fewer <= more { points_for(usual, fewer) <= points_for(usual, more) }
}

// A beginner and a marathoner who beat their usual days by the same share earn the same.
pub proof fn fitness_gives_no_advantage(
  usual: UsualSteps,
  steps: Steps,
  fitter_usual: UsualSteps,
  fitter_steps: Steps,
) {
  claim if steps * fitter_usual == fitter_steps * usual {
    points_for(usual, steps) == points_for(fitter_usual, fitter_steps)
  }
}
