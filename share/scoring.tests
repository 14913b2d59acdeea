test "each point is earned at its target, and not a step earlier" {
  counts: List<Steps> = [0, 4_000, 4_399, 4_400, 4_999, 5_000, 5_999, 6_000, 200_000]
  expect counts.map(steps => points_for(4_000, steps)) == [0, 0, 0, 1, 1, 2, 2, 3, 3]
}

test "targets are rounded up to a whole step" {
  expect Point.all.map(point => target(3_333, point)) == [3_667, 4_167, 5_000]
}

test "the next point is the nearest that hasn't been earned" {
  expect next_point(4_000, 0) == NextPoint { point: :first, steps_to_go: 4_400 }
  expect next_point(4_000, 4_400) == NextPoint { point: :second, steps_to_go: 600 }
  expect next_point(4_000, 5_999) == NextPoint { point: :third, steps_to_go: 1 }
  expect next_point(4_000, 6_000) is none
}
