import ./samples { march, spring }

test "each phase begins and ends on the right day" {
  phases = [1, 2, 15, 16, 18, 19].map(day => spring().phase_on(march(day)))
  expect phases == [:upcoming, :running, :running, :catching_up, :catching_up, :final]
}

test "the days so far include today, and stop at the last day" {
  expect spring().days_so_far(march(1)).is_empty()
  expect spring().days_so_far(march(3)) == [march(2), march(3)]
  expect spring().days_so_far(march(20)).size == 14 and spring().length() == 14
}
