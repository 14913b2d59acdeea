pub fn march(day: Int) -> Date { Date.of(2027, 3, day) else panic("March has no day {day}") }

// Scenes begin on March 1, so this starts on their second day.
pub fn spring() -> Challenge {
  Challenge { name: "Spring Stride", first_day: march(2), last_day: march(15), zone: "UTC" }
}

// This can be planned from March 19, when the results of `spring` are final.
pub fn encore() -> Challenge {
  Challenge { name: "Encore", first_day: march(22), last_day: march(28), zone: "UTC" }
}

test "each phase begins and ends on the right day" {
  phases = [1, 2, 15, 16, 18, 19].map(day => spring().phase_on(march(day)))
  expect phases == [:upcoming, :running, :running, :catching_up, :catching_up, :final]
}

test "the days so far include today, and stop at the last day" {
  expect spring().days_so_far(march(1)).is_empty()
  expect spring().days_so_far(march(3)) == [march(2), march(3)]
  expect spring().days_so_far(march(20)).size == 14 and spring().length() == 14
}
