// The dates and challenges that tests use.
import time { Date }
import ./excuse { Run }
import ./schedule { Challenge }

pub fn march(day: Int) -> Date { Date.of(2027, 3, day) else panic("March has no day {day}") }

pub fn march_days(first: Int, last: Int) -> Run { Run { first: march(first), last: march(last) } }

// Scenes begin on March 1, so this starts on their second day.
pub fn spring() -> Challenge {
  Challenge { name: "Spring Stride", first_day: march(2), last_day: march(15), zone: "UTC" }
}

// This can be planned from March 19, when the results of `spring` are final.
pub fn encore() -> Challenge {
  Challenge { name: "Encore", first_day: march(22), last_day: march(28), zone: "UTC" }
}
