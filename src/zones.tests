import ../share/samples { march, spring }

test "a challenge starts at midnight in its own time zone" {
  (zone, offset) = each(("UTC", 0h), ("Asia/Tokyo", 9h), ("America/New_York", -5h))
  challenge = Challenge { ..spring(), zone }
  midnight = march(2).start_of_day() - offset
  expect phase(challenge, midnight - 1s) == :upcoming
  expect phase(challenge, midnight) == :running
}

// Each row has a zone, a day of 2027, and the time in UTC at which that day begins there.
const midnights: List<(Text, Text, Text)> = [
  ("Pacific/Kiritimati", "03-10", "03-09T10:00"),  // the furthest ahead
  ("Pacific/Pago_Pago", "03-10", "03-10T11:00"),
  ("Asia/Kathmandu", "03-01", "02-28T18:15"),
  ("America/New_York", "03-14", "03-14T05:00"),  // a day of 23 hours
  ("America/New_York", "03-15", "03-15T04:00"),
  ("Europe/Berlin", "10-31", "10-30T22:00"),  // a day of 25 hours
  ("Europe/Berlin", "11-01", "10-31T23:00"),
  ("Australia/Lord_Howe", "04-04", "04-03T13:00"),  // The clocks go back by half an hour.
  ("Australia/Lord_Howe", "04-05", "04-04T13:30"),
  ("Atlantic/Azores", "03-28", "03-28T01:00"),   // Midnight is skipped.
  ("America/Havana", "11-07", "11-07T04:00"),    // Midnight comes twice, and the first one counts.
  ("America/Santiago", "04-04", "04-04T04:00"),  // The hour before midnight comes twice.
]

test "each day and each phase begins at midnight, even when the clocks change" {
  (zone, local_day, utc_time) = midnights[each(0..midnights.size)]
  day = Date.parse("2027-{local_day}") else panic("it's a date")
  midnight = time.parse("2027-{utc_time}:00Z") else panic("it's a time")
  (days_in, earlier, later) = each(
    (0, Phase.upcoming, Phase.running),
    (7, Phase.running, Phase.catching_up),
    (10, Phase.catching_up, Phase.final),
  )
  first_day = shifted(day, -days_in)
  week = Challenge { name: "A Week", first_day, last_day: shifted(first_day, 6), zone }
  for gap in [1ms, 30m, 90m] {
    expect (today(week, midnight - gap), phase(week, midnight - gap)) == (shifted(day, -1), earlier)
  }

  for gap in [0ms, 30m, 90m] {
    expect (today(week, midnight + gap), phase(week, midnight + gap)) == (day, later)
  }
}

fn shifted(day: Date, days: Int) -> Date { day.plus_days(days) else panic("it's in 2027") }
