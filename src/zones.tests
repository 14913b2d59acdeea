import ../share/schedule { march, spring }

test "a challenge starts at midnight in its own time zone" {
  (zone, offset) = each(("UTC", 0h), ("Asia/Tokyo", 9h), ("America/New_York", -5h))
  challenge = Challenge { ..spring(), zone }
  midnight = march(2).start_of_day() - offset
  expect phase(challenge, midnight - 1s) == :upcoming
  expect phase(challenge, midnight) == :running
}
