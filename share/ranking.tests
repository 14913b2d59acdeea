fn ranks(teams: [(Size, TeamSize)]) -> List<Int> {
  field = teams.map(((points, members)) => Tally { points, members, days: 10, excused_days: 0 })
  field.map(tally => tally.rank_among(field))
}

test "a small team can beat a large one that has more points" {
  expect ranks([(20, 10), (9, 3), (0, 1)]) == [2, 1, 3]
}

test "level teams share a place, and the next is skipped" {
  expect ranks([(4, 2), (1, 1), (6, 3)]) == [1, 3, 1]
}

test "figures that only look level once they're rounded aren't a tie" {
  expect ranks([(33, 100), (1, 3)]) == [2, 1]
}

fn score_of(points: Size, members: TeamSize, days: Size, excused_days: Size) -> Text {
  tally = Tally { points, members, days, excused_days }
  "{tally.shown_score()} for {tally.counted_members()}"
}

test score_of {
  0, 2, 0, 0    => "0.00 for 2.00"
  30, 2, 10, 5  => "20.00 for 1.50"
  30, 2, 13, 7  => "20.53 for 1.46"
  30, 2, 10, 10 => "30.00 for 1.00"
  27, 2, 10, 11 => "27.00 for 1.00"
  3, 1, 10, 9   => "6.00 for 0.50"
  0, 3, 10, 30  => "0.00 for 1.50"
  73, 4, 11, 4  => "20.08 for 3.64"
  1, 8, 1, 0    => "0.13 for 8.00"
  41, 2, 40, 39 => "40.00 for 1.03"
}

test "teams are level if their exact scores are, whatever their excused days" {
  field = [(30, 5), (36, 2), (36, 1)].map(((points, excused_days)) => {
    Tally { points, members: 2, days: 10, excused_days }
  })

  expect field.map(tally => tally.rank_among(field)) == [1, 1, 3]
}
