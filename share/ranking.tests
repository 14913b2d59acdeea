fn ranks(teams: [(Size, TeamSize)]) -> List<Int> {
  field = teams.map(((points, members)) => Tally { points, members })
  field.map(tally => tally.rank_among(field))
}

test "a small team can beat a large one that has more points" {
  expect ranks([(20, 10), (9, 3), (0, 1)]) == [2, 1, 3]
}

test "level teams share a place, and the next is skipped" {
  expect ranks([(4, 2), (1, 1), (6, 3)]) == [1, 3, 1]
}

test "figures that only look level once they're rounded aren't a tie" {
  expect ranks([(33, 100), (1, 3)]) == [2, 1]
}
