fn at(date: Int, first_period: Int) -> Position { Position { date, first_period } }

test "lessons share a date while they fit" {
  expect place([4, 1], [1, 2, 1, 1]) == [at(0, 1), at(0, 2), at(0, 4), at(1, 1)]
}

test "a double lesson isn't split across dates, and its gap is never filled" {
  expect place([3, 0, 1, 3], [2, 2, 1]) == [at(0, 1), at(3, 1), at(3, 3)]
}

test "a lesson that fits nowhere stops all the later ones" {
  expect place([1, 1, 1], [1, 2, 1]) == [at(0, 1)]
}

test "there may be no dates, or no lessons" {
  expect place([], [1]).is_empty()
  expect place([2], []).is_empty()
}
