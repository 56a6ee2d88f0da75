fn at(date: Int, first_period: Int) -> Position { Position { date, first_period } }

test "lessons share a date while they fit" {
  expect place([4, 1], [1, 2, 1, 1]) == [at(0, 1), at(0, 2), at(0, 4), at(1, 1)]
}

test "a double lesson isn't split across dates, and its gap is never filled" {
  expect place([3, 0, 1, 3], [2, 2, 1]) == [at(0, 1), at(3, 1), at(3, 3)]
}

test "a lesson that fits nowhere stops all the later ones" {
  expect place([1, 1, 1], [1, 2, 1]) == [at(0, 1)]
}

test "there may be no dates, or no lessons" {
  expect place([], [1]).is_empty()
  expect place([2], []).is_empty()
}

fn totals_for(periods: [PeriodCount], lengths: [Length]) -> Totals {
  totals(periods, lengths, place(periods, lengths))
}

test "an empty period is skipped before the last lesson, and free after it" {
  expect totals_for([3, 0, 1, 4, 2], [2, 2, 1]) == Totals { used: 5, skipped: 2, free: 3 }
}

test "periods that only an unplaced lesson passed over are free" {
  expect totals_for([1, 1, 1], [1, 2, 1]) == Totals { used: 1, skipped: 0, free: 2 }
  expect totals_for([1, 1], [2]) == Totals { used: 0, skipped: 0, free: 2 }
}

test "P4: the totals add up to the periods" (periods: List<PeriodCount>, lengths: List<Length>) {
  counted = totals_for(periods, lengths)
  expect counted.used + counted.skipped + counted.free == periods.sum()
  expect counted.used >= 0 and counted.skipped >= 0 and counted.free >= 0
}
