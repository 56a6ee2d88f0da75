fn at(turn_index: Int, first_period: Int) -> Position { Position { turn_index, first_period } }

fn without_waits(lengths: [Length]) -> List<Request> {
  lengths.map(length => Request { length, not_before: 0 })
}

fn place_lengths(periods: [PeriodCount], lengths: [Length]) -> List<Position> {
  place(periods, periods.map(_ => 0), without_waits(lengths))
}

test "lessons share a date while they fit" {
  expect place_lengths([4, 1], [1, 2, 1, 1]) == [at(0, 1), at(0, 2), at(0, 4), at(1, 1)]
}

test "a double lesson isn't split across dates, and its gap is never filled" {
  expect place_lengths([3, 0, 1, 3], [2, 2, 1]) == [at(0, 1), at(3, 1), at(3, 3)]
}

test "a lesson that fits nowhere stops all the later ones" {
  expect place_lengths([1, 1, 1], [1, 2, 1]) == [at(0, 1)]
}

test "there may be no dates, or no lessons" {
  expect place_lengths([], [1]).is_empty()
  expect place_lengths([2], []).is_empty()
}

fn from(not_before: Size) -> Request { Request { length: 1, not_before } }

test "a lesson waits for its first date, and never goes back to it" {
  expect place([2, 2, 2], [0, 0, 0], [from(0), from(2), from(1)]) == [at(0, 1), at(2, 1), at(2, 2)]
}

test "a lesson that waits past the last date is unplaced" {
  expect place([2, 2], [0, 0], [from(1), from(2), from(0)]) == [at(1, 1)]
}

test "lessons take the periods that fixed lessons leave" {
  expect place([2, 2, 4], [1, 1, 1], without_waits([1, 2, 1])) == [at(0, 2), at(2, 2), at(2, 4)]
}

test "a lesson is behind if it's unplaced or later, even on the same date" {
  positions = [at(0, 1), at(1, 2), at(3, 1)]
  expect [0, 1, 2, 3, 5].map(listed => count_behind(positions, Size(listed), at(1, 1)))
    == [0, 0, 1, 2, 4]
  expect count_behind(positions, 3, at(4, 1)) == 0
}

fn totals_for(periods: [PeriodCount], lengths: [Length]) -> Totals {
  totals(periods, periods.map(_ => 0), without_waits(lengths), place_lengths(periods, lengths))
}

test "an empty period is skipped before the last lesson, and free after it" {
  expect totals_for([3, 0, 1, 4, 2], [2, 2, 1]) == Totals { used: 5, skipped: 2, free: 3 }
}

test "periods that only an unplaced lesson passed over are free" {
  expect totals_for([1, 1, 1], [1, 2, 1]) == Totals { used: 1, skipped: 0, free: 2 }
  expect totals_for([1, 1], [2]) == Totals { used: 0, skipped: 0, free: 2 }
}

test "a fixed lesson's periods are used, and make no empty period a skipped one" {
  expect totals([2, 3, 2], [1, 1, 1], [from(1)], [at(1, 2)])
    == Totals { used: 4, skipped: 1, free: 2 }
  expect totals([2, 3, 2], [0, 0, 1], [], []) == Totals { used: 1, skipped: 0, free: 6 }
}

test "P4: the totals add up to the periods" (periods: List<PeriodCount>, lengths: List<Length>) {
  counted = totals_for(periods, lengths)
  expect counted.used + counted.skipped + counted.free == periods.sum()
  expect counted.used >= 0 and counted.skipped >= 0 and counted.free >= 0
}
