fn at(date: Int, first_period: Int) -> Position? { Position { date, first_period } }
fn on(date: Size, length: Length) -> FixedRequest { FixedRequest { length, target: :on(date) } }

test "lessons fill their own dates from the first period" {
  bookings = place([3, 2, 2], [on(2, 1), on(0, 1), on(0, 2)])
  expect bookings.positions == [at(2, 1), at(0, 1), at(0, 2)]
  expect bookings.reserved == [3, 0, 1]
}

test "a lesson with too little room isn't moved, and stops no other" {
  expect place([2, 2], [on(0, 1), on(0, 2), on(0, 1)]).positions == [at(0, 1), none, at(0, 2)]
}

test "a lesson whose date takes no turn is unplaced" {
  expect place([2], [FixedRequest { length: 1, target: :nowhere }]).positions == [none]
}
