fn at(turn_index: Int, first_period: Int) -> Position? { Position { turn_index, first_period } }

fn on(turn_index: Size, length: Length) -> FixedRequest {
  FixedRequest { length, target: :on(turn_index) }
}

test "lessons fill their own dates from the first period" {
  bookings = place([3, 2, 2], [on(2, 1), on(0, 1), on(0, 2)])
  expect bookings.positions == [at(2, 1), at(0, 1), at(0, 2)]
  expect bookings.reserved == [3, 0, 1]
}

test "a lesson with too little room isn't moved, and stops no other" {
  expect place([2, 2], [on(0, 1), on(0, 2), on(0, 1)]).positions == [at(0, 1), none, at(0, 2)]
}

test "a lesson whose date takes no turn is unplaced" {
  expect place([2], [FixedRequest { length: 1, target: :nowhere }]).positions == [none]
}

fn after(turn_index: Size, length: Length) -> FixedRequest {
  FixedRequest { length, target: :after(turn_index) }
}

test "a moved lesson gives way to one on its own date, even one that's listed below it" {
  expect place([0, 1, 1], [after(0, 1), on(1, 1)]).positions == [at(2, 1), at(1, 1)]
}

test "a moved single takes room that a double passed over" {
  expect place([2, 0, 1, 2], [after(1, 2), after(1, 1), after(1, 1)]).positions
    == [at(3, 1), at(2, 1), none]
}

test "a lesson moved from an early date takes room that later ones never saw" {
  lessons = [after(2, 1), after(2, 1), after(0, 1), after(0, 1), after(0, 1)]
  expect place([0, 1, 0, 1, 1, 1], lessons).positions
    == [at(3, 1), at(4, 1), at(1, 1), at(5, 1), none]
}

test "snow on the last date leaves nowhere to move to" {
  expect place([2, 0], [after(1, 1)]).positions == [none]
}
