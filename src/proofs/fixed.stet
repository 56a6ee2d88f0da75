// Why giving each lesson the next unreserved periods of a turn with room follows R6.
part of fixed

// Whether the lessons that come before `step` have their right places, and no other has any.
spec fn is_done_up_to(
  periods: [PeriodCount],
  lessons: [FixedRequest],
  bookings: Bookings,
  step: Int,
) -> Bool {
  bookings.positions.size == lessons.size
    and placement.is_within(periods, bookings.reserved)
    and is_reserved_exactly(lessons, bookings)
    and every i in 0..lessons.size {
      if step_of(lessons, i) < step {
        is_earliest(periods, lessons, bookings.positions, i)
      } else {
        bookings.positions[i] is none
      }
    }
}

// Booking the first turn with room settles one more lesson, and unsettles none.
proof fn book_earliest(
  periods: [PeriodCount],
  lessons: [FixedRequest],
  before: Bookings,
  after: Bookings,
  i: Int,
  turn_index: Int,
) {
  require 0 <= i < lessons.size, is_done_up_to(periods, lessons, before, step_of(lessons, i))
  require 0 <= turn_index < periods.size, allows(lessons[i].target, turn_index)
  require before.reserved[turn_index] + lessons[i].length <= periods[turn_index]
  require every earlier in 0..turn_index {
    not allows(lessons[i].target, earlier)
      or before.reserved[earlier] + lessons[i].length > periods[earlier]
  }

  require after.positions == before.positions.with_item_at(i, Position {
    turn_index,
    first_period: before.reserved[turn_index] + 1,
  })

  require after.reserved
    == before.reserved.with_item_at(turn_index, before.reserved[turn_index] + lessons[i].length)
  claim is_done_up_to(periods, lessons, after, step_of(lessons, i) + 1)

  // A lesson is judged only against those placed before it, so the earlier ones stay right.
  prove every other in 0..lessons.size {
    if step_of(lessons, other) < step_of(lessons, i) {
      is_earliest(periods, lessons, after.positions, other)
    }
  }
}
