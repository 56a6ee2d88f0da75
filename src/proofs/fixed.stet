// Why giving each lesson the next unreserved periods of a date with room follows R6.
part of fixed

// Whether the lessons that come before `step` have their right places, and no other has any.
spec fn is_done_up_to(
  periods: [PeriodCount],
  lessons: [FixedRequest],
  bookings: Bookings,
  step: Int,
) -> Bool {
  bookings.positions.size == lessons.size
    and placement.is_within(periods, bookings.reserved)
    and is_reserved_exactly(lessons, bookings)
    and every i in 0..lessons.size {
      if step_of(lessons, i) < step {
        is_earliest(periods, lessons, bookings.positions, i)
      } else {
        bookings.positions[i] is none
      }
    }
}

// For the lesson whose step it is, the open positions are those past the reserved periods.
proof fn open_past_reserved(
  periods: [PeriodCount],
  lessons: [FixedRequest],
  bookings: Bookings,
  i: Int,
) {
  require 0 <= i < lessons.size, is_done_up_to(periods, lessons, bookings, step_of(lessons, i))
  claim every date: Int, first: Int {
    is_open(periods, lessons, bookings.positions, i, date, first)
      == (0 <= date < periods.size
        and allows(lessons[i].target, date)
        and bookings.reserved[date] < first
        and first + lessons[i].length - 1 <= periods[date])
  }
}

proof fn leave_unplaced(
  periods: [PeriodCount],
  lessons: [FixedRequest],
  bookings: Bookings,
  i: Int,
) {
  require 0 <= i < lessons.size, is_done_up_to(periods, lessons, bookings, step_of(lessons, i))
  require every date in 0..periods.size {
    not allows(lessons[i].target, date)
      or bookings.reserved[date] + lessons[i].length > periods[date]
  }

  claim is_done_up_to(periods, lessons, bookings, step_of(lessons, i) + 1)

  open_past_reserved(periods, lessons, bookings, i)
}

// What's open to a lesson doesn't depend on where it or any later one goes.
proof fn later_changes_nothing(
  periods: [PeriodCount],
  lessons: [FixedRequest],
  before: [Position?],
  after: [Position?],
  i: Int,
) {
  require before.size == lessons.size, after.size == lessons.size, 0 <= i < lessons.size
  require every other in 0..lessons.size {
    step_of(lessons, other) >= step_of(lessons, i) or before[other] == after[other]
  }

  claim every date: Int, first: Int {
    is_open(periods, lessons, before, i, date, first)
      == is_open(periods, lessons, after, i, date, first)
  }
}

proof fn book_earliest(
  periods: [PeriodCount],
  lessons: [FixedRequest],
  before: Bookings,
  after: Bookings,
  i: Int,
  date: Int,
) {
  require 0 <= i < lessons.size, is_done_up_to(periods, lessons, before, step_of(lessons, i))
  require 0 <= date < periods.size, allows(lessons[i].target, date)
  require before.reserved[date] + lessons[i].length <= periods[date]
  require every earlier in 0..date {
    not allows(lessons[i].target, earlier)
      or before.reserved[earlier] + lessons[i].length > periods[earlier]
  }

  require after.positions
    == before.positions.with_item_at(i, Position { date, first_period: before.reserved[date] + 1 })
  require after.reserved
    == before.reserved.with_item_at(date, before.reserved[date] + lessons[i].length)
  claim is_done_up_to(periods, lessons, after, step_of(lessons, i) + 1)

  open_past_reserved(periods, lessons, before, i)
  later_changes_nothing(periods, lessons, before.positions, after.positions, i)
  prove is_earliest(periods, lessons, after.positions, i)
  prove every other in 0..lessons.size {
    if step_of(lessons, other) < step_of(lessons, i) {
      is_earliest(periods, lessons, after.positions, other)
    }
  } by {
    later_changes_nothing(periods, lessons, before.positions, after.positions, other)
  }

  prove is_reserved_exactly(lessons, after)
}
