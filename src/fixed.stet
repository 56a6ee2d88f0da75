// Places the fixed lessons, which is done before any ordinary lesson is looked at. This module
// knows a date only by the index of its turn, which has `periods[turn_index]` periods.
part proofs/fixed

import ./placement { Length, PeriodCount, Position, is_later }

// Where a fixed lesson may go. A number is the index of its own date's turn.
pub type Target =
  | on(Size)     // only on its own date
  | after(Size)  // on any date after its own, which is a snow day
  | nowhere      // its own date takes no turn

pub data FixedRequest { length: Length, target: Target }

// Fixed lessons leave no gaps, so they have just the first `reserved[turn_index]` periods of a
// turn.
pub data Bookings { positions: List<Position?>, reserved: List<PeriodCount> }

// Carries out the first two rounds of R6. Item i of the result's positions is lesson i's, and is
// none if it's unplaced.
pub fn place(periods: [PeriodCount], lessons: [FixedRequest]) -> Bookings {
  proved require every lesson in lessons {
    if lesson.target is :after(turn_index) { turn_index < periods.size }
  }

  // R6 and R9: each lesson gets the earliest position that's open to it, or none if there's none.
  claim result.positions.size == lessons.size
  claim every i in 0..lessons.size { is_earliest(periods, lessons, result.positions, i) }

  // The periods that ordinary lessons are told to leave alone are just those that fixed ones have.
  claim placement.is_within(periods, result.reserved) and is_reserved_exactly(lessons, result)

  claim never panics
  claim terminates

  var bookings = Bookings {
    positions: List.filled(lessons.size, none),
    reserved: List.filled(periods.size, 0),
  }

  for i, lesson in lessons {
    invariant is_done_up_to(periods, lessons, bookings, i)

    spec before = bookings
    if lesson.target is :on(turn_index)
        and has_room(periods, bookings.reserved, turn_index, lesson.length) {
      bookings.book(i, turn_index, lesson.length)

      // Its own date is the only one that it may have, so that's the first with room.
      proof book_earliest(periods, lessons, before, bookings, i, turn_index)
    }
  }

  var searches = [RoomSearch.new(periods.size, 1), RoomSearch.new(periods.size, 2)]
  for i, lesson in lessons {
    invariant is_done_up_to(periods, lessons, bookings, lessons.size + i)
    invariant searches[0].length == 1 and searches[0].is_sound(periods, bookings.reserved)
    invariant searches[1].length == 2 and searches[1].is_sound(periods, bookings.reserved)

    :after(snow_index) = lesson.target else continue
    spec before = bookings
    if searches[lesson.length - 1].first_after(periods, bookings.reserved, snow_index)
        is some(turn_index) {
      bookings.book(i, turn_index, lesson.length)

      // The search passed only turns that have no room.
      proof book_earliest(periods, lessons, before, bookings, i, turn_index)
    }
  }

  bookings
}

// Lessons are placed in the order of their steps, so those to be moved come after all the others.
pub spec fn step_of(lessons: [FixedRequest], i: Int) -> Int {
  if lessons[i].target is :after(_) { lessons.size + i } else { i }
}

pub spec fn allows(target: Target, turn_index: Int) -> Bool {
  match target {
    :on(own) => turn_index == own
    :after(own) => turn_index > own
    :nowhere => false
  }
}

// Whether lesson i has any of this turn's periods from `first` through `last`.
pub spec fn overlaps(
  lessons: [FixedRequest],
  positions: [Position?],
  i: Int,
  turn_index: Int,
  first: Int,
  last: Int,
) -> Bool {
  0 <= i < lessons.size
    and i < positions.size
    and positions[i] is some(position)
    and position.turn_index == turn_index
    and position.first_period <= last
    and first < position.first_period + lessons[i].length
}

// Whether lesson i may have this turn, which has its periods from `first` on, and no lesson that's
// placed before it has any of them.
pub spec fn is_open(
  periods: [PeriodCount],
  lessons: [FixedRequest],
  positions: [Position?],
  i: Int,
  turn_index: Int,
  first: Int,
) -> Bool {
  last = first + lessons[i].length - 1
  0 <= turn_index < periods.size
    and allows(lessons[i].target, turn_index)
    and 1 <= first
    and last <= periods[turn_index]
    and every other in 0..lessons.size {
      step_of(lessons, other) >= step_of(lessons, i)
        or not overlaps(lessons, positions, other, turn_index, first, last)
    }
}

pub spec fn is_earliest(
  periods: [PeriodCount],
  lessons: [FixedRequest],
  positions: [Position?],
  i: Int,
) -> Bool {
  (if positions[i] is some(position) {
    is_open(periods, lessons, positions, i, position.turn_index, position.first_period)
  } else {
    true
  })
    and every turn_index: Int, first: Int {
      if is_open(periods, lessons, positions, i, turn_index, first) {
        positions[i] is some(position)
          and not is_later(position.turn_index, position.first_period, turn_index, first)
      }
    }
}

// Whether each lesson is within its turn's reserved periods, and each of those has a lesson.
pub spec fn is_reserved_exactly(lessons: [FixedRequest], bookings: Bookings) -> Bool {
  (every i, placed in bookings.positions {
    if placed is some(position) {
      i < lessons.size
        and 0 <= position.turn_index < bookings.reserved.size
        and position.first_period + lessons[i].length - 1 <= bookings.reserved[position.turn_index]
    }
  })
    and every turn_index, count in bookings.reserved {
      every period in 1..=count {
        any i in 0..lessons.size {
          overlaps(lessons, bookings.positions, i, turn_index, period, period)
        }
      }
    }
}

fn has_room(
  periods: [PeriodCount],
  reserved: [PeriodCount],
  turn_index: Size,
  length: Length,
) -> Bool {
  turn_index < periods.size and reserved[turn_index] + length <= periods[turn_index]
}

fn Bookings.book(edit self, lesson: Int, turn_index: Int, length: Length) {
  @positions[lesson] = Position { turn_index, first_period: @reserved[turn_index] + 1 }
  @reserved[turn_index] += length
}

// Finds turns with room for lessons of one length. Any number of lessons may be moved, each past
// centuries of full turns, so it remembers the runs that it has passed: no turn between i and
// `next[i]` has room. That stays true, since a turn never gets room back.
data RoomSearch { length: Length, next: List<Size> }

spec fn RoomSearch.is_sound(self, periods: [PeriodCount], reserved: [PeriodCount]) -> Bool {
  @next.size == periods.size and reserved.size == periods.size and every turn_index, next in @next {
    turn_index < next <= periods.size
      and every between in turn_index + 1..next { reserved[between] + @length > periods[between] }
  }
}

fn RoomSearch.new(turn_count: Size, length: Length) -> RoomSearch {
  RoomSearch { length, next: List.filled_by(turn_count, turn_index => turn_index + 1) }
}

fn RoomSearch.first_after(
  edit self,
  periods: [PeriodCount],
  reserved: [PeriodCount],
  start: Size,
) -> Size? {
  proved require @is_sound(periods, reserved), start < periods.size

  claim @length == old @length and @is_sound(periods, reserved)
  claim if result is some(turn_index) {
    start < turn_index < periods.size and reserved[turn_index] + @length <= periods[turn_index]
  }

  claim every turn_index in start + 1..(result else periods.size) {
    reserved[turn_index] + @length > periods[turn_index]
  }

  claim never panics
  claim terminates

  var found = @next[start]
  while found < periods.size and not has_room(periods, reserved, found, @length) {
    invariant every turn_index in start + 1..found {
      reserved[turn_index] + @length > periods[turn_index]
    }

    decreases periods.size - found

    found = @next[found]
  }

  var passed = start
  while passed < found {
    invariant start <= passed and @is_sound(periods, reserved)
    decreases periods.size - passed

    passed = replace(edit @next[passed], found)
  }

  if found < periods.size { found } else { none }
}
