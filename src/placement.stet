// Puts ordinary lessons into periods. This module knows no dates: `periods[turn_index]` is a turn's
// count of periods, and fixed lessons already have the first `reserved[turn_index]` of them.
part proofs/placement

pub type PeriodCount = Int where 0 <= it <= 12
pub type Length = Int where 1 <= it <= 2

// Where a lesson begins. A turn is a date that has a rotation day, and its periods count from 1.
pub data Position { turn_index: Int, first_period: Int }

pub fn Position.last_period(self, length: Length) -> Int { @first_period + length - 1 }

// This is kept apart from `begins_after`, which checks it, so that one slip can't change both.
fn Position.is_after(self, other: Position) -> Bool {
  @turn_index > other.turn_index
    or (@turn_index == other.turn_index and @first_period > other.first_period)
}

// The order of periods, for all claims: whether the first period is strictly later than the other.
pub spec fn is_later(turn_index: Int, period: Int, other_index: Int, other_period: Int) -> Bool {
  (turn_index, period) > (other_index, other_period)
}

pub spec fn begins_after(position: Position, other: Position) -> Bool {
  is_later(position.turn_index, position.first_period, other.turn_index, other.first_period)
}

// What a lesson needs. `not_before` is the first turn that it may have, and may be past the last.
pub data Request { length: Length, not_before: Size }

// Returns the positions of the lessons that are placed, which are always the first ones: item i is
// lesson i's, and the lessons past the end of the result are unplaced.
pub fn place(
  periods: [PeriodCount],
  reserved: [PeriodCount],
  lessons: [Request],
) -> List<Position> {
  proved require reserved.size == periods.size

  claim result.size <= lessons.size

  // P2: a lesson lies within one turn's empty periods, no sooner than it may, and after the
  // previous lesson.
  claim every i, position in result {
    fits(periods, reserved, lessons[i], position.turn_index, position.first_period)
      and follows_previous(result, lessons, i, position.turn_index, position.first_period)
  }

  // P3: no earlier position would have done.
  claim every i, position in result {
    every turn_index: Int, first: Int {
      if fits(periods, reserved, lessons[i], turn_index, first)
          and follows_previous(result, lessons, i, turn_index, first) {
        not is_later(position.turn_index, position.first_period, turn_index, first)
      }
    }
  }

  // P3: placing stops only at a lesson that has no position.
  claim if result.size < lessons.size {
    every turn_index: Int, first: Int {
      not (fits(periods, reserved, lessons[result.size], turn_index, first)
        and follows_previous(result, lessons, result.size, turn_index, first))
    }
  }

  // No period is booked twice, even by lessons that are far apart in the list.
  claim every later in 0..result.size {
    every earlier in 0..later {
      result[earlier].turn_index != result[later].turn_index
        or result[earlier].first_period + lessons[earlier].length <= result[later].first_period
    }
  }

  claim never panics
  claim terminates

  var positions = List<Position>(), turn_index = 0, taken = 0
  for lesson in lessons {
    while turn_index < periods.size
        and (turn_index < lesson.not_before
          or max(taken, reserved[turn_index]) + lesson.length > periods[turn_index]) {
      turn_index += 1
      taken = 0
    }

    if turn_index == periods.size { break }
    taken = max(taken, reserved[turn_index])
    positions.push(Position { turn_index, first_period: taken + 1 })
    taken += lesson.length
  }

  positions
}

// Whether the lesson may have this turn, and the fixed lessons leave it room from period `first`.
spec fn fits(
  periods: [PeriodCount],
  reserved: [PeriodCount],
  lesson: Request,
  turn_index: Int,
  first: Int,
) -> Bool {
  lesson.not_before <= turn_index < periods.size
    and reserved[turn_index] < first
    and first + lesson.length - 1 <= periods[turn_index]
}

// Whether this period comes after the end of the lesson before `lesson`, if there is one.
spec fn follows_previous(
  positions: [Position],
  lessons: [Request],
  lesson: Int,
  turn_index: Int,
  period: Int,
) -> Bool {
  if lesson == 0 { return true }
  previous = positions[lesson - 1]
  previous_end = previous.first_period + lessons[lesson - 1].length - 1
  is_later(turn_index, period, previous.turn_index, previous_end)
}

// Counts those of the first `listed` lessons that are unplaced or begin after `deadline`.
pub fn count_behind(positions: [Position], listed: Size, deadline: Position) -> Int {
  proved require is_in_order(positions)

  claim result == range_list(0, listed).count(i => is_late(positions, i, deadline))

  taught =
    positions.first_items(listed).partition_point(position => not position.is_after(deadline))
  proof count_late(positions, listed, deadline, taught)
  listed - taught
}

pub spec fn is_in_order(positions: [Position]) -> Bool {
  every later in 0..positions.size {
    every earlier in 0..later { begins_after(positions[later], positions[earlier]) }
  }
}

pub spec fn is_late(positions: [Position], i: Int, deadline: Position) -> Bool {
  position = positions.get(i) else return true
  begins_after(position, deadline)
}

pub data Totals { used: Int, skipped: Int, free: Int }

// Counts the periods that are occupied, those left empty before the last ordinary lesson, and the
// other empty ones. `positions` is what `place` returned for the other arguments.
pub fn totals(
  periods: [PeriodCount],
  reserved: [PeriodCount],
  lessons: [Request],
  positions: [Position],
) -> Totals {
  proved require is_placement(periods, reserved, lessons, positions)

  // R8, counted one period at a time.
  claim result.used == count_periods(
    periods,
    (turn_index, period) => is_occupied(reserved, lessons, positions, turn_index, period),
  )
  claim result.skipped == count_periods(
    periods,
    (turn_index, period) => is_skipped(reserved, lessons, positions, turn_index, period),
  )
  claim result.free == count_periods(
    periods,
    (turn_index, period) => is_free(reserved, lessons, positions, turn_index, period),
  )

  // P4: no period is lost or counted twice.
  claim result.used + result.skipped + result.free == periods.sum()

  proof count_occupied(periods, reserved, lessons, positions)
  proof count_all(periods, reserved, lessons, positions)
  ordinary = lessons[..positions.size].sum(lesson => lesson.length)
  used = reserved.sum() + ordinary
  last = positions.last() else return Totals { used, skipped: 0, free: periods.sum() - used }
  last_period = last.last_period(lessons[positions.size - 1].length)
  proof count_free(periods, reserved, lessons, positions, last.turn_index, last_period)
  skipped = periods[..last.turn_index].sum()
    + last_period
    - reserved[..last.turn_index + 1].sum()
    - ordinary
  Totals { used, skipped, free: periods.sum() - used - skipped }
}

// Whether each turn has the periods that are reserved in it.
pub spec fn is_within(periods: [PeriodCount], reserved: [PeriodCount]) -> Bool {
  reserved.size == periods.size
    and every turn_index, count in reserved { count <= periods[turn_index] }
}

// Whether these are positions for the first lessons that keep to P2.
pub spec fn is_placement(
  periods: [PeriodCount],
  reserved: [PeriodCount],
  lessons: [Request],
  positions: [Position],
) -> Bool {
  is_within(periods, reserved)
    and positions.size <= lessons.size
    and every i, position in positions {
      fits(periods, reserved, lessons[i], position.turn_index, position.first_period)
        and follows_previous(positions, lessons, i, position.turn_index, position.first_period)
    }
}

// How many periods pass the test, which takes a turn's index and a period's number.
pub spec fn count_periods(periods: [PeriodCount], passes: fn(Int, Int) -> Bool) -> Int {
  range_list(0, periods.size).sum(
    turn_index => range_list(1, periods[turn_index] + 1).count(period => passes(turn_index, period))
  )
}

spec fn is_reserved(reserved: [PeriodCount], turn_index: Int, period: Int) -> Bool {
  0 <= turn_index < reserved.size and period <= reserved[turn_index]
}

pub spec fn is_occupied(
  reserved: [PeriodCount],
  lessons: [Request],
  positions: [Position],
  turn_index: Int,
  period: Int,
) -> Bool {
  is_reserved(reserved, turn_index, period) or any i, position in positions {
    i < lessons.size
      and position.turn_index == turn_index
      and position.first_period <= period < position.first_period + lessons[i].length
  }
}

pub spec fn is_skipped(
  reserved: [PeriodCount],
  lessons: [Request],
  positions: [Position],
  turn_index: Int,
  period: Int,
) -> Bool {
  not is_occupied(reserved, lessons, positions, turn_index, period)
    and has_later_lesson(positions, turn_index, period)
}

pub spec fn is_free(
  reserved: [PeriodCount],
  lessons: [Request],
  positions: [Position],
  turn_index: Int,
  period: Int,
) -> Bool {
  not is_occupied(reserved, lessons, positions, turn_index, period)
    and not has_later_lesson(positions, turn_index, period)
}

// Whether some ordinary lesson begins after this period.
spec fn has_later_lesson(positions: [Position], turn_index: Int, period: Int) -> Bool {
  any position in positions {
    is_later(position.turn_index, position.first_period, turn_index, period)
  }
}
