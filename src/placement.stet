// Puts ordinary lessons into periods. A date here is an index into the list of period counts, and
// fixed lessons already have its first `reserved[date]` periods.
part proofs/placement

pub type PeriodCount = Int where 0 <= it <= 12
pub type Length = Int where 1 <= it <= 2

// Where a lesson begins. Periods are counted from 1 on each date.
pub data Position { date: Int, first_period: Int }

pub fn Position.last_period(self, length: Length) -> Int { @first_period + length - 1 }

fn Position.is_after(self, other: Position) -> Bool {
  @date > other.date or (@date == other.date and @first_period > other.first_period)
}

// What a lesson needs. `not_before` is the first date that it may have, and may be past the last.
pub data Request { length: Length, not_before: Size }

// Returns the positions of the lessons that are placed, which are always the first ones: item i is
// lesson i's, and the lessons past the end of the result are unplaced.
pub fn place(
  periods: [PeriodCount],
  reserved: [PeriodCount],
  lessons: [Request],
) -> List<Position> {
  proved require reserved.size == periods.size

  claim result.size <= lessons.size

  // P2: a lesson lies within one date's empty periods, no sooner than it may, and after the
  // previous lesson.
  claim every i, position in result {
    fits(periods, reserved, lessons[i], position.date, position.first_period)
      and follows_previous(result, lessons, i, position.date, position.first_period)
  }

  // P3: no earlier position would have done.
  claim every i, position in result {
    every date: Int, first: Int {
      if fits(periods, reserved, lessons[i], date, first)
          and follows_previous(result, lessons, i, date, first) {
        date > position.date or (date == position.date and first >= position.first_period)
      }
    }
  }

  // P3: placing stops only at a lesson that has no position.
  claim if result.size < lessons.size {
    every date: Int, first: Int {
      not (fits(periods, reserved, lessons[result.size], date, first)
        and follows_previous(result, lessons, result.size, date, first))
    }
  }

  // No period is booked twice, even by lessons that are far apart in the list.
  claim every later in 0..result.size {
    every earlier in 0..later {
      result[earlier].date != result[later].date
        or result[earlier].first_period + lessons[earlier].length <= result[later].first_period
    }
  }

  claim never panics
  claim terminates

  var positions = List<Position>(), date = 0, taken = 0
  for lesson in lessons {
    while date < periods.size
        and (date < lesson.not_before
          or max(taken, reserved[date]) + lesson.length > periods[date]) {
      date += 1
      taken = 0
    }

    if date == periods.size { break }
    taken = max(taken, reserved[date])
    positions.push(Position { date, first_period: taken + 1 })
    taken += lesson.length
  }

  positions
}

// Whether the lesson may have this date, and the fixed lessons leave it room from period `first`.
spec fn fits(
  periods: [PeriodCount],
  reserved: [PeriodCount],
  lesson: Request,
  date: Int,
  first: Int,
) -> Bool {
  lesson.not_before <= date < periods.size
    and reserved[date] < first
    and first + lesson.length - 1 <= periods[date]
}

// Whether this period comes after the end of the lesson before `lesson`, if there is one.
spec fn follows_previous(
  positions: [Position],
  lessons: [Request],
  lesson: Int,
  date: Int,
  period: Int,
) -> Bool {
  if lesson == 0 { return true }
  previous = positions[lesson - 1]
  date > previous.date
    or (date == previous.date and period >= previous.first_period + lessons[lesson - 1].length)
}

// Counts those of the first `listed` lessons that are unplaced or begin after `deadline`.
pub fn count_behind(positions: [Position], listed: Size, deadline: Position) -> Int {
  proved require is_in_order(positions)

  claim result == range_list(0, listed).count(i => is_late(positions, i, deadline))

  taught =
    positions.first_items(listed).partition_point(position => not position.is_after(deadline))
  proof count_late(positions, listed, deadline, taught)
  listed - taught
}

pub spec fn is_in_order(positions: [Position]) -> Bool {
  every later in 0..positions.size {
    every earlier in 0..later { begins_after(positions[later], positions[earlier]) }
  }
}

pub spec fn is_late(positions: [Position], i: Int, deadline: Position) -> Bool {
  position = positions.get(i) else return true
  begins_after(position, deadline)
}

pub spec fn begins_after(position: Position, other: Position) -> Bool {
  (position.date, position.first_period) > (other.date, other.first_period)
}

pub data Totals { used: Int, skipped: Int, free: Int }

// Counts the periods that are occupied, those left empty before the last ordinary lesson, and the
// other empty ones. `positions` is what `place` returned for the other arguments.
pub fn totals(
  periods: [PeriodCount],
  reserved: [PeriodCount],
  lessons: [Request],
  positions: [Position],
) -> Totals {
  proved require is_placement(periods, reserved, lessons, positions)

  // R8, counted one period at a time.
  claim result.used == count_periods(
    periods,
    (date, period) => is_occupied(reserved, lessons, positions, date, period),
  )
  claim result.skipped == count_periods(
    periods,
    (date, period) => is_skipped(reserved, lessons, positions, date, period),
  )
  claim result.free
    == count_periods(periods, (date, period) => is_free(reserved, lessons, positions, date, period))

  // P4: no period is lost or counted twice.
  claim result.used + result.skipped + result.free == periods.sum()

  proof count_occupied(periods, reserved, lessons, positions)
  proof count_all(periods, reserved, lessons, positions)
  ordinary = lessons[..positions.size].sum(lesson => lesson.length)
  used = reserved.sum() + ordinary
  last = positions.last() else return Totals { used, skipped: 0, free: periods.sum() - used }
  last_period = last.last_period(lessons[positions.size - 1].length)
  proof count_free(periods, reserved, lessons, positions, last.date, last_period)
  skipped = periods[..last.date].sum() + last_period - reserved[..last.date + 1].sum() - ordinary
  Totals { used, skipped, free: periods.sum() - used - skipped }
}

// Whether each date has the periods that are reserved on it.
pub spec fn is_within(periods: [PeriodCount], reserved: [PeriodCount]) -> Bool {
  reserved.size == periods.size and every date, count in reserved { count <= periods[date] }
}

// Whether these are positions for the first lessons that keep to P2.
pub spec fn is_placement(
  periods: [PeriodCount],
  reserved: [PeriodCount],
  lessons: [Request],
  positions: [Position],
) -> Bool {
  is_within(periods, reserved)
    and positions.size <= lessons.size
    and every i, position in positions {
      fits(periods, reserved, lessons[i], position.date, position.first_period)
        and follows_previous(positions, lessons, i, position.date, position.first_period)
    }
}

// How many periods pass the test, which takes a date and a period's number.
pub spec fn count_periods(periods: [PeriodCount], passes: fn(Int, Int) -> Bool) -> Int {
  range_list(0, periods.size)
    .sum(date => range_list(1, periods[date] + 1).count(period => passes(date, period)))
}

spec fn is_reserved(reserved: [PeriodCount], date: Int, period: Int) -> Bool {
  0 <= date < reserved.size and period <= reserved[date]
}

pub spec fn is_occupied(
  reserved: [PeriodCount],
  lessons: [Request],
  positions: [Position],
  date: Int,
  period: Int,
) -> Bool {
  is_reserved(reserved, date, period) or any i, position in positions {
    i < lessons.size
      and position.date == date
      and position.first_period <= period < position.first_period + lessons[i].length
  }
}

pub spec fn is_skipped(
  reserved: [PeriodCount],
  lessons: [Request],
  positions: [Position],
  date: Int,
  period: Int,
) -> Bool {
  not is_occupied(reserved, lessons, positions, date, period)
    and has_later_lesson(positions, date, period)
}

pub spec fn is_free(
  reserved: [PeriodCount],
  lessons: [Request],
  positions: [Position],
  date: Int,
  period: Int,
) -> Bool {
  not is_occupied(reserved, lessons, positions, date, period)
    and not has_later_lesson(positions, date, period)
}

// Whether some ordinary lesson begins after this period.
spec fn has_later_lesson(positions: [Position], date: Int, period: Int) -> Bool {
  any position in positions {
    position.date > date or (position.date == date and position.first_period > period)
  }
}
