// Puts lessons into periods. A date here is an index into the list of period counts.
part proofs/placement

pub type PeriodCount = Int where 0 <= it <= 12
pub type Length = Int where 1 <= it <= 2

// Where a lesson begins. Periods are counted from 1 on each date.
pub data Position { date: Int, first_period: Int }

pub fn Position.last_period(self, length: Length) -> Int { @first_period + length - 1 }

// Returns the positions of the lessons that are placed, which are always the first ones: item i is
// lesson i's, and the lessons past the end of the result are unplaced.
pub fn place(periods: [PeriodCount], lengths: [Length]) -> List<Position> {
  claim result.size <= lengths.size

  // P2: a lesson lies within one date's periods, and after the previous lesson.
  claim every i, position in result {
    fits(periods, lengths[i], position.date, position.first_period)
      and follows_previous(result, lengths, i, position.date, position.first_period)
  }

  // P3: no earlier position would have done.
  claim every i, position in result {
    every date: Int, first: Int {
      if fits(periods, lengths[i], date, first)
          and follows_previous(result, lengths, i, date, first) {
        date > position.date or (date == position.date and first >= position.first_period)
      }
    }
  }

  // P3: placing stops only at a lesson that has no position.
  claim if result.size < lengths.size {
    every date: Int, first: Int {
      not (fits(periods, lengths[result.size], date, first)
        and follows_previous(result, lengths, result.size, date, first))
    }
  }

  // No period is booked twice, even by lessons that are far apart in the list.
  claim every later in 0..result.size {
    every earlier in 0..later {
      result[earlier].date != result[later].date
        or result[earlier].first_period + lengths[earlier] <= result[later].first_period
    }
  }

  claim never panics
  claim terminates

  var positions = List<Position>(), date = 0, taken = 0
  for length in lengths {
    while date < periods.size and taken + length > periods[date] {
      date += 1
      taken = 0
    }

    if date == periods.size { break }
    positions.push(Position { date, first_period: taken + 1 })
    taken += length
  }

  positions
}

// Whether the date has `length` consecutive periods that begin with period `first`.
spec fn fits(periods: [PeriodCount], length: Int, date: Int, first: Int) -> Bool {
  0 <= date < periods.size and 1 <= first and first + length - 1 <= periods[date]
}

// Whether this period comes after the end of the lesson before `lesson`, if there is one.
spec fn follows_previous(
  positions: [Position],
  lengths: [Length],
  lesson: Int,
  date: Int,
  period: Int,
) -> Bool {
  if lesson == 0 { return true }
  previous = positions[lesson - 1]
  date > previous.date
    or (date == previous.date and period >= previous.first_period + lengths[lesson - 1])
}

pub data Totals { used: Int, skipped: Int, free: Int }

// Counts the periods that are occupied, those left empty before the last lesson, and those after
// it. `positions` is what `place` returned for these periods and lengths.
pub fn totals(periods: [PeriodCount], lengths: [Length], positions: [Position]) -> Totals {
  proved require is_placement(periods, lengths, positions)

  // R8, counted one period at a time.
  claim result.used
    == count_periods(periods, (date, period) => is_occupied(lengths, positions, date, period))
  claim result.skipped
    == count_periods(periods, (date, period) => is_skipped(lengths, positions, date, period))
  claim result.free
    == count_periods(periods, (date, period) => is_free(lengths, positions, date, period))

  // P4: no period is lost or counted twice.
  claim result.used + result.skipped + result.free == periods.sum()

  proof count_occupied(periods, lengths, positions)
  used = lengths[..positions.size].sum()
  last = positions.last() else return Totals { used, skipped: 0, free: periods.sum() }
  last_period = last.last_period(lengths[positions.size - 1])
  proof count_empty(periods, lengths, positions, last.date, last_period)
  Totals {
    used,
    skipped: periods[..last.date].sum() + last_period - used,
    free: periods[last.date..].sum() - last_period,
  }
}

// Whether these are positions for the first lessons that keep to P2.
pub spec fn is_placement(periods: [PeriodCount], lengths: [Length], positions: [Position]) -> Bool {
  positions.size <= lengths.size and every i, position in positions {
    fits(periods, lengths[i], position.date, position.first_period)
      and follows_previous(positions, lengths, i, position.date, position.first_period)
  }
}

// How many periods pass the test, which takes a date and a period's number.
pub spec fn count_periods(periods: [PeriodCount], passes: fn(Int, Int) -> Bool) -> Int {
  range_list(0, periods.size)
    .sum(date => range_list(1, periods[date] + 1).count(period => passes(date, period)))
}

pub spec fn is_occupied(lengths: [Length], positions: [Position], date: Int, period: Int) -> Bool {
  any i, position in positions {
    i < lengths.size
      and position.date == date
      and position.first_period <= period < position.first_period + lengths[i]
  }
}

pub spec fn is_skipped(lengths: [Length], positions: [Position], date: Int, period: Int) -> Bool {
  not is_occupied(lengths, positions, date, period) and has_later_lesson(positions, date, period)
}

pub spec fn is_free(lengths: [Length], positions: [Position], date: Int, period: Int) -> Bool {
  not is_occupied(lengths, positions, date, period)
    and not has_later_lesson(positions, date, period)
}

// Whether some lesson begins after this period.
spec fn has_later_lesson(positions: [Position], date: Int, period: Int) -> Bool {
  any position in positions {
    position.date > date or (position.date == date and position.first_period > period)
  }
}
