// Why the sums in `totals` and `count_behind` are the counts that R8 and R11 ask for.
part of placement

spec fn is_up_to(date: Int, period: Int, end_date: Int, end_period: Int) -> Bool {
  date < end_date or (date == end_date and period <= end_period)
}

// If two tests share out the periods that pass a third, their counts add up to its count.
proof fn counts_add_up(
  periods: [PeriodCount],
  whole: fn(Int, Int) -> Bool,
  one: fn(Int, Int) -> Bool,
  other: fn(Int, Int) -> Bool,
) {
  require every date in 0..periods.size {
    every period in 1..=periods[date] {
      Int(whole(date, period)) == Int(one(date, period)) + Int(other(date, period))
    }
  }

  claim count_periods(periods, whole) == count_periods(periods, one) + count_periods(periods, other)
}

proof fn count_between(size: Int, after: Int, through: Int) {
  require 0 <= after <= through, size >= 0
  claim range_list(1, size + 1).count(period => after < period <= through)
    == min(through, size) - min(after, size)

  if size > 0 { count_between(size - 1, after, through) }
}

proof fn count_run(periods: [PeriodCount], on_date: Int, after: Int, through: Int) {
  require 0 <= on_date < periods.size, 0 <= after <= through <= periods[on_date]
  claim count_periods(periods, (date, period) => date == on_date and after < period <= through)
    == through - after

  count_between(periods[on_date], after, through)
  sum_differs_at(
    range_list(0, periods.size),
    on_date,
    date => range_list(1, periods[date] + 1)
      .count(period => date == on_date and after < period <= through),
    _ => 0,
  )
}

proof fn count_up_to(periods: [PeriodCount], end_date: Int, end_period: Int) {
  require 0 <= end_date < periods.size, 0 <= end_period <= periods[end_date]
  claim count_periods(periods, (date, period) => is_up_to(date, period, end_date, end_period))
    == periods[..end_date].sum() + end_period

  previous_size = periods.get(end_date - 1) else 0
  if end_date > 0 { count_up_to(periods, end_date - 1, previous_size) }
  count_run(periods, end_date, 0, end_period)
  counts_add_up(
    periods,
    (date, period) => is_up_to(date, period, end_date, end_period),
    (date, period) => is_up_to(date, period, end_date - 1, previous_size),
    (date, period) => date == end_date and 0 < period <= end_period,
  )
}

proof fn count_reserved_from(periods: [PeriodCount], reserved: [PeriodCount], from: Int) {
  require is_within(periods, reserved), 0 <= from <= periods.size
  claim count_periods(
    periods,
    (date, period) => date >= from and is_reserved(reserved, date, period),
  ) == reserved[from..].sum()
  decreases periods.size - from

  if from < periods.size {
    through = reserved[from]
    count_reserved_from(periods, reserved, from + 1)
    count_run(periods, from, 0, through)
    counts_add_up(
      periods,
      (date, period) => date >= from and is_reserved(reserved, date, period),
      (date, period) => date >= from + 1 and is_reserved(reserved, date, period),
      (date, period) => date == from and 0 < period <= through,
    )
  }
}

// Each lesson adds a run of periods that no earlier one has.
proof fn count_occupied(
  periods: [PeriodCount],
  reserved: [PeriodCount],
  lessons: [Request],
  positions: [Position],
) {
  require is_placement(periods, reserved, lessons, positions)
  claim count_periods(
    periods,
    (date, period) => is_occupied(reserved, lessons, positions, date, period),
  ) == reserved.sum() + lessons[..positions.size].sum(lesson => lesson.length)

  if positions.last() is some(last) {
    earlier = positions[..positions.size - 1]
    after = last.first_period - 1
    through = after + lessons[earlier.size].length
    count_occupied(periods, reserved, lessons, earlier)
    count_run(periods, last.date, after, through)
    counts_add_up(
      periods,
      (date, period) => is_occupied(reserved, lessons, positions, date, period),
      (date, period) => is_occupied(reserved, lessons, earlier, date, period),
      (date, period) => date == last.date and after < period <= through,
    )
  } else {
    count_reserved_from(periods, reserved, 0)
  }
}

// Each period is occupied, skipped or free.
proof fn count_all(
  periods: [PeriodCount],
  reserved: [PeriodCount],
  lessons: [Request],
  positions: [Position],
) {
  claim count_periods(
    periods,
    (date, period) => is_occupied(reserved, lessons, positions, date, period),
  )
      + count_periods(
        periods,
        (date, period) => is_skipped(reserved, lessons, positions, date, period),
      )
      + count_periods(
        periods,
        (date, period) => is_free(reserved, lessons, positions, date, period),
      )
    == periods.sum()

  counts_add_up(
    periods,
    (_, _) => true,
    (date, period) => is_occupied(reserved, lessons, positions, date, period),
    (date, period) => not is_occupied(reserved, lessons, positions, date, period),
  )
  counts_add_up(
    periods,
    (date, period) => not is_occupied(reserved, lessons, positions, date, period),
    (date, period) => is_skipped(reserved, lessons, positions, date, period),
    (date, period) => is_free(reserved, lessons, positions, date, period),
  )
}

// The periods past the last ordinary lesson's end are free, unless a later date reserves them.
proof fn count_free(
  periods: [PeriodCount],
  reserved: [PeriodCount],
  lessons: [Request],
  positions: [Position],
  end_date: Int,
  end_period: Int,
) {
  require is_placement(periods, reserved, lessons, positions)
  require positions.last() is some(last)
    and end_date == last.date
    and end_period == last.first_period + lessons[positions.size - 1].length - 1
  claim count_periods(
    periods,
    (date, period) => is_free(reserved, lessons, positions, date, period),
  ) == periods[end_date..].sum() - end_period - reserved[end_date + 1..].sum()

  count_reserved_from(periods, reserved, end_date + 1)
  count_up_to(periods, end_date, end_period)
  prove count_periods(periods, (_, _) => true) == periods.sum()
  counts_add_up(
    periods,
    (_, _) => true,
    (date, period) => is_up_to(date, period, end_date, end_period),
    (date, period) => not is_up_to(date, period, end_date, end_period),
  )
  counts_add_up(
    periods,
    (date, period) => not is_up_to(date, period, end_date, end_period),
    (date, period) => date >= end_date + 1 and is_reserved(reserved, date, period),
    (date, period) => is_free(reserved, lessons, positions, date, period),
  )
}

proof fn count_late(positions: [Position], listed: Int, deadline: Position, taught: Int) {
  require taught >= 0, listed >= 0
  require every i in 0..listed { is_late(positions, i, deadline) == (i >= taught) }
  claim range_list(0, listed).count(i => is_late(positions, i, deadline)) == max(listed - taught, 0)

  if listed > 0 { count_late(positions, listed - 1, deadline, taught) }
}
