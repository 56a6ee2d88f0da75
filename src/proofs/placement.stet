// Why the sums in `totals` and `count_behind` are the counts that R8 and R11 ask for.
part of placement

// If two tests share out the periods that pass a third, their counts add up to its count.
proof fn counts_add_up(
  periods: [PeriodCount],
  whole: fn(Int, Int) -> Bool,
  one: fn(Int, Int) -> Bool,
  other: fn(Int, Int) -> Bool,
) {
  require every turn_index in 0..periods.size {
    every period in 1..=periods[turn_index] {
      Int(whole(turn_index, period))
        == Int(one(turn_index, period)) + Int(other(turn_index, period))
    }
  }

  claim count_periods(periods, whole) == count_periods(periods, one) + count_periods(periods, other)
}

proof fn count_between(size: Int, after: Int, through: Int) {
  require 0 <= after <= through, size >= 0
  claim range_list(1, size + 1).count(period => after < period <= through)
    == min(through, size) - min(after, size)

  if size > 0 { count_between(size - 1, after, through) }
}

proof fn count_run(periods: [PeriodCount], run_index: Int, after: Int, through: Int) {
  require 0 <= run_index < periods.size, 0 <= after <= through <= periods[run_index]
  claim count_periods(
    periods,
    (turn_index, period) => turn_index == run_index and after < period <= through,
  ) == through - after

  count_between(periods[run_index], after, through)
  sum_differs_at(
    range_list(0, periods.size),
    run_index,
    turn_index => range_list(1, periods[turn_index] + 1)
      .count(period => turn_index == run_index and after < period <= through),
    _ => 0,
  )
}

proof fn count_up_to(periods: [PeriodCount], end_index: Int, end_period: Int) {
  require 0 <= end_index < periods.size, 0 <= end_period <= periods[end_index]
  claim count_periods(
    periods,
    (turn_index, period) => not is_later(turn_index, period, end_index, end_period),
  ) == periods[..end_index].sum() + end_period

  previous_size = periods.get(end_index - 1) else 0
  if end_index > 0 { count_up_to(periods, end_index - 1, previous_size) }
  count_run(periods, end_index, 0, end_period)
  counts_add_up(
    periods,
    (turn_index, period) => not is_later(turn_index, period, end_index, end_period),
    (turn_index, period) => not is_later(turn_index, period, end_index - 1, previous_size),
    (turn_index, period) => turn_index == end_index and 0 < period <= end_period,
  )
}

proof fn count_reserved_from(periods: [PeriodCount], reserved: [PeriodCount], from: Int) {
  require is_within(periods, reserved), 0 <= from <= periods.size
  claim count_periods(
    periods,
    (turn_index, period) => turn_index >= from and is_reserved(reserved, turn_index, period),
  ) == reserved[from..].sum()
  decreases periods.size - from

  if from < periods.size {
    through = reserved[from]
    count_reserved_from(periods, reserved, from + 1)
    count_run(periods, from, 0, through)
    counts_add_up(
      periods,
      (turn_index, period) => turn_index >= from and is_reserved(reserved, turn_index, period),
      (turn_index, period) => turn_index >= from + 1 and is_reserved(reserved, turn_index, period),
      (turn_index, period) => turn_index == from and 0 < period <= through,
    )
  }
}

// Each lesson adds a run of periods that no earlier one has.
proof fn count_occupied(
  periods: [PeriodCount],
  reserved: [PeriodCount],
  lessons: [Request],
  positions: [Position],
) {
  require is_placement(periods, reserved, lessons, positions)
  claim count_periods(
    periods,
    (turn_index, period) => is_occupied(reserved, lessons, positions, turn_index, period),
  ) == reserved.sum() + lessons[..positions.size].sum(lesson => lesson.length)

  if positions.last() is some(last) {
    earlier = positions[..positions.size - 1]
    after = last.first_period - 1
    through = after + lessons[earlier.size].length
    count_occupied(periods, reserved, lessons, earlier)
    count_run(periods, last.turn_index, after, through)
    counts_add_up(
      periods,
      (turn_index, period) => is_occupied(reserved, lessons, positions, turn_index, period),
      (turn_index, period) => is_occupied(reserved, lessons, earlier, turn_index, period),
      (turn_index, period) => turn_index == last.turn_index and after < period <= through,
    )
  } else {
    count_reserved_from(periods, reserved, 0)
  }
}

// Each period is occupied, skipped or free.
proof fn count_all(
  periods: [PeriodCount],
  reserved: [PeriodCount],
  lessons: [Request],
  positions: [Position],
) {
  claim count_periods(
    periods,
    (turn_index, period) => is_occupied(reserved, lessons, positions, turn_index, period),
  )
      + count_periods(
        periods,
        (turn_index, period) => is_skipped(reserved, lessons, positions, turn_index, period),
      )
      + count_periods(
        periods,
        (turn_index, period) => is_free(reserved, lessons, positions, turn_index, period),
      )
    == periods.sum()

  counts_add_up(
    periods,
    (_, _) => true,
    (turn_index, period) => is_occupied(reserved, lessons, positions, turn_index, period),
    (turn_index, period) => not is_occupied(reserved, lessons, positions, turn_index, period),
  )
  counts_add_up(
    periods,
    (turn_index, period) => not is_occupied(reserved, lessons, positions, turn_index, period),
    (turn_index, period) => is_skipped(reserved, lessons, positions, turn_index, period),
    (turn_index, period) => is_free(reserved, lessons, positions, turn_index, period),
  )
}

// The periods past the last ordinary lesson's end are free, unless a later turn reserves them.
proof fn count_free(
  periods: [PeriodCount],
  reserved: [PeriodCount],
  lessons: [Request],
  positions: [Position],
  end_index: Int,
  end_period: Int,
) {
  require is_placement(periods, reserved, lessons, positions)
  require positions.last() is some(last)
    and end_index == last.turn_index
    and end_period == last.first_period + lessons[positions.size - 1].length - 1
  claim count_periods(
    periods,
    (turn_index, period) => is_free(reserved, lessons, positions, turn_index, period),
  ) == periods[end_index..].sum() - end_period - reserved[end_index + 1..].sum()

  count_reserved_from(periods, reserved, end_index + 1)
  count_up_to(periods, end_index, end_period)
  prove count_periods(periods, (_, _) => true) == periods.sum()
  counts_add_up(
    periods,
    (_, _) => true,
    (turn_index, period) => not is_later(turn_index, period, end_index, end_period),
    (turn_index, period) => is_later(turn_index, period, end_index, end_period),
  )
  counts_add_up(
    periods,
    (turn_index, period) => is_later(turn_index, period, end_index, end_period),
    (turn_index, period) => turn_index >= end_index + 1
      and is_reserved(reserved, turn_index, period),
    (turn_index, period) => is_free(reserved, lessons, positions, turn_index, period),
  )
}

proof fn count_late(positions: [Position], listed: Int, deadline: Position, taught: Int) {
  require taught >= 0, listed >= 0
  require every i in 0..listed { is_late(positions, i, deadline) == (i >= taught) }
  claim range_list(0, listed).count(i => is_late(positions, i, deadline)) == max(listed - taught, 0)

  if listed > 0 { count_late(positions, listed - 1, deadline, taught) }
}
