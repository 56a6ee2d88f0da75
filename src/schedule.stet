// Gives each of a plan's lessons its periods: the fixed lessons first, and then the ordinary ones.
part proofs/schedule

import time { Date }
import ./fixed { Bookings, FixedRequest }
import ./placement { PeriodCount, Position, Totals }
import ./plan { FixedLesson, Item, Plan }
import ./requests { count_fixed, count_ordinary, fixed_lessons, is_past_waits, list_requests }
import ./timetable { Turn, count_given, is_school_open, is_snow_day, list_turns }

// Each position has an index into `turns`. The ordinary lessons past the end of
// `ordinary_positions` are unplaced.
pub data Schedule {
  turns: List<Turn>,
  fixed: Bookings,
  ordinary_positions: List<Position>,
  totals: Totals,
}

pub fn make_schedule(plan: Plan) -> Schedule {
  // The plan's lessons are placed in the plan's turns, so P2, P3 and R8 hold of the whole calendar.
  spec available = list_turns(plan).map(turn => turn.periods)
  spec wanted = list_requests(plan.items, list_turns(plan))
  claim result.turns == list_turns(plan)
  claim result.fixed == fixed.place(available, wanted.fixed)
  claim result.ordinary_positions
    == placement.place(available, result.fixed.reserved, wanted.ordinary)
  claim result.totals == placement.totals(
    available, result.fixed.reserved, wanted.ordinary, result.ordinary_positions,
  )

  // No lesson is on a weekend, a holiday, a snow day or a date outside the term, or in a period
  // past its date's own count or, if it has none, its rotation day's.
  claim result.fixed.positions.size == count_fixed(plan.items)
  claim every i, item in plan.items {
    if position_of(plan, result, i) is some(position) {
      result.turns.get(position.turn_index) is some(turn)
        and is_school_open(plan, turn.date)
        and 1 <= position.first_period
        and position.first_period + length_of(item) - 1 <= count_given(plan, turn)
    }
  }

  // No period is booked twice, by lessons of either kind.
  claim every later in 0..plan.items.size {
    every earlier in 0..later { not do_clash(plan, result, earlier, later) }
  }

  // A fixed lesson is on its own date, or later only because that's a snow day, or is unplaced.
  claim every i, item in plan.items {
    if item is :fixed(FixedLesson { date, .. }) and date_of(plan, result, i) is some(placed) {
      placed == date or (placed > date and is_snow_day(plan, date))
    }
  }

  // No ordinary lesson is dated before a wait that's listed above it.
  claim every i, item in plan.items {
    if item is :lesson(_) and date_of(plan, result, i) is some(placed) {
      is_past_waits(plan.items, i, placed)
    }
  }

  // By the calendar, each ordinary lesson is over before any later one begins.
  claim placement.is_in_order(result.ordinary_positions)
  claim every later in 0..result.ordinary_positions.size {
    every earlier in 0..later {
      first = result.ordinary_positions[earlier]
      second = result.ordinary_positions[later]
      result.turns[first.turn_index].date < result.turns[second.turn_index].date
        or (first.turn_index == second.turn_index
          and first.first_period + wanted.ordinary[earlier].length <= second.first_period)
    }
  }

  claim never panics
  claim terminates

  turns = list_turns(plan)
  periods = turns.map(turn => turn.periods)
  requests = list_requests(plan.items, turns)
  bookings = fixed.place(periods, requests.fixed)
  ordinary_positions = placement.place(periods, bookings.reserved, requests.ordinary)
  totals = placement.totals(periods, bookings.reserved, requests.ordinary, ordinary_positions)
  proof counts_rise(plan.items)
  proof fixed_lessons_are_apart(periods, requests.fixed, bookings.positions)
  Schedule { turns, fixed: bookings, ordinary_positions, totals }
}

// Where the plan's item i is. It's none for an unplaced lesson, and for a wait.
pub spec fn position_of(plan: Plan, schedule: Schedule, i: Int) -> Position? {
  match plan.items[i] {
    :lesson(_) => schedule.ordinary_positions.get(count_ordinary(plan.items[..i]))
    :fixed(_) => try schedule.fixed.positions.get(count_fixed(plan.items[..i]))
    :wait(_) => none
  }
}

spec fn date_of(plan: Plan, schedule: Schedule, i: Int) -> Date? {
  (try schedule.turns.get((try position_of(plan, schedule, i)).turn_index)).date
}

spec fn length_of(item: Item) -> Int {
  if item is :lesson(lesson) | :fixed(FixedLesson { lesson, .. }) { lesson.length } else { 0 }
}

// Whether the plan's items i and j share a period.
spec fn do_clash(plan: Plan, schedule: Schedule, i: Int, j: Int) -> Bool {
  position_of(plan, schedule, i) is some(one)
    and position_of(plan, schedule, j) is some(other)
    and date_of(plan, schedule, i) == date_of(plan, schedule, j)
    and one.first_period < other.first_period + length_of(plan.items[j])
    and other.first_period < one.first_period + length_of(plan.items[i])
}

// No ordinary lesson or wait ever changes where a fixed lesson goes.
pub proof fn only_fixed_lines_matter(plan: Plan, other: Plan) {
  require other == Plan { ..plan, items: other.items }
  require fixed_lessons(other.items) == fixed_lessons(plan.items)

  claim make_schedule(other).turns == make_schedule(plan).turns
  claim make_schedule(other).fixed == make_schedule(plan).fixed

  items_change_no_turn(plan, other)
}
