// The class's timetable: which dates take a turn of the rotation, and how many periods each has.
part proofs/timetable

import time { Date }
import ./placement { PeriodCount }
import ./plan { Plan }
import ./rotation
import ./term

// A date that takes a turn of the rotation.
pub data Turn { date: Date, rotation_day: Int, periods: PeriodCount, is_snow: Bool }

pub fn list_turns(plan: Plan) -> List<Turn> {
  // R2: exactly the right dates take a turn, in order.
  claim result.map(turn => turn.date.day_number()) == turn_days(plan)

  // R3, R4 and R12: the turns go round the rotation. Unless it snows, each has its date's own count
  // of periods, or else its rotation day's.
  claim follows_rotation(plan, result)

  // No date comes round twice.
  claim are_in_order(result)

  // The turns that lessons are moved from are those that R6 calls snow days. The others are open.
  claim every turn in result { turn.is_snow == is_snow_day(plan, turn.date) }
  claim every turn in result { turn.is_snow or is_school_open(plan, turn.date) }

  weekdays = term.weekdays(plan.term, plan.holidays, plan.snow)
  marks = weekdays.map(weekday => weekday.mark)
  days = rotation.rotation_days(marks, plan.rotation.size)
  var found = List<Turn>()
  for i, weekday in weekdays {
    // A turn's index is the count of earlier non-holidays, which P1 takes its day from.
    invariant found.size == marks[..i].count(mark => mark is not :holiday)

    rotation_day = days[i] else continue
    is_snow = weekday.mark is :snow
    count = plan.own_counts.get(weekday.date) else plan.rotation[rotation_day - 1]
    periods = if is_snow { 0 } else { count }
    found.push(Turn { date: weekday.date, rotation_day, periods, is_snow })
  }

  proof turn_days_rise(plan)
  found
}

pub spec fn turn_days(plan: Plan) -> List<Int> {
  plan.term.days().filter(term.is_weekday).filter(day => not term.is_covered(plan.holidays, day))
}

spec fn follows_rotation(plan: Plan, turns: [Turn]) -> Bool {
  every i, turn in turns {
    turn.rotation_day == 1 + i % plan.rotation.size
      and turn.is_snow == term.is_covered(plan.snow, turn.date.day_number())
      and turn.periods == if turn.is_snow { 0 } else { count_given(plan, turn) }
  }
}

pub spec fn count_given(plan: Plan, turn: Turn) -> Int {
  plan.own_counts.get(turn.date) else plan.rotation[turn.rotation_day - 1]
}

pub spec fn are_in_order(turns: [Turn]) -> Bool {
  every later in 0..turns.size {
    every earlier in 0..later { turns[earlier].date < turns[later].date }
  }
}

pub spec fn is_school_open(plan: Plan, date: Date) -> Bool {
  plan.term.first <= date <= plan.term.last
    and time.weekday_of(date) <= 5
    and (every range in plan.holidays { date < range.first or range.last < date })
    and (every range in plan.snow { date < range.first or range.last < date })
}

pub spec fn is_snow_day(plan: Plan, date: Date) -> Bool {
  plan.term.first <= date <= plan.term.last
    and time.weekday_of(date) <= 5
    and (every range in plan.holidays { date < range.first or range.last < date })
    and (any range in plan.snow { range.first <= date <= range.last })
}

// A `periods` line changes no date's rotation day, and no other date's periods.
pub proof fn count_changes_only_its_date(plan: Plan, other: Plan, named: Date) {
  require other == Plan { ..plan, own_counts: other.own_counts }
  require every date: Date {
    date == named or other.own_counts.get(date) == plan.own_counts.get(date)
  }

  claim list_turns(other).size == list_turns(plan).size
  claim every i, turn in list_turns(plan) {
    changed = list_turns(other)[i]
    changed.date == turn.date
      and changed.rotation_day == turn.rotation_day
      and changed.is_snow == turn.is_snow
      and (turn.date == named or changed.periods == turn.periods)
  }
}

// Returns the index of the first turn on or after the date, or the count of turns if there's none.
pub fn first_turn_from(turns: [Turn], date: Date) -> Size {
  claim result <= turns.size
  claim if are_in_order(turns) {
    every at, turn in turns { (at >= result) == (turn.date >= date) }
  }

  turns.partition_point(turn => turn.date < date)
}
