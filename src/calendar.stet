// Applies the rules to a plan, and writes out the calendar.
part proofs/calendar

import time { Date }
import ./fixed { Bookings, FixedRequest, Target }
import ./placement { PeriodCount, Position, Request, Totals }
import ./plan { FixedLesson, Item, Lesson, Plan }
import ./term
import ./turns

// A date that takes a turn of the rotation.
data Turn { date: Date, rotation_day: Int, periods: PeriodCount, is_snow: Bool }

fn list_turns(plan: Plan) -> List<Turn> {
  // R2: exactly the right dates take a turn, in order.
  claim result.map(turn => time.epoch_day(turn.date)) == turn_days(plan)

  // R3 and R4: the turns go round the rotation, and have their day's periods unless it snows.
  claim follows_rotation(plan, result)

  // A date has periods only if the school is open, and no date comes round twice.
  claim every turn in result { turn.periods == 0 or is_school_open(plan, turn.date) }
  claim every later in 0..result.size {
    every earlier in 0..later { result[earlier].date < result[later].date }
  }

  weekdays = term.weekdays(plan.term, plan.holidays, plan.snow)
  marks = weekdays.map(weekday => weekday.mark)
  days = turns.rotation_days(marks, plan.rotation.size)
  var found = List<Turn>()
  for i, weekday in weekdays {
    // A turn's index is the count of earlier non-holidays, which P1 takes its day from.
    invariant found.size == marks[..i].count(mark => mark is not :holiday)

    rotation_day = days[i] else continue
    is_snow = weekday.mark is :snow
    periods = if is_snow { 0 } else { plan.rotation[rotation_day - 1] }
    found.push(Turn { date: weekday.date, rotation_day, periods, is_snow })
  }

  proof turn_days_rise(plan)
  found
}

spec fn turn_days(plan: Plan) -> List<Int> {
  plan.term.days().filter(term.is_weekday).filter(day => not term.is_covered(plan.holidays, day))
}

spec fn follows_rotation(plan: Plan, dates: [Turn]) -> Bool {
  every i, turn in dates {
    turn.rotation_day == 1 + i % plan.rotation.size
      and turn.is_snow == term.is_covered(plan.snow, time.epoch_day(turn.date))
      and turn.periods == if turn.is_snow { 0 } else { plan.rotation[turn.rotation_day - 1] }
  }
}

// Returns the index of the first turn on or after the date, or the count of turns if there's none.
fn first_turn_from(dates: [Turn], date: Date) -> Size {
  dates.partition_point(turn => turn.date < date)
}

fn target_for(dates: [Turn], date: Date) -> Target {
  at = first_turn_from(dates, date)
  if at == dates.size or dates[at].date != date { return :nowhere }
  if dates[at].is_snow { :after(at) } else { :on(at) }
}

// What each lesson needs. Each kind is listed in input order.
data Requests { ordinary: List<Request>, fixed: List<FixedRequest> }

fn list_requests(items: [Item], dates: [Turn]) -> Requests {
  var requests = Requests { ordinary: [], fixed: [] }, not_before: Size = 0
  for item in items {
    match item {
      :lesson(lesson) => requests.ordinary.push(Request { length: lesson.length, not_before })
      :fixed(FixedLesson { date, lesson }) =>
        requests.fixed.push(FixedRequest { length: lesson.length, target: target_for(dates, date) })
      :wait(date) => not_before = max(not_before, first_turn_from(dates, date))
    }
  }

  requests
}

// A position's date is an index into `dates`. `positions` are the ordinary lessons', and those
// past the last position are unplaced.
data Schedule { dates: List<Turn>, fixed: Bookings, positions: List<Position>, totals: Totals }

fn make_schedule(plan: Plan) -> Schedule {
  // The plan's lessons are placed in the plan's turns, so P2, P3 and R8 hold of the whole calendar.
  spec available = list_turns(plan).map(turn => turn.periods)
  spec wanted = list_requests(plan.items, list_turns(plan))
  claim result.dates == list_turns(plan)
  claim result.fixed == fixed.place(available, wanted.fixed)
  claim result.positions == placement.place(available, result.fixed.reserved, wanted.ordinary)
  claim result.totals
    == placement.totals(available, result.fixed.reserved, wanted.ordinary, result.positions)

  // No lesson is on a weekend, a holiday, a snow day or a date outside the term.
  claim every position in result.positions {
    is_school_open(plan, result.dates[position.date].date)
  }

  // No lesson is in a period that its rotation day doesn't give the class.
  claim every i, position in result.positions {
    rotation_day = result.dates[position.date].rotation_day
    1 <= position.first_period
      and position.first_period + wanted.ordinary[i].length - 1 <= plan.rotation[rotation_day - 1]
  }

  // By the calendar, each ordinary lesson is over before any later one begins.
  claim every later in 0..result.positions.size {
    every earlier in 0..later {
      first = result.positions[earlier]
      second = result.positions[later]
      result.dates[first.date].date < result.dates[second.date].date
        or (first.date == second.date
          and first.first_period + wanted.ordinary[earlier].length <= second.first_period)
    }
  }

  claim never panics
  claim terminates

  dates = list_turns(plan)
  periods = dates.map(turn => turn.periods)
  requests = list_requests(plan.items, dates)
  bookings = fixed.place(periods, requests.fixed)
  positions = placement.place(periods, bookings.reserved, requests.ordinary)
  totals = placement.totals(periods, bookings.reserved, requests.ordinary, positions)
  Schedule { dates, fixed: bookings, positions, totals }
}

spec fn is_school_open(plan: Plan, date: Date) -> Bool {
  plan.term.first <= date <= plan.term.last
    and time.weekday_of(date) <= 5
    and (every range in plan.holidays { date < range.first or range.last < date })
    and (every range in plan.snow { date < range.first or range.last < date })
}

// Returns a line for each lesson, then the warnings, and then a line for the totals.
pub fn report(plan: Plan) -> Text {
  // Every lesson is printed once, in order and with its title, and the text says what was
  // scheduled.
  spec scheduled = make_schedule(plan)
  claim result.bytes
    == range_list(0, plan.items.size).flat_map(i => lesson_line(plan, scheduled, i))
      + range_list(0, plan.items.size).flat_map(i => warning_lines(plan, scheduled, i))
      + totals_line(scheduled.totals)

  schedule = make_schedule(plan)
  var output = "", warnings = "", ordinary_above = 0, fixed_above = 0
  for i, item in plan.items {
    // The lines so far are right. Without this, the proof takes a long search.
    invariant output.bytes == range_list(0, i).flat_map(done => lesson_line(plan, scheduled, done))
    invariant warnings.bytes
      == range_list(0, i).flat_map(done => warning_lines(plan, scheduled, done))

    match item {
      :lesson(lesson) => {
        add_lesson_line(edit output, schedule.dates, lesson, schedule.positions.get(ordinary_above))
        ordinary_above += 1
      }
      :fixed(FixedLesson { date, lesson }) => {
        placed = schedule.fixed.positions[fixed_above]
        add_lesson_line(edit output, schedule.dates, lesson, placed)
        if placed is some(position) {
          if schedule.dates[position.date].date != date {
            warnings.add("moved {date} {lesson.title}\n")
          }

          behind = placement.count_behind(schedule.positions, ordinary_above, position)
          if behind > 0 { warnings.add("behind {behind} {lesson.title}\n") }
        }

        fixed_above += 1
      }
      :wait(_) => {}
    }
  }

  output.add(warnings)
  totals = schedule.totals
  output.add("used {totals.used} skipped {totals.skipped} free {totals.free}\n")
  output
}

fn add_lesson_line(edit output: Text, dates: [Turn], lesson: Lesson, placed: Position?) {
  if placed is some(position) {
    turn = dates[position.date]
    span = "{position.first_period}-{position.last_period(lesson.length)}"
    output.add("{turn.date} D{turn.rotation_day} {span} {lesson.title}\n")
  } else {
    output.add("unplaced {lesson.title}\n")
  }
}

spec fn count_ordinary(items: [Item]) -> Int { items.count(item => item is :lesson(_)) }
spec fn count_fixed(items: [Item]) -> Int { items.count(item => item is :fixed(_)) }

// Where the plan's item i is. It's none for an unplaced lesson, and for a wait.
spec fn position_of(plan: Plan, schedule: Schedule, i: Int) -> Position? {
  match plan.items[i] {
    :lesson(_) => schedule.positions.get(count_ordinary(plan.items[..i]))
    :fixed(_) => try schedule.fixed.positions.get(count_fixed(plan.items[..i]))
    :wait(_) => none
  }
}

spec fn lesson_line(plan: Plan, schedule: Schedule, i: Int) -> [u8] {
  :lesson(lesson) | :fixed(FixedLesson { lesson, .. }) = plan.items[i] else return []
  position =
    position_of(plan, schedule, i) else return "unplaced ".bytes + lesson.title.bytes + "\n"

  first = position.first_period
  turn = schedule.dates[position.date]
  time.date_text(turn.date)
    + " D"
    + signed_decimal(turn.rotation_day)
    + " "
    + signed_decimal(first)
    + "-"
    + signed_decimal(first + lesson.length - 1)
    + " "
    + lesson.title.bytes
    + "\n"
}

spec fn warning_lines(plan: Plan, schedule: Schedule, i: Int) -> [u8] {
  :fixed(FixedLesson { date, lesson }) = plan.items[i] else return []
  position = position_of(plan, schedule, i) else return []
  behind = range_list(0, i).count(above => is_behind(plan, schedule, above, position))
  moved_line = "moved ".bytes + time.date_text(date) + " " + lesson.title.bytes + "\n"
  behind_line = "behind ".bytes + signed_decimal(behind) + " " + lesson.title.bytes + "\n"
  (if schedule.dates[position.date].date != date { moved_line } else { [] })
    + (if behind > 0 { behind_line } else { [] })
}

// R11: whether the plan's item i is an ordinary lesson that's unplaced, or placed after `deadline`.
spec fn is_behind(plan: Plan, schedule: Schedule, i: Int, deadline: Position) -> Bool {
  if plan.items.get(i) is not some(:lesson(_)) { return false }
  position = position_of(plan, schedule, i) else return true
  (position.date, position.first_period) > (deadline.date, deadline.first_period)
}

spec fn totals_line(totals: Totals) -> [u8] {
  "used ".bytes
    + signed_decimal(totals.used)
    + " skipped "
    + signed_decimal(totals.skipped)
    + " free "
    + signed_decimal(totals.free)
    + "\n"
}
