// Applies the rules to a plan, and writes out the calendar.
part proofs/calendar, proofs/ignored

import time { Date }
import ./placement { Position, Totals }
import ./plan { DateRule, DatedLine, FixedLesson, Item, Lesson, Plan }
import ./requests {
  count_fixed, count_ordinary, fixed_lessons, held_until, list_requests, ordinary_needs, target_for,
}
import ./schedule { Schedule, make_schedule, position_of }
import ./term { DateRange }
import ./timetable { Turn, is_school_open, list_turns, turn_days }

fn is_ignored(plan: Plan, dates: [Turn], rule: DateRule) -> Bool {
  proved require dates == list_turns(plan)

  claim result == deserves_warning(plan, rule) by {
    if rule is :periods(date) and is_school_open(plan, date) { open_date_takes_a_turn(plan, date) }
  }

  match rule {
    :days_off(range) => range.last < plan.term.first or plan.term.last < range.first
    :wait(date) => date < plan.term.first
    :periods(date) => target_for(dates, date) is not :on(_)
  }
}

// R14: whether a line is one that has to get an `ignored` warning.
spec fn deserves_warning(plan: Plan, rule: DateRule) -> Bool {
  match rule {
    :days_off(range) => every date: Date {
      not (range.first <= date <= range.last and plan.term.first <= date <= plan.term.last)
    }
    :wait(date) => date < plan.term.first
    :periods(date) => not is_school_open(plan, date)
  }
}

// Nothing that's warned of has any effect. Two plans that differ only in such lines have the same
// turns, and their lessons go in the same places, with the same totals.
pub proof fn ignored_lines_change_nothing(plan: Plan, other: Plan) {
  require other.term == plan.term and other.rotation == plan.rotation
  require heeded_ranges(plan, other.holidays) == heeded_ranges(plan, plan.holidays)
  require heeded_ranges(plan, other.snow) == heeded_ranges(plan, plan.snow)
  require heeded_items(plan, other.items) == heeded_items(plan, plan.items)
  require every date: Date {
    deserves_warning(plan, :periods(date))
      or other.own_counts.get(date) == plan.own_counts.get(date)
  }

  claim make_schedule(other) == make_schedule(plan)

  same_turns(plan, other)
  same_requests(plan, plan.items, other.items)
}

spec fn heeded_ranges(plan: Plan, ranges: [DateRange]) -> List<DateRange> {
  ranges.filter(range => not deserves_warning(plan, :days_off(range)))
}

spec fn heeded_items(plan: Plan, items: [Item]) -> List<Item> {
  items.filter(item => not (item is :wait(date) and deserves_warning(plan, :wait(date))))
}

// Returns a line for each lesson, then the warnings, and then a line for the totals.
pub fn report(plan: Plan) -> Text {
  // Every lesson is printed once, in order and with its title, and the text says what was
  // scheduled.
  spec scheduled = make_schedule(plan)
  claim result.bytes
    == range_list(0, plan.items.size).flat_map(i => lesson_line(plan, scheduled, i))
      + range_list(0, plan.items.size).flat_map(i => warning_lines(plan, scheduled, i))
      + plan.dated_lines.flat_map(line => ignored_line(plan, line))
      + totals_line(scheduled.totals)

  schedule = make_schedule(plan)
  var output = "", warnings = "", ordinary_above = 0, fixed_above = 0
  for i, item in plan.items {
    // The lines so far are right. Without this, the proof takes a long search.
    invariant output.bytes == range_list(0, i).flat_map(done => lesson_line(plan, scheduled, done))
    invariant warnings.bytes
      == range_list(0, i).flat_map(done => warning_lines(plan, scheduled, done))
    invariant ordinary_above == count_ordinary(plan.items[..i])
    invariant fixed_above == count_fixed(plan.items[..i])

    match item {
      :lesson(lesson) => {
        add_lesson_line(edit output, schedule.dates, lesson, schedule.positions.get(ordinary_above))
        ordinary_above += 1
      }
      :fixed(FixedLesson { date, lesson }) => {
        placed = schedule.fixed.positions[fixed_above]
        add_lesson_line(edit output, schedule.dates, lesson, placed)
        if placed is some(position) {
          if schedule.dates[position.date].date != date {
            warnings.add("moved {date} {lesson.title}\n")
          }

          behind = placement.count_behind(schedule.positions, ordinary_above, position)
          proof behind_counts_ordinary(plan, schedule, i, position)
          if behind > 0 { warnings.add("behind {behind} {lesson.title}\n") }
        }

        fixed_above += 1
      }
      :wait(_) => {}
    }
  }

  output.add(warnings)
  add_ignored_lines(edit output, plan, schedule.dates)
  totals = schedule.totals
  output.add("used {totals.used} skipped {totals.skipped} free {totals.free}\n")
  output
}

fn add_lesson_line(edit output: Text, dates: [Turn], lesson: Lesson, placed: Position?) {
  if placed is some(position) {
    turn = dates[position.date]
    span = "{position.first_period}-{position.last_period(lesson.length)}"
    output.add("{turn.date} D{turn.rotation_day} {span} {lesson.title}\n")
  } else {
    output.add("unplaced {lesson.title}\n")
  }
}

fn add_ignored_lines(edit output: Text, plan: Plan, dates: [Turn]) {
  proved require dates == list_turns(plan)

  claim output.bytes
    == (old output).bytes + plan.dated_lines.flat_map(line => ignored_line(plan, line))

  for line in plan.dated_lines {
    if is_ignored(plan, dates, line.rule) { output.add("ignored line {line.number}\n") }
  }
}

spec fn lesson_line(plan: Plan, schedule: Schedule, i: Int) -> [u8] {
  :lesson(lesson) | :fixed(FixedLesson { lesson, .. }) = plan.items[i] else return []
  position =
    position_of(plan, schedule, i) else return "unplaced ".bytes + lesson.title.bytes + "\n"

  first = position.first_period
  turn = schedule.dates[position.date]
  time.date_text(turn.date)
    + " D"
    + signed_decimal(turn.rotation_day)
    + " "
    + signed_decimal(first)
    + "-"
    + signed_decimal(first + lesson.length - 1)
    + " "
    + lesson.title.bytes
    + "\n"
}

spec fn warning_lines(plan: Plan, schedule: Schedule, i: Int) -> [u8] {
  :fixed(FixedLesson { date, lesson }) = plan.items[i] else return []
  position = position_of(plan, schedule, i) else return []
  behind = range_list(0, i).count(above => is_behind(plan, schedule, above, position))
  moved_line = "moved ".bytes + time.date_text(date) + " " + lesson.title.bytes + "\n"
  behind_line = "behind ".bytes + signed_decimal(behind) + " " + lesson.title.bytes + "\n"
  (if schedule.dates[position.date].date != date { moved_line } else { [] })
    + (if behind > 0 { behind_line } else { [] })
}

// R11: whether the plan's item i is an ordinary lesson that's unplaced, or placed after `deadline`.
spec fn is_behind(plan: Plan, schedule: Schedule, i: Int, deadline: Position) -> Bool {
  if plan.items.get(i) is not some(:lesson(_)) { return false }
  position = position_of(plan, schedule, i) else return true
  placement.begins_after(position, deadline)
}

spec fn ignored_line(plan: Plan, line: DatedLine) -> [u8] {
  if not deserves_warning(plan, line.rule) { return [] }
  "ignored line ".bytes + signed_decimal(line.number) + "\n"
}

spec fn totals_line(totals: Totals) -> [u8] {
  "used ".bytes
    + signed_decimal(totals.used)
    + " skipped "
    + signed_decimal(totals.skipped)
    + " free "
    + signed_decimal(totals.free)
    + "\n"
}
