// Writes out a plan's schedule as the calendar that's printed.
part proofs/calendar

import time { Date }
import ./ignored { deserves_warning, is_ignored }
import ./placement { Position, Totals }
import ./plan { FixedLesson, IgnorableLine, Lesson, Plan }
import ./requests { count_fixed, count_ordinary }
import ./schedule { Schedule, make_schedule, position_of }
import ./timetable { Turn, list_turns }

// Returns a line for each lesson, then the warnings, and then a line for the totals.
pub fn report(plan: Plan) -> Text {
  // Every lesson is printed once, in order and with its title, and the text says what was
  // scheduled.
  spec scheduled = make_schedule(plan)
  claim result.bytes
    == range_list(0, plan.items.size).flat_map(i => lesson_line(plan, scheduled, i))
      + range_list(0, plan.items.size).flat_map(i => moved_and_behind_lines(plan, scheduled, i))
      + plan.ignorable_lines.flat_map(line => ignored_line(plan, line))
      + totals_line(scheduled.totals)

  schedule = make_schedule(plan)
  var output = "", warnings = "", ordinary_above = 0, fixed_above = 0
  for i, item in plan.items {
    // The lines so far are right. Without this, the proof takes a long search.
    invariant output.bytes == range_list(0, i).flat_map(done => lesson_line(plan, scheduled, done))
    invariant warnings.bytes
      == range_list(0, i).flat_map(done => moved_and_behind_lines(plan, scheduled, done))
    invariant ordinary_above == count_ordinary(plan.items[..i])
    invariant fixed_above == count_fixed(plan.items[..i])

    match item {
      :lesson(lesson) => {
        placed = schedule.ordinary_positions.get(ordinary_above)
        add_lesson_line(edit output, schedule.turns, lesson, placed)
        ordinary_above += 1
      }
      :fixed(FixedLesson { date, lesson }) => {
        placed = schedule.fixed.positions[fixed_above]
        add_lesson_line(edit output, schedule.turns, lesson, placed)
        if placed is some(position) {
          proof behind_counts_ordinary(plan, schedule, i, position)
          add_moved_line(edit warnings, lesson, date, schedule.turns[position.turn_index].date)
          add_behind_line(edit warnings, schedule, lesson, ordinary_above, position)
        }

        fixed_above += 1
      }
      :wait(_) => {}
    }
  }

  output.add(warnings)
  add_ignored_lines(edit output, plan, schedule.turns)
  add_totals_line(edit output, schedule.totals)
  output
}

fn add_lesson_line(edit output: Text, turns: [Turn], lesson: Lesson, placed: Position?) {
  if placed is some(position) {
    turn = turns[position.turn_index]
    span = "{position.first_period}-{position.last_period(lesson.length)}"
    output.add("{turn.date} D{turn.rotation_day} {span} {lesson.title}\n")
  } else {
    output.add("unplaced {lesson.title}\n")
  }
}

fn add_moved_line(edit output: Text, lesson: Lesson, asked_for: Date, placed_on: Date) {
  if placed_on != asked_for { output.add("moved {asked_for} {lesson.title}\n") }
}

// `lesson` is a fixed one that's at `position`, and is listed below `ordinary_above` ordinary ones.
fn add_behind_line(
  edit output: Text,
  schedule: Schedule,
  lesson: Lesson,
  ordinary_above: Size,
  position: Position,
) {
  proved require placement.is_in_order(schedule.ordinary_positions)

  behind = placement.count_behind(schedule.ordinary_positions, ordinary_above, position)
  if behind > 0 { output.add("behind {behind} {lesson.title}\n") }
}

fn add_ignored_lines(edit output: Text, plan: Plan, turns: [Turn]) {
  proved require turns == list_turns(plan)

  claim output.bytes
    == (old output).bytes + plan.ignorable_lines.flat_map(line => ignored_line(plan, line))

  for line in plan.ignorable_lines {
    if is_ignored(plan, turns, line.rule) { output.add("ignored line {line.number}\n") }
  }
}

fn add_totals_line(edit output: Text, totals: Totals) {
  output.add("used {totals.used} skipped {totals.skipped} free {totals.free}\n")
}

// The rest of this file says what each line has to be, for the claim on `report`.

spec fn lesson_line(plan: Plan, schedule: Schedule, i: Int) -> [u8] {
  :lesson(lesson) | :fixed(FixedLesson { lesson, .. }) = plan.items[i] else return []
  position =
    position_of(plan, schedule, i) else return "unplaced ".bytes + lesson.title.bytes + "\n"

  first = position.first_period
  turn = schedule.turns[position.turn_index]
  time.date_text(turn.date)
    + " D"
    + signed_decimal(turn.rotation_day)
    + " "
    + signed_decimal(first)
    + "-"
    + signed_decimal(first + lesson.length - 1)
    + " "
    + lesson.title.bytes
    + "\n"
}

spec fn moved_and_behind_lines(plan: Plan, schedule: Schedule, i: Int) -> [u8] {
  :fixed(FixedLesson { date, lesson }) = plan.items[i] else return []
  position = position_of(plan, schedule, i) else return []
  behind = range_list(0, i).count(above => is_behind(plan, schedule, above, position))
  moved_line = "moved ".bytes + time.date_text(date) + " " + lesson.title.bytes + "\n"
  behind_line = "behind ".bytes + signed_decimal(behind) + " " + lesson.title.bytes + "\n"
  (if schedule.turns[position.turn_index].date != date { moved_line } else { [] })
    + (if behind > 0 { behind_line } else { [] })
}

// R11: whether the plan's item i is an ordinary lesson that's unplaced, or placed after `deadline`.
spec fn is_behind(plan: Plan, schedule: Schedule, i: Int, deadline: Position) -> Bool {
  if plan.items.get(i) is not some(:lesson(_)) { return false }
  position = position_of(plan, schedule, i) else return true
  placement.begins_after(position, deadline)
}

spec fn ignored_line(plan: Plan, line: IgnorableLine) -> [u8] {
  if not deserves_warning(plan, line.rule) { return [] }
  "ignored line ".bytes + signed_decimal(line.number) + "\n"
}

spec fn totals_line(totals: Totals) -> [u8] {
  "used ".bytes
    + signed_decimal(totals.used)
    + " skipped "
    + signed_decimal(totals.skipped)
    + " free "
    + signed_decimal(totals.free)
    + "\n"
}
