// Applies the rules to a plan, and writes out the calendar.
part proofs/calendar, proofs/ignored

import time { Date }
import ./fixed { Bookings, FixedRequest, Target }
import ./placement { PeriodCount, Position, Request, Totals }
import ./plan { DateRule, DatedLine, FixedLesson, Item, Lesson, Plan }
import ./term { DateRange }
import ./timetable {
  Turn, are_in_order, count_given, first_turn_from, is_school_open, is_snow_day, list_turns,
  turn_days,
}

fn target_for(dates: [Turn], date: Date) -> Target {
  claim if are_in_order(dates) { is_target_for(dates, date, result) }

  at = first_turn_from(dates, date)
  if at == dates.size or dates[at].date != date { return :nowhere }
  if dates[at].is_snow { :after(at) } else { :on(at) }
}

fn fixed_request(dates: [Turn], line: FixedLesson) -> FixedRequest {
  FixedRequest { length: line.lesson.length, target: target_for(dates, line.date) }
}

spec fn is_target_for(dates: [Turn], date: Date, target: Target) -> Bool {
  match target {
    :on(at) => at < dates.size and dates[at].date == date and not dates[at].is_snow
    :after(at) => at < dates.size and dates[at].date == date and dates[at].is_snow
    :nowhere => every turn in dates { turn.date != date }
  }
}

// What each lesson needs. Each kind is listed in input order.
data Requests { ordinary: List<Request>, fixed: List<FixedRequest> }

fn list_requests(items: [Item], dates: [Turn]) -> Requests {
  proved require are_in_order(dates)

  claim result.ordinary.size == count_ordinary(items) and result.fixed.size == count_fixed(items)
  claim every i in 0..items.size { is_requested(items, dates, result, i) }
  claim needs_of(result.ordinary) == ordinary_needs(items, dates)
  claim result.fixed == fixed_lessons(items).map(line => fixed_request(dates, line))
  claim every request in result.fixed {
    if request.target is :after(at) { at < dates.size }
  }

  var requests = Requests { ordinary: [], fixed: [] }, not_before: Size = 0
  for i, item in items {
    // The items so far have their requests, and `not_before` stands for all the waits among them.
    invariant every done in 0..i { is_requested(items, dates, requests, done) }
    invariant not_before == held_until(items[..i], dates)
    invariant requests.fixed.size == count_fixed(items[..i])
    invariant every at, turn in dates { (at >= not_before) == is_past_waits(items, i, turn.date) }

    match item {
      :lesson(lesson) => requests.ordinary.push(Request { length: lesson.length, not_before })
      :fixed(line) => requests.fixed.push(fixed_request(dates, line))
      :wait(date) => not_before = max(not_before, first_turn_from(dates, date))
    }
  }

  requests
}

// Whether item i has its request, with its length and just the dates that it may have.
spec fn is_requested(items: [Item], dates: [Turn], requests: Requests, i: Int) -> Bool {
  match items[i] {
    :lesson(lesson) => requests.ordinary.get(count_ordinary(items[..i])) is some(request)
      and request.length == lesson.length
      and every at, turn in dates {
        (at >= request.not_before) == is_past_waits(items, i, turn.date)
      }
    :fixed(FixedLesson { date, lesson }) => requests.fixed.get(count_fixed(items[..i]))
        is some(request)
      and request.length == lesson.length
      and is_target_for(dates, date, request.target)
    :wait(_) => true
  }
}

// Whether the date is on or after that of every wait above item i.
spec fn is_past_waits(items: [Item], i: Int, date: Date) -> Bool {
  every above in 0..i {
    if items.get(above) is some(:wait(wait)) { wait <= date }
  }
}

// A position's date is an index into `dates`. `positions` are the ordinary lessons', and those
// past the last position are unplaced.
data Schedule { dates: List<Turn>, fixed: Bookings, positions: List<Position>, totals: Totals }

fn make_schedule(plan: Plan) -> Schedule {
  // The plan's lessons are placed in the plan's turns, so P2, P3 and R8 hold of the whole calendar.
  spec available = list_turns(plan).map(turn => turn.periods)
  spec wanted = list_requests(plan.items, list_turns(plan))
  claim result.dates == list_turns(plan)
  claim result.fixed == fixed.place(available, wanted.fixed)
  claim result.positions == placement.place(available, result.fixed.reserved, wanted.ordinary)
  claim result.totals
    == placement.totals(available, result.fixed.reserved, wanted.ordinary, result.positions)

  // No lesson is on a weekend, a holiday, a snow day or a date outside the term, or in a period
  // past its date's own count or, if it has none, its rotation day's.
  claim result.fixed.positions.size == count_fixed(plan.items)
  claim every i, item in plan.items {
    if position_of(plan, result, i) is some(position) {
      result.dates.get(position.date) is some(turn)
        and is_school_open(plan, turn.date)
        and 1 <= position.first_period
        and position.first_period + length_of(item) - 1 <= count_given(plan, turn)
    }
  }

  // No lesson runs past the count that was given for its date.
  claim every i, item in plan.items {
    if position_of(plan, result, i) is some(position)
        and date_of(plan, result, i) is some(date)
        and plan.own_counts.get(date) is some(count) {
      position.first_period + length_of(item) - 1 <= count
    }
  }

  // No period is booked twice, by lessons of either kind.
  claim every later in 0..plan.items.size {
    every earlier in 0..later { not do_clash(plan, result, earlier, later) }
  }

  // A fixed lesson is on its own date, or later only because that's a snow day, or is unplaced.
  claim every i, item in plan.items {
    if item is :fixed(FixedLesson { date, .. }) and date_of(plan, result, i) is some(placed) {
      placed == date or (placed > date and is_snow_day(plan, date))
    }
  }

  // No ordinary lesson is dated before a wait that's listed above it.
  claim every i, item in plan.items {
    if item is :lesson(_) and date_of(plan, result, i) is some(placed) {
      is_past_waits(plan.items, i, placed)
    }
  }

  // By the calendar, each ordinary lesson is over before any later one begins.
  claim placement.is_in_order(result.positions)
  claim every later in 0..result.positions.size {
    every earlier in 0..later {
      first = result.positions[earlier]
      second = result.positions[later]
      result.dates[first.date].date < result.dates[second.date].date
        or (first.date == second.date
          and first.first_period + wanted.ordinary[earlier].length <= second.first_period)
    }
  }

  claim never panics
  claim terminates

  dates = list_turns(plan)
  periods = dates.map(turn => turn.periods)
  requests = list_requests(plan.items, dates)
  bookings = fixed.place(periods, requests.fixed)
  positions = placement.place(periods, bookings.reserved, requests.ordinary)
  totals = placement.totals(periods, bookings.reserved, requests.ordinary, positions)
  proof counts_rise(plan.items)
  proof fixed_lessons_are_apart(periods, requests.fixed, bookings.positions)
  Schedule { dates, fixed: bookings, positions, totals }
}

// No ordinary lesson or wait ever changes where a fixed lesson goes.
pub proof fn only_fixed_lines_matter(plan: Plan, other: Plan) {
  require other == Plan { ..plan, items: other.items }
  require fixed_lessons(other.items) == fixed_lessons(plan.items)

  claim make_schedule(other).dates == make_schedule(plan).dates
  claim make_schedule(other).fixed == make_schedule(plan).fixed
}

spec fn fixed_lessons(items: [Item]) -> List<FixedLesson> {
  items.filter_map(item => if item is :fixed(FixedLesson { date, lesson }) {
    some(FixedLesson { date, lesson })
  } else {
    none
  })
}

spec fn length_of(item: Item) -> Int {
  if item is :lesson(lesson) | :fixed(FixedLesson { lesson, .. }) { lesson.length } else { 0 }
}

spec fn date_of(plan: Plan, schedule: Schedule, i: Int) -> Date? {
  (try schedule.dates.get((try position_of(plan, schedule, i)).date)).date
}

// Whether the plan's items i and j share a period.
spec fn do_clash(plan: Plan, schedule: Schedule, i: Int, j: Int) -> Bool {
  position_of(plan, schedule, i) is some(one)
    and position_of(plan, schedule, j) is some(other)
    and date_of(plan, schedule, i) == date_of(plan, schedule, j)
    and one.first_period < other.first_period + length_of(plan.items[j])
    and other.first_period < one.first_period + length_of(plan.items[i])
}

fn is_ignored(plan: Plan, dates: [Turn], rule: DateRule) -> Bool {
  proved require dates == list_turns(plan)

  claim result == deserves_warning(plan, rule) by {
    if rule is :periods(date) and is_school_open(plan, date) { open_date_takes_a_turn(plan, date) }
  }

  match rule {
    :days_off(range) => range.last < plan.term.first or plan.term.last < range.first
    :wait(date) => date < plan.term.first
    :periods(date) => target_for(dates, date) is not :on(_)
  }
}

// R14: whether a line is one that has to get an `ignored` warning.
spec fn deserves_warning(plan: Plan, rule: DateRule) -> Bool {
  match rule {
    :days_off(range) => every date: Date {
      not (range.first <= date <= range.last and plan.term.first <= date <= plan.term.last)
    }
    :wait(date) => date < plan.term.first
    :periods(date) => not is_school_open(plan, date)
  }
}

// Nothing that's warned of has any effect. Two plans that differ only in such lines have the same
// turns, and their lessons go in the same places, with the same totals.
pub proof fn ignored_lines_change_nothing(plan: Plan, other: Plan) {
  require other.term == plan.term and other.rotation == plan.rotation
  require heeded_ranges(plan, other.holidays) == heeded_ranges(plan, plan.holidays)
  require heeded_ranges(plan, other.snow) == heeded_ranges(plan, plan.snow)
  require heeded_items(plan, other.items) == heeded_items(plan, plan.items)
  require every date: Date {
    deserves_warning(plan, :periods(date))
      or other.own_counts.get(date) == plan.own_counts.get(date)
  }

  claim make_schedule(other) == make_schedule(plan)

  same_turns(plan, other)
  same_requests(plan, plan.items, other.items)
}

spec fn heeded_ranges(plan: Plan, ranges: [DateRange]) -> List<DateRange> {
  ranges.filter(range => not deserves_warning(plan, :days_off(range)))
}

spec fn heeded_items(plan: Plan, items: [Item]) -> List<Item> {
  items.filter(item => not (item is :wait(date) and deserves_warning(plan, :wait(date))))
}

// Returns a line for each lesson, then the warnings, and then a line for the totals.
pub fn report(plan: Plan) -> Text {
  // Every lesson is printed once, in order and with its title, and the text says what was
  // scheduled.
  spec scheduled = make_schedule(plan)
  claim result.bytes
    == range_list(0, plan.items.size).flat_map(i => lesson_line(plan, scheduled, i))
      + range_list(0, plan.items.size).flat_map(i => warning_lines(plan, scheduled, i))
      + plan.dated_lines.flat_map(line => ignored_line(plan, line))
      + totals_line(scheduled.totals)

  schedule = make_schedule(plan)
  var output = "", warnings = "", ordinary_above = 0, fixed_above = 0
  for i, item in plan.items {
    // The lines so far are right. Without this, the proof takes a long search.
    invariant output.bytes == range_list(0, i).flat_map(done => lesson_line(plan, scheduled, done))
    invariant warnings.bytes
      == range_list(0, i).flat_map(done => warning_lines(plan, scheduled, done))
    invariant ordinary_above == count_ordinary(plan.items[..i])
    invariant fixed_above == count_fixed(plan.items[..i])

    match item {
      :lesson(lesson) => {
        add_lesson_line(edit output, schedule.dates, lesson, schedule.positions.get(ordinary_above))
        ordinary_above += 1
      }
      :fixed(FixedLesson { date, lesson }) => {
        placed = schedule.fixed.positions[fixed_above]
        add_lesson_line(edit output, schedule.dates, lesson, placed)
        if placed is some(position) {
          if schedule.dates[position.date].date != date {
            warnings.add("moved {date} {lesson.title}\n")
          }

          behind = placement.count_behind(schedule.positions, ordinary_above, position)
          proof behind_counts_ordinary(plan, schedule, i, position)
          if behind > 0 { warnings.add("behind {behind} {lesson.title}\n") }
        }

        fixed_above += 1
      }
      :wait(_) => {}
    }
  }

  output.add(warnings)
  add_ignored_lines(edit output, plan, schedule.dates)
  totals = schedule.totals
  output.add("used {totals.used} skipped {totals.skipped} free {totals.free}\n")
  output
}

fn add_lesson_line(edit output: Text, dates: [Turn], lesson: Lesson, placed: Position?) {
  if placed is some(position) {
    turn = dates[position.date]
    span = "{position.first_period}-{position.last_period(lesson.length)}"
    output.add("{turn.date} D{turn.rotation_day} {span} {lesson.title}\n")
  } else {
    output.add("unplaced {lesson.title}\n")
  }
}

fn add_ignored_lines(edit output: Text, plan: Plan, dates: [Turn]) {
  proved require dates == list_turns(plan)

  claim output.bytes
    == (old output).bytes + plan.dated_lines.flat_map(line => ignored_line(plan, line))

  for line in plan.dated_lines {
    if is_ignored(plan, dates, line.rule) { output.add("ignored line {line.number}\n") }
  }
}

spec fn count_ordinary(items: [Item]) -> Int { items.count(item => item is :lesson(_)) }
spec fn count_fixed(items: [Item]) -> Int { items.count(item => item is :fixed(_)) }

// Where the plan's item i is. It's none for an unplaced lesson, and for a wait.
spec fn position_of(plan: Plan, schedule: Schedule, i: Int) -> Position? {
  match plan.items[i] {
    :lesson(_) => schedule.positions.get(count_ordinary(plan.items[..i]))
    :fixed(_) => try schedule.fixed.positions.get(count_fixed(plan.items[..i]))
    :wait(_) => none
  }
}

spec fn lesson_line(plan: Plan, schedule: Schedule, i: Int) -> [u8] {
  :lesson(lesson) | :fixed(FixedLesson { lesson, .. }) = plan.items[i] else return []
  position =
    position_of(plan, schedule, i) else return "unplaced ".bytes + lesson.title.bytes + "\n"

  first = position.first_period
  turn = schedule.dates[position.date]
  time.date_text(turn.date)
    + " D"
    + signed_decimal(turn.rotation_day)
    + " "
    + signed_decimal(first)
    + "-"
    + signed_decimal(first + lesson.length - 1)
    + " "
    + lesson.title.bytes
    + "\n"
}

spec fn warning_lines(plan: Plan, schedule: Schedule, i: Int) -> [u8] {
  :fixed(FixedLesson { date, lesson }) = plan.items[i] else return []
  position = position_of(plan, schedule, i) else return []
  behind = range_list(0, i).count(above => is_behind(plan, schedule, above, position))
  moved_line = "moved ".bytes + time.date_text(date) + " " + lesson.title.bytes + "\n"
  behind_line = "behind ".bytes + signed_decimal(behind) + " " + lesson.title.bytes + "\n"
  (if schedule.dates[position.date].date != date { moved_line } else { [] })
    + (if behind > 0 { behind_line } else { [] })
}

// R11: whether the plan's item i is an ordinary lesson that's unplaced, or placed after `deadline`.
spec fn is_behind(plan: Plan, schedule: Schedule, i: Int, deadline: Position) -> Bool {
  if plan.items.get(i) is not some(:lesson(_)) { return false }
  position = position_of(plan, schedule, i) else return true
  placement.begins_after(position, deadline)
}

spec fn ignored_line(plan: Plan, line: DatedLine) -> [u8] {
  if not deserves_warning(plan, line.rule) { return [] }
  "ignored line ".bytes + signed_decimal(line.number) + "\n"
}

spec fn totals_line(totals: Totals) -> [u8] {
  "used ".bytes
    + signed_decimal(totals.used)
    + " skipped "
    + signed_decimal(totals.skipped)
    + " free "
    + signed_decimal(totals.free)
    + "\n"
}
