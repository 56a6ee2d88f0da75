// Why just the right lines get an `ignored` warning, and why those change neither the turns nor
// what the lessons need.
part of ignored

proof fn open_date_takes_a_turn(plan: Plan, date: Date) {
  require is_school_open(plan, date)
  claim any turn in list_turns(plan) { turn.date == date }

  day = date.day_number()
  prove plan.term.days()[day - plan.term.first.day_number()] == day
  prove turn_days(plan).has(day)
}

proof fn same_cover(plan: Plan, ranges: [DateRange], day: Int) {
  require plan.term.first.day_number() <= day <= plan.term.last.day_number()
  claim term.is_covered(heeded_ranges(plan, ranges), day) == term.is_covered(ranges, day)
}

proof fn same_days_left(days: [Int], ranges: [DateRange], others: [DateRange]) {
  require every day in days { term.is_covered(others, day) == term.is_covered(ranges, day) }
  claim days.filter(day => not term.is_covered(others, day))
    == days.filter(day => not term.is_covered(ranges, day))

  if not days.is_empty() { same_days_left(days[..days.size - 1], ranges, others) }
}

proof fn same_turns(plan: Plan, other: Plan) {
  require other.term == plan.term and other.rotation == plan.rotation
  require heeded_ranges(plan, other.holidays) == heeded_ranges(plan, plan.holidays)
  require heeded_ranges(plan, other.snow) == heeded_ranges(plan, plan.snow)
  require every date: Date {
    deserves_warning(plan, :periods(date))
      or other.own_counts.get(date) == plan.own_counts.get(date)
  }

  claim list_turns(other) == list_turns(plan)

  prove every day in plan.term.first.day_number()..=plan.term.last.day_number() {
    term.is_covered(other.holidays, day) == term.is_covered(plan.holidays, day)
      and term.is_covered(other.snow, day) == term.is_covered(plan.snow, day)
  } by {
    same_cover(plan, plan.holidays, day)
    same_cover(plan, other.holidays, day)
    same_cover(plan, plan.snow, day)
    same_cover(plan, other.snow, day)
  }

  same_days_left(plan.term.days().filter(term.is_weekday), plan.holidays, other.holidays)
  prove turn_days(other) == turn_days(plan)
  prove every i, turn in list_turns(plan) { list_turns(other)[i].date == turn.date }
  prove every i, turn in list_turns(plan) { list_turns(other)[i].is_snow == turn.is_snow }
  prove every turn in list_turns(plan) { turn.is_snow or is_school_open(plan, turn.date) }
}

proof fn early_waits_hold_nothing(plan: Plan, items: [Item], turns: [Turn]) {
  require every turn in turns { plan.term.first <= turn.date }
  claim 0 <= held_until(items, turns) == held_until(heeded_items(plan, items), turns)
  claim ordinary_requests(items, turns) == ordinary_requests(heeded_items(plan, items), turns)
  claim fixed_lessons(items) == fixed_lessons(heeded_items(plan, items))

  if not items.is_empty() {
    early_waits_hold_nothing(plan, items[..items.size - 1], turns)
  }
}

proof fn same_requests(plan: Plan, items: [Item], others: [Item]) {
  require heeded_items(plan, others) == heeded_items(plan, items)
  claim list_requests(others, list_turns(plan)) == list_requests(items, list_turns(plan))

  early_waits_hold_nothing(plan, items, list_turns(plan))
  early_waits_hold_nothing(plan, others, list_turns(plan))
}
