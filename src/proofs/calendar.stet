// How a plan's items match the lists of each kind of lesson.
part of calendar

proof fn open_date_takes_a_turn(plan: Plan, date: Date) {
  require is_school_open(plan, date)
  claim any turn in list_turns(plan) { turn.date == date }

  day = time.epoch_day(date)
  prove plan.term.days()[day - time.epoch_day(plan.term.first)] == day
  prove turn_days(plan).has(day)
}

proof fn behind_counts_ordinary(plan: Plan, schedule: Schedule, i: Int, deadline: Position) {
  require 0 <= i <= plan.items.size
  claim range_list(0, i).count(above => is_behind(plan, schedule, above, deadline))
    == range_list(0, count_ordinary(plan.items[..i]))
      .count(lesson => placement.is_late(schedule.positions, lesson, deadline))

  if i > 0 { behind_counts_ordinary(plan, schedule, i - 1, deadline) }
}
