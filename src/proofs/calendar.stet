// Why `behind` can be counted among the ordinary lessons' positions, and not the plan's items.
part of calendar

proof fn behind_counts_ordinary(plan: Plan, schedule: Schedule, i: Int, deadline: Position) {
  require 0 <= i <= plan.items.size
  claim range_list(0, i).count(above => is_behind(plan, schedule, above, deadline))
    == range_list(0, count_ordinary(plan.items[..i]))
      .count(lesson => placement.is_late(schedule.ordinary_positions, lesson, deadline))

  if i > 0 { behind_counts_ordinary(plan, schedule, i - 1, deadline) }
}
