// Why no two of a plan's lessons share a period, and why the turns don't depend on the lessons.
part of schedule

// Of any two fixed lessons, the one that's placed second keeps clear of the other. Without this,
// the proof that no period is booked twice takes a long search.
proof fn fixed_lessons_are_apart(
  periods: [PeriodCount],
  lessons: [FixedRequest],
  positions: [Position?],
) {
  require positions.size == lessons.size
  require every i in 0..lessons.size { fixed.is_earliest(periods, lessons, positions, i) }
  claim every i in 0..lessons.size {
    every j in 0..i {
      if positions[i] is some(one)
          and positions[j] is some(other)
          and one.turn_index == other.turn_index {
        one.first_period + lessons[i].length <= other.first_period
          or other.first_period + lessons[j].length <= one.first_period
      }
    }
  }
}

// Each lesson has its own index among those of its kind.
proof fn counts_rise(items: [Item]) {
  claim every later in 0..=items.size {
    every earlier in 0..later {
      count_ordinary(items[..earlier]) + Int(items[earlier] is :lesson(_))
          <= count_ordinary(items[..later])
        and count_fixed(items[..earlier]) + Int(items[earlier] is :fixed(_))
          <= count_fixed(items[..later])
    }
  }
}

proof fn items_change_no_turn(plan: Plan, other: Plan) {
  require other.term == plan.term and other.rotation == plan.rotation
  require other.holidays == plan.holidays and other.snow == plan.snow
  require other.own_counts == plan.own_counts
  claim list_turns(other) == list_turns(plan)

  prove timetable.turn_days(other) == timetable.turn_days(plan)
  prove every i, turn in list_turns(plan) { list_turns(other)[i].rotation_day == turn.rotation_day }
  prove every i, turn in list_turns(plan) { list_turns(other)[i].date == turn.date }
  prove every i, turn in list_turns(plan) { list_turns(other)[i].is_snow == turn.is_snow }
}
