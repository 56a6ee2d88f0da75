// Why the turns' dates are in order.
part of timetable

spec fn is_rising(days: [Int]) -> Bool {
  every later in 0..days.size {
    every earlier in 0..later { days[earlier] < days[later] }
  }
}

proof fn filter_keeps_order(days: [Int], keep: fn(Int) -> Bool) {
  require is_rising(days)
  claim is_rising(days.filter(keep))

  if days.last() is some(last) {
    earlier = days[..days.size - 1]
    filter_keeps_order(earlier, keep)
  }
}

proof fn turn_days_rise(plan: Plan) {
  claim is_rising(turn_days(plan))

  // The term's days are in order, and stay so without the weekends, and then without the holidays.
  filter_keeps_order(plan.term.days(), term.is_weekday)
  filter_keeps_order(
    plan.term.days().filter(term.is_weekday),
    day => not term.is_covered(plan.holidays, day),
  )
}
