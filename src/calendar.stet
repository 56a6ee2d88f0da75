// Applies the rules to a plan, and writes out the calendar.
import time { Date }
import ./placement { PeriodCount }
import ./plan { Plan }
import ./term
import ./turns

// A date that takes a turn of the rotation.
data Turn { date: Date, rotation_day: Int, periods: PeriodCount }

fn list_turns(plan: Plan) -> List<Turn> {
  // R2: exactly the right dates take a turn, in order.
  claim result.map(turn => time.epoch_day(turn.date)) == turn_days(plan)

  // R3 and R4: the turns go round the rotation, and have their day's periods unless it snows.
  claim follows_rotation(plan, result)

  weekdays = term.weekdays(plan.term, plan.holidays, plan.snow)
  marks = weekdays.map(weekday => weekday.mark)
  days = turns.rotation_days(marks, plan.rotation.size)
  var found = List<Turn>()
  for i, weekday in weekdays {
    invariant found.size == marks[..i].count(mark => mark is not :holiday)
    invariant follows_rotation(plan, found)

    rotation_day = days[i] else continue
    periods = if weekday.mark is :snow { 0 } else { plan.rotation[rotation_day - 1] }
    found.push(Turn { date: weekday.date, rotation_day, periods })
  }

  found
}

spec fn turn_days(plan: Plan) -> List<Int> {
  plan.term.days().filter(term.is_weekday).filter(day => not term.is_covered(plan.holidays, day))
}

spec fn follows_rotation(plan: Plan, dates: [Turn]) -> Bool {
  every i, turn in dates {
    is_snow = term.is_covered(plan.snow, time.epoch_day(turn.date))
    turn.rotation_day == 1 + i % plan.rotation.size
      and turn.periods == if is_snow { 0 } else { plan.rotation[turn.rotation_day - 1] }
  }
}

// Returns a line for each lesson, and then one for the totals.
pub fn report(plan: Plan) -> Text {
  dates = list_turns(plan)
  periods = dates.map(turn => turn.periods)
  lengths = plan.lessons.map(lesson => lesson.length)
  positions = placement.place(periods, lengths)

  var output = ""
  for i, lesson in plan.lessons {
    if positions.get(i) is some(position) {
      turn = dates[position.date]
      span = "{position.first_period}-{position.last_period(lesson.length)}"
      output.add("{turn.date} D{turn.rotation_day} {span} {lesson.title}\n")
    } else {
      output.add("unplaced {lesson.title}\n")
    }
  }

  totals = placement.totals(periods, lengths, positions)
  output.add("used {totals.used} skipped {totals.skipped} free {totals.free}\n")
  output
}
