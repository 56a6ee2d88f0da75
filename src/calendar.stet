// Applies the rules to a plan, and writes out the calendar.
import time { Date }
import ./placement { PeriodCount }
import ./plan { Plan }
import ./term
import ./turns

// A date that takes a turn of the rotation.
data Turn { date: Date, rotation_day: Int, periods: PeriodCount }

fn list_turns(plan: Plan) -> List<Turn> {
  weekdays = term.weekdays(plan.term, plan.holidays, plan.snow)
  days = turns.rotation_days(weekdays.map(weekday => weekday.mark), plan.rotation.size)
  var found = List<Turn>()
  for i, weekday in weekdays {
    rotation_day = days[i] else continue
    periods = if weekday.mark is :snow { 0 } else { plan.rotation[rotation_day - 1] }
    found.push(Turn { date: weekday.date, rotation_day, periods })
  }

  found
}

// Returns a line for each lesson, and then one for the totals.
pub fn report(plan: Plan) -> Text {
  dates = list_turns(plan)
  periods = dates.map(turn => turn.periods)
  lengths = plan.lessons.map(lesson => lesson.length)
  positions = placement.place(periods, lengths)

  var output = ""
  for i, lesson in plan.lessons {
    if positions.get(i) is some(position) {
      turn = dates[position.date]
      span = "{position.first_period}-{position.last_period(lesson.length)}"
      output.add("{turn.date} D{turn.rotation_day} {span} {lesson.title}\n")
    } else {
      output.add("unplaced {lesson.title}\n")
    }
  }

  totals = placement.totals(periods, lengths, positions)
  output.add("used {totals.used} skipped {totals.skipped} free {totals.free}\n")
  output
}
