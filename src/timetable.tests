import ./model { model_dates }

test "every date from 1900 to 2199 is a turn exactly when the model says so" {
  dates = model_dates(1900, 2199)
  found = list_turns(plan.parse("start 1900-01-01\nend 2199-12-31\nrotation 1"))
  expect found.map(turn => "{turn.date}")
    == dates.filter(date => date.is_weekday).map(date => date.text)
}
