fn range(first: Str, last: Str) -> DateRange {
  DateRange {
    first: Date.parse(first) else panic("a test has a bad date"),
    last: Date.parse(last) else panic("a test has a bad date"),
  }
}

fn dates_in(first: Str, last: Str) -> Text {
  weekdays(range(first, last), [], []).map(weekday => "{weekday.date}").join(" ")
}

// The marks from Monday 2025-09-01 to Friday 2025-09-05.
fn week_marks(holidays: [DateRange], snow: [DateRange]) -> List<Mark> {
  weekdays(range("2025-09-01", "2025-09-05"), holidays, snow).map(weekday => weekday.mark)
}

test "a term has both of its ends, and no weekends" {
  expect dates_in("2025-09-05", "2025-09-08") == "2025-09-05 2025-09-08"
  expect dates_in("2025-09-06", "2025-09-07") == ""
  expect dates_in("1900-01-01", "1900-01-01") == "1900-01-01"
  expect dates_in("2199-12-27", "2199-12-31") == "2199-12-27 2199-12-30 2199-12-31"
}

test "2000 is a leap year, but 1900 and 2100 aren't" {
  expect dates_in("1900-02-28", "1900-03-01") == "1900-02-28 1900-03-01"
  expect dates_in("2000-02-28", "2000-03-01") == "2000-02-28 2000-02-29 2000-03-01"
  expect dates_in("2100-02-26", "2100-03-01") == "2100-02-26 2100-03-01"
}

test "a holiday beats snow" {
  expect week_marks([range("2025-09-02", "2025-09-03")], [range("2025-09-03", "2025-09-04")])
    == [:open, :holiday, :holiday, :snow, :open]
}

test "only the part of a range that's inside the term counts" {
  outside = [range("1900-01-01", "2025-08-31"), range("2025-09-06", "2199-12-31")]
  expect week_marks(outside, outside) == [:open, :open, :open, :open, :open]
  expect week_marks([range("2025-08-01", "2025-09-01")], [range("2025-09-05", "2025-10-01")])
    == [:holiday, :open, :open, :open, :snow]
}

test "ranges may repeat, nest and come in any order" {
  inner = range("2025-09-02", "2025-09-02")
  snow = [inner, range("2025-09-01", "2025-09-04"), range("2025-09-01", "2025-09-01"), inner]
  expect week_marks([], snow) == [:snow, :snow, :snow, :snow, :open]
}
