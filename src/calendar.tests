// Compares whole calendars with a slow model that's written from SPEC.md. The model has its own
// dates, and calls none of the program's code.

data ModelDate { text: Text, is_weekday: Bool }

fn month_size(year: Int, month: Int) -> Int {
  is_leap = year % 4 == 0 and (year % 100 != 0 or year % 400 == 0)
  [31, if is_leap { 29 } else { 28 }, 31, 30, 31, 30, 31, 31, 30, 31, 30, 31][month - 1]
}

// Every date of these years, with its weekday counted from Monday 1900-01-01.
fn model_dates(first_year: Int, last_year: Int) -> List<ModelDate> {
  var dates = List<ModelDate>(), elapsed = 0
  for year in 1900..=last_year {
    for month in 1..=12 {
      size = month_size(year, month)
      if year >= first_year {
        for day in 1..=size {
          text = "{year}-{month.zero_pad(2)}-{day.zero_pad(2)}"
          dates.push(ModelDate { text, is_weekday: (elapsed + day - 1) % 7 < 5 })
        }
      }

      elapsed += size
    }
  }

  dates
}

// A case's dates are indexes into a list of ModelDates.
data Span { first: Int, last: Int }

data Case {
  term: Span,
  rotation: List<Int>,
  holidays: List<Span>,
  snow: List<Span>,
  lengths: List<Int>,
}

fn Case.input(self, dates: [ModelDate]) -> Text {
  var text = "start {dates[@term.first].text}\nend {dates[@term.last].text}\n"
  for span in @snow {
    text += "snow {dates[span.first].text} {dates[span.last].text}\n"
  }

  for i, length in @lengths { text += "lesson {length} Topic {i}\n" }
  for span in @holidays {
    text += "holiday {dates[span.first].text} {dates[span.last].text}\n"
  }

  text += "rotation"
  for count in @rotation { text += " {count}" }
  text
}

data Slot { date: Text, day: Int, period: Int, is_occupied: Bool = false }

// Every period of the term, in order.
fn Case.slots(self, dates: [ModelDate]) -> List<Slot> {
  var slots = List<Slot>(), day = 0
  for i in @term.first..=@term.last {
    if not dates[i].is_weekday or @holidays.any(span => span.first <= i <= span.last) { continue }
    day = if day == @rotation.size { 1 } else { day + 1 }
    if @snow.any(span => span.first <= i <= span.last) { continue }
    for period in 1..=@rotation[day - 1] { slots.push(Slot { date: dates[i].text, day, period }) }
  }

  slots
}

fn past_last_occupied(slots: [Slot]) -> Int {
  if slots.find_last_where(slot => slot.is_occupied) is some(at) { at + 1 } else { 0 }
}

fn earliest_room(slots: [Slot], length: Int) -> Int? {
  for at in past_last_occupied(slots)..slots.size {
    if at + length <= slots.size and slots[at + length - 1].date == slots[at].date { return at }
  }

  none
}

fn Case.expected_output(self, dates: [ModelDate]) -> Text {
  var slots = @slots(dates), output = "", is_stuck = false
  for i, length in @lengths {
    if not is_stuck and earliest_room(slots, length) is some(at) {
      for offset in 0..length { slots[at + offset].is_occupied = true }
      first = slots[at]
      output += "{first.date} D{first.day} {first.period}-{slots[at + length - 1].period} Topic {i}\n"
    } else {
      is_stuck = true
      output += "unplaced Topic {i}\n"
    }
  }

  // Each of the term's periods is counted once, so agreeing with this also tests P4.
  end = past_last_occupied(slots)
  used = slots.count(slot => slot.is_occupied)
  skipped = slots[..end].count(slot => not slot.is_occupied)
  output + "used {used} skipped {skipped} free {slots[end..].size}\n"
}

fn expect_agreement(case: Case, dates: [ModelDate]) {
  expect report(plan.parse(case.input(dates))) == case.expected_output(dates)
}

// These are small, so that terms, holidays and snow often overlap.
type Offset = Int where 0 <= it <= 30
type ExtraDays = Int where 0 <= it <= 6
type AnyYear = Int where 1900 <= it <= 2199
type DayCounts = List<PeriodCount> where 1 <= it.size <= 30

test "a short term matches the model" (
  year: AnyYear,
  ends: (Offset, Offset),
  rotation: DayCounts,
  holidays: List<(Offset, ExtraDays)>,
  snow: List<(Offset, ExtraDays)>,
  doubles: List<Bool>,
) {
  case = Case {
    term: Span { first: min(ends.0, ends.1), last: max(ends.0, ends.1) },
    rotation: rotation.map(count => Int(count)),
    holidays: holidays.map(((first, extra)) => Span { first, last: first + extra }),
    snow: snow.map(((first, extra)) => Span { first, last: first + extra }),
    lengths: doubles.map(is_double => if is_double { 2 } else { 1 }),
  }

  // From the middle of February, so that terms cross the leap day.
  expect_agreement(case, model_dates(year, year)[44..])
}

// Each weekday is open, a holiday, snow or both.
test "every marking of one week matches the model" {
  dates = model_dates(1900, 1900)
  for marking in 0..4.pow(5) {
    var holidays = List<Span>(), snow = List<Span>()
    for day in 0..5 {
      marks = marking / 4.pow(day) % 4
      if marks % 2 == 1 { holidays.push(Span { first: day, last: day }) }
      if marks >= 2 { snow.push(Span { first: day, last: day }) }
    }

    week = Span { first: 0, last: 6 }
    case = Case { term: week, rotation: [1, 3, 0], holidays, snow, lengths: [1, 2, 2, 1] }
    expect_agreement(case, dates)
  }
}

test "every date from 1900 to 2199 is a turn exactly when the model says so" {
  dates = model_dates(1900, 2199)
  found = list_turns(plan.parse("start 1900-01-01\nend 2199-12-31\nrotation 1"))
  expect found.map(turn => "{turn.date}")
    == dates.filter(date => date.is_weekday).map(date => date.text)
}

// Changes one byte of a valid plan, or cuts it short there.
test "a damaged plan is refused, or gives a whole calendar" (position: u16, new_byte: u8?) {
  valid = "start 2025-09-01\r\nend 2025-09-30\nrotation 1 2 0\n# Été\nholiday 2025-09-02\n"
    + "snow 2025-09-04 2025-09-09\nlesson 2 Lab work\n"
  var input = copy valid.bytes
  index = Int(position) % input.size
  if new_byte is some(byte) { input[index] = byte } else { input.truncate(index) }
  parsed = plan.parse(input) catch _ { return }
  expect report(parsed).count("\n") == parsed.lessons.size + 1
}
