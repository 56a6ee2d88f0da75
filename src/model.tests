// A slow model of the calendar that's written from SPEC.md. It has its own dates, and calls none of
// the program's code.

pub data ModelDate { text: Text, is_weekday: Bool }

pub fn month_size(year: Int, month: Int) -> Int {
  is_leap = year % 4 == 0 and (year % 100 != 0 or year % 400 == 0)
  [31, if is_leap { 29 } else { 28 }, 31, 30, 31, 30, 31, 31, 30, 31, 30, 31][month - 1]
}

// Every date of these years, with its weekday counted from Monday 1900-01-01.
pub fn model_dates(first_year: Int, last_year: Int) -> List<ModelDate> {
  var dates = List<ModelDate>(), elapsed = 0
  for year in 1900..=last_year {
    for month in 1..=12 {
      size = month_size(year, month)
      if year >= first_year {
        for day in 1..=size {
          text = "{year}-{month.zero_pad(2)}-{day.zero_pad(2)}"
          dates.push(ModelDate { text, is_weekday: (elapsed + day - 1) % 7 < 5 })
        }
      }

      elapsed += size
    }
  }

  dates
}

// A case's dates are indexes into a list of ModelDates.
pub data Span { first: Int, last: Int }

pub data ModelLesson { length: Int, title: Text }

// The dates in these may be far from the term, so they're kept as text, which sorts as they do.
pub type ModelItem = lesson(ModelLesson) | wait(Text)

pub data Case {
  term: Span,
  rotation: List<Int>,
  holidays: List<Span>,
  snow: List<Span>,
  items: List<ModelItem>,
}

pub fn Case.input(self, dates: [ModelDate]) -> Text {
  var text = "start {dates[@term.first].text}\nend {dates[@term.last].text}\n"
  for span in @snow {
    text += "snow {dates[span.first].text} {dates[span.last].text}\n"
  }

  for item in @items {
    text += match item {
      :lesson(lesson) => "lesson {lesson.length} {lesson.title}\n"
      :wait(date) => "wait {date}\n"
    }
  }

  for span in @holidays {
    text += "holiday {dates[span.first].text} {dates[span.last].text}\n"
  }

  text += "rotation"
  for count in @rotation { text += " {count}" }
  text
}

data Slot { date: Text, day: Int, period: Int, is_occupied: Bool = false }

// Every period of the term, in order.
fn Case.slots(self, dates: [ModelDate]) -> List<Slot> {
  var slots = List<Slot>(), day = 0
  for i in @term.first..=@term.last {
    if not dates[i].is_weekday or @holidays.any(span => span.first <= i <= span.last) { continue }
    day = if day == @rotation.size { 1 } else { day + 1 }
    if @snow.any(span => span.first <= i <= span.last) { continue }
    for period in 1..=@rotation[day - 1] { slots.push(Slot { date: dates[i].text, day, period }) }
  }

  slots
}

fn past_last_occupied(slots: [Slot]) -> Int {
  if slots.find_last_where(slot => slot.is_occupied) is some(at) { at + 1 } else { 0 }
}

fn earliest_room(slots: [Slot], length: Int, above: [ModelItem]) -> Int? {
  for at in past_last_occupied(slots)..slots.size {
    if above.any(item => item is :wait(date) and slots[at].date < date) { continue }
    if at + length <= slots.size and slots[at + length - 1].date == slots[at].date { return at }
  }

  none
}

pub fn Case.expected_output(self, dates: [ModelDate]) -> Text {
  var slots = @slots(dates), output = "", is_stuck = false
  for i, item in @items {
    :lesson(ModelLesson { length, title }) = item else continue
    if not is_stuck and earliest_room(slots, length, @items[..i]) is some(at) {
      for offset in 0..length { slots[at + offset].is_occupied = true }
      first = slots[at]
      output += "{first.date} D{first.day} {first.period}-{slots[at + length - 1].period} {title}\n"
    } else {
      is_stuck = true
      output += "unplaced {title}\n"
    }
  }

  // Each of the term's periods is counted once, so agreeing with this also tests P4.
  end = past_last_occupied(slots)
  used = slots.count(slot => slot.is_occupied)
  skipped = slots[..end].count(slot => not slot.is_occupied)
  output + "used {used} skipped {skipped} free {slots[end..].size}\n"
}
