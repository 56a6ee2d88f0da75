// A slow model of the calendar that's written from SPEC.md. It has its own dates, and calls none of
// the program's code.

pub data ModelDate { text: Text, is_weekday: Bool }

pub fn month_size(year: Int, month: Int) -> Int {
  is_leap = year % 4 == 0 and (year % 100 != 0 or year % 400 == 0)
  [31, if is_leap { 29 } else { 28 }, 31, 30, 31, 30, 31, 31, 30, 31, 30, 31][month - 1]
}

// Every date of these years, with its weekday counted from Monday 1900-01-01.
pub fn model_dates(first_year: Int, last_year: Int) -> List<ModelDate> {
  var dates = List<ModelDate>(), elapsed = 0
  for year in 1900..=last_year {
    for month in 1..=12 {
      size = month_size(year, month)
      if year >= first_year {
        for day in 1..=size {
          text = "{year}-{month.zero_pad(2)}-{day.zero_pad(2)}"
          dates.push(ModelDate { text, is_weekday: (elapsed + day - 1) % 7 < 5 })
        }
      }

      elapsed += size
    }
  }

  dates
}

// A case's dates are indexes into a list of ModelDates.
pub data Span { first: Int, last: Int }

pub data ModelLesson { length: Int, title: Text }

// The dates in these may be far from the term, so they're kept as text, which sorts as they do.
pub type ModelItem = lesson(ModelLesson) | fixed(Text, ModelLesson) | wait(Text)

pub data Case {
  term: Span,
  rotation: List<Int>,
  holidays: List<Span>,
  snow: List<Span>,
  items: List<ModelItem>,
  periods_lines: List<(Text, Int)> = [],
}

pub fn Case.input(self, dates: [ModelDate]) -> Text {
  var text = "start {dates[@term.first].text}\nend {dates[@term.last].text}\n"
  for span in @snow {
    text += "snow {dates[span.first].text} {dates[span.last].text}\n"
  }

  for item in @items {
    text += match item {
      :lesson(lesson) => "lesson {lesson.length} {lesson.title}\n"
      :fixed(date, lesson) => "fixed {date} {lesson.length} {lesson.title}\n"
      :wait(date) => "wait {date}\n"
    }
  }

  for span in @holidays {
    text += "holiday {dates[span.first].text} {dates[span.last].text}\n"
  }

  for (date, count) in @periods_lines { text += "periods {date} {count}\n" }

  text += "rotation"
  for count in @rotation { text += " {count}" }
  text
}

data Slot { date: Text, day: Int, period: Int, is_occupied: Bool = false }

// Every period of the term, in order.
fn Case.slots(self, dates: [ModelDate]) -> List<Slot> {
  var slots = List<Slot>(), day = 0
  for i in @term.first..=@term.last {
    if not dates[i].is_weekday or @holidays.any(span => span.first <= i <= span.last) { continue }
    day = if day == @rotation.size { 1 } else { day + 1 }
    if @snow.any(span => span.first <= i <= span.last) { continue }
    var count = @rotation[day - 1]
    for (date, given) in @periods_lines {
      if date == dates[i].text { count = given }
    }

    for period in 1..=count { slots.push(Slot { date: dates[i].text, day, period }) }
  }

  slots
}

// Occupies the earliest `length` consecutive empty slots on one date, and returns the first's
// index. `is_allowed` is asked about that index and that date.
fn occupy(edit slots: List<Slot>, length: Int, is_allowed: fn(Int, Str) -> Bool) -> Int? {
  for at in 0..slots.size - length + 1 {
    has_room =
      slots[at..at + length].all(slot => not slot.is_occupied and slot.date == slots[at].date)
    if has_room and is_allowed(at, slots[at].date) {
      for offset in 0..length { slots[at + offset].is_occupied = true }
      return at
    }
  }

  none
}

fn lesson_line(slots: [Slot], lesson: ModelLesson, place: Int?) -> Text {
  at = place else return "unplaced {lesson.title}\n"
  first = slots[at]
  last = slots[at + lesson.length - 1]
  "{first.date} D{first.day} {first.period}-{last.period} {lesson.title}\n"
}

fn Case.is_snow_day(self, dates: [ModelDate], text: Str) -> Bool {
  i = dates.find_where(date => date.text == text) else return false
  dates[i].is_weekday
    and @term.first <= i <= @term.last
    and @snow.any(span => span.first <= i <= span.last)
    and not @holidays.any(span => span.first <= i <= span.last)
}

fn Case.is_open(self, dates: [ModelDate], text: Str) -> Bool {
  i = dates.find_where(date => date.text == text) else return false
  dates[i].is_weekday
    and @term.first <= i <= @term.last
    and not @snow.any(span => span.first <= i <= span.last)
    and not @holidays.any(span => span.first <= i <= span.last)
}

fn Case.is_ignored(self, dates: [ModelDate], line: Str) -> Bool {
  term = dates[@term.first..@term.last + 1]
  fields = line.words().list()
  match fields {
    ["holiday" | "snow", first, ..] => {
      not term.any(date => first <= date.text <= fields[fields.size - 1])
    }
    ["wait", date] => date < term[0].text
    ["periods", date, _] => not @is_open(dates, date)
    else => false
  }
}

// `lines` are those of the input that the case came from, since a warning may name one.
pub fn Case.expected_output(self, dates: [ModelDate], lines: [Str]) -> Text {
  // Each item's place is the index of its first slot.
  var slots = @slots(dates), places: List<Int?> = List.filled(@items.size, none)
  for i, item in @items {
    :fixed(own, lesson) = item else continue
    places[i] = occupy(edit slots, lesson.length, (_, date) => date == own)
  }

  for i, item in @items {
    if item is :fixed(own, lesson) and @is_snow_day(dates, own) {
      places[i] = occupy(edit slots, lesson.length, (_, date) => date > own)
    }
  }

  var end = 0  // Just past the last ordinary lesson.
  for i, item in @items {
    :lesson(lesson) = item else continue
    first = occupy(edit slots, lesson.length, (at, date) => {
      at >= end and not @items[..i].any(above => above is :wait(wait) and date < wait)
    }) else break

    places[i] = first
    end = first + lesson.length
  }

  var output = ""
  for i, item in @items {
    if item is :lesson(lesson) | :fixed(_, lesson) {
      output += lesson_line(slots, lesson, places[i])
    }
  }

  for i, item in @items {
    :fixed(own, lesson) = item else continue
    at = places[i] else continue
    if @is_snow_day(dates, own) { output += "moved {own} {lesson.title}\n" }
    var behind = 0
    for above in 0..i {
      is_taught = places[above] is some(taught) and taught < at
      if @items[above] is :lesson(_) and not is_taught { behind += 1 }
    }

    if behind > 0 { output += "behind {behind} {lesson.title}\n" }
  }

  for index, line in lines {
    if @is_ignored(dates, line) { output += "ignored line {index + 1}\n" }
  }

  // Each of the term's periods is counted once, so agreeing with this also tests P4.
  used = slots.count(slot => slot.is_occupied)
  skipped = slots[..end].count(slot => not slot.is_occupied)
  free = slots[end..].count(slot => not slot.is_occupied)
  output + "used {used} skipped {skipped} free {free}\n"
}
