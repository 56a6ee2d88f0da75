// A slow model of the calendar that's written from SPEC.md. It has its own dates, and calls none of
// the program's code.

// The model keeps every date as its text, which sorts as dates do.
pub data ModelDate { text: Text, is_weekday: Bool }

pub fn month_size(year: Int, month: Int) -> Int {
  is_leap = year % 4 == 0 and (year % 100 != 0 or year % 400 == 0)
  [31, if is_leap { 29 } else { 28 }, 31, 30, 31, 30, 31, 31, 30, 31, 30, 31][month - 1]
}

// R1: every date of these years, with its weekday counted from Monday 1900-01-01.
pub fn model_dates(first_year: Int, last_year: Int) -> List<ModelDate> {
  var dates = List<ModelDate>(), elapsed = 0
  for year in 1900..=last_year {
    for month in 1..=12 {
      size = month_size(year, month)
      if year >= first_year {
        for day in 1..=size {
          text = "{year}-{month.zero_pad(2)}-{day.zero_pad(2)}"
          dates.push(ModelDate { text, is_weekday: (elapsed + day - 1) % 7 < 5 })
        }
      }

      elapsed += size
    }
  }

  dates
}

// Both ends are included.
pub data ModelRange { first: Text, last: Text }

fn ModelRange.has(self, date: Str) -> Bool { @first <= date <= @last }

pub fn ModelRange.dates(self) -> List<ModelDate> {
  model_dates(year_of(@first), year_of(@last)).filter(date => @has(date.text))
}

fn year_of(date: Str) -> Int { date[..4].to_int() else panic("a date begins with its year") }

pub data ModelLesson { length: Int, title: Text }

pub type ModelLine =
  | holiday(ModelRange)
  | snow(ModelRange)
  | lesson(ModelLesson)
  | fixed(Text, ModelLesson)
  | wait(Text)
  | periods(Text, Int)
  | other  // a blank line, a comment, or the start, end or rotation

// A plan that's accepted. `lines[i]` is line i + 1 of its input.
pub data Case { term: ModelRange, rotation: List<Int>, lines: List<ModelLine> }

// The term and the rotation come last, so that the other lines keep their numbers.
pub fn Case.input(self) -> Text {
  var text = ""
  for line in @lines {
    text += match line {
      :holiday(range) => "holiday {range.first} {range.last}\n"
      :snow(range) => "snow {range.first} {range.last}\n"
      :lesson(lesson) => "lesson {lesson.length} {lesson.title}\n"
      :fixed(date, lesson) => "fixed {date} {lesson.length} {lesson.title}\n"
      :wait(date) => "wait {date}\n"
      :periods(date, count) => "periods {date} {count}\n"
      :other => "\n"
    }
  }

  text += "start {@term.first}\nend {@term.last}\nrotation"
  for count in @rotation { text += " {count}" }
  text
}

pub fn Case.expected_output(self) -> Text {
  kinds = @date_kinds()
  var diary = Diary { slots: @slots(kinds), places: List.filled(@lines.size, none) }
  diary.place_fixed(@lines)
  diary.move_from_snow(@lines, kinds)
  diary.place_ordinary(@lines)

  diary.lesson_lines(@lines)
    + diary.moved_and_behind_lines(@lines, kinds)
    + @ignored_lines(kinds)
    + diary.totals_line()
}

type DateKind = weekend | holiday | snow | open

// The term's dates, in order. A date outside the term has no entry.
type DateKinds = Map<Text, DateKind>

// R2 and R5: a weekend beats any mark, and a holiday beats snow.
fn Case.date_kinds(self) -> DateKinds {
  var kinds = Map<Text, DateKind>()
  for date in @term.dates() {
    kinds[date.text] = if not date.is_weekday {
      :weekend
    } else if @lines.any(line => line is :holiday(range) and range.has(date.text)) {
      :holiday
    } else if @lines.any(line => line is :snow(range) and range.has(date.text)) {
      :snow
    } else {
      :open
    }
  }

  kinds
}

data Slot { date: Text, day: Int, period: Int, is_occupied: Bool = false }

// R2 to R4, R12 and R13: every period of the term, in order.
fn Case.slots(self, kinds: DateKinds) -> List<Slot> {
  var slots = List<Slot>(), day = 0
  for date, kind in kinds {
    if kind is :weekend | :holiday { continue }
    day = if day == @rotation.size { 1 } else { day + 1 }
    if kind is :snow { continue }
    var count = @rotation[day - 1]
    for line in @lines {
      if line is :periods(named, given) and named == date { count = given }
    }

    for period in 1..=count { slots.push(Slot { date, day, period }) }
  }

  slots
}

data Diary {
  slots: List<Slot>,
  places: List<Int?>,     // For each line, the index of its lesson's first slot, if it has one.
  ordinary_end: Int = 0,  // The index just past the last ordinary lesson's slots.
}

// Occupies the earliest `length` consecutive empty slots on one date, and returns the first's
// index. `is_allowed` is asked about that index and that date.
fn occupy(edit slots: List<Slot>, length: Int, is_allowed: fn(Int, Str) -> Bool) -> Int? {
  for at in 0..slots.size - length + 1 {
    has_room =
      slots[at..at + length].all(slot => not slot.is_occupied and slot.date == slots[at].date)
    if has_room and is_allowed(at, slots[at].date) {
      for offset in 0..length { slots[at + offset].is_occupied = true }
      return at
    }
  }

  none
}

// R6's first round, and R9.
fn Diary.place_fixed(edit self, lines: [ModelLine]) {
  for i, line in lines {
    :fixed(own, lesson) = line else continue
    @places[i] = occupy(edit @slots, lesson.length, (_, date) => date == own)
  }
}

// R6's second round.
fn Diary.move_from_snow(edit self, lines: [ModelLine], kinds: DateKinds) {
  for i, line in lines {
    if line is :fixed(own, lesson) and kinds.get(own) is some(:snow) {
      @places[i] = occupy(edit @slots, lesson.length, (_, date) => date > own)
    }
  }
}

// R6's third round, and R7.
fn Diary.place_ordinary(edit self, lines: [ModelLine]) {
  for i, line in lines {
    :lesson(lesson) = line else continue
    first = occupy(edit @slots, lesson.length, (at, date) => {
      at >= @ordinary_end and not lines[..i].any(above => above is :wait(wait) and date < wait)
    }) else break

    @places[i] = first
    @ordinary_end = first + lesson.length
  }
}

fn Diary.lesson_lines(self, lines: [ModelLine]) -> Text {
  var output = ""
  for i, line in lines {
    :lesson(lesson) | :fixed(_, lesson) = line else continue
    if @places[i] is some(at) {
      first = @slots[at]
      last = @slots[at + lesson.length - 1]
      output += "{first.date} D{first.day} {first.period}-{last.period} {lesson.title}\n"
    } else {
      output += "unplaced {lesson.title}\n"
    }
  }

  output
}

// R11.
fn Diary.moved_and_behind_lines(self, lines: [ModelLine], kinds: DateKinds) -> Text {
  var output = ""
  for i, line in lines {
    :fixed(own, lesson) = line else continue
    at = @places[i] else continue
    if kinds.get(own) is some(:snow) { output += "moved {own} {lesson.title}\n" }
    var behind = 0
    for above in 0..i {
      is_taught = @places[above] is some(taught) and taught < at
      if lines[above] is :lesson(_) and not is_taught { behind += 1 }
    }

    if behind > 0 { output += "behind {behind} {lesson.title}\n" }
  }

  output
}

// R14.
fn Case.ignored_lines(self, kinds: DateKinds) -> Text {
  var output = ""
  for i, line in @lines {
    is_ignored = match line {
      :holiday(range) | :snow(range) => not kinds.any((date, _) => range.has(date))
      :wait(date) => date < @term.first
      :periods(date, _) => kinds.get(date) is not some(:open)
      :lesson(_) | :fixed(_, _) | :other => false
    }

    if is_ignored { output += "ignored line {i + 1}\n" }
  }

  output
}

// R8. Each of the term's periods is counted once, so agreeing with this also tests P4.
fn Diary.totals_line(self) -> Text {
  used = @slots.count(slot => slot.is_occupied)
  skipped = @slots[..@ordinary_end].count(slot => not slot.is_occupied)
  free = @slots[@ordinary_end..].count(slot => not slot.is_occupied)
  "used {used} skipped {skipped} free {free}\n"
}
