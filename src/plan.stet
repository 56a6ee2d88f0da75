// Reads the teacher's plan: the term, the rotation, the dates off and the lessons.
import time { Date }
import ./placement { Length, PeriodCount }
import ./term { DateRange }

const first_year = 1900
const last_year = 2199
const blanks = ascii_set(" \t")

pub type Rotation = List<PeriodCount> where 1 <= it.size <= 30
pub data Lesson { length: Length, title: Text }

pub data Plan {
  term: DateRange,
  rotation: Rotation,
  holidays: List<DateRange>,
  snow: List<DateRange>,
  lessons: List<Lesson>,
}

pub type Problem =
  | malformed_line(Int)
  | missing_start
  | missing_end
  | missing_rotation
  | end_before_start

// What one line says.
type Entry =
  | ignored
  | start(Date)
  | end(Date)
  | rotation(Rotation)
  | holiday(DateRange)
  | snow(DateRange)
  | lesson(Lesson)

// Fails with the first Problem that applies, in the order that Problem lists them.
pub fn parse(input: [u8]) -> Plan {
  var start: Date? = none, end: Date? = none, rotation: Rotation? = none
  var holidays = List<DateRange>(), snow = List<DateRange>(), lessons = List<Lesson>()
  for index, line in input.lines() {
    malformed = Problem.malformed_line(index + 1)
    entry = parse_line(line) else fail malformed
    match take entry {
      :ignored => {}
      :start(date) if start is none => start = date
      :end(date) if end is none => end = date
      :rotation(counts) if rotation is none => rotation = counts
      :start(_) | :end(_) | :rotation(_) => fail malformed
      :holiday(range) => holidays.push(range)
      :snow(range) => snow.push(range)
      :lesson(lesson) => lessons.push(lesson)
    }
  }

  first = start else fail Problem.missing_start
  last = end else fail Problem.missing_end
  counts = rotation else fail Problem.missing_rotation
  dates = DateRange.between(first, last) else fail Problem.end_before_start
  Plan { term: dates, rotation: counts, holidays, snow, lessons }
}

// This and the other parsers below return none for malformed text.
fn parse_line(line: [u8]) -> Entry? {
  text = (try line.utf8()).trim_chars(blanks)
  if text.is_empty() or text.starts_with("#") { return :ignored }

  (keyword, rest) = cut_field(text)
  match keyword {
    "start" => :start(try parse_date(rest))
    "end" => :end(try parse_date(rest))
    "rotation" => :rotation(try parse_rotation(rest))
    "holiday" => :holiday(try parse_range(rest))
    "snow" => :snow(try parse_range(rest))
    "lesson" => :lesson(try parse_lesson(rest))
    else => none
  }
}

// Splits trimmed text into its first field and the rest, which is empty if that was the only field.
fn cut_field(text: Str) -> (Str, Str) {
  field_end = text.find_in(blanks) else text.size
  (text[..field_end], text[text.skip(field_end, blanks)..])
}

fn parse_date(text: Str) -> Date? {
  date = try Date.parse(text)
  if first_year <= date.year <= last_year { date } else { none }
}

fn parse_range(text: Str) -> DateRange? {
  (field, rest) = cut_field(text)
  first = try parse_date(field)
  last = if rest.is_empty() { first } else { try parse_date(rest) }
  DateRange.between(first, last)
}

fn parse_rotation(text: Str) -> Rotation? {
  var counts = List<PeriodCount>(), remaining = text
  while not remaining.is_empty() {
    (field, rest) = cut_field(remaining)
    counts.push(try PeriodCount.of(try field.parse_digits(10)))
    remaining = rest
  }

  Rotation.of(counts)
}

fn parse_lesson(text: Str) -> Lesson? {
  (field, title) = cut_field(text)
  length = try Length.of(try field.parse_digits(10))
  if title.is_empty() { none } else { Lesson { length, title } }
}
