// A slow model of the input format that's written from SPEC.md and NOTES.md. It works a byte at a
// time, and calls neither the program's code nor the library's parsers that the program relies on.
import server/scenarios { CommandResult }
import ./model { Case, ModelDate, ModelItem, ModelLesson, Span }

fn split_lines(input: [u8]) -> List<List<u8>> {
  var lines = List<List<u8>>(), line = List<u8>()
  for byte in input {
    if byte == '\n' {
      if line.last() is some('\r') { _ = line.pop() }
      lines.push(replace(edit line, []))
    } else {
      line.push(byte)
    }
  }

  lines + [line]
}

// This follows Unicode's table of well-formed byte sequences.
fn first_char_size(bytes: [u8]) -> Int? {
  match bytes {
    [0x00..=0x7f, ..] => 1
    [0xc2..=0xdf, 0x80..=0xbf, ..] => 2
    [0xe0, 0xa0..=0xbf, 0x80..=0xbf, ..] => 3
    [0xed, 0x80..=0x9f, 0x80..=0xbf, ..] => 3
    [0xe1..=0xec | 0xee | 0xef, 0x80..=0xbf, 0x80..=0xbf, ..] => 3
    [0xf0, 0x90..=0xbf, 0x80..=0xbf, 0x80..=0xbf, ..] => 4
    [0xf1..=0xf3, 0x80..=0xbf, 0x80..=0xbf, 0x80..=0xbf, ..] => 4
    [0xf4, 0x80..=0x8f, 0x80..=0xbf, 0x80..=0xbf, ..] => 4
    else => none
  }
}

fn is_valid_utf8(line: [u8]) -> Bool {
  var at = 0
  while at < line.size { at += (first_char_size(line[at..]) else return false) }
  true
}

// Where each field's first and last bytes are.
fn find_fields(line: [u8]) -> List<Span> {
  var fields = List<Span>()
  for at, byte in line {
    if byte is ' ' | '\t' { continue }
    if at == 0 or line[at - 1] is ' ' | '\t' { fields.push(Span { first: at, last: at }) }
    fields[fields.size - 1].last = at
  }

  fields
}

fn read_number(field: [u8], low: Int, high: Int) -> Int? {
  var number = 0
  for byte in field {
    if byte is not '0'..='9' { return none }
    number = number * 10 + Int(byte - '0')
    if number > high { return none }
  }

  if number >= low { number } else { none }
}

fn read_year(date: [u8]) -> Int? { read_number(date[..4], 1900, 2199) }

fn is_date(field: [u8]) -> Bool {
  field is [_, _, _, _, '-', _, _, '-', _, _]
    and read_year(field) is some(year)
    and read_number(field[5..7], 1, 12) is some(month)
    and read_number(field[8..], 1, model.month_size(year, month)) is not none
}

// Dates are kept as text, which sorts as they do.
data Reading {
  start: Text? = none,
  end: Text? = none,
  rotation: List<Int> = [],
  holidays: List<(Text, Text)> = [],
  snow: List<(Text, Text)> = [],
  items: List<ModelItem> = [],
  periods_lines: List<(Text, Int)> = [],
}

// Returns false if the line is malformed.
fn Reading.add_line(edit self, line: [u8]) -> Bool {
  if not is_valid_utf8(line) or line.any(byte => byte == '\r') { return false }
  for char in line.utf8_lossy().chars {
    if Int(char) is 0x0b | 0x0c | 0x85 | 0x2028 | 0x2029 { return false }
  }

  spans = find_fields(line)
  if spans.is_empty() or line[spans[0].first] == '#' { return true }

  fields = spans.map(span => line[span.first..span.last + 1].utf8_lossy())
  match fields {
    ["start", date] if is_date(date) and @start is none => @start = date
    ["end", date] if is_date(date) and @end is none => @end = date
    ["rotation", _, ..] if fields[1..].size <= 30 and @rotation.is_empty() => {
      for field in fields[1..] { @rotation.push(read_number(field, 0, 12) else return false) }
    }
    ["holiday" | "snow", first, ..] if fields.size <= 3 => {
      last = fields[fields.size - 1]
      if not (is_date(first) and is_date(last) and first <= last) { return false }
      if fields[0] == "snow" { @snow.push((first, last)) } else { @holidays.push((first, last)) }
    }
    ["lesson", field, _, ..] => {
      length = read_number(field, 1, 2) else return false
      title = line[spans[2].first..spans[spans.size - 1].last + 1].utf8_lossy()
      @items.push(:lesson(ModelLesson { length, title }))
    }
    ["fixed", date, field, _, ..] if is_date(date) => {
      length = read_number(field, 1, 2) else return false
      title = line[spans[3].first..spans[spans.size - 1].last + 1].utf8_lossy()
      @items.push(:fixed(date, ModelLesson { length, title }))
    }
    ["wait", date] if is_date(date) => @items.push(:wait(date))
    ["periods", date, field] if is_date(date) => {
      count = read_number(field, 0, 12) else return false
      @periods_lines.push((date, count))
    }
    else => return false
  }

  true
}

// The part of `dates` that's in the range, which may be none of it.
fn span_of(dates: [ModelDate], range: (Text, Text)) -> Span {
  Span {
    first: dates.count(date => date.text < range.0),
    last: dates.count(date => date.text <= range.1) - 1,
  }
}

fn refusal(exit_code: Int, message: Str) -> CommandResult {
  CommandResult { exit_code, stderr: "{message}\n" }
}

// All that the command should print for this input, and its exit code.
pub fn expected_run(input: [u8]) -> CommandResult {
  var reading = Reading {}
  skipped = if input is [0xef, 0xbb, 0xbf, ..] { 3 } else { 0 }
  lines = split_lines(input[skipped..])
  for index, line in lines {
    if not reading.add_line(line) { return refusal(2, "malformed line {index + 1}") }
  }

  start = reading.start else return refusal(3, "missing start")
  end = reading.end else return refusal(3, "missing end")
  if reading.rotation.is_empty() { return refusal(3, "missing rotation") }
  if end < start { return refusal(4, "end before start") }

  dates = model.model_dates(
    read_year(start) else panic("the start was checked"),
    read_year(end) else panic("the end was checked"),
  )
  case = Case {
    term: span_of(dates, (start, end)),
    rotation: reading.rotation,
    holidays: reading.holidays.map(range => span_of(dates, range)),
    snow: reading.snow.map(range => span_of(dates, range)),
    items: reading.items,
    periods_lines: reading.periods_lines,
  }

  texts = lines.map(line => line.utf8() else panic("each line was checked"))
  CommandResult { stdout: case.expected_output(dates, texts) }
}
