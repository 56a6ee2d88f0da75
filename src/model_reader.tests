// A slow model of the input format that's written from SPEC.md and NOTES.md. It works a byte at a
// time, and calls neither the program's code nor the library's parsers that the program relies on.
import server/scenarios { CommandResult }
import ./model { Case, ModelLesson, ModelLine, ModelRange }

fn split_lines(input: [u8]) -> List<List<u8>> {
  var lines = List<List<u8>>(), line = List<u8>()
  for byte in input {
    if byte == '\n' {
      if line.last() is some('\r') { _ = line.pop() }
      lines.push(replace(edit line, []))
    } else {
      line.push(byte)
    }
  }

  lines + [line]
}

// This follows Unicode's table of well-formed byte sequences.
fn first_char_size(bytes: [u8]) -> Int? {
  match bytes {
    [0x00..=0x7f, ..] => 1
    [0xc2..=0xdf, 0x80..=0xbf, ..] => 2
    [0xe0, 0xa0..=0xbf, 0x80..=0xbf, ..] => 3
    [0xed, 0x80..=0x9f, 0x80..=0xbf, ..] => 3
    [0xe1..=0xec | 0xee | 0xef, 0x80..=0xbf, 0x80..=0xbf, ..] => 3
    [0xf0, 0x90..=0xbf, 0x80..=0xbf, 0x80..=0xbf, ..] => 4
    [0xf1..=0xf3, 0x80..=0xbf, 0x80..=0xbf, 0x80..=0xbf, ..] => 4
    [0xf4, 0x80..=0x8f, 0x80..=0xbf, 0x80..=0xbf, ..] => 4
    else => none
  }
}

fn is_valid_utf8(line: [u8]) -> Bool {
  var at = 0
  while at < line.size { at += (first_char_size(line[at..]) else return false) }
  true
}

// Where a field's first and last bytes are.
data Span { first: Int, last: Int }

fn find_fields(line: [u8]) -> List<Span> {
  var fields = List<Span>()
  for at, byte in line {
    if byte is ' ' | '\t' { continue }
    if at == 0 or line[at - 1] is ' ' | '\t' { fields.push(Span { first: at, last: at }) }
    fields[fields.size - 1].last = at
  }

  fields
}

fn read_number(field: [u8], low: Int, high: Int) -> Int? {
  var number = 0
  for byte in field {
    if byte is not '0'..='9' { return none }
    number = number * 10 + Int(byte - '0')
    if number > high { return none }
  }

  if number >= low { number } else { none }
}

fn is_date(field: [u8]) -> Bool {
  field is [_, _, _, _, '-', _, _, '-', _, _]
    and read_number(field[..4], 1900, 2199) is some(year)
    and read_number(field[5..7], 1, 12) is some(month)
    and read_number(field[8..], 1, model.month_size(year, month)) is not none
}

// The lines that a plan has just one of.
data Header { start: Text? = none, end: Text? = none, rotation: List<Int> = [] }

// Returns none if the line is malformed. A start, an end or a rotation is kept in `header`.
fn read_line(line: [u8], edit header: Header) -> ModelLine? {
  if not is_valid_utf8(line) or line.any(byte => byte == '\r') { return none }
  for char in line.utf8_lossy().chars {
    if Int(char) is 0x0b | 0x0c | 0x85 | 0x2028 | 0x2029 { return none }
  }

  spans = find_fields(line)
  if spans.is_empty() or line[spans[0].first] == '#' { return :other }

  fields = spans.map(span => line[span.first..span.last + 1].utf8_lossy())
  match fields {
    ["start", date] if is_date(date) and header.start is none => {
      header.start = date
      :other
    }
    ["end", date] if is_date(date) and header.end is none => {
      header.end = date
      :other
    }
    ["rotation", _, ..] if fields[1..].size <= 30 and header.rotation.is_empty() => {
      for field in fields[1..] { header.rotation.push(try read_number(field, 0, 12)) }
      :other
    }
    ["holiday" | "snow", first, ..] if fields.size <= 3 => {
      last = fields[fields.size - 1]
      if not (is_date(first) and is_date(last) and first <= last) { return none }
      range = ModelRange { first, last }
      if fields[0] == "snow" { :snow(range) } else { :holiday(range) }
    }
    ["lesson", length, _, ..] => {
      title = line[spans[2].first..spans[spans.size - 1].last + 1].utf8_lossy()
      :lesson(ModelLesson { length: try read_number(length, 1, 2), title })
    }
    ["fixed", date, length, _, ..] if is_date(date) => {
      title = line[spans[3].first..spans[spans.size - 1].last + 1].utf8_lossy()
      :fixed(date, ModelLesson { length: try read_number(length, 1, 2), title })
    }
    ["wait", date] if is_date(date) => :wait(date)
    ["periods", date, count] if is_date(date) => :periods(date, try read_number(count, 0, 12))
    else => none
  }
}

fn refusal(exit_code: Int, message: Str) -> CommandResult {
  CommandResult { exit_code, stderr: "{message}\n" }
}

// All that the command should print for this input, and its exit code.
pub fn expected_run(input: [u8]) -> CommandResult {
  var header = Header {}, lines = List<ModelLine>()
  skipped = if input is [0xef, 0xbb, 0xbf, ..] { 3 } else { 0 }
  for index, bytes in split_lines(input[skipped..]) {
    line = read_line(bytes, edit header) else return refusal(2, "malformed line {index + 1}")
    lines.push(line)
  }

  first = header.start else return refusal(3, "missing start")
  last = header.end else return refusal(3, "missing end")
  if header.rotation.is_empty() { return refusal(3, "missing rotation") }
  if last < first { return refusal(4, "end before start") }

  case = Case { term: ModelRange { first, last }, rotation: header.rotation, lines }
  CommandResult { stdout: case.expected_output() }
}
