// Reads the teacher's plan: the term, the rotation, the dates off, the dates with their own period
// counts, the lessons and the waits.
part proofs/plan

import time { Date }
import ./placement { Length, PeriodCount }
import ./term { DateRange }

const first_year = 1900
const last_year = 2199
const blanks = ascii_set(" \t")
const unicode_breaks: List<Text> = ["\u{85}", "\u{2028}", "\u{2029}"]
const byte_order_mark = "\u{feff}"

pub type Rotation = List<PeriodCount> where 1 <= it.size <= 30
pub data Lesson { length: Length, title: Text }

pub data FixedLesson { date: Date, lesson: Lesson }

// A line whose place in the list matters. A fixed lesson is behind a pointer, since it would
// otherwise make every item larger, and a long plan of ordinary lessons slower.
pub type Item = lesson(Lesson) | fixed(Frozen<FixedLesson>) | wait(Date)

// What a line asks of certain dates. If they're the wrong ones, the line has no effect.
pub type DateRule = days_off(DateRange) | wait(Date) | periods(Date)

// A `holiday`, `snow`, `wait` or `periods` line, which are the kinds that can get an `ignored`
// warning. Lines are numbered from 1, as in a refusal.
pub data IgnorableLine { number: Int, rule: DateRule }

pub data Plan {
  term: DateRange,
  rotation: Rotation,
  holidays: List<DateRange>,
  snow: List<DateRange>,
  own_counts: Map<Date, PeriodCount>,
  items: List<Item>,

  // This is kept only for the `ignored` warnings, and no lesson is placed by it. It repeats dates
  // from the fields above, since those have lost their line numbers and any replaced counts.
  ignorable_lines: List<IgnorableLine>,
}

pub type Problem =
  | malformed_line(Int)
  | missing_start
  | missing_end
  | missing_rotation
  | end_before_start

// What one line says.
type Entry =
  | comment  // or a blank line
  | start(Date)
  | end(Date)
  | rotation(Rotation)
  | holiday(DateRange)
  | snow(DateRange)
  | periods(Date, PeriodCount)
  | item(Item)

// Fails with the first Problem that applies, in the order that Problem lists them.
pub fn parse(input: [u8]) -> Plan {
  // These claims take what each line says from `parse_line`, whose claims stop at the keyword.
  spec entries = without_byte_order_mark(input).line_list().map(line => parse_line(line))
  spec is_well_formed = every i in 0..entries.size { not is_malformed(entries, i) }
  spec has_start = not starts(entries).is_empty()
  spec has_end = not ends(entries).is_empty()
  spec has_rotation = not rotations(entries).is_empty()

  // A malformed line beats every other problem, and the first one is named.
  claim (fails :malformed_line(_)) == not is_well_formed
  claim if fails :malformed_line(number) {
    1 <= number <= entries.size
      and is_malformed(entries, number - 1)
      and every i in 0..number - 1 { not is_malformed(entries, i) }
  }

  // What looks like a line break, but isn't one, never gets to hide what follows it.
  claim if has_lone_cr(input) or has_pasted_break(input) { fails :malformed_line(_) }

  claim (fails :missing_start) == (is_well_formed and not has_start)
  claim (fails :missing_end) == (is_well_formed and has_start and not has_end)
  claim (fails :missing_rotation) == (is_well_formed and has_start and has_end and not has_rotation)
  claim (fails :end_before_start)
    == (is_well_formed
      and has_start
      and has_end
      and has_rotation
      and ends(entries)[0] < starts(entries)[0])

  // The plan has all that the lines say, in their order, and nothing else.
  claim if succeeds {
    starts(entries) == [result.term.first]
      and ends(entries) == [result.term.last]
      and rotations(entries) == [result.rotation]
      and holiday_ranges(entries) == result.holidays
      and snow_ranges(entries) == result.snow
      and listed_items(entries) == result.items
      and numbered_rules(entries) == result.ignorable_lines.map(line => (line.number, line.rule))
  }

  // R12: a date has its own count just if a line gives it one, and the last such line wins.
  claim if succeeds {
    every date: Date {
      result.own_counts.get(date) == counts_for(entries, date).last()
    }
  }

  proof lone_cr_stays_in_a_line(without_byte_order_mark(input))
  proof pasted_break_stays_in_a_line(without_byte_order_mark(input))

  var start: Date? = none, end: Date? = none, rotation: Rotation? = none
  var holidays = List<DateRange>(), snow = List<DateRange>(), items = List<Item>()
  var own_counts = Map<Date, PeriodCount>(), ignorable_lines = List<IgnorableLine>()
  for index, line in without_byte_order_mark(input).lines() {
    invariant every i in 0..index { not is_malformed(entries, i) }
    invariant starts(entries[..index]) == if start is some(date) { [date] } else { [] }
    invariant ends(entries[..index]) == if end is some(date) { [date] } else { [] }
    invariant rotations(entries[..index]) == if rotation is some(counts) { [counts] } else { [] }
    invariant holiday_ranges(entries[..index]) == holidays
    invariant snow_ranges(entries[..index]) == snow
    invariant listed_items(entries[..index]) == items
    invariant numbered_rules(entries[..index])
      == ignorable_lines.map(done => (done.number, done.rule))
    invariant every date: Date {
      own_counts.get(date) == counts_for(entries[..index], date).last()
    }

    number = index + 1
    malformed = Problem.malformed_line(number)
    entry = parse_line(line) else fail malformed
    if date_rule(entry) is some(rule) { ignorable_lines.push(IgnorableLine { number, rule }) }
    match take entry {
      :comment => {}
      :start(date) if start is none => start = date
      :end(date) if end is none => end = date
      :rotation(counts) if rotation is none => rotation = counts
      :start(_) | :end(_) | :rotation(_) => fail malformed
      :holiday(range) => holidays.push(range)
      :snow(range) => snow.push(range)
      :periods(date, count) => own_counts[date] = count
      :item(item) => items.push(item)
    }
  }

  first = start else fail Problem.missing_start
  last = end else fail Problem.missing_end
  counts = rotation else fail Problem.missing_rotation
  term_range = DateRange.between(first, last) else fail Problem.end_before_start
  Plan { term: term_range, rotation: counts, holidays, snow, own_counts, items, ignorable_lines }
}

fn date_rule(entry: Entry) -> DateRule? {
  match entry {
    :holiday(range) | :snow(range) => :days_off(range)
    :item(:wait(date)) => :wait(date)
    :periods(date, _) => :periods(date)
    :comment | :start(_) | :end(_) | :rotation(_) | :item(:lesson(_) | :fixed(_)) => none
  }
}

fn without_byte_order_mark(input: [u8]) -> [u8] {
  // Just one byte-order mark is skipped, and only at the very start.
  claim result == if input is [0xef, 0xbb, 0xbf, ..] { input[3..] } else { input }

  input.strip_prefix(byte_order_mark) else input
}

// A byte-order mark in front of a plan changes nothing, not even the line number in a refusal.
pub proof fn byte_order_mark_changes_nothing(plain: [u8], marked: [u8]) {
  require marked == [0xef, 0xbb, 0xbf] + plain, plain is not [0xef, 0xbb, 0xbf, ..]

  claim if parse(plain) returns plan { parse(marked) returns same and same == plan }
  claim if parse(plain) fails problem { parse(marked) fails same and same == problem }
}

// Whether any CR has no LF straight after it.
spec fn has_lone_cr(input: [u8]) -> Bool {
  any at in 0..input.size { input[at] == '\r' and input.get(at + 1) is not some('\n') }
}

// Whether there's a vertical tab, a form feed, U+0085, U+2028 or U+2029, as UTF-8 writes them.
spec fn has_pasted_break(bytes: [u8]) -> Bool {
  any at in 0..bytes.size {
    bytes[at..] is [0x0b | 0x0c, ..] | [0xc2, 0x85, ..] | [0xe2, 0x80, 0xa8 | 0xa9, ..]
  }
}

// Whether this line can't be read, or is a second start, end or rotation.
spec fn is_malformed(entries: [Entry?], index: Int) -> Bool {
  entry = entries[index] else return true
  match entry {
    :start(_) => not starts(entries[..index]).is_empty()
    :end(_) => not ends(entries[..index]).is_empty()
    :rotation(_) => not rotations(entries[..index]).is_empty()
    :comment | :holiday(_) | :snow(_) | :periods(_, _) | :item(_) => false
  }
}

spec fn starts(entries: [Entry?]) -> List<Date> {
  entries.filter_map(entry => if entry is some(:start(date)) { some(date) } else { none })
}

spec fn ends(entries: [Entry?]) -> List<Date> {
  entries.filter_map(entry => if entry is some(:end(date)) { some(date) } else { none })
}

spec fn rotations(entries: [Entry?]) -> List<Rotation> {
  entries.filter_map(entry => if entry is some(:rotation(counts)) { some(counts) } else { none })
}

spec fn holiday_ranges(entries: [Entry?]) -> List<DateRange> {
  entries.filter_map(entry => if entry is some(:holiday(range)) { some(range) } else { none })
}

spec fn snow_ranges(entries: [Entry?]) -> List<DateRange> {
  entries.filter_map(entry => if entry is some(:snow(range)) { some(range) } else { none })
}

spec fn counts_for(entries: [Entry?], date: Date) -> List<PeriodCount> {
  entries.filter_map(entry => if entry is some(:periods(named, count)) and named == date {
    some(count)
  } else {
    none
  })
}

spec fn listed_items(entries: [Entry?]) -> List<Item> {
  entries.filter_map(entry => if entry is some(:item(item)) { some(item) } else { none })
}

spec fn numbered_rules(entries: [Entry?]) -> List<(Int, DateRule)> {
  last = entries.last() else return []
  numbered_rules(entries[..entries.size - 1]) + match last {
    some(:holiday(range) | :snow(range)) => [(entries.size, DateRule.days_off(range))]
    some(:item(:wait(date))) => [(entries.size, DateRule.wait(date))]
    some(:periods(date, _)) => [(entries.size, DateRule.periods(date))]
    else => []
  }
}

// This and the other parsers below return none for malformed text.
fn parse_line(line: [u8]) -> Entry? {
  // A line comes without its LF or CRLF, so any CR that's left in it is a lone one.
  spec has_break = line.has('\r') or has_pasted_break(line)
  claim if has_break { result is none }

  // Only a blank line or a comment is passed over, and never if it isn't UTF-8 or has a break.
  claim (result is some(:comment))
    == (is_utf8(line) and not has_break and first_field(line) is [] | ['#', ..])

  // No line is taken for another kind, such as a holiday for a snow day.
  claim if result is some(entry) {
    match entry {
      :comment => true
      :start(_) => first_field(line) == "start".bytes
      :end(_) => first_field(line) == "end".bytes
      :rotation(_) => first_field(line) == "rotation".bytes
      :holiday(_) => first_field(line) == "holiday".bytes
      :snow(_) => first_field(line) == "snow".bytes
      :periods(_, _) => first_field(line) == "periods".bytes
      :item(:lesson(_)) => first_field(line) == "lesson".bytes
      :item(:fixed(_)) => first_field(line) == "fixed".bytes
      :item(:wait(_)) => first_field(line) == "wait".bytes
    }
  }

  claim never panics
  claim terminates

  if has_line_break(line) { return none }

  text = (try line.utf8()).trim_chars(blanks)
  if text.is_empty() or text.starts_with("#") { return :comment }

  (keyword, rest) = cut_field(text)
  match keyword {
    "start" => :start(try parse_date(rest))
    "end" => :end(try parse_date(rest))
    "rotation" => :rotation(try parse_rotation(rest))
    "holiday" => :holiday(try parse_range(rest))
    "snow" => :snow(try parse_range(rest))
    "periods" => try parse_periods(rest)
    "lesson" => :item(:lesson(try parse_lesson(rest)))
    "fixed" => :item(try parse_fixed(rest))
    "wait" => :item(:wait(try parse_date(rest)))
    else => none
  }
}

// Whether an editor may show this line as more than one.
fn has_line_break(line: [u8]) -> Bool {
  claim result == (line.has('\r') or has_pasted_break(line))

  for at, byte in line {
    match byte {
      '\r' | 0x0b | 0x0c => return true
      0xc2 | 0xe2 if unicode_breaks.any(text => line[at..].starts_with(text)) => return true
      else => {}
    }
  }

  false
}

// The bytes from the line's first that isn't a blank up to the next blank. A blank line has none.
spec fn first_field(line: [u8]) -> [u8] {
  rest = line[line.find_where(byte => byte is not ' ' | '\t') else line.size..]
  rest[..rest.find_where(byte => byte is ' ' | '\t') else rest.size]
}

// Splits trimmed text into its first field and the rest, which is empty if that was the only field.
fn cut_field(text: Str) -> (Str, Str) {
  field_end = text.find_in(blanks) else text.size
  (text[..field_end], text[text.skip(field_end, blanks)..])
}

fn parse_date(text: Str) -> Date? {
  date = try Date.parse(text)
  if first_year <= date.year <= last_year { date } else { none }
}

fn parse_range(text: Str) -> DateRange? {
  (field, rest) = cut_field(text)
  first = try parse_date(field)
  last = if rest.is_empty() { first } else { try parse_date(rest) }
  DateRange.between(first, last)
}

fn parse_count(text: Str) -> PeriodCount? { PeriodCount.of(try text.parse_digits(10)) }

fn parse_rotation(text: Str) -> Rotation? {
  var counts = List<PeriodCount>(), remaining = text
  while not remaining.is_empty() {
    (field, rest) = cut_field(remaining)
    counts.push(try parse_count(field))
    remaining = rest
  }

  Rotation.of(counts)
}

fn parse_periods(text: Str) -> Entry? {
  (field, rest) = cut_field(text)
  :periods(try parse_date(field), try parse_count(rest))
}

fn parse_lesson(text: Str) -> Lesson? {
  (field, title) = cut_field(text)
  length = try Length.of(try field.parse_digits(10))
  if title.is_empty() { none } else { Lesson { length, title } }
}

fn parse_fixed(text: Str) -> Item? {
  (field, rest) = cut_field(text)
  :fixed(Frozen.of(FixedLesson { date: try parse_date(field), lesson: try parse_lesson(rest) }))
}
