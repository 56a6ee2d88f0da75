import ./model

const header = "start 2025-09-01\nend 2025-09-05\nrotation 1 2\n"

fn lesson_in(line: Str) -> Lesson {
  [:lesson(lesson)] = parse(header + line).items else panic("expected one lesson")
  lesson
}

fn title_in(line: Str) -> Text { lesson_in(line).title }

test "lines come in any order, among comments and blanks" {
  plan = parse(
    " # term\r\nlesson 02 Lab\n\t\nsnow 2025-09-02\t2025-09-03 \r\nend  2199-12-31\n"
      + "\trotation 0 012\t3\nholiday 2025-09-04\nlesson 1 Lab\nstart 1900-01-01"
  )
  expect "{plan.term.first} {plan.term.last}" == "1900-01-01 2199-12-31"
  expect plan.rotation == [0, 12, 3]
  expect plan.holidays.map(range => "{range.first} {range.last}") == ["2025-09-04 2025-09-04"]
  expect plan.snow.map(range => "{range.first} {range.last}") == ["2025-09-02 2025-09-03"]
  expect plan.items
    == [:lesson(Lesson { length: 2, title: "Lab" }), :lesson(Lesson { length: 1, title: "Lab" })]
}

test "a wait keeps its place among the lessons, and may be outside the term" {
  expect parse(header + "wait 2199-12-31\nlesson 1 Lab\n wait\t1900-01-01 ").items == [
    :wait(Date { year: 2199, month: 12, day: 31 }),
    :lesson(Lesson { length: 1, title: "Lab" }),
    :wait(Date { year: 1900, month: 1, day: 1 }),
  ]
}

test "a fixed lesson has a date, and then reads as an ordinary one" {
  date = Date { year: 1900, month: 1, day: 1 }
  lesson = Lesson { length: 2, title: "Common \t test" }
  expect parse(header + "fixed\t1900-01-01  02 Common \t test ").items
    == [:fixed(Frozen.of(FixedLesson { date, lesson }))]
  length = each("0", "3", "+1", "a")
  expect parse("fixed 2025-09-01 {length} A") fails :malformed_line(1)
}

test "each date keeps the last count that it's given, and may be outside the term" {
  plan = parse(header + "periods 2199-12-31 3\nperiods 1900-01-01 0\n periods\t2199-12-31  012 ")
  expect plan.own_counts.map((date, count) => "{date} {count}") == ["2199-12-31 12", "1900-01-01 0"]
}

test "a title loses only the blanks at its ends, and its line ending" {
  expect title_in("lesson\t1 \t Cell \t walls # 2 \t\r\n") == "Cell \t walls # 2"
  expect title_in("lesson 1 \u{a0}Été\u{1c}\u{a0}\n") == "\u{a0}Été\u{1c}\u{a0}"
}

test "a lone CR is malformed wherever it is" {
  line = each("# a\rb", "# a\r", "lesson 1 A\rB", "lesson 1 A\r", "\rlesson 1 A", "\r", " \r\t")
  expect parse(header + line + each("", "\r\n", " \nnonsense")) fails :malformed_line(4)
}

test "a lone CR doesn't hide an earlier malformed line" {
  expect parse("nonsense\n# a\rb") fails :malformed_line(1)
}

test "a comment or a title may hold any character but six" {
  before = each("# a", "lesson 1 A")
  var refused = List<Int>()
  for code in 0..=0x10ffff {
    char = Char.of(u32(code)) else continue
    if char != '\n' and parse_line("{before}{char}b") is none { refused.push(code) }
  }

  expect refused == [0x0b, 0x0c, 0x0d, 0x85, 0x2028, 0x2029]
}

test "a number may have any count of leading zeros" {
  zeros = "0".repeat(100)
  expect lesson_in("lesson {zeros}2 A").length == 2
}

test "a rotation has up to 30 days" {
  dates = "start 2025-09-01\nend 2025-09-01\n"
  expect parse(dates + "rotation" + " 12".repeat(30)).rotation.size == 30
  expect parse(dates + "rotation" + " 12".repeat(31)) fails :malformed_line(3)
}

test "an unknown keyword is malformed" {
  line = each("begin 2025-09-01", "Start 2025-09-01", "lesson1 A", " \u{feff}# note", "\u{c}", "\r")
  expect parse(line) fails :malformed_line(1)
}

test "a wrong field count is malformed" {
  line = each(
    "start",
    "end",
    "rotation",
    "holiday",
    "snow",
    "lesson",
    "lesson 1 \t",
    "fixed",
    "fixed 2025-09-01",
    "fixed 2025-09-01 1 \t",
    "fixed 1 A",
    "periods",
    "periods 1",
    "periods 2025-09-01 \t",
    "periods 2025-09-01 1 1",
    "wait",
    "wait 2025-09-01 2025-09-02",
    "start 2025-09-01 2025-09-02",
    "end 2025-09-01 # note",
    "snow 2025-09-01 2025-09-02 2025-09-03",
  )
  expect parse(line) fails :malformed_line(1)
}

test "a bad number is malformed" {
  number = each("13", "-0", "+1", "1.0", "1_0", "a", "١", "18446744073709551617")
  expect parse("rotation 1 {number}") fails :malformed_line(1)
  expect parse("periods 2025-09-01 {number}") fails :malformed_line(1)
  expect parse("lesson {number} A") fails :malformed_line(1)
  expect parse(each("lesson 0 A", "lesson 3 A")) fails :malformed_line(1)
}

test "a bad date is malformed" {
  date = each(
    "1899-12-31",
    "2200-01-01",
    "1900-02-29",
    "2100-02-29",
    "2025-04-31",
    "2025-00-01",
    "2025-13-01",
    "2025-09-00",
    "2025-9-1",
    "2025-+9-01",
    "02025-09-01",
    "2025/09/01",
    "20250901",
  )
  before = each("start", "end", "holiday", "snow", "snow 1900-01-01", "wait")
  expect parse("{before} {date}") fails :malformed_line(1)
  expect parse("fixed {date} 1 A") fails :malformed_line(1)
  expect parse("periods {date} 1") fails :malformed_line(1)
}

test "each month from 1900 to 2199 has just its own days, and no other month has any" {
  for year in 1899..=2200 {
    for month in 0..=13 {
      for day in [0, 1, 28, 29, 30, 31, 32] {
        text = "{year}-{month.zero_pad(2)}-{day.zero_pad(2)}"
        if 1900 <= year <= 2199 and 1 <= month <= 12 and 1 <= day <= model.month_size(year, month) {
          expect parse(header + "snow {text}").snow.map(range => "{range.first}") == [text]
        } else {
          expect parse(header + "snow {text}") fails :malformed_line(4)
        }
      }
    }
  }
}

test "a backward range is malformed" {
  expect parse(each("holiday", "snow") + " 2025-09-02 2025-09-01") fails :malformed_line(1)
}

test "a second start, end or rotation is malformed, even if it's the same" {
  line = each("start 2025-09-01", "end 2025-09-05", "rotation 1 2")
  expect parse(header + line) fails :malformed_line(4)
}

test "invalid UTF-8 is malformed, even in a comment" {
  before = each("# ", "lesson 1 ")
  expect parse(concat([header, before, [0xff]])) fails :malformed_line(4)
  expect parse(concat([header, before, [0xed, 0xa0, 0x80]])) fails :malformed_line(4)
}

test "the first problem wins, and every line is counted" {
  expect parse(concat(["\n# note\r\n\nnonsense\n", [0xff]])) fails :malformed_line(4)
  expect parse("") fails :missing_start
  expect parse("start 2025-09-05") fails :missing_end
  expect parse("start 2025-09-05\nend 2025-09-04") fails :missing_rotation
  expect parse("start 2025-09-05\nend 2025-09-04\nrotation 1") fails :end_before_start
}
