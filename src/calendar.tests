// Compares whole calendars with the slow model's.
import random { Rng }
import ./model { Case, ModelLesson, ModelLine, ModelRange }

fn topic(number: Int, length: Int) -> ModelLesson {
  ModelLesson { length, title: "Topic {number}" }
}

fn topics(lengths: [Int]) -> List<ModelLine> {
  List.filled_by(lengths.size, i => ModelLine.lesson(topic(i, lengths[i])))
}

fn range(first: Str, last: Str) -> ModelRange { ModelRange { first, last } }

fn dates_between(first: Str, last: Str) -> List<Text> {
  range(first, last).dates().map(date => date.text)
}

fn expect_model_calendar(case: Case) {
  expect report(plan.parse(case.input())) == case.expected_output()
}

// These are small, so that terms, holidays and snow often overlap.
type Offset = Int where 0 <= it <= 30
type ExtraDays = Int where 0 <= it <= 6
type AnyYear = Int where 1900 <= it <= 2199
type DayCounts = List<placement.PeriodCount> where 1 <= it.size <= 30

test "a short term matches the model" (
  year: AnyYear,
  ends: (Offset, Offset),
  rotation: DayCounts,
  holidays: List<(Offset, ExtraDays)>,
  snow: List<(Offset, ExtraDays)>,
  doubles: List<Bool>,
) {
  // From the middle of February, so that terms cross the leap day.
  dates = dates_between("{year}-02-14", "{year}-03-31")
  var lines = topics(doubles.map(is_double => if is_double { 2 } else { 1 }))
  for (at, extra) in holidays { lines.push(:holiday(range(dates[at], dates[at + extra]))) }
  for (at, extra) in snow { lines.push(:snow(range(dates[at], dates[at + extra]))) }

  term = range(dates[min(ends.0, ends.1)], dates[max(ends.0, ends.1)])
  expect_model_calendar(Case { term, rotation: rotation.map(count => Int(count)), lines })
}

// Each weekday is open, a holiday, snow or both.
test "every marking of one week matches the model" {
  term = range("1900-01-01", "1900-01-07")
  weekdays = dates_between("1900-01-01", "1900-01-05")
  for marking in 0..4.pow(5) {
    var lines = topics([1, 2, 2, 1])
    for i, date in weekdays {
      marks = marking / 4.pow(i) % 4
      if marks % 2 == 1 { lines.push(:holiday(range(date, date))) }
      if marks >= 2 { lines.push(:snow(range(date, date))) }
    }

    expect_model_calendar(Case { term, rotation: [1, 3, 0], lines })
  }
}

// These are few, so that drawn lines often name the same one, yet they have two weekends and a leap
// day.
const crowded_dates = dates_between("2024-02-20", "2024-03-08")

fn draw_date(edit rng: Rng) -> Text { crowded_dates[rng.below(crowded_dates.size)] }

fn draw_crowded_case(edit rng: Rng) -> Case {
  var lines = List<ModelLine>()
  for date in crowded_dates {
    if rng.below(8) == 0 { lines.push(:holiday(range(date, date))) }
    if rng.below(4) == 0 { lines.push(:snow(range(date, date))) }
  }

  for i in 0..rng.below(30) {
    date = draw_date(edit rng)
    lesson = topic(i, 1 + rng.below(2))
    lines.push(match rng.below(8) {
      0 => :wait(date)
      1..=4 => :fixed(date, lesson)
      else => :lesson(lesson)
    })
  }

  rng.shuffle(edit lines)

  // The term leaves out a few dates at each end, so that some lines name a date outside it.
  term = range(crowded_dates[rng.below(4)], crowded_dates[crowded_dates.size - 1 - rng.below(4)])
  rotation = List.filled_by(1 + rng.below(4), _ => [0, 1, 1, 2, 2, 3, 4, 12][rng.below(8)])
  Case { term, rotation, lines }
}

fn add_drawn_counts(edit rng: Rng, edit case: Case) {
  for _ in 0..=rng.below(20) {
    count = [0, 0, 1, 1, 2, 3, 5, 12][rng.below(8)]
    case.lines.push(:periods(draw_date(edit rng), count))
  }
}

test "a crowded term matches the model, with and without periods lines" (seed: u32) {
  var rng = random.new(seed)
  for _ in 0..20 {
    var case = draw_crowded_case(edit rng)
    expect_model_calendar(case)
    add_drawn_counts(edit rng, edit case)
    expect_model_calendar(case)
  }
}

// The next three tests use neither the model nor the rule for which lines get a warning.
fn draw_shuffled_lines(seed: u32) -> List<Text> {
  var rng = random.new(seed)
  var case = draw_crowded_case(edit rng)
  add_drawn_counts(edit rng, edit case)
  var lines = case.input().lines().map(line => "{line}")
  rng.shuffle(edit lines)
  lines
}

fn answer_with(lines: [Text], at: Int, replacement: Str) -> Text {
  var changed = copy lines
  changed[at] = replacement
  report(plan.parse(changed.join("\n")))
}

test "making an ignored line a comment only removes its warning" (seed: u32) {
  lines = draw_shuffled_lines(seed)
  answer = report(plan.parse(lines.join("\n")))
  for at, line in lines {
    warning = "ignored line {at + 1}\n"
    if answer.contains(warning) {
      expect answer_with(lines, at, "# {line}") == answer.replace_first(warning, "")
    }
  }
}

test "no line is lost in silence to a mistyped year" (seed: u32) {
  lines = draw_shuffled_lines(seed)
  for at, line in lines {
    // A fixed lesson in another year, or a lesson that waits for a later one, shows as unplaced.
    // These are all leap years, so that February 29 is still a date.
    years: List<Text> = match line.cut(' ').0 {
      "holiday" | "snow" | "periods" => ["1924", "2020", "2028", "2124"]
      "wait" => ["1924", "2020"]
      else => []
    }

    for year in years {
      expect answer_with(lines, at, line.replace("2024", year)).contains("ignored line {at + 1}\n")
    }
  }
}

test "the last count for a date is either used or warned of, and never both" (seed: u32) {
  lines = draw_shuffled_lines(seed) + [""]

  // These are the crowded dates, and one more at each end that's never in the term.
  for date in dates_between("2024-02-19", "2024-03-09") {
    fewest = answer_with(lines, lines.size - 1, "periods {date} 0")
    most = answer_with(lines, lines.size - 1, "periods {date} 12")
    expect fewest.contains("ignored line {lines.size}\n") == (fewest == most)
  }
}
