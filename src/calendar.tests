// Compares whole calendars with the slow model's.
import random { Rng }
import ./model { Case, ModelDate, ModelItem, ModelLesson, Span, model_dates }

fn topic(number: Int, length: Int) -> ModelLesson {
  ModelLesson { length, title: "Topic {number}" }
}

fn topics(lengths: [Int]) -> List<ModelItem> {
  List.filled_by(lengths.size, i => ModelItem.lesson(topic(i, lengths[i])))
}

fn expect_agreement(case: Case, dates: [ModelDate]) {
  input = case.input(dates)
  expect report(plan.parse(input)) == case.expected_output(dates, input.lines())
}

// These are small, so that terms, holidays and snow often overlap.
type Offset = Int where 0 <= it <= 30
type ExtraDays = Int where 0 <= it <= 6
type AnyYear = Int where 1900 <= it <= 2199
type DayCounts = List<placement.PeriodCount> where 1 <= it.size <= 30

test "a short term matches the model" (
  year: AnyYear,
  ends: (Offset, Offset),
  rotation: DayCounts,
  holidays: List<(Offset, ExtraDays)>,
  snow: List<(Offset, ExtraDays)>,
  doubles: List<Bool>,
) {
  case = Case {
    term: Span { first: min(ends.0, ends.1), last: max(ends.0, ends.1) },
    rotation: rotation.map(count => Int(count)),
    holidays: holidays.map(((first, extra)) => Span { first, last: first + extra }),
    snow: snow.map(((first, extra)) => Span { first, last: first + extra }),
    items: topics(doubles.map(is_double => if is_double { 2 } else { 1 })),
  }

  // From the middle of February, so that terms cross the leap day.
  expect_agreement(case, model_dates(year, year)[44..])
}

// The term leaves out a few dates at each end, so that some lines name a date outside it.
fn draw_case(edit rng: Rng, dates: [ModelDate]) -> Case {
  var holidays = List<Span>(), snow = List<Span>(), items = List<ModelItem>()
  for day in 0..dates.size {
    if rng.below(8) == 0 { holidays.push(Span { first: day, last: day }) }
    if rng.below(4) == 0 { snow.push(Span { first: day, last: day }) }
  }

  for i in 0..rng.below(30) {
    date = dates[rng.below(dates.size)].text
    lesson = topic(i, 1 + rng.below(2))
    items.push(match rng.below(8) {
      0 => :wait(date)
      1..=4 => :fixed(date, lesson)
      else => :lesson(lesson)
    })
  }

  term = Span { first: rng.below(4), last: dates.size - 1 - rng.below(4) }
  rotation = List.filled_by(1 + rng.below(4), _ => [0, 1, 1, 2, 2, 3, 4, 12][rng.below(8)])
  Case { term, rotation, holidays, snow, items }
}

test "a crowded term with lessons tied to dates matches the model" (seed: u32) {
  var rng = random.new(seed)
  dates = model_dates(2024, 2024)[50..68]
  for _ in 0..20 { expect_agreement(draw_case(edit rng, dates), dates) }
}

// There are few dates, so lines often name the same one, a date off or a fixed lesson's.
fn draw_case_with_counts(edit rng: Rng, dates: [ModelDate]) -> Case {
  var case = draw_case(edit rng, dates)
  for _ in 0..=rng.below(20) {
    count = [0, 0, 1, 1, 2, 3, 5, 12][rng.below(8)]
    case.periods_lines.push((dates[rng.below(dates.size)].text, count))
  }

  case
}

test "a crowded term whose dates have their own counts matches the model" (seed: u32) {
  var rng = random.new(seed)
  dates = model_dates(2024, 2024)[50..68]
  for _ in 0..20 {
    expect_agreement(draw_case_with_counts(edit rng, dates), dates)
  }
}

// The next three tests use neither the model nor the rule for which lines get a warning.
fn draw_shuffled_lines(seed: u32) -> List<Text> {
  var rng = random.new(seed)
  dates = model_dates(2024, 2024)[50..68]
  var lines = draw_case_with_counts(edit rng, dates).input(dates).lines().map(line => "{line}")
  rng.shuffle(edit lines)
  lines
}

fn answer_with(lines: [Text], at: Int, replacement: Str) -> Text {
  var changed = copy lines
  changed[at] = replacement
  report(plan.parse(changed.join("\n")))
}

test "making an ignored line a comment only removes its warning" (seed: u32) {
  lines = draw_shuffled_lines(seed)
  answer = report(plan.parse(lines.join("\n")))
  for at, line in lines {
    warning = "ignored line {at + 1}\n"
    if answer.contains(warning) {
      expect answer_with(lines, at, "# {line}") == answer.replace_first(warning, "")
    }
  }
}

test "no line is lost in silence to a mistyped year" (seed: u32) {
  lines = draw_shuffled_lines(seed)
  for at, line in lines {
    // A fixed lesson in another year, or a lesson that waits for a later one, shows as unplaced.
    // These are all leap years, so that February 29 is still a date.
    years: List<Text> = match line.cut(' ').0 {
      "holiday" | "snow" | "periods" => ["1924", "2020", "2028", "2124"]
      "wait" => ["1924", "2020"]
      else => []
    }

    for year in years {
      expect answer_with(lines, at, line.replace("2024", year)).contains("ignored line {at + 1}\n")
    }
  }
}

test "the last count for a date is either used or warned of, and never both" (seed: u32) {
  lines = draw_shuffled_lines(seed) + [""]
  for date in model_dates(2024, 2024)[49..69] {
    fewest = answer_with(lines, lines.size - 1, "periods {date.text} 0")
    most = answer_with(lines, lines.size - 1, "periods {date.text} 12")
    expect fewest.contains("ignored line {lines.size}\n") == (fewest == most)
  }
}

// Each weekday is open, a holiday, snow or both.
test "every marking of one week matches the model" {
  dates = model_dates(1900, 1900)
  for marking in 0..4.pow(5) {
    var holidays = List<Span>(), snow = List<Span>()
    for day in 0..5 {
      marks = marking / 4.pow(day) % 4
      if marks % 2 == 1 { holidays.push(Span { first: day, last: day }) }
      if marks >= 2 { snow.push(Span { first: day, last: day }) }
    }

    week = Span { first: 0, last: 6 }
    case = Case { term: week, rotation: [1, 3, 0], holidays, snow, items: topics([1, 2, 2, 1]) }
    expect_agreement(case, dates)
  }
}
