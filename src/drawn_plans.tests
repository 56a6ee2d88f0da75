// Draws inputs that are valid or nearly so, since random bytes would all be malformed at line 1.
import random { Rng }

fn pick(edit rng: Rng, choices: [Text]) -> Text { choices[rng.below(choices.size)] }

// These are close together, so that ranges often overlap the term and each other.
const dates: List<Text> = [
  "2024-02-23", "2024-02-24", "2024-02-26", "2024-02-28", "2024-02-29", "2024-03-01", "2024-03-03",
  "2024-03-05", "2024-03-12",
]

// Fields that are just inside a rule or just outside it, or that belong somewhere else.
pub const odd_fields: List<Text> = [
  "start",
  "end",
  "rotation",
  "holiday",
  "snow",
  "lesson",
  "fixed",
  "wait",
  "periods",
  "Snow",
  "LESSON",
  "holidays",
  "period",
  "#",
  "#1",
  "0",
  "00",
  "2",
  "3",
  "012",
  "13",
  "-0",
  "+1",
  "1.0",
  "1_0",
  "0x1",
  "١",
  "257",
  "18446744073709551617",
  "2024-02-27",
  "2024-02-30",
  "2023-02-29",
  "2023-12-31",
  "2024-13-01",
  "2024-03-00",
  "2024-3-1",
  "20240301",
  "02024-03-01",
  "2024-03-01T00",
  "1899-12-31",
  "2200-01-01",
  "\r",
  "\u{0}",
  "\u{b}",
  "\u{c}",
  "\u{85}",
  "\u{a0}",
  "\u{2028}",
  "\u{2029}",
  "\u{feff}",
]

fn draw_range(edit rng: Rng) -> List<Text> {
  ends: List<Text> = [pick(edit rng, dates), pick(edit rng, dates)]
  if rng.below(8) == 0 { ends } else { ends.sorted() }
}

fn draw_count(edit rng: Rng) -> Text { pick(edit rng, ["0", "1", "1", "2", "03", "12"]) }

fn draw_lesson(edit rng: Rng) -> List<Text> {
  [
    pick(edit rng, ["1", "2", "002"]),
    pick(edit rng, ["Lab", "Cell \t walls", "# 2", "Été 数 🧪", "\u{feff}Quiz"]),
  ]
}

// Returns each line's fields.
fn draw_lines(edit rng: Rng) -> List<List<Text>> {
  term = draw_range(edit rng)
  var rotation: List<Text> = ["rotation"]
  for _ in 0..[1, 2, 2, 3, 3, 5, 7, 29, 30, 31][rng.below(10)] {
    rotation.push(draw_count(edit rng))
  }

  var lines: List<List<Text>> = [["start", term[0]], ["end", term[1]], rotation]
  for _ in 0..rng.below(12) {
    lines.push(match rng.below(11) {
      0 => []
      1 => [pick(edit rng, ["#", "#start"]), pick(edit rng, odd_fields)]
      2 => [pick(edit rng, ["holiday", "snow"]), pick(edit rng, dates)]
      3 => [pick(edit rng, ["holiday", "snow"])] + draw_range(edit rng)
      4 => ["wait", pick(edit rng, dates)]
      5 | 6 => ["fixed", pick(edit rng, dates)] + draw_lesson(edit rng)
      else => ["lesson"] + draw_lesson(edit rng)
    })
  }

  for _ in 0..[0, 0, 0, 1, 2, 5][rng.below(6)] {
    lines.push(["periods", pick(edit rng, dates), draw_count(edit rng)])
  }

  lines
}

// Loses or repeats a line, or loses, adds or changes a field. The plan may still be valid.
fn make_slip(edit rng: Rng, edit lines: List<List<Text>>) {
  at = rng.below(lines.size)
  field = rng.below(lines[at].size + 1)
  odd = pick(edit rng, odd_fields)
  match rng.below(6) {
    0 => lines.remove_range(at, at + 1)
    1 => lines.push(lines[at])
    2 => lines[at].truncate(field)
    3 if field < lines[at].size => lines[at][field] = odd
    4 if field < lines[at].size => lines[at][field] += odd
    else => lines[at].insert(field, odd)
  }
}

pub fn draw_input(edit rng: Rng) -> List<u8> {
  var lines = draw_lines(edit rng)
  for _ in 0..rng.below(4) { make_slip(edit rng, edit lines) }
  rng.shuffle(edit lines)

  var input = List<u8>()
  for _ in 0..[0, 0, 0, 0, 0, 0, 0, 1, 1, 2][rng.below(10)] { input.extend("\u{feff}") }
  for i, fields in lines {
    input.extend(pick(edit rng, ["", "", " ", "\t "]))
    input.extend(fields.join(pick(edit rng, [" ", "\t", "  \t"])))
    if rng.below(100) == 0 { input.push(u8(0x80 + rng.below(0x80))) }
    input.extend(pick(edit rng, ["", "", " ", " \t"]))
    if i < lines.size - 1 or rng.below(2) == 0 { input.extend(pick(edit rng, ["\n", "\r\n"])) }
  }

  if rng.below(10) == 0 { input.insert(rng.below(input.size + 1), '\r') }

  input
}
