// Dates one class's lessons on a rotating timetable. SPEC.md describes the input and the output.
import io

fn main() -> u8 {
  if not Env.args().is_empty() { return io.report(1, "usage") }

  0
}
