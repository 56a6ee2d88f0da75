// Dates one class's lessons on a rotating timetable. SPEC.md describes the input and the output.
import io
import ./calendar
import ./plan { Problem }

fn report_problem(problem: Problem) -> u8 {
  match problem {
    :malformed_line(number) => io.report(2, "malformed line {number}")
    :missing_start => io.report(3, "missing start")
    :missing_end => io.report(3, "missing end")
    :missing_rotation => io.report(3, "missing rotation")
    :end_before_start => io.report(4, "end before start")
  }
}

fn main() -> u8 {
  // Any argument is refused. Otherwise the input is read, and a failure to read it isn't hidden.
  claim any Env.args() returned arguments {
    if arguments.is_empty() { io.read_stdin called } else { result == 1 }
  }

  claim if io.read_stdin failed { result == 5 }

  // A run that succeeds has printed the calendar for its input, and nothing else.
  claim if result == 0 {
    any io.read_stdin(_) returned bytes {
      plan.parse(bytes) returns accepted and io.printed() == calendar.report(accepted).bytes
    }
  }

  // A refusal prints no part of a calendar.
  claim if 1 <= result <= 4 { io.printed() == "".bytes }

  // The exit code is the problem's, and a plan without one fails only if its output is lost.
  claim every io.read_stdin(_) returned bytes {
    if plan.parse(bytes) fails problem {
      result == match problem {
        :malformed_line(_) => 2
        :missing_start | :missing_end | :missing_rotation => 3
        :end_before_start => 4
      }
    } else {
      result == if io.write_stdout failed { 5 } else { 0 }
    }
  }

  // The claims above say nothing of a run that crashes, and no input makes one.
  claim never panics

  if not Env.args().is_empty() { return io.report(1, "usage") }

  input = io.read_stdin() catch e { return io.report(5, "can't read the input: {e}") }
  parsed = plan.parse(input) catch problem { return report_problem(problem) }
  io.write_stdout(calendar.report(parsed)) catch e {
    return io.report(5, "the output is incomplete: {e}")
  }

  0
}
