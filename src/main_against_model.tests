// Damaged and drawn plans go through the real main, and have to get the slow model's answer.
import random
import server/scenarios { run_command }
import ./drawn_plans
import ./main { with_main }
import ./model_reader

// Each input has to get the model's exit code, calendar and message.
fn expect_model_runs(inputs: [List<u8>]) {
  with_main(() => {
    for input in inputs {
      shown = input.utf8_lossy()  // So that a failure says which input it was.
      expect (shown, run_command("", input: input)) == (shown, model_reader.expected_run(input))
    }
  })
}

// Damaged plans

const valid_plan: Text =
  "start 2025-09-01\r\nend 2025-09-30\nrotation 1 2 0\n# Été\nholiday 2025-09-02\n"
    + "snow 2025-09-04 2025-09-09\nwait 2025-09-15\nlesson 2 Lab work\n"
    + "fixed 2025-09-08 1 Quiz\nperiods 2025-09-10 03\n"

type Damage = change(u8) | insert(u8) | remove | cut_short

fn damaged_plan(index: Int, damage: Damage) -> List<u8> {
  var input = copy valid_plan.bytes
  match damage {
    :change(byte) => input[index] = byte
    :insert(byte) => input.insert(index, byte)
    :remove => input.remove_range(index, index + 1)
    :cut_short => input.truncate(index)
  }

  input
}

test "a damaged plan gets the model's calendar or refusal" (position: u16, damage: Damage)
    with scenarios {
  expect_model_runs([damaged_plan(Int(position) % valid_plan.size, damage)])
}

// Drawn bytes are seldom the ones that mean something in a plan.
test "a likely slip at any position gets the model's calendar or refusal" with scenarios {
  var damages: List<Damage> = [:remove, :cut_short]
  for byte in concat([" \t\r\n#-+0123A", [0xff]]) { damages += [:change(byte), :insert(byte)] }
  for damage in damages {
    expect_model_runs(List.filled_by(valid_plan.size, index => damaged_plan(index, damage)))
  }
}

test "a whole or partial byte-order mark at any position gets the model's answer" with scenarios {
  mark = "\u{feff}".bytes[..each(1..=3)]
  plan = concat([each("", "\u{feff}"), valid_plan])
  expect_model_runs(List.filled_by(plan.size + 1, at => concat([plan[..at], mark, plan[at..]])))
}

test "a whole or partial pasted break at any position gets the model's answer" with scenarios {
  whole = each("\u{b}", "\u{c}", "\u{85}", "\u{2028}", "\u{2029}").bytes
  plan = valid_plan.bytes
  for size in 1..=whole.size {
    expect_model_runs(List.filled_by(plan.size + 1, at => concat([
      plan[..at],
      whole[..size],
      plan[at..],
    ])))
  }
}

// Drawn plans can miss one pairing, such as a misspelled keyword on a line that's otherwise right.
test "any odd field in any place gets the model's calendar or refusal" with scenarios {
  lines = valid_plan.lines().map(line => line.words().map(word => "{word}"))
  for at, fields in lines {
    for field in 0..fields.size {
      expect_model_runs(drawn_plans.odd_fields.map(odd => {
        var changed = copy lines
        changed[at][field] = odd
        changed.map(line => line.join(" ")).join("\n").into_bytes()
      }))
    }
  }
}

// Drawn plans

fn drawn_inputs(seed: u32, count: Size) -> List<List<u8>> {
  var rng = random.new(seed)
  List.filled_by(count, _ => drawn_plans.draw_input(edit rng))
}

test "a drawn plan gets the model's calendar or refusal" (seed: u32) with scenarios {
  expect_model_runs(drawn_inputs(seed, 20))
}

test "drawn plans reach every outcome, and agree with the model on each" with scenarios {
  inputs = drawn_inputs(1, 3000)
  expect_model_runs(inputs)

  runs = inputs.map(input => model_reader.expected_run(input))
  for message in ["missing start", "missing end", "missing rotation", "end before start"] {
    expect runs.any(run => run.stderr == "{message}\n")
  }

  for number in 1..=12 {
    expect runs.any(run => run.stderr == "malformed line {number}\n")
  }

  for part in [" D1 ", " D2 ", "unplaced "] {
    expect runs.count(run => run.stdout.contains(part)) >= 50
  }

  for warning in ["\nmoved ", "\nbehind ", "\nignored line "] {
    expect runs.any(run => run.stdout.contains(warning))
  }
}
