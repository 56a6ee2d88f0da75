// These tests run the real main on a simulated machine.
import server/scenarios { CommandResult, run_command }

fn expect_run(input: [u8], expected: CommandResult, arguments: Str = "") {
  scenarios.run(main, autostart: false, () => {
    expect run_command(arguments, input: input) == expected
  })
}

test "any argument is refused, whatever the input" with scenarios {
  usage = CommandResult { exit_code: 1, stderr: "usage\n" }
  expect_run("nonsense\n", usage, each("term.txt", "--help", "--", "-", "''", "a b"))
}
