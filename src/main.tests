// Worked examples, which run the real main on a simulated machine.
import server/scenarios { CommandResult, run_command }

// Inside `commands`, `run_command` runs main, which other files of tests can't name.
pub fn with_main(commands: fn()) { scenarios.run(main, autostart: false, () => commands()) }

fn expect_run(input: [u8], expected: CommandResult, arguments: Str = "") {
  with_main(() => { expect run_command(arguments, input: input) == expected })
}

fn expect_calendar(input: [u8], stdout: Str) { expect_run(input, CommandResult { stdout }) }

fn expect_failure(input: [u8], exit_code: Int, message: Str) {
  expect_run(input, CommandResult { exit_code, stderr: "{message}\n" })
}

// Both terms run from a Monday to a Friday.
const one_week = "start 2025-09-01\nend 2025-09-05\n"
const two_weeks_of_singles = "start 2025-09-01\nend 2025-09-12\nrotation 1\n"

// The rotation and ordinary lessons

test "lessons follow the rotation" with scenarios {
  input = one_week + "rotation 1 2\nlesson 1 Intro\nlesson 2 Lab\nlesson 1 Review\n"
  stdout = "2025-09-01 D1 1-1 Intro\n2025-09-02 D2 1-2 Lab\n2025-09-03 D1 1-1 Review\n"
    + "used 4 skipped 0 free 3\n"
  expect_calendar(input, stdout)
}

test "a holiday pauses the rotation" with scenarios {
  input =
    one_week + "rotation 1 2\nholiday 2025-09-02\nlesson 1 Intro\nlesson 2 Lab\nlesson 1 Review\n"
  stdout = "2025-09-01 D1 1-1 Intro\n2025-09-03 D2 1-2 Lab\n2025-09-04 D1 1-1 Review\n"
    + "used 4 skipped 0 free 2\n"
  expect_calendar(input, stdout)
}

test "a snow day uses up its turn" with scenarios {
  input =
    one_week + "rotation 1 2\nsnow 2025-09-02\nlesson 1 Intro\nlesson 2 Lab\nlesson 1 Review\n"
  stdout = "2025-09-01 D1 1-1 Intro\n2025-09-04 D2 1-2 Lab\n2025-09-05 D1 1-1 Review\n"
    + "used 4 skipped 1 free 0\n"
  expect_calendar(input, stdout)
}

test "a holiday beats snow, and snow on a weekend changes nothing" with scenarios {
  input = "start 2025-09-05\nend 2025-09-10\nrotation 1 1 1\nholiday 2025-09-08\n"
    + "snow 2025-09-06 2025-09-08\nlesson 1 Cell walls\nlesson 1 Quiz\n"
  stdout = "2025-09-05 D1 1-1 Cell walls\n2025-09-09 D2 1-1 Quiz\nused 2 skipped 0 free 1\n"
  expect_calendar(input, stdout)
}

test "a leap day takes a turn" with scenarios {
  input =
    "start 2024-02-28\nend 2024-03-01\nrotation 3 0\nlesson 2 A\nlesson 2 B\n" + "lesson 1 C\n"
  stdout =
    "2024-02-28 D1 1-2 A\n2024-03-01 D1 1-2 B\n2024-03-01 D1 3-3 C\n" + "used 5 skipped 1 free 0\n"
  expect_calendar(input, stdout)
}

test "the rotation runs on into a new year, and titles may repeat or hold a #" with scenarios {
  input = "start 2026-12-30\nend 2027-01-06\nrotation 1 1 2\nholiday 2026-12-31 2027-01-01\n"
    + "snow 2027-01-04\nlesson 1 Review\nlesson 2 Lab #3\nlesson 1 Review\n"
  stdout = "2026-12-30 D1 1-1 Review\n2027-01-05 D3 1-2 Lab #3\n2027-01-06 D1 1-1 Review\n"
    + "used 4 skipped 0 free 0\n"
  expect_calendar(input, stdout)
}

test "a lesson that fits nowhere leaves the later ones unplaced" with scenarios {
  input = "start 2025-09-01\nend 2025-09-03\nrotation 1\nlesson 1 A\nlesson 2 B\n" + "lesson 1 C\n"
  stdout = "2025-09-01 D1 1-1 A\nunplaced B\nunplaced C\nused 1 skipped 0 free 2\n"
  expect_calendar(input, stdout)
}

test "with no lessons, only the totals print" with scenarios {
  input = "# no lessons yet\r\n\r\n  rotation  2\r\nend 2025-09-07\r\nstart 2025-09-01"
  stdout = "used 0 skipped 0 free 10\n"
  expect_calendar(input, stdout)
}

// Waits

test "lessons wait for the latest date above them, and a wait prints nothing" with scenarios {
  input = "start 2025-09-01\nend 2025-09-09\nrotation 1 2\nlesson 1 Intro\nwait 2025-09-06\n"
    + "wait 2025-09-02\nlesson 1 Novel\nwait 2025-09-10\nlesson 1 Essay\n"
  stdout = "2025-09-01 D1 1-1 Intro\n2025-09-08 D2 1-1 Novel\nunplaced Essay\n"
    + "used 2 skipped 6 free 2\n"
  expect_calendar(input, stdout)
}

test "a wait doesn't hold back a fixed lesson" with scenarios {
  input = "start 2025-09-01\nend 2025-09-09\nrotation 1 2\nlesson 1 Intro\nwait 2025-09-06\n"
    + "wait 2025-09-02\nfixed 2025-09-03 1 Quiz\nlesson 1 Novel\nwait 2025-09-10\n"
    + "lesson 1 Essay\n"
  stdout = "2025-09-01 D1 1-1 Intro\n2025-09-03 D1 1-1 Quiz\n2025-09-08 D2 1-1 Novel\n"
    + "unplaced Essay\nused 3 skipped 5 free 2\n"
  expect_calendar(input, stdout)
}

// Fixed lessons, with their `moved` and `behind` warnings

test "a fixed lesson with no room on its date is unplaced, and stops no other" with scenarios {
  input = "start 2025-09-01\nend 2025-09-08\nrotation 1 0 2\nholiday 2025-09-02\n"
    + "snow 2025-08-29\nsnow 2025-09-02\nsnow 2025-09-06\nfixed 2025-09-02 1 Holiday\n"
    + "fixed 2025-09-06 1 Saturday\nfixed 2025-08-29 1 Early\nfixed 2025-09-03 1 No class\n"
    + "fixed 2025-09-04 1 Quiz\nfixed 2025-09-04 2 Too long\nfixed 2025-09-04 1 Talk\n"
    + "lesson 1 Intro\n"
  stdout = "unplaced Holiday\nunplaced Saturday\nunplaced Early\nunplaced No class\n"
    + "2025-09-04 D3 1-1 Quiz\nunplaced Too long\n2025-09-04 D3 2-2 Talk\n"
    + "2025-09-01 D1 1-1 Intro\nignored line 5\nused 3 skipped 0 free 1\n"
  expect_calendar(input, stdout)
}

test "a fixed lesson on a snow day moves to the first room that's left, with a warning"
    with scenarios {
  input = one_week
    + "rotation 1 2\nsnow 2025-09-02\nfixed 2025-09-02 1 Test\nfixed 2025-09-03 1 Trip\n"
    + "lesson 1 Intro\nlesson 1 Cells\nlesson 2 Lab\n"
  stdout = "2025-09-04 D2 1-1 Test\n2025-09-03 D1 1-1 Trip\n2025-09-01 D1 1-1 Intro\n"
    + "2025-09-04 D2 2-2 Cells\nunplaced Lab\nmoved 2025-09-02 Test\n"
    + "used 4 skipped 0 free 1\n"
  expect_calendar(input, stdout)
}

test "a moved lesson passes a weekend and a holiday, and 2100 has no leap day" with scenarios {
  input = "start 2100-02-26\nend 2100-03-02\nrotation 1 2\nsnow 2100-02-26\nholiday 2100-03-01\n"
    + "fixed 2100-02-26 1 Test\nwait 2100-03-01\nlesson 1 Intro\n"
  stdout = "2100-03-02 D2 1-1 Test\n2100-03-02 D2 2-2 Intro\nmoved 2100-02-26 Test\n"
    + "used 2 skipped 0 free 0\n"
  expect_calendar(input, stdout)
}

test "a fixed lesson with snow on the last date is unplaced, with no warning" with scenarios {
  input = one_week + "rotation 1\nsnow 2025-09-05\nlesson 2 Lab\nfixed 2025-09-05 1 Exam\n"
  stdout = "unplaced Lab\nunplaced Exam\nused 0 skipped 0 free 4\n"
  expect_calendar(input, stdout)
}

test "a lesson later on a fixed lesson's date is behind it" with scenarios {
  input = one_week
    + "rotation 1 2\nlesson 1 Intro\nlesson 1 Cells\nfixed 2025-09-02 1 Common  test\n"
    + "lesson 2 Lab\n"
  stdout = "2025-09-01 D1 1-1 Intro\n2025-09-02 D2 2-2 Cells\n2025-09-02 D2 1-1 Common  test\n"
    + "2025-09-04 D2 1-2 Lab\nbehind 1 Common  test\nused 5 skipped 1 free 1\n"
  expect_calendar(input, stdout)
}

test "unplaced lessons are behind, and a last-day exam leaves free periods free" with scenarios {
  input = one_week
    + "rotation 1\nlesson 1 Intro\nlesson 2 Lab\nlesson 1 Review\nfixed 2025-09-05 1 Exam\n"
  stdout = "2025-09-01 D1 1-1 Intro\nunplaced Lab\nunplaced Review\n2025-09-05 D1 1-1 Exam\n"
    + "behind 2 Exam\nused 2 skipped 0 free 3\n"
  expect_calendar(input, stdout)
}

test "moved lessons needn't stay in order, and each has its warnings together" with scenarios {
  input = one_week
    + "rotation 1 0 1 2\nlesson 1 Intro\nlesson 1 Cells\nfixed 2025-09-02 2 Practical\n"
    + "fixed 2025-09-02 1 Quiz\nfixed 2025-09-02 2 Retake\nsnow 2025-09-02\n"
  stdout = "2025-09-01 D1 1-1 Intro\n2025-09-05 D1 1-1 Cells\n2025-09-04 D4 1-2 Practical\n"
    + "2025-09-03 D3 1-1 Quiz\nunplaced Retake\nmoved 2025-09-02 Practical\n"
    + "behind 1 Practical\nmoved 2025-09-02 Quiz\nbehind 1 Quiz\nused 5 skipped 0 free 0\n"
  expect_calendar(input, stdout)
}

// Dates with their own counts of periods

test "a half day cuts a double to a single" with scenarios {
  input = one_week
    + "rotation 2 2\nperiods 2025-09-02 1\nlesson 2 Lab A\nlesson 2 Lab B\nlesson 1 Review\n"
  stdout = "2025-09-01 D1 1-2 Lab A\n2025-09-03 D1 1-2 Lab B\n2025-09-04 D2 1-1 Review\n"
    + "used 5 skipped 1 free 3\n"
  expect_calendar(input, stdout)
}

test "a date with its periods taken away still takes its turn" with scenarios {
  input = one_week
    + "rotation 1 2 1\nlesson 1 Intro\nlesson 1 Notes\nlesson 2 Lab\nperiods 2025-09-02 0\n"
  stdout = "2025-09-01 D1 1-1 Intro\n2025-09-03 D3 1-1 Notes\n2025-09-05 D2 1-2 Lab\n"
    + "used 4 skipped 1 free 0\n"
  expect_calendar(input, stdout)
}

test "a date may be given periods where the rotation has none" with scenarios {
  input = "periods 2025-09-02 3\nstart 2025-09-01\nend 2025-09-05\nrotation 1 0\nlesson 1 Intro\n"
    + "lesson 2 Lab\nlesson 1 Write-up\nlesson 1 Review\nlesson 2 Project\n"
  stdout = "2025-09-01 D1 1-1 Intro\n2025-09-02 D2 1-2 Lab\n2025-09-02 D2 3-3 Write-up\n"
    + "2025-09-03 D1 1-1 Review\nunplaced Project\nused 5 skipped 0 free 1\n"
  expect_calendar(input, stdout)
}

test "the last count for a date wins" with scenarios {
  input = one_week
    + "rotation 1\nperiods 2025-09-01 4\nperiods 2025-09-05 12\nperiods 2025-09-01 0\n"
    + "lesson 2 Lab\nlesson 1 Notes\n periods\t2025-09-01  002 \n"
  stdout = "2025-09-01 D1 1-2 Lab\n2025-09-02 D1 1-1 Notes\nused 3 skipped 0 free 14\n"
  expect_calendar(input, stdout)
}

test "a count opens no weekend, holiday, snow day or date outside the term" with scenarios {
  input = "start 2025-09-01\nend 2025-09-08\nrotation 1 1 1\nholiday 2025-09-02\n"
    + "snow 2025-09-03\nperiods 2025-08-29 2\nperiods 2025-09-02 2\nperiods 2025-09-03 2\n"
    + "periods 2025-09-06 2\nperiods 2025-09-09 2\nfixed 2025-09-06 1 Trip\nlesson 1 Intro\n"
    + "lesson 1 Notes\nlesson 2 Lab\n"
  stdout = "unplaced Trip\n2025-09-01 D1 1-1 Intro\n2025-09-04 D3 1-1 Notes\nunplaced Lab\n"
    + "ignored line 6\nignored line 7\nignored line 8\nignored line 9\nignored line 10\n"
    + "used 2 skipped 0 free 2\n"
  expect_calendar(input, stdout)
}

test "a fixed lesson that a lower count leaves no room for is unplaced, not moved" with scenarios {
  input = one_week
    + "rotation 2\nperiods 2025-09-02 1\nperiods 2025-09-03 0\nfixed 2025-09-02 2 Exam\n"
    + "fixed 2025-09-03 1 Quiz\nlesson 2 Lab\nlesson 1 Notes\nlesson 1 Review\n"
  stdout = "unplaced Exam\nunplaced Quiz\n2025-09-01 D1 1-2 Lab\n2025-09-02 D1 1-1 Notes\n"
    + "2025-09-04 D1 1-1 Review\nused 4 skipped 0 free 3\n"
  expect_calendar(input, stdout)
}

test "a moved lesson goes by each date's own count" with scenarios {
  input = one_week
    + "rotation 1 2\nsnow 2025-09-01\nperiods 2025-09-02 1\nperiods 2025-09-03 3\nlesson 1 Intro\n"
    + "lesson 1 Notes\nfixed 2025-09-01 2 Test\n"
  stdout = "2025-09-02 D2 1-1 Intro\n2025-09-03 D1 3-3 Notes\n2025-09-03 D1 1-2 Test\n"
    + "moved 2025-09-01 Test\nbehind 1 Test\nused 4 skipped 0 free 3\n"
  expect_calendar(input, stdout)
}

test "a fixed lesson on a snow day moves, whatever count that date was given" with scenarios {
  input = one_week + "rotation 1\nsnow 2025-09-02\nperiods 2025-09-02 0\nfixed 2025-09-02 1 Test\n"
  stdout =
    "2025-09-03 D1 1-1 Test\nmoved 2025-09-02 Test\nignored line 5\nused 1 skipped 0 free 3\n"
  expect_calendar(input, stdout)
}

// `ignored` warnings

test "a holiday or snow day with a mistyped year gets a warning" with scenarios {
  line = each("holiday", "snow") + each(" 2024-09-01\n", " 2052-09-01\n")
  stdout = "2025-09-01 D1 1-1 Intro\nignored line 4\nused 1 skipped 0 free 9\n"
  expect_calendar(two_weeks_of_singles + line + "lesson 1 Intro\n", stdout)
}

test "a wait before the term gets a warning" with scenarios {
  stdout = "2025-09-01 D1 1-1 Books\nignored line 4\nused 1 skipped 0 free 9\n"
  expect_calendar(two_weeks_of_singles + "wait 2024-09-08\nlesson 1 Books\n", stdout)
}

test "a count for a closed date gets a warning, after the other warnings" with scenarios {
  input = two_weeks_of_singles
    + "snow 2025-09-02\nperiods 2025-09-02 1\nfixed 2025-09-02 1 Test\n"
    + "periods 2025-09-06 2\nfixed 2025-09-06 1 Makeup\nlesson 1 Intro\nfixed 2025-09-01 1 Quiz\n"
  stdout = "2025-09-03 D1 1-1 Test\nunplaced Makeup\n2025-09-04 D1 1-1 Intro\n"
    + "2025-09-01 D1 1-1 Quiz\nmoved 2025-09-02 Test\nbehind 1 Quiz\nignored line 5\n"
    + "ignored line 7\nused 3 skipped 0 free 6\n"
  expect_calendar(input, stdout)
}

test "in a term that's just a weekend, only a count gets a warning" with scenarios {
  input = "start 2025-09-06\nend 2025-09-07\nrotation 2\nholiday 2025-09-06\n"
    + "periods 2025-09-07 2\nwait 2025-09-06\nlesson 1 Intro\nfixed 2025-09-07 1 Trip\n"
  stdout = "unplaced Intro\nunplaced Trip\nignored line 5\nused 0 skipped 0 free 0\n"
  expect_calendar(input, stdout)
}

test "each ignored line gets one warning, in order, even with no lessons" with scenarios {
  input = "\u{feff}# dates\r\n\r\nperiods 2052-09-02 0\r\nsnow 2025-09-06 2025-09-09\r\n"
    + "periods 2025-09-03 4\r\nwait 2025-08-31\r\nperiods 2025-09-03 2\r\n"
    + "holiday 2025-08-25 2025-08-31\r\nholiday 2025-09-03\r\nstart 2025-09-01\r\n"
    + "end 2025-09-05\r\nrotation 1\r\n"
  stdout = "ignored line 3\nignored line 4\nignored line 5\nignored line 6\nignored line 7\n"
    + "ignored line 8\nused 0 skipped 0 free 4\n"
  expect_calendar(input, stdout)
}

test "a line that reaches the term, a late wait and a fixed lesson get no warning" with scenarios {
  input = two_weeks_of_singles
    + "holiday 2025-08-25 2025-09-01\nsnow 2025-09-12 2025-09-20\nsnow 2025-09-06\n"
    + "holiday 2025-09-01\nwait 2025-09-01\nperiods 2025-09-02 3\nperiods 2025-09-02 1\n"
    + "lesson 1 Intro\nwait 2026-09-08\nlesson 1 Books\nfixed 2024-09-03 1 Test\n"
  stdout = "2025-09-02 D1 1-1 Intro\nunplaced Books\nunplaced Test\nused 1 skipped 0 free 7\n"
  expect_calendar(input, stdout)
}

test "a range around the whole term gets no warning" with scenarios {
  input = two_weeks_of_singles + each("holiday", "snow") + " 2025-08-31 2025-09-13\n"
  expect_calendar(input, "used 0 skipped 0 free 0\n")
}

// Unusual characters that are accepted

test "a byte-order mark at the start is skipped" with scenarios {
  input = "\u{feff}start 2025-09-01\nend 2025-09-05\nrotation 1 2\nlesson 1 Intro\nlesson 2 Lab\n"
  stdout = "2025-09-01 D1 1-1 Intro\n2025-09-02 D2 1-2 Lab\nused 3 skipped 0 free 4\n"
  expect_calendar(input, stdout)
}

test "a byte-order mark may come before a comment, and a title keeps one" with scenarios {
  input = "\u{feff}# Biology\r\nstart 2025-09-01\r\nend 2025-09-05\r\nrotation 1 2\r\n"
    + "holiday 2025-09-01\r\nlesson 2 Wet\u{feff} lab\r\n"
  stdout = "2025-09-03 D2 1-2 Wet\u{feff} lab\nused 2 skipped 1 free 3\n"
  expect_calendar(input, stdout)
}

test "characters that only share bytes with a line break are kept" with scenarios {
  title = "\u{c5}ngstr\u{f6}m\u{a0}\u{2026} \u{2027} \u{2128}"
  stdout = "2025-09-01 D1 1-1 {title}\nused 1 skipped 0 free 9\n"
  expect_calendar(two_weeks_of_singles + "# \u{c5} \u{2027}\nlesson 1 {title}\n", stdout)
}

// Refusals, in the order of their exit codes

test "any argument is refused, whatever the input" with scenarios {
  usage = CommandResult { exit_code: 1, stderr: "usage\n" }
  expect_run("nonsense\n", usage, each("term.txt", "--help", "--", "-", "''", "a b"))
}

test "a date that doesn't exist exits with 2" with scenarios {
  expect_failure("# spring\nstart 2025-02-29\nend 2025-03-07\nrotation 1\n", 2, "malformed line 2")
}

test "too many periods exit with 2" with scenarios {
  expect_failure(one_week + "rotation 1 13\n", 2, "malformed line 3")
}

test "a fixed lesson needs a title" with scenarios {
  input = one_week + "rotation 1 2\nwait 2025-09-02\nfixed 2025-09-02 1\n"
  expect_failure(input, 2, "malformed line 5")
}

test "a wait has just one date" with scenarios {
  input =
    one_week + "rotation 1 2\nfixed 2025-09-02 1 Test\nlesson 1 Intro\nwait 2025-09-02 2025-09-03\n"
  expect_failure(input, 2, "malformed line 6")
}

test "a periods line has just one date" with scenarios {
  input = one_week + "rotation 1\nlesson 1 Intro\nperiods 2025-09-02 2025-09-03 1\n"
  expect_failure(input, 2, "malformed line 5")
}

test "a bad count is malformed, even if a later line names its date" with scenarios {
  input = one_week + "rotation 1\nperiods 2025-09-02 13\nperiods 2025-09-02 1\nlesson 1 Intro\n"
  expect_failure(input, 2, "malformed line 4")
}

test "a second start beats a missing rotation and an end before the start" with scenarios {
  expect_failure("start 2025-09-05\nend 2025-09-01\n\nstart 2025-09-05\n", 2, "malformed line 4")
}

test "a refused plan gets no warnings" with scenarios {
  expect_failure(
    two_weeks_of_singles + "holiday 2024-09-01\nlesson 3 Intro\n",
    2,
    "malformed line 5",
  )
}

test "a CR with no LF after it makes its line malformed" with scenarios {
  header = one_week + "rotation 1 2\n"
  lines = each(
    "# Labor Day\rholiday 2025-09-01\nlesson 1 Intro\n",
    "lesson 1 Intro\rlesson 2 Lab\nlesson 3 Review\n",
  )
  expect_failure(header + lines, 2, "malformed line 4")
}

test "a CR that ends the input makes the last line malformed" with scenarios {
  input = "start 2025-09-01\r\nend 2025-09-05\r\nrotation 1 2\r\n\r\nlesson 1 Intro\r"
  expect_failure(input, 2, "malformed line 5")
}

test "a pasted line break makes its line malformed" with scenarios {
  lines = each(
    "# closed\u{2028}holiday 2025-09-01\nlesson 1 Intro\n",
    "lesson 1 Intro\u{2028}lesson 1 Lab\n",
  )
  expect_failure(two_weeks_of_singles + lines, 2, "malformed line 4")
}

test "the first line with a pasted line break is named, and there's no warning" with scenarios {
  input =
    two_weeks_of_singles + "holiday 2024-09-01\nlesson 1 Intro\u{b}lesson 1 Lab\n# end\u{2029}\n"
  expect_failure(input, 2, "malformed line 5")
}

test "a byte-order mark isn't counted as a line" with scenarios {
  input = "\u{feff}start 2025-09-01\nend 2025-09-05\nrotation 1 2\nlesson 1 Intro\r\r\n"
  expect_failure(input, 2, "malformed line 4")
}

test "a second byte-order mark spoils a keyword" with scenarios {
  header = one_week + "rotation 1 2\n"
  expect_failure("\u{feff}\u{feff}" + header, 2, "malformed line 1")
  expect_failure("\u{feff}\n\u{feff}" + header, 2, "malformed line 2")
}

test "a missing start or end exits with 3" with scenarios {
  (input, message) = each(("", "missing start"), ("start 2025-09-01\n", "missing end"))
  expect_failure(input, 3, message)
}

test "a missing end beats a missing rotation" with scenarios {
  expect_failure("start 2025-09-01\nlesson 1 Intro\n", 3, "missing end")
}

test "a missing rotation exits with 3" with scenarios {
  expect_failure(one_week + "lesson 1 A\n", 3, "missing rotation")
}

test "an end before the start exits with 4" with scenarios {
  expect_failure("start 2025-09-05\nend 2025-09-01\nrotation 1\n", 4, "end before start")
}
