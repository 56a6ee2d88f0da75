# Rotating Day Lesson Calendar
This program is for a teacher whose school has a rotating timetable. You give it a plan, with the
term's dates and one class's lessons, and it prints the date and periods of each lesson. After a
snow day or another change, you edit the plan and run it again.

## A first plan
Run `stet build`, which writes the program to tmp/main. The program takes no arguments, and reads
the plan from standard input:

```sh
tmp/main <<'END'
start 2025-09-01
end 2025-09-05
rotation 1 2
snow 2025-09-02
lesson 1 Intro
lesson 2 Lab
lesson 1 Review
END
```
```text
2025-09-01 D1 1-1 Intro
2025-09-04 D2 1-2 Lab
2025-09-05 D1 1-1 Review
used 4 skipped 1 free 0
```

`rotation 1 2` says that the timetable has two days. The class has one period on day 1, and two in a
row on day 2. Each Monday to Friday of the term takes a *turn*, which means that it gets the
rotation's next day, going back to day 1 after the last. A holiday takes no turn, so it pauses the
rotation. A snow day uses up its turn, and its periods are lost. So this week goes as follows:

| Date | Rotation day | Periods | What happens |
|-|-|-|-|
| Monday 2025-09-01 | 1 | 1 | Intro takes the period. |
| Tuesday 2025-09-02 | 2 | 0 | Snow closes the school. |
| Wednesday 2025-09-03 | 1 | 1 | The period is skipped, since Lab needs two on one date. |
| Thursday 2025-09-04 | 2 | 2 | Lab takes both periods. |
| Friday 2025-09-05 | 1 | 1 | Review takes the period. |

In Lab's line, `D2 1-2` means rotation day 2, from the class's first period on that date through its
second. If Lab had found no room, its line would be `unplaced Lab`.

The last line counts the term's periods. Those that have a lesson are `used`. The empty ones are
`skipped` if they come before the last ordinary lesson that was placed, which here is Review, and
are otherwise `free`.

## The lines of a plan
A plan has exactly one each of `start`, `end` and `rotation`, and any number of the other lines.
Dates are written as `YYYY-MM-DD`. Blank lines and lines that begin with `#` are passed over.

| Line | What it does |
|-|-|
| `start DATE` | It gives the term's first date. |
| `end DATE` | It gives the term's last date. |
| `rotation N N ...` | It gives the class's count of periods, from 0 to 12, on each rotation day. |
| `holiday DATE [DATE]` | It closes a date or an inclusive range, and the rotation pauses. |
| `snow DATE [DATE]` | It does the same, but the rotation runs on, except on a holiday. |
| `lesson LENGTH TITLE` | It adds an *ordinary* lesson of 1 or 2 periods, after those above it. |
| `fixed DATE LENGTH TITLE` | It adds a *fixed* lesson of 1 or 2 periods, which belongs on DATE. |
| `wait DATE` | It holds back the ordinary lessons below it until that date. |
| `periods DATE N` | It gives one date its own count of periods, from 0 to 12. |

[SPEC.md](SPEC.md) has the exact format and rules. [NOTES.md](NOTES.md) has the rules that must
always hold, and what was decided where SPEC.md is silent.

### Fixed lessons and waits
A fixed lesson keeps its date, unless snow moves it to a later one, and the ordinary lessons fit
around it. A `moved` warning gives the date that it was moved from. A `behind` warning says how many
of the ordinary lessons listed above it won't have been taught before it.

```sh
tmp/main <<'END'
start 2025-09-01
end 2025-09-05
rotation 1 2
snow 2025-09-02
lesson 1 Intro
wait 2025-09-04
lesson 2 Lab
fixed 2025-09-02 1 Test
END
```
```text
2025-09-01 D1 1-1 Intro
2025-09-04 D2 1-2 Lab
2025-09-03 D1 1-1 Test
moved 2025-09-02 Test
behind 1 Test
used 4 skipped 0 free 1
```

### Half days and long blocks
A `periods` line leaves the rotation as it was, and never opens a weekend, a holiday, a snow day or
a date outside the term. A fixed lesson that's left too little room is unplaced, not moved.

```sh
tmp/main <<'END'
start 2025-09-01
end 2025-09-05
rotation 2 2
periods 2025-09-02 1
lesson 2 Lab A
lesson 2 Lab B
END
```
```text
2025-09-01 D1 1-2 Lab A
2025-09-03 D1 1-2 Lab B
used 4 skipped 1 free 4
```

## Mistakes in a plan
Three kinds of line have no effect, and get an `ignored line N` warning: a `holiday` or `snow` line
with no date in the term, a `wait` before the term, and a `periods` line for a weekend, a holiday, a
snow day or a date outside the term. That catches a mistyped year, as below. But a wrong date inside
the term can't be told from a right one, so check those yourself. A range that's partly in the term
gets no warning either, even if the year at one of its ends is wrong.

```sh
tmp/main <<'END'
start 2025-09-01
end 2025-09-12
rotation 1
holiday 2024-09-01
lesson 1 Intro
END
```
```text
2025-09-01 D1 1-1 Intro
ignored line 4
used 1 skipped 0 free 9
```

Only LF or CRLF ends a line. An editor may also show a line break for a CR that no LF follows, or
for a pasted vertical tab, form feed, U+0085, U+2028 or U+2029. Each of those false line breaks
makes its line malformed, even in a comment or a title, so that it can't hide what follows it.

The program exits with 0 even if lessons are unplaced or lines are ignored. It exits with 1 for an
argument, 2 for a malformed line, 3 for a missing line, 4 if the term ends before it starts, and 5
if it can't read or write.

## What's proved
`stet prove` proves these rules for every plan, as its lines were read. Reading what follows a
line's keyword is only tested.
- **Reading.** Each line is refused, passed over if it's blank or a comment, or read as the kind
  that its keyword names. Nothing that's read is lost, except a count that a later line replaces.
  Putting a byte-order mark in front of a plan that doesn't begin with one changes nothing.
- **Refusals.** A plan is refused exactly when it has a malformed line, lacks a required one or ends
  before it starts, and the first problem wins. A false line break is always refused.
- **Dates.** Each date gets the turn, the rotation day and the count of periods described above. A
  `periods` line changes no rotation day, and no other date's count.
- **Fixed lessons.** In the order listed, each gets the earliest room on its own date. Then each one
  on a snow day gets the earliest room on a later date. One is unplaced only if that finds it no
  room, and no ordinary lesson or wait changes where it goes.
- **Ordinary lessons.** Each gets the earliest room that's after the previous one, and isn't before
  any wait above it. It's unplaced only if there's no such room, or an earlier one is unplaced.
- **No clashes.** No period is booked twice. No lesson is on a weekend, a holiday, a snow day or a
  date outside the term, or runs past its date's periods.
- **The calendar.** Each lesson is printed once, in order, with its title and place. Exactly the
  right warnings follow, and then the right totals, which add up to the term's periods. A line that
  gets an `ignored` warning changes no lesson's place and no total.
- **The command.** The exit codes are as listed. Exit 0 means that the whole calendar was printed
  and nothing else, and a refused plan gets no part of one.

No input makes the program crash, as long as there's memory enough: it holds the whole plan and
calendar at once. Reading one line and working out the schedule always end, but how long they take
isn't proved. The proofs trust Stet's library for the Gregorian calendar, for how a date or a number
is written, and for where lines end.

## What's only tested
`stet test --scripts` runs the tests, which are the only check of these rules:
- A good line is accepted, and one with a bad date, a bad number or the wrong count of fields is
  refused. Dates, numbers and titles are read as you wrote them. A title may hold any character but
  a line break, even a byte-order mark.
- Making an ignored line a comment leaves the rest of the printed text just as it was.
- The message on standard error is right, including which line it says is malformed or missing.
- No input is turned away for its size, and a large one is answered quickly.

Randomly drawn and damaged plans go through the whole program, and have to get exactly the exit
code, calendar and message of a slow model of the spec, in src/model.tests and
src/model_reader.tests. The model has its own dates, and its weekdays are compared with the
library's from 1900 to 2199. The scripts in test/ run the built program, on up to a million lines.

## Where the code is
A plan passes through these files in src/, in order. Each has its own claims, and the lemmas that
those need are in src/proofs/.
1. main.stet is the command, and plan.stet reads the plan.
2. timetable.stet lists the turns, with weekdays from term.stet and days from rotation.stet.
3. requests.stet works out which turns each lesson may have.
4. schedule.stet places the lessons, by fixed.stet and then placement.stet.
5. calendar.stet writes out the calendar, and asks ignored.stet which lines to warn of.
