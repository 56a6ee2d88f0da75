# Rotating Day Lesson Calendar
Dates one class's lessons on a rotating timetable. Holidays pause the rotation, snow days use up a
turn, and double lessons stay on one date. [SPEC.md](SPEC.md) has the format and the rules, and
[NOTES.md](NOTES.md) has what was decided where it's silent.

## Running it
`stet build` writes the program to tmp/main. It takes no arguments, and reads standard input:

```sh
tmp/main <<'END'
start 2025-09-01
end 2025-09-05
rotation 1 2
snow 2025-09-02
lesson 1 Intro
lesson 2 Lab
lesson 1 Review
END
```
```text
2025-09-01 D1 1-1 Intro
2025-09-04 D2 1-2 Lab
2025-09-05 D1 1-1 Review
used 4 skipped 1 free 0
```

It exits with 0 even if lessons are unplaced, 1 for an argument, 2 for a malformed line, 3 for a
missing line, 4 if the term ends before it starts, and 5 if it can't read or write.

## What's proved
- **Turns (P1, src/turns.stet).** Given the weekdays' marks, a holiday gets no rotation day. Every
  other weekday, snow included, gets the next one, wrapping to 1 after the last.
- **Placement (P2 and P3, src/placement.stet).** Given each date's count of periods, a lesson lies
  within one date's periods and after the previous lesson, so no period is booked twice. It gets the
  earliest such position, and is unplaced only if there's none or an earlier lesson is unplaced.
  Placing always ends, and can't crash.
- **Marks (src/term.stet).** A date that's listed for the term is a Monday to Friday inside it. It's
  a holiday exactly when a holiday range has it, and otherwise a snow day exactly when a snow range
  has it. This takes its dates and weekdays from Stet's time library.

## What's only tested
- Reading the input, and which failure is reported.
- That the term's weekdays are all listed, once each and in order. That's tried on every date from
  1900 to 2199.
- Turning rotation days into counts of periods, including that a snow day has none.
- The printed lines, and the totals, including that they add up to the term's periods (P4).

Whole calendars are compared with a slow model of the spec, in src/calendar.tests. The scripts in
test/ run the built program, on up to a million lines.
