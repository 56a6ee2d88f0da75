# Rotating Day Lesson Calendar
Dates one class's lessons on a rotating timetable. Holidays pause the rotation, snow days use up a
turn, and double lessons stay on one date. A lesson can be fixed to a date, or made to wait for one.
A date can have its own period count. [SPEC.md](SPEC.md) has the format and the rules, and
[NOTES.md](NOTES.md) has what was decided where it's silent.

## Running it
`stet build` writes the program to tmp/main. It takes no arguments, and reads standard input:

```sh
tmp/main <<'END'
start 2025-09-01
end 2025-09-05
rotation 1 2
snow 2025-09-02
lesson 1 Intro
lesson 2 Lab
lesson 1 Review
END
```
```text
2025-09-01 D1 1-1 Intro
2025-09-04 D2 1-2 Lab
2025-09-05 D1 1-1 Review
used 4 skipped 1 free 0
```

A `fixed` lesson keeps its date, unless snow moves it to a later one, and the ordinary lessons fit
around it. A `wait` holds back the ordinary lessons below it. Warnings say which fixed lessons were
moved, and how many of the ordinary lessons above each won't have been taught by then:

```sh
tmp/main <<'END'
start 2025-09-01
end 2025-09-05
rotation 1 2
snow 2025-09-02
lesson 1 Intro
wait 2025-09-04
lesson 2 Lab
fixed 2025-09-02 1 Test
END
```
```text
2025-09-01 D1 1-1 Intro
2025-09-04 D2 1-2 Lab
2025-09-03 D1 1-1 Test
moved 2025-09-02 Test
behind 1 Test
used 4 skipped 0 free 1
```

A `periods` line gives one date its own count, from 0 to 12, as for a half day or a long block. The
rotation runs on as before, and a fixed lesson that's left too little room is unplaced, not moved.
The line never opens a weekend, a holiday, a snow day or a date outside the term.

```sh
tmp/main <<'END'
start 2025-09-01
end 2025-09-05
rotation 2 2
periods 2025-09-02 1
lesson 2 Lab A
lesson 2 Lab B
END
```
```text
2025-09-01 D1 1-2 Lab A
2025-09-03 D1 1-2 Lab B
used 4 skipped 1 free 4
```

Three kinds of line have no effect, and get an `ignored line N` warning: a `holiday` or `snow` line
with no date in the term, a `wait` before the term, and a `periods` line for a weekend, a holiday, a
snow day or a date outside the term. That catches a mistyped year, as below. But a wrong date inside
the term can't be told from a right one, so check those yourself. A range that's partly in the term
gets no warning either, even if the year at one of its ends is wrong.

```sh
tmp/main <<'END'
start 2025-09-01
end 2025-09-12
rotation 1
holiday 2024-09-01
lesson 1 Intro
END
```
```text
2025-09-01 D1 1-1 Intro
ignored line 4
used 1 skipped 0 free 9
```

Only LF or CRLF ends a line. An editor may also show a line break for a lone CR (one that no LF
follows), or for a pasted vertical tab, form feed, U+0085, U+2028 or U+2029. Each of those makes its
line malformed, even in a comment or a title, so that it can't hide what follows it.

It exits with 0 even if lessons are unplaced or lines are ignored, 1 for an argument, 2 for a
malformed line, 3 for a missing line, 4 if the term ends before it starts, and 5 if it can't read or
write.

## What's proved
The proofs reach from the input to the calendar that's printed, with one gap: reading what follows a
line's keyword is only tested. So it isn't proved that a good line is accepted, that a bad date or
number is refused, or that dates, numbers and titles are read as you wrote them. The rules below hold
for the lines as they were read.
- **Lines (src/plan.stet).** Blank lines and comments are passed over, if they're valid UTF-8 and
  hold no lone CR or pasted line break. Every other line is either refused or read as the kind that
  its keyword names.
- **Invisible characters (src/plan.stet).** A plan with a lone CR or any of the five pasted line
  breaks is refused as malformed, at that line or an earlier one. One byte-order mark is skipped,
  only at the very start. Putting one in front of a plan that doesn't begin with one doesn't change
  the answer.
- **The plan (src/plan.stet).** All that the lines say is kept, except a count that a later `periods`
  line replaces. Lessons and waits keep their order.
- **Refusals (src/plan.stet).** A plan is refused exactly when it has one of these problems, and the
  first that applies wins: a malformed line (the earliest that can't be read, or is a second start,
  end or rotation), a missing start, end or rotation, or an end before the start.
- **Weekdays (src/term.stet).** The calendar has each Monday to Friday of the term, once and in
  order, and no other date. A weekday is a holiday exactly when a `holiday` line covers it. Otherwise
  it's a snow day exactly when a `snow` line covers it.
- **The rotation (P1, src/rotation.stet and src/timetable.stet).** A holiday gets no rotation day. Every
  other weekday gets the next one, wrapping to 1 after the last. A snow day has no periods.
- **Period counts (src/plan.stet and src/calendar.stet).** A weekday that isn't a holiday or a snow
  day has the count from the last `periods` line that names it, or its rotation day's count if none
  does. A `periods` line changes no date's rotation day, and no other date's periods.
- **Fixed lessons (src/fixed.stet and src/calendar.stet).** In the order listed, each gets the
  earliest empty periods that fit it on its own date. Then each one whose date is a snow day gets the
  earliest that fit it on a later date. No other is moved. A fixed lesson is unplaced only if those
  two steps find it no room. No ordinary lesson or wait changes where it goes.
- **Ordinary lessons (P2 and P3, src/placement.stet and src/calendar.stet).** Each lies within one
  date's empty periods, after the previous ordinary lesson, and not before the date of any wait above
  it. It gets the earliest such position, and is unplaced only if there's none or an earlier ordinary
  lesson is unplaced.
- **No clashes (src/calendar.stet).** No period is booked twice. No lesson is on a weekend, a
  holiday, a snow day or a date outside the term, or runs past its date's count of periods.
- **Totals (R8 and P4, src/placement.stet).** `used` counts the periods that either kind of lesson
  has, `skipped` the empty ones before the last placed ordinary lesson, and `free` the other empty
  ones. They add up to the term's periods.
- **Ignored lines (R14, src/plan.stet and src/calendar.stet).** A line gets an `ignored` warning
  exactly when it's one of the three kinds above, just once and with its own number. Two plans that
  differ only in such lines put every lesson in the same place, and have the same totals.
- **What's printed (src/calendar.stet).** Each lesson has one line, in order, with its title and
  either its date, rotation day and periods or `unplaced`. Then come exactly the `moved` and `behind`
  warnings that SPEC.md's R11 calls for, with the right dates and counts, and then the `ignored`
  warnings, in input order. The totals come last.
- **The command (src/main.stet).** Exit 0 means that it printed that calendar and nothing else. An
  accepted plan exits with 0, or 5 if writing fails. A refused plan gets its problem's exit code, and
  nothing on standard output. An argument gives exit 1, and input that can't be read exit 5.

No input makes the program crash, as long as there's memory enough: it holds the whole plan and
calendar at once. Reading one line and working out the schedule always end, but how long they take
isn't proved.

The proofs trust Stet's library for the Gregorian calendar, for how a date or a number is written,
and for where lines end.

## What's only tested
- Reading a line that has a keyword: whether it's accepted, and its numbers, dates, title and limits.
  That includes a byte-order mark after the keyword, which a title keeps, and that a title may hold
  any character but a line break.
- That making an ignored line a comment leaves the rest of the printed text just as it was. The proof
  of that starts from the plans as read, and stops at the lessons' places and the totals.
- The message on standard error, including which line it says is malformed or missing.
- That no input is turned away for its size, and that a large one is answered quickly.

Drawn and damaged plans go through the real main, and have to get exactly the exit code, calendar and
message of a slow model of the spec, in src/model.tests and src/model_reader.tests. The model has its
own dates, and its weekdays are compared with the library's from 1900 to 2199. The scripts in test/
run the built program, on up to a million lines.
