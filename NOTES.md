# Notes

## Open questions about the spec
None.

## Rules that must always hold
1. A holiday pauses the rotation, and a snow day uses up its turn (P1).
2. No lesson is put on a weekend, a holiday, a snow day or a date outside the term.
3. A lesson stays within one date's periods, and no period is booked twice. An ordinary lesson comes
   after the ordinary lesson before it (P2).
4. Each ordinary lesson gets the earliest position left to it, and is unplaced only if there's none
   or an earlier ordinary lesson is unplaced (P3).
5. Every lesson, ordinary or fixed, gets one line, in my order, with the title that I gave it.
6. Used, skipped and free add up to the term's periods (P4).
7. If my input is wrong, I'm told the first thing that's wrong, and get no part of a calendar.
8. A plan with a CR that no LF follows, a vertical tab, a form feed, U+0085, U+2028 or U+2029 never
   gets a calendar.
9. Putting a byte-order mark in front of a plan that doesn't begin with one changes nothing in its
   answer, not even the line number in a refusal.
10. A fixed lesson is on its own date, or later only because that date is a snow day, or is unplaced.
    No ordinary lesson or wait ever changes where it goes.
11. No ordinary lesson is dated before a wait that's listed above it.
12. No lesson runs past the count that I last gave for its date.
13. A `periods` line changes no date's rotation day, and no other date's periods.
14. A line gets an `ignored` warning exactly when R14 says so, and turning that line into a comment
    changes nothing in the answer but to remove its warning.

## Other rules
- A comment has to be valid UTF-8 too.
- A `#` starts a comment only at the start of a line, so a title may hold one.
- A date has exactly ten characters. The leading zeros that a number may have don't extend to it.
- The limit on years also holds for a holiday, snow, fixed, wait or periods date that's outside the
  term.
- A closed pipe counts as output that can't be written, so it gives exit 5 too.
