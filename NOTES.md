# Notes

## Rules that must always hold
1. A holiday pauses the rotation, and a snow day uses up its turn.
2. No lesson is put on a weekend, a holiday, a snow day or a date outside the term.
3. A lesson stays within one date's periods, so it never runs past the count that I last gave for
   that date. No period is booked twice.
4. A `periods` line changes no date's rotation day, and no other date's periods.
5. Each ordinary lesson gets the earliest position left that's after the ordinary lesson before it,
   and isn't before the date of any wait above it. It's unplaced only if there's no such position,
   or an earlier ordinary lesson is unplaced.
6. A fixed lesson is on its own date, or later only because that date is a snow day, or is unplaced.
   No ordinary lesson or wait ever changes where it goes.
7. Every lesson, ordinary or fixed, gets one line, in my order, with the title that I gave it.
8. Used, skipped and free add up to the term's periods.
9. A line gets an `ignored` warning exactly when R14 in SPEC.md says so, and turning that line into
   a comment changes nothing in the answer but to remove its warning.
10. If my input is wrong, I'm told the first thing that's wrong, and get no part of a calendar. A CR
    that no LF follows, a vertical tab, a form feed, U+0085, U+2028 or U+2029 always makes it wrong.
11. Putting a byte-order mark in front of a plan that doesn't begin with one changes nothing in its
    answer, not even the line number in a refusal.

## Other rules
- A `#` starts a comment only at the start of a line, so a title may hold one.
- A date has exactly ten characters. The leading zeros that a number may have don't extend to it.
- A closed pipe counts as output that can't be written, so it gives exit 5 too.
