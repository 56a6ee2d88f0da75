# Notes

## Open questions about the spec
- Should a byte-order mark at the start of the input be skipped? Some editors write one, but the spec
  trims only spaces and tabs. For now it's part of the first field, so line 1 is malformed.
- Should a CR with no LF after it make its line malformed? It can look like a line break, but for now
  it's an ordinary character. So `# note`, a CR and `holiday 2025-09-01` are one comment, and a lesson
  is put on that date with no warning. After a title, the CR and what follows it join the title.

## Rules that must always hold
1. A holiday pauses the rotation, and a snow day uses up its turn (P1).
2. No lesson is put on a weekend, a holiday, a snow day or a date outside the term.
3. A lesson stays within one date's periods, after the lesson before it, so no period is booked
   twice (P2).
4. Each lesson gets the earliest position left, and is unplaced only if there's none or an earlier
   lesson is unplaced (P3).
5. Every lesson is printed once, in my order, with the title that I gave it.
6. Used, skipped and free add up to the term's periods (P4).
7. If my input is wrong, I'm told the first thing that's wrong, and get no part of a calendar.

## Other rules
- A CR ends a line only just before an LF. Anywhere else, even at the very end of the input, it's an
  ordinary character: a title keeps it, and it spoils a date or a number.
- A comment has to be valid UTF-8 too.
- A `#` starts a comment only at the start of a line, so a title may hold one.
- A date has exactly ten characters. The leading zeros that a number may have don't extend to it.
- The limit on years also holds for a holiday or snow date that's outside the term.
- A closed pipe counts as output that can't be written, so it gives exit 5 too.
