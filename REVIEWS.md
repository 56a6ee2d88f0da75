# Reviews
The owner has since answered questions 1 to 6 below, and SPEC.md has the rules that hold today.

## 2027-01-06, at 20c456c
No bug found.

### What was tried
- 48,071 plans went through the built program and a new model, written from SPEC.md, that books one
  period at a time. Every exit code, calendar and message agreed. 40,000 were drawn, with all the
  kinds of line crowded into short terms, and about a third of those were damaged. The rest were
  dates at the edges of months and of the allowed years, rotations of 0 to 31 days, and odd text at
  each position of a line: CRs, byte-order marks, NULs, Unicode blanks and digits, signs, huge
  numbers and bad UTF-8.
- Titles that look like plan lines or output, a plan given twice, cut short, saved as UTF-16 or read
  through a link, and the program piped into itself.
- Closed input and output, a folder as input, a full disk, and non-blocking pipes that stall for 35 s.
- The longest term with up to three million lines, including two million fixed lessons in reverse
  date order around 150 years of snow. Each took under a second. A 2 GB title took 4 s.

### For the owner to decide
These follow SPEC.md, so they aren't bugs, but each could mislead a teacher. The first two are the
open questions in NOTES.md. Each plan has `start 2025-09-01`, `end 2025-09-12` and `rotation 1`.

1. **Should a `periods` line that has no effect get a warning, or open its date (R13)?** With
   `snow 2025-09-02`, `periods 2025-09-02 1` and `fixed 2025-09-02 1 Test`, the period is lost and
   Test moves to 09-03. That's the plan of a teacher who used to enter a half day as snow, and added
   the new line without deleting the old one. Likewise, a make-up Saturday, `periods 2025-09-06 2`,
   leaves `fixed 2025-09-06 1 Makeup` unplaced. Nothing says that the line was ignored.
2. **Should a fixed lesson move off a snow day that was given 0 periods (R6)?** With
   `snow 2025-09-02`, `periods 2025-09-02 0` and `fixed 2025-09-02 1 Test`, Test moves to 09-03, with
   a `moved` warning. Without the snow it would be unplaced, for the teacher to choose its date.
3. **Should a date outside the term get a warning (R5 and R13)?** A mistyped year, as in
   `holiday 2024-09-02` or `periods 2052-09-01 0`, is ignored in silence, so lessons are put on the
   dates that the teacher meant to close. A missed holiday also shifts every later rotation day.
4. **Should a Unicode line separator (U+2028) be refused, as a lone CR is?** Some editors show it as
   a line break, but here it's an ordinary character. `# c`, U+2028, `holiday 2025-09-01` is one
   comment, so the holiday is lost, and two lessons joined by one become a single lesson.

## 2027-01-06, second review, at 1adf6ca
No bug found. This one looked where the first didn't.

### What was tried
- SPEC.md says what the owner's three tickets that changed it asked for, and the 35 given cases pass.
- 16,258 plans got the same exit code, calendar and message from the built program as from another
  new model. 3,000 had terms of six months to 22 years, with up to 2,100 lessons. Most of the others
  had up to a million leading zeros, blanks or title bytes before a CR, a digit or odd UTF-8, or had
  each possible byte at each place in a date. One gave every allowed date a count and a fixed
  lesson, and one used every character but blanks and line ends as a title.
- How it's run: empty and odd arguments, time zones and locales, input typed at a terminal, sent a
  byte at a time or partly read already, and output added to the plan's own file. A terminal that
  hangs up, a reset socket and a file-size limit each give exit 5. A signal during reading or
  writing never gave exit 0 with part of a calendar, and a broken standard error changes no exit code.
- A title and a comment of over 4 GiB, a number with a billion leading zeros, 20 million lessons, and
  1.5 million fixed lessons on 39,000 scattered snow days. Each took under 15 s.
- Running out of memory, the gap that README.md names. Under a 200 MB limit, a million lessons work,
  and two million give exit 102, a message of several lines and no calendar. SPEC.md doesn't list
  that code. Even a blank line costs 17 bytes, and four billion of them used up 24 GB, so the system
  killed the program. No teacher's plan comes near either.

### For the owner to decide
These follow SPEC.md too. The four questions above are still open, and the plans begin as theirs do.

5. **Should `behind` count fixed lessons as well (R11)?** With `snow 2025-09-02`,
   `fixed 2025-09-02 1 Lab` and `fixed 2025-09-03 1 Test`, Lab moves to 09-04, after the test that's
   listed below it. Lab gets `moved`, but Test gets no `behind`, so a teacher who goes by that warning
   would think that everything above the test has been taught. The same goes for an unplaced Lab.
6. **Should a `wait` that's before the term get a warning?** This is question 3 for waits. With a
   mistyped year, `wait 2024-09-08` and then `lesson 1 Books` puts Books on 2025-09-01, a week before
   the books arrive, and nothing says that the wait had no effect.
