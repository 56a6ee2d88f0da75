# Reviews

## 2027-01-06, at 20c456c
No bug found.

### What was tried
- 48,071 plans went through the built program and a new model, written from SPEC.md, that books one
  period at a time. Every exit code, calendar and message agreed. 40,000 were drawn, with all the
  kinds of line crowded into short terms, and about a third of those were damaged. The rest were
  dates at the edges of months and of the allowed years, rotations of 0 to 31 days, and odd text at
  each position of a line: CRs, byte-order marks, NULs, Unicode blanks and digits, signs, huge
  numbers and bad UTF-8.
- Titles that look like plan lines or output, a plan given twice, cut short, saved as UTF-16 or read
  through a link, and the program piped into itself.
- Closed input and output, a folder as input, a full disk, and non-blocking pipes that stall for 35 s.
- The longest term with up to three million lines, including two million fixed lessons in reverse
  date order around 150 years of snow. Each took under a second. A 2 GB title took 4 s.

### For the owner to decide
These follow SPEC.md, so they aren't bugs, but each could mislead a teacher. The first two are the
open questions in NOTES.md. Each plan has `start 2025-09-01`, `end 2025-09-12` and `rotation 1`.

1. **Should a `periods` line that has no effect get a warning, or open its date (R13)?** With
   `snow 2025-09-02`, `periods 2025-09-02 1` and `fixed 2025-09-02 1 Test`, the period is lost and
   Test moves to 09-03. That's the plan of a teacher who used to enter a half day as snow, and added
   the new line without deleting the old one. Likewise, a make-up Saturday, `periods 2025-09-06 2`,
   leaves `fixed 2025-09-06 1 Makeup` unplaced. Nothing says that the line was ignored.
2. **Should a fixed lesson move off a snow day that was given 0 periods (R6)?** With
   `snow 2025-09-02`, `periods 2025-09-02 0` and `fixed 2025-09-02 1 Test`, Test moves to 09-03, with
   a `moved` warning. Without the snow it would be unplaced, for the teacher to choose its date.
3. **Should a date outside the term get a warning (R5 and R13)?** A mistyped year, as in
   `holiday 2024-09-02` or `periods 2052-09-01 0`, is ignored in silence, so lessons are put on the
   dates that the teacher meant to close. A missed holiday also shifts every later rotation day.
4. **Should a Unicode line separator (U+2028) be refused, as a lone CR is?** Some editors show it as
   a line break, but here it's an ordinary character. `# c`, U+2028, `holiday 2025-09-01` is one
   comment, so the holiday is lost, and two lessons joined by one become a single lesson.
