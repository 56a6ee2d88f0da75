# Rotating Day Lesson Calendar
Dates one class's lessons on a rotating timetable. [SPEC.md](SPEC.md) has the rules.
