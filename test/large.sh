#!/bin/sh
# Runs the built program, $PROGRAM, on the longest term, with many lines and a very long one.
set -eu

# The term has 78,267 weekdays. Snow takes the first, and the others hold six double lessons each.
awk 'BEGIN {
  print "start 1900-01-01\nend 2199-12-31\nsnow 1900-01-01"
  printf "rotation"
  for (i = 0; i < 30; i++) printf " 12"
  print ""
  for (i = 1; i <= 1000000; i++) print "lesson 2 Topic " i
}' | "$PROGRAM" > out
cat > expected <<'END'
1900-01-02 D2 1-2 Topic 1
2199-12-31 D27 11-12 Topic 469596
unplaced Topic 469597
used 939192 skipped 0 free 0
END
sed -n '1p; 469596,469597p; 1000001,$p' out | diff expected -

# Walking through each of these ranges would take minutes. They leave only the term's two ends.
awk 'BEGIN {
  print "start 1900-01-01\nend 2199-12-31\nrotation 1 2\nlesson 2 Last"
  for (i = 0; i < 500000; i++) print "holiday 1900-01-02 2199-12-30\nsnow 1900-01-02 2199-12-30"
}' | "$PROGRAM" > out
printf '2199-12-31 D2 1-2 Last\nused 2 skipped 1 free 0\n' | diff - out

# Snow takes the first date and the exam the last. Each quiz has to pass all the dates that earlier
# ones filled, and each is below all the ordinary lessons, so plain searches would take minutes.
awk 'BEGIN {
  print "start 1900-01-01\nend 2199-12-31\nrotation 12\nsnow 1900-01-01"
  for (i = 1; i <= 250000; i++) print "wait 2100-01-01\nlesson 1 Topic " i
  for (i = 1; i <= 500000; i++) print "fixed 1900-01-01 1 Quiz " i
  print "fixed 2199-12-31 2 Exam"
}' | "$PROGRAM" > out
cat > expected <<'END'
2100-01-01 D1 1-1 Topic 1
2179-11-10 D1 4-4 Topic 250000
1900-01-02 D1 1-1 Quiz 1
2059-09-17 D1 8-8 Quiz 500000
2199-12-31 D1 1-2 Exam
moved 1900-01-01 Quiz 1
behind 250000 Quiz 1
behind 250000 Quiz 500000
used 750002 skipped 126136 free 63054
END
sed -n '1p; 250000,250001p; 750000,750003p; 1750001,$p' out | diff expected -

# The first 28 days of every month get ten counts each, and the last is 0. That leaves the periods
# of the later days, and those of the term's first date, which is named once more. Searching all the
# lines for each date would take minutes. Each line that names a weekend gets a warning.
awk 'BEGIN {
  print "start 1900-01-01\nend 2199-12-31\nrotation 1\nlesson 2 Lab\nlesson 1 Notes"
  print "1900-01-01 D1 1-2 Lab\n1900-01-29 D1 1-1 Notes" > "expected"
  split("31 28 31 30 31 30 31 31 30 31 30 31", month_size)
  line = 5
  for (count = 9; count >= 0; count--) {
    elapsed = 0
    for (year = 1900; year <= 2199; year++)
      for (month = 1; month <= 12; month++) {
        for (day = 1; day <= 28; day++) {
          printf "periods %d-%02d-%02d %d\n", year, month, day, count
          line++
          if ((elapsed + day - 1) % 7 >= 5) printf "ignored line %d\n", line > "expected"
        }
        elapsed += month_size[month] + (month == 2 && year % 4 == 0 && year != 1900 && year != 2100)
      }
  }
  print "periods 1900-01-01 2"
  print "used 3 skipped 0 free 6266" > "expected"
}' | "$PROGRAM" > out
cmp expected out

# Checking each of these counts against each range would take minutes. All the counts are for dates
# off, and all the waits are before the term.
awk 'BEGIN {
  print "start 1900-01-02\nend 2199-12-31\nrotation 1"
  for (i = 1; i <= 250000; i++) {
    print "holiday 1900-01-02 1999-12-31\nsnow 2000-01-01 2199-12-30"
    print "periods 2199-12-30 2\nwait 1900-01-01"
    printf "ignored line %d\nignored line %d\n", 4 * i + 2, 4 * i + 3 > "expected"
  }
  print "used 0 skipped 0 free 1" > "expected"
}' | "$PROGRAM" > out
cmp expected out

title() { head -c 20000000 /dev/zero | tr '\0' x; }
{ printf 'start 2025-09-01\nend 2025-09-01\nrotation 1\nlesson 1 '; title; } | "$PROGRAM" > out
{ printf '2025-09-01 D1 1-1 '; title; printf '\nused 1 skipped 0 free 0\n'; } | cmp - out
