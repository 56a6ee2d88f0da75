// The term's weekdays, and which of them are holidays or snow days.
import time { Date }
import ./turns { Mark }

// Both ends are included.
pub data DateRange { first: Date, last: Date } where first.day_number() <= last.day_number()

// Returns none if the range would run backward.
pub fn DateRange.between(first: Date, last: Date) -> DateRange? {
  if first.day_number() <= last.day_number() { DateRange { first, last } } else { none }
}

pub data Weekday { date: Date, mark: Mark }

const friday = 5

// Lists each Monday to Friday of the term, in order. A holiday beats snow on the same date.
pub fn weekdays(term: DateRange, holidays: [DateRange], snow: [DateRange]) -> List<Weekday> {
  is_holiday = covered_dates(term, holidays)
  is_snow = covered_dates(term, snow)
  var found = List<Weekday>()
  for i, date in term.first.through(term.last) {
    if date.weekday() > friday { continue }
    mark: Mark = if is_holiday[i] { :holiday } else if is_snow[i] { :snow } else { :open }
    found.push(Weekday { date, mark })
  }

  found
}

// Says for each date of the term whether any range has it. There may be any number of ranges, each
// centuries long, so this never walks through one.
fn covered_dates(term: DateRange, ranges: [DateRange]) -> List<Bool> {
  size = time.days_between(term.first, term.last) + 1

  // For each date, the furthest end of a range that begins there. A range that begins before the
  // term counts as beginning on its first date.
  var furthest_end = List.filled(size, -1)
  for range in ranges {
    begin = max(time.days_between(term.first, range.first), 0)
    if begin < size {
      furthest_end[begin] = max(furthest_end[begin], time.days_between(term.first, range.last))
    }
  }

  var covered = List<Bool>(), covered_through = -1
  for i, end in furthest_end {
    covered_through = max(covered_through, end)
    covered.push(i <= covered_through)
  }

  covered
}
