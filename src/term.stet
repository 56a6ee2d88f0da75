// The term's weekdays, and which of them are holidays or snow days.
import time { Date }
import ./rotation { Mark }

// Both ends are included.
pub data DateRange { first: Date, last: Date } where first.day_number() <= last.day_number()

// Returns none if the range would run backward.
pub fn DateRange.between(first: Date, last: Date) -> DateRange? {
  if first.day_number() <= last.day_number() { DateRange { first, last } } else { none }
}

// How many days after the range's first date this one is. It's negative for an earlier date.
fn DateRange.offset(self, date: Date) -> Int { date.day_number() - @first.day_number() }

pub data Weekday { date: Date, mark: Mark }

const friday = 5

// Lists each Monday to Friday of the term, in order. A holiday beats snow on the same date.
pub fn weekdays(term: DateRange, holidays: [DateRange], snow: [DateRange]) -> List<Weekday> {
  // Every weekday is listed, once and in order. Any other list would shift the rotation.
  claim result.map(weekday => weekday.date.day_number()) == term.days().filter(is_weekday)

  // Only the term's weekdays are listed, and each has the mark that the ranges give it.
  claim every weekday in result {
    day = weekday.date.day_number()
    term.first.day_number() <= day <= term.last.day_number()
      and weekday.date.weekday() <= 5
      and (weekday.mark is :holiday) == is_covered(holidays, day)
      and (weekday.mark is :open) == not (is_covered(holidays, day) or is_covered(snow, day))
  }

  is_holiday = covered_dates(term, holidays)
  is_snow = covered_dates(term, snow)
  var found = List<Weekday>()
  for i, date in term.first.through(term.last) {
    if date.weekday() > friday { continue }
    mark: Mark = if is_holiday[i] { :holiday } else if is_snow[i] { :snow } else { :open }
    found.push(Weekday { date, mark })
  }

  found
}

// Says for each date of the term whether any range has it. There may be any number of ranges, each
// centuries long, so this never walks through one.
fn covered_dates(term: DateRange, ranges: [DateRange]) -> List<Bool> {
  claim result.size == term.last.day_number() - term.first.day_number() + 1
  claim every i in 0..result.size { result[i] == is_covered(ranges, term.first.day_number() + i) }

  size = term.offset(term.last) + 1

  // For each date, the furthest end of a range that begins there. A range that begins before the
  // term counts as beginning on its first date.
  var furthest_end = List.filled(size, -1)
  for done, range in ranges {
    // Each recorded end comes from a real range, and no range seen so far is cut short.
    invariant every i, end in furthest_end {
      end == -1 or any other in ranges {
        term.offset(other.first) <= i and term.offset(other.last) == end
      }
    }

    invariant every other in ranges[..done] {
      at = max(term.offset(other.first), 0)
      if at < size { term.offset(other.last) <= furthest_end[at] }
    }

    begin = max(term.offset(range.first), 0)
    if begin < size {
      furthest_end[begin] = max(furthest_end[begin], term.offset(range.last))
    }
  }

  var covered = List<Bool>(), covered_through = -1
  for i, end in furthest_end {
    // `covered_through` is the furthest end of any range that has begun.
    invariant every earlier in 0..i { furthest_end[earlier] <= covered_through }
    invariant covered_through == -1
      or any earlier in 0..i { furthest_end[earlier] == covered_through }
    invariant covered.size == i

    covered_through = max(covered_through, end)
    covered.push(i <= covered_through)
  }

  covered
}

// In claims, a day is a date's `day_number()`, which counts from 1970-01-01. These are the range's
// days, in order.
pub spec fn DateRange.days(self) -> List<Int> {
  range_list(@first.day_number(), @last.day_number() + 1)
}

// R1: weeks are counted from Monday 1900-01-01.
pub spec fn is_weekday(day: Int) -> Bool {
  (day - Date { year: 1900, month: 1, day: 1 }.day_number()).floor_mod(7) < 5
}

pub spec fn is_covered(ranges: [DateRange], day: Int) -> Bool {
  any range in ranges { range.first.day_number() <= day <= range.last.day_number() }
}
