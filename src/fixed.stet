// Places the fixed lessons, which is done before any ordinary lesson is looked at. A date here is
// an index into the list of period counts.
import ./placement { Length, PeriodCount, Position }

// Where a fixed lesson may go.
pub type Target =
  | on(Size)     // only on its own date
  | after(Size)  // on any date after its own, which is a snow day
  | nowhere      // its own date takes no turn

pub data FixedRequest { length: Length, target: Target }

// Fixed lessons leave no gaps, so on each date they have just the first `reserved[date]` periods.
pub data Bookings { positions: List<Position?>, reserved: List<PeriodCount> }

// Item i of the result's positions is lesson i's, and is none if it's unplaced.
pub fn place(periods: [PeriodCount], lessons: [FixedRequest]) -> Bookings {
  var bookings = Bookings {
    positions: List.filled(lessons.size, none),
    reserved: List.filled(periods.size, 0),
  }

  for i, lesson in lessons {
    if lesson.target is :on(date) and has_room(periods, bookings.reserved, date, lesson.length) {
      bookings.book(i, date, lesson.length)
    }
  }

  var searches = [RoomSearch.new(periods.size, 1), RoomSearch.new(periods.size, 2)]
  for i, lesson in lessons {
    :after(snow_day) = lesson.target else continue
    date =
      searches[lesson.length - 1].first_after(periods, bookings.reserved, snow_day) else continue
    bookings.book(i, date, lesson.length)
  }

  bookings
}

fn has_room(periods: [PeriodCount], reserved: [PeriodCount], date: Size, length: Length) -> Bool {
  date < periods.size and reserved[date] + length <= periods[date]
}

fn Bookings.book(edit self, lesson: Int, date: Int, length: Length) {
  @positions[lesson] = Position { date, first_period: @reserved[date] + 1 }
  @reserved[date] += length
}

// Finds dates with room for lessons of one length. Any number of lessons may be moved, each past
// centuries of full dates, so it remembers the runs that it has passed: no date between `date` and
// `next[date]` has room. That stays true, since a date never gets room back.
data RoomSearch { length: Length, next: List<Size> }

fn RoomSearch.new(date_count: Size, length: Length) -> RoomSearch {
  RoomSearch { length, next: List.filled_by(date_count, date => date + 1) }
}

fn RoomSearch.first_after(
  edit self,
  periods: [PeriodCount],
  reserved: [PeriodCount],
  start: Size,
) -> Size? {
  var found = @next[start]
  while found < periods.size and not has_room(periods, reserved, found, @length) {
    found = @next[found]
  }

  var passed = start
  while passed < found { passed = replace(edit @next[passed], found) }

  if found < periods.size { found } else { none }
}
