// Places the fixed lessons, which is done before any ordinary lesson is looked at. A date here is
// an index into the list of period counts.
import ./placement { Length, PeriodCount, Position }

// Where a fixed lesson may go.
pub type Target = on(Size) | nowhere

pub data FixedRequest { length: Length, target: Target }

// Fixed lessons leave no gaps, so on each date they have just the first `reserved[date]` periods.
pub data Bookings { positions: List<Position?>, reserved: List<PeriodCount> }

// Item i of the result's positions is lesson i's, and is none if it's unplaced.
pub fn place(periods: [PeriodCount], lessons: [FixedRequest]) -> Bookings {
  var bookings = Bookings {
    positions: List.filled(lessons.size, none),
    reserved: List.filled(periods.size, 0),
  }

  for i, lesson in lessons {
    if lesson.target is :on(date) and has_room(periods, bookings.reserved, date, lesson.length) {
      bookings.book(i, date, lesson.length)
    }
  }

  bookings
}

fn has_room(periods: [PeriodCount], reserved: [PeriodCount], date: Size, length: Length) -> Bool {
  date < periods.size and reserved[date] + length <= periods[date]
}

fn Bookings.book(edit self, lesson: Int, date: Int, length: Length) {
  @positions[lesson] = Position { date, first_period: @reserved[date] + 1 }
  @reserved[date] += length
}
