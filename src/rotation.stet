// The rotation: which of its days each weekday of the term is.

pub type Mark = open | holiday | snow

// Returns each weekday's rotation day, counted from 1, or none for a holiday.
pub fn rotation_days(marks: [Mark], rotation_length: Int) -> List<Int?> {
  require rotation_length > 0

  // P1: a holiday has no day, and everything else, snow included, takes the next turn.
  claim result.size == marks.size
  claim every i, mark in marks {
    if mark is :holiday {
      result[i] is none
    } else {
      result[i] is some(day) and day == 1 + count_turns(marks[..i]) % rotation_length
    }
  }

  // No date is given a day that the timetable doesn't have.
  claim every entry in result {
    if entry is some(day) { 1 <= day <= rotation_length }
  }

  var days = List<Int?>(), turns = 0
  for mark in marks {
    match mark {
      :holiday => days.push(none)
      :open | :snow => {
        days.push(1 + turns % rotation_length)
        turns += 1
      }
    }
  }

  days
}

spec fn count_turns(marks: [Mark]) -> Int { marks.count(mark => mark is not :holiday) }

test "the days wrap to 1 after the last" {
  expect rotation_days([:open, :open, :open], 2) == [some(1), some(2), some(1)]
  expect rotation_days([:open, :open], 1) == [some(1), some(1)]
}

test "a holiday pauses the rotation, and snow uses up a turn" {
  expect rotation_days([:holiday, :open, :holiday, :open], 3) == [none, some(1), none, some(2)]
  expect rotation_days([:snow, :open, :snow, :open], 3) == [some(1), some(2), some(3), some(1)]
}

test "a term with no weekdays has no turns" { expect rotation_days([], 5).is_empty() }
