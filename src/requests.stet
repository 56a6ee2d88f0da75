// Turns the plan's lessons and waits, which name dates, into requests, which name turns by index.
import time { Date }
import ./fixed { FixedRequest, Target }
import ./placement { Request }
import ./plan { FixedLesson, Item }
import ./timetable { Turn, are_in_order, first_turn_from }

// What each lesson needs. Each kind is listed in input order.
pub data Requests { ordinary: List<Request>, fixed: List<FixedRequest> }

pub fn list_requests(items: [Item], dates: [Turn]) -> Requests {
  proved require are_in_order(dates)

  claim result.ordinary.size == count_ordinary(items) and result.fixed.size == count_fixed(items)
  claim every i in 0..items.size { is_requested(items, dates, result, i) }
  claim needs_of(result.ordinary) == ordinary_needs(items, dates)
  claim result.fixed == fixed_lessons(items).map(line => fixed_request(dates, line))
  claim every request in result.fixed {
    if request.target is :after(at) { at < dates.size }
  }

  var requests = Requests { ordinary: [], fixed: [] }, not_before: Size = 0
  for i, item in items {
    // The items so far have their requests, and `not_before` stands for all the waits among them.
    invariant every done in 0..i { is_requested(items, dates, requests, done) }
    invariant not_before == held_until(items[..i], dates)
    invariant requests.fixed.size == count_fixed(items[..i])
    invariant every at, turn in dates { (at >= not_before) == is_past_waits(items, i, turn.date) }

    match item {
      :lesson(lesson) => requests.ordinary.push(Request { length: lesson.length, not_before })
      :fixed(line) => requests.fixed.push(fixed_request(dates, line))
      :wait(date) => not_before = max(not_before, first_turn_from(dates, date))
    }
  }

  requests
}

pub spec fn count_ordinary(items: [Item]) -> Int { items.count(item => item is :lesson(_)) }

pub spec fn count_fixed(items: [Item]) -> Int { items.count(item => item is :fixed(_)) }

// Whether item i has its request, with its length and just the dates that it may have.
spec fn is_requested(items: [Item], dates: [Turn], requests: Requests, i: Int) -> Bool {
  match items[i] {
    :lesson(lesson) => requests.ordinary.get(count_ordinary(items[..i])) is some(request)
      and request.length == lesson.length
      and every at, turn in dates {
        (at >= request.not_before) == is_past_waits(items, i, turn.date)
      }
    :fixed(FixedLesson { date, lesson }) => requests.fixed.get(count_fixed(items[..i]))
        is some(request)
      and request.length == lesson.length
      and is_target_for(dates, date, request.target)
    :wait(_) => true
  }
}

// Whether the date is on or after that of every wait above item i.
pub spec fn is_past_waits(items: [Item], i: Int, date: Date) -> Bool {
  every above in 0..i {
    if items.get(above) is some(:wait(wait)) { wait <= date }
  }
}

spec fn needs_of(requests: [Request]) -> List<(Int, Int)> {
  requests.map(request => (Int(request.length), Int(request.not_before)))
}

// Each ordinary lesson's length, and the first turn that it may have.
pub spec fn ordinary_needs(items: [Item], dates: [Turn]) -> List<(Int, Int)> {
  last = items.last() else return []
  above = items[..items.size - 1]
  ordinary_needs(above, dates)
    + if last is :lesson(lesson) { [(Int(lesson.length), held_until(above, dates))] } else { [] }
}

// How many of the first turns are before one of these waits.
pub spec fn held_until(items: [Item], dates: [Turn]) -> Int {
  last = items.last() else return 0
  before = held_until(items[..items.size - 1], dates)
  if last is :wait(date) { max(before, dates.count(turn => turn.date < date)) } else { before }
}

pub spec fn fixed_lessons(items: [Item]) -> List<FixedLesson> {
  items.filter_map(item => if item is :fixed(FixedLesson { date, lesson }) {
    some(FixedLesson { date, lesson })
  } else {
    none
  })
}

fn fixed_request(dates: [Turn], line: FixedLesson) -> FixedRequest {
  FixedRequest { length: line.lesson.length, target: target_for(dates, line.date) }
}

pub fn target_for(dates: [Turn], date: Date) -> Target {
  claim if are_in_order(dates) { is_target_for(dates, date, result) }

  at = first_turn_from(dates, date)
  if at == dates.size or dates[at].date != date { return :nowhere }
  if dates[at].is_snow { :after(at) } else { :on(at) }
}

spec fn is_target_for(dates: [Turn], date: Date, target: Target) -> Bool {
  match target {
    :on(at) => at < dates.size and dates[at].date == date and not dates[at].is_snow
    :after(at) => at < dates.size and dates[at].date == date and dates[at].is_snow
    :nowhere => every turn in dates { turn.date != date }
  }
}
