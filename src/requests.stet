// Turns the plan's lessons and waits, which name dates, into requests, which name turns by index.
import time { Date }
import ./fixed { FixedRequest, Target }
import ./placement { Request }
import ./plan { FixedLesson, Item }
import ./timetable { Turn, are_in_order, first_turn_from }

// What each lesson needs. Each kind is listed in input order.
pub data Requests { ordinary: List<Request>, fixed: List<FixedRequest> }

pub fn list_requests(items: [Item], turns: [Turn]) -> Requests {
  proved require are_in_order(turns)

  // What the requests mean, in dates. The claims on where lessons go rest on this.
  claim result.ordinary.size == count_ordinary(items) and result.fixed.size == count_fixed(items)
  claim every i in 0..items.size { is_requested(items, turns, result, i) }

  // The same requests as whole lists. The proofs that certain lines change nothing need this form,
  // since they compare two plans, in which one lesson may have different indexes.
  claim as_spec(result.ordinary) == ordinary_requests(items, turns)
  claim result.fixed == fixed_lessons(items).map(line => fixed_request(turns, line))

  // `fixed.place` requires this.
  claim every request in result.fixed {
    if request.target is :after(at) { at < turns.size }
  }

  var requests = Requests { ordinary: [], fixed: [] }, not_before: Size = 0
  for i, item in items {
    // The items so far have their requests, and `not_before` stands for all the waits among them.
    invariant every done in 0..i { is_requested(items, turns, requests, done) }
    invariant not_before == held_until(items[..i], turns)
    invariant requests.fixed.size == count_fixed(items[..i])
    invariant every at, turn in turns { (at >= not_before) == is_past_waits(items, i, turn.date) }

    match item {
      :lesson(lesson) => requests.ordinary.push(Request { length: lesson.length, not_before })
      :fixed(line) => requests.fixed.push(fixed_request(turns, line))
      :wait(date) => not_before = max(not_before, first_turn_from(turns, date))
    }
  }

  requests
}

pub spec fn count_ordinary(items: [Item]) -> Int { items.count(item => item is :lesson(_)) }

pub spec fn count_fixed(items: [Item]) -> Int { items.count(item => item is :fixed(_)) }

// Whether item i has its request, with its length and just the dates that it may have.
spec fn is_requested(items: [Item], turns: [Turn], requests: Requests, i: Int) -> Bool {
  match items[i] {
    :lesson(lesson) => requests.ordinary.get(count_ordinary(items[..i])) is some(request)
      and request.length == lesson.length
      and every at, turn in turns {
        (at >= request.not_before) == is_past_waits(items, i, turn.date)
      }
    :fixed(FixedLesson { date, lesson }) => requests.fixed.get(count_fixed(items[..i]))
        is some(request)
      and request.length == lesson.length
      and is_target_for(turns, date, request.target)
    :wait(_) => true
  }
}

// Whether the date is on or after that of every wait above item i.
pub spec fn is_past_waits(items: [Item], i: Int, date: Date) -> Bool {
  every above in 0..i {
    if items.get(above) is some(:wait(wait)) { wait <= date }
  }
}

// A Request as a spec function builds it, whose numbers have no limits to prove.
pub spec data SpecRequest { length: Int, not_before: Int }

spec fn as_spec(requests: [Request]) -> List<SpecRequest> {
  requests.map(request => SpecRequest { length: request.length, not_before: request.not_before })
}

// Each ordinary lesson's request, which depends only on its length and the waits above it.
pub spec fn ordinary_requests(items: [Item], turns: [Turn]) -> List<SpecRequest> {
  last = items.last() else return []
  above = items[..items.size - 1]
  ordinary_requests(above, turns)
    + if last is :lesson(lesson) {
      [SpecRequest { length: lesson.length, not_before: held_until(above, turns) }]
    } else {
      []
    }
}

// How many of the first turns are before one of these waits.
pub spec fn held_until(items: [Item], turns: [Turn]) -> Int {
  last = items.last() else return 0
  before = held_until(items[..items.size - 1], turns)
  if last is :wait(date) { max(before, turns.count(turn => turn.date < date)) } else { before }
}

pub spec fn fixed_lessons(items: [Item]) -> List<FixedLesson> {
  items.filter_map(item => if item is :fixed(FixedLesson { date, lesson }) {
    some(FixedLesson { date, lesson })
  } else {
    none
  })
}

fn fixed_request(turns: [Turn], line: FixedLesson) -> FixedRequest {
  FixedRequest { length: line.lesson.length, target: target_for(turns, line.date) }
}

pub fn target_for(turns: [Turn], date: Date) -> Target {
  claim if are_in_order(turns) { is_target_for(turns, date, result) }

  at = first_turn_from(turns, date)
  if at == turns.size or turns[at].date != date { return :nowhere }
  if turns[at].is_snow { :after(at) } else { :on(at) }
}

spec fn is_target_for(turns: [Turn], date: Date, target: Target) -> Bool {
  match target {
    :on(at) => at < turns.size and turns[at].date == date and not turns[at].is_snow
    :after(at) => at < turns.size and turns[at].date == date and turns[at].is_snow
    :nowhere => every turn in turns { turn.date != date }
  }
}
