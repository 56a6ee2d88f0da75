// Decides which of a plan's lines get an `ignored` warning.
part proofs/ignored

import time { Date }
import ./plan { DateRule, Item, Plan }
import ./requests { fixed_lessons, held_until, list_requests, ordinary_requests, target_for }
import ./schedule { make_schedule }
import ./term { DateRange }
import ./timetable { Turn, is_school_open, list_turns, turn_days }

pub fn is_ignored(plan: Plan, turns: [Turn], rule: DateRule) -> Bool {
  proved require turns == list_turns(plan)

  claim result == deserves_warning(plan, rule) by {
    if rule is :periods(date) and is_school_open(plan, date) { open_date_takes_a_turn(plan, date) }
  }

  match rule {
    :days_off(range) => range.last < plan.term.first or plan.term.last < range.first
    :wait(date) => date < plan.term.first
    :periods(date) => target_for(turns, date) is not :on(_)
  }
}

// R14: whether a line is one that has to get an `ignored` warning.
pub spec fn deserves_warning(plan: Plan, rule: DateRule) -> Bool {
  match rule {
    :days_off(range) => every date: Date {
      not (range.first <= date <= range.last and plan.term.first <= date <= plan.term.last)
    }
    :wait(date) => date < plan.term.first
    :periods(date) => not is_school_open(plan, date)
  }
}

// Nothing that's warned of has any effect. Two plans that differ only in such lines have the same
// turns, and their lessons go in the same places, with the same totals.
pub proof fn ignored_lines_change_nothing(plan: Plan, other: Plan) {
  require other.term == plan.term and other.rotation == plan.rotation
  require heeded_ranges(plan, other.holidays) == heeded_ranges(plan, plan.holidays)
  require heeded_ranges(plan, other.snow) == heeded_ranges(plan, plan.snow)
  require heeded_items(plan, other.items) == heeded_items(plan, plan.items)
  require every date: Date {
    deserves_warning(plan, :periods(date))
      or other.own_counts.get(date) == plan.own_counts.get(date)
  }

  claim make_schedule(other) == make_schedule(plan)

  same_turns(plan, other)
  same_requests(plan, plan.items, other.items)
}

spec fn heeded_ranges(plan: Plan, ranges: [DateRange]) -> List<DateRange> {
  ranges.filter(range => not deserves_warning(plan, :days_off(range)))
}

spec fn heeded_items(plan: Plan, items: [Item]) -> List<Item> {
  items.filter(item => not (item is :wait(date) and deserves_warning(plan, :wait(date))))
}
