// What counsel stipulate, or a judge orders, for one deadline.

pub module

import time { Date }
import ./calendar { Calendar, ClosedDay }
import ./step { Period }

pub type Effect = extended(Period) | set_to(Date) | vacated

// `granted` only puts a deadline's changes in order, so it may be any day.
pub data Change { effect: Effect, granted: Date, reason: Text? = none }

// Why a deadline's changes can't be applied.
pub type Fault =
  | same_day(granted: Date)
  | extends_vacated(granted: Date)
  | set_to_closed_day(ClosedDay)
  | set_outside_calendar(Date)

// Here and below, `changes` are one deadline's, in the order that they were granted.
pub fn first_fault(changes: [Change], calendar: Calendar) -> Fault? {
  claim (result is none) == are_valid(changes, calendar)

  for at in 1..changes.size {
    (before, after) = (changes[at - 1], changes[at])
    if before.granted == after.granted { return :same_day(after.granted) }
    if before.effect is :vacated and after.effect is :extended(_) {
      return :extends_vacated(after.granted)
    }
  }

  :set_to(date) = changes[try last_replacement(changes)].effect else return none
  match calendar.status(date) {
    :open => none
    :closed(day) => :set_to_closed_day(day)
    :not_covered => :set_outside_calendar(date)
  }
}

// Where the last `set_to` or `vacated` is. It replaces the rule, and all the changes before it.
pub fn last_replacement(changes: [Change]) -> Int? {
  claim every at in 0..changes.size { is_replaced(changes, at) == (at < (result else 0)) }

  changes.find_last_where(each => each.effect is not :extended(_))
}

pub spec fn is_replaced(changes: [Change], at: Int) -> Bool {
  any later, each in changes { later > at and each.effect is :set_to(_) | :vacated }
}

pub spec fn are_valid(changes: [Change], calendar: Calendar) -> Bool {
  (every at in 1..changes.size {
    changes[at - 1].granted != changes[at].granted
      and not (changes[at - 1].effect is :vacated and changes[at].effect is :extended(_))
  })
    and every at, each in changes {
      if each.effect is :set_to(date) and not is_replaced(changes, at) { calendar.is_open(date) }
    }
}
