// What's already certain of a deadline that has no date yet.

pub module

import time { Date }

// A deadline's "no earlier than" and "no later than". It may have either, both or neither.
pub data Limits { earliest: Date? = none, latest: Date? = none }

// Which of the two limits is meant.
internal type Bound = earliest | latest

// A name that isn't listed has no limits.
pub fn limits_of(name: Str, limits: Map<Text, Limits>) -> Limits {
  claim result
    == if limits.has(name) { limits[name] } else { Limits { earliest: none, latest: none } }

  limits.get(name) else Limits {}
}

// What's known of an event or a deadline: its date, or else any limits.
pub data Standing { date: Date? = none, limits: Limits = Limits {} }

pub fn standing_of(name: Str, dates: Map<Text, Date>, limits: Map<Text, Limits>) -> Standing {
  claim result.date == dates.get(name) and result.limits == limits_of(name, limits)

  Standing { date: dates.get(name), limits: limits_of(name, limits) }
}

pub spec fn Limits.allow(self, day: Int) -> Bool {
  (if @earliest is some(date) { day >= time.epoch_day(date) })
    and if @latest is some(date) { day <= time.epoch_day(date) }
}

pub spec fn Limits.are_in_order(self) -> Bool {
  if @earliest is some(first) and @latest is some(last) { first <= last } else { true }
}

// The date that's given in the end is the same, or else is within the limits.
pub spec fn Standing.is_kept_by(self, final: Date?) -> Bool {
  if @date is not none { return final == @date }
  date = final else return true
  @limits.allow(time.epoch_day(date))
}
