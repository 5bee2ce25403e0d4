// Counts by the quickest or the slowest of a firm's delivery methods.

part lemmas/no_method_passes, lemmas/count_by_stays

import time { Date }
import ./calendar { Calendar }
import ./counting { Counting, Delivery, count }
import ./step { Direction, Move, Period, advance, distance, is_roll, open_days, roll, spans }

// The quickest count ends nearest to its start, whichever way it goes.
pub type Speed = quickest | slowest

// What trying a firm's methods found. With `outside_calendar`, the calendar is too short to tell.
pub type Found = counted(Counting) | no_methods | outside_calendar

// Every method is tried, since weekends, holidays and rolling decide which is the quickest from
// this start.
pub fn count_by(
  speed: Speed,
  deliveries: Map<Text, Delivery>,
  calendar: Calendar,
  start: Date,
  period: Period,
  direction: Direction,
) -> Found {
  claim (result is :no_methods) == deliveries.is_empty()

  // It's a right count by one of the methods, so it's no looser than it has to be.
  claim if result is :counted(limit) {
    any _, delivery in deliveries { limit.is_right(calendar, start, period, direction, delivery) }
  }

  // No method passes it, even one that can't be counted until the calendar is longer.
  claim if result is :counted(limit) {
    every _, delivery in deliveries {
      speed.is_limit(limit.end, calendar, start, period, direction, delivery)
    }
  }

  // It's given if there's a method, and all of them can be counted within the calendar. One is
  // enough for the quickest, unless the count starts before it gets to the calendar.
  claim if any _, delivery in deliveries {
    can_count(calendar, start, period, direction, delivery)
  } {
    result is :counted(_) or any _, delivery in deliveries {
      not can_count(calendar, start, period, direction, delivery)
        and (speed is :slowest or days_short(calendar, start, direction) > 0)
    }
  }

  // Where there's a count, it's left out just if a method that can't be counted might pass it.
  claim if result is :counted(limit) {
    every _, delivery in deliveries {
      can_count(calendar, start, period, direction, delivery)
        or speed.cannot_pass(limit.end, calendar, start, period, direction, delivery)
    }
  }

  claim every _, used in deliveries {
    every known: Counting {
      if result is not :counted(_) and known.is_right(calendar, start, period, direction, used) {
        any _, delivery in deliveries {
          not can_count(calendar, start, period, direction, delivery)
            and speed.might_pass(known.end, calendar, start, period, direction, delivery)
        }
      }
    }
  }

  if deliveries.is_empty() { return :no_methods }
  var best: Counting? = none, uncounted = List<Delivery>()
  for _, delivery in deliveries {
    invariant every method, tried in deliveries {
      _rest.has(method)
        or uncounted.has(tried)
        or (best is some(known)
          and can_count(calendar, start, period, direction, tried)
          and speed.is_limit(known.end, calendar, start, period, direction, tried))
    }

    invariant every method, tried in deliveries {
      every other: Counting {
        if not _rest.has(method) and other.is_right(calendar, start, period, direction, tried) {
          best is some(known) and speed.allows(known.end, other.end, direction)
        }
      }
    }

    invariant every left in uncounted {
      count(calendar, start, period, direction, left) returns _
        and not can_count(calendar, start, period, direction, left)
        and any _, listed in deliveries { listed == left }
    }

    counting = count(calendar, start, period, direction, delivery) else {
      uncounted.push(delivery)
      continue
    }

    proof count_is_a_limit(speed, calendar, start, period, direction, delivery, counting)
    if best is not some(known) or speed.passes(counting.end, known.end, direction) {
      best = counting
    }
  }

  limit = best else return :outside_calendar
  for at, delivery in uncounted {
    invariant every done in 0..at {
      speed.is_limit(limit.end, calendar, start, period, direction, uncounted[done])
    }

    invariant every done in 0..at {
      speed.cannot_pass(limit.end, calendar, start, period, direction, uncounted[done])
    }

    reach = speed.reach(calendar, start, period, direction, delivery)
    proof quickest_runs_off(calendar, start, period, direction, delivery)
    if speed.may_pass(reach, limit.end, direction) { return :outside_calendar }
    proof reach_gives_a_limit(speed, limit.end, calendar, start, period, direction, delivery)
  }

  :counted(limit)
}

fn Speed.may_pass(self, reach: Date?, limit: Date, direction: Direction) -> Bool {
  date = reach else return self is :slowest
  @passes(date, limit, direction)
}

// A count that ends on `date` is quicker, or slower, than one that ends on `limit`.
fn Speed.passes(self, date: Date, limit: Date, direction: Direction) -> Bool {
  if (self is :quickest) == (direction is :forward) { date < limit } else { date > limit }
}

// The nearest, or the furthest, that a count could end if the calendar were longer. The days that
// it needs before it gets to the calendar are all open at the quickest, and all closed at the
// slowest. This and the two below return none if the count runs off the calendar's far end.
fn Speed.reach(
  self,
  calendar: Calendar,
  start: Date,
  period: Period,
  direction: Direction,
  delivery: Delivery,
) -> Date? {
  var day = try @advanced(calendar, start, period, direction)
  if delivery.after_rolling { day = try @rolled(calendar, day, direction) }
  day = try @advanced(calendar, day, delivery.extra, direction)
  @rolled(calendar, day, direction)
}

fn Speed.rolled(self, calendar: Calendar, from: Date, direction: Direction) -> Date? {
  gap = days_short(calendar, from, direction)
  if gap <= 0 { return roll(calendar, from, direction)?.to }
  if self is :quickest { return from }
  roll(calendar, try from.plus_days(gap * direction.sign), direction)?.to
}

fn Speed.advanced(
  self,
  calendar: Calendar,
  from: Date,
  period: Period,
  direction: Direction,
) -> Date? {
  uncovered = days_short(calendar, from, direction) - 1
  if period.unit is not :court_days or period.amount == 0 or uncovered <= 0 {
    return advance(calendar, from, period, direction)?.to
  }

  passed = if self is :quickest { min(uncovered, period.amount) } else { uncovered }
  rest = Period { ..period, amount: period.amount - if self is :quickest { passed } else { 0 } }
  advance(calendar, try from.plus_days(passed * direction.sign), rest, direction)?.to
}

// How far a count from this date has to go to reach the calendar. It's 0 or less if it already has.
fn days_short(calendar: Calendar, from: Date, direction: Direction) -> Int {
  // A claim of `count_by` relies on this function, so it has its own.
  claim (result > 0)
    == if direction is :forward { from < calendar.first } else { from > calendar.last }

  match direction {
    :forward => Int(calendar.first.day_number()) - from.day_number()
    :backward => Int(from.day_number()) - calendar.last.day_number()
  }
}

// The date is no nearer than the quickest limit, or no further than the slowest.
pub spec fn Speed.allows(self, limit: Date, date: Date, direction: Direction) -> Bool {
  match self {
    :quickest => distance(limit, date, direction) >= 0
    :slowest => distance(limit, date, direction) <= 0
  }
}

// A count by this method keeps to the limit in any calendar that extends this one, if its own start
// keeps to `start`.
pub spec fn Speed.is_limit(
  self,
  limit: Date,
  calendar: Calendar,
  start: Date,
  period: Period,
  direction: Direction,
  delivery: Delivery,
) -> Bool {
  every longer: Calendar {
    every other: Counting {
      if longer.extends(calendar)
          and @allows(start, other.start, direction)
          and is_count(other, longer, period, direction, delivery) {
        @allows(limit, other.end, direction)
      }
    }
  }
}

spec fn Speed.might_pass(
  self,
  limit: Date,
  calendar: Calendar,
  start: Date,
  period: Period,
  direction: Direction,
  delivery: Delivery,
) -> Bool {
  opaque
  @reach(calendar, start, period, direction, delivery) returns _
    and if @reach(calendar, start, period, direction, delivery) returns reach {
      @may_pass(reach, limit, direction)
    }
}

// This is more than `not might_pass`, as it says that `reach` returns.
spec fn Speed.cannot_pass(
  self,
  limit: Date,
  calendar: Calendar,
  start: Date,
  period: Period,
  direction: Direction,
  delivery: Delivery,
) -> Bool {
  opaque
  @reach(calendar, start, period, direction, delivery) returns _
    and if @reach(calendar, start, period, direction, delivery) returns reach {
      not @may_pass(reach, limit, direction)
    }
}

spec fn can_count(
  calendar: Calendar,
  start: Date,
  period: Period,
  direction: Direction,
  delivery: Delivery,
) -> Bool {
  opaque
  any counting: Counting {
    counting.is_right(calendar, start, period, direction, delivery)
  }
}

pub spec fn is_count(
  counting: Counting,
  calendar: Calendar,
  period: Period,
  direction: Direction,
  delivery: Delivery,
) -> Bool {
  opaque
  counting.is_right(calendar, counting.start, period, direction, delivery)
}
