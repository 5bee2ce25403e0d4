// Counts by the quickest or the slowest of a firm's delivery methods.

import time { Date }
import ./calendar { Calendar }
import ./counting { Counting, Delivery, count }
import ./step { Direction, Period, advance, roll }

// The quickest count ends nearest to its start, whichever way it goes.
pub type Speed = quickest | slowest

// Every method is tried, since weekends, holidays and rolling decide which is the quickest from
// this start. Returns none if there are no methods, or the calendar is too short to tell.
pub fn count_by(
  speed: Speed,
  deliveries: Map<Text, Delivery>,
  calendar: Calendar,
  start: Date,
  period: Period,
  direction: Direction,
) -> Counting? {
  var best: Counting? = none, uncounted = List<Delivery>()
  for _, delivery in deliveries {
    counting = count(calendar, start, period, direction, delivery) else {
      uncounted.push(delivery)
      continue
    }

    if best is not some(known) or speed.passes(counting.end, known.end, direction) {
      best = counting
    }
  }

  limit = try best
  for delivery in uncounted {
    may_pass = match speed.reach(calendar, start, period, direction, delivery) {
      some(date) => speed.passes(date, limit.end, direction)
      none => speed is :slowest
    }

    if may_pass { return none }
  }

  limit
}

// A count that ends on `date` is quicker, or slower, than one that ends on `limit`.
fn Speed.passes(self, date: Date, limit: Date, direction: Direction) -> Bool {
  if (self is :quickest) == (direction is :forward) { date < limit } else { date > limit }
}

// The nearest, or the furthest, that a count could end if the calendar were longer. The days that
// it needs before it gets to the calendar are all open at the quickest, and all closed at the
// slowest. This and the two below return none if the count runs off the calendar's far end.
fn Speed.reach(
  self,
  calendar: Calendar,
  start: Date,
  period: Period,
  direction: Direction,
  delivery: Delivery,
) -> Date? {
  var day = try @advanced(calendar, start, period, direction)
  if delivery.after_rolling { day = try @rolled(calendar, day, direction) }
  day = try @advanced(calendar, day, delivery.extra, direction)
  @rolled(calendar, day, direction)
}

fn Speed.rolled(self, calendar: Calendar, from: Date, direction: Direction) -> Date? {
  gap = days_short(calendar, from, direction)
  if gap <= 0 { return roll(calendar, from, direction)?.to }
  if self is :quickest { return from }
  roll(calendar, try from.plus_days(gap * direction.sign), direction)?.to
}

fn Speed.advanced(
  self,
  calendar: Calendar,
  from: Date,
  period: Period,
  direction: Direction,
) -> Date? {
  uncovered = days_short(calendar, from, direction) - 1
  if period.unit is not :court_days or period.amount == 0 or uncovered <= 0 {
    return advance(calendar, from, period, direction)?.to
  }

  passed = if self is :quickest { min(uncovered, period.amount) } else { uncovered }
  rest = Period { ..period, amount: period.amount - if self is :quickest { passed } else { 0 } }
  advance(calendar, try from.plus_days(passed * direction.sign), rest, direction)?.to
}

// How far a count from this date has to go to reach the calendar. It's 0 or less if it already has.
fn days_short(calendar: Calendar, from: Date, direction: Direction) -> Int {
  match direction {
    :forward => Int(calendar.first.day_number()) - from.day_number()
    :backward => Int(from.day_number()) - calendar.last.day_number()
  }
}
