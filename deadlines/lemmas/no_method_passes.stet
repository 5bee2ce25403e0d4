// Lemmas for the claims of `count_by` itself, chiefly that no method passes the limit that it
// finds. A method that can't be counted yet is shown to keep to its `reach`, whatever days are
// added.

part of methods

proof fn count_is_a_limit(
  speed: Speed,
  calendar: Calendar,
  start: Date,
  period: Period,
  direction: Direction,
  delivery: Delivery,
  one: Counting,
) {
  require one.is_right(calendar, start, period, direction, delivery)

  claim speed.is_limit(one.end, calendar, start, period, direction, delivery)

  prove every longer: Calendar {
    every other: Counting {
      if longer.extends(calendar) and is_count(other, longer, period, direction, delivery) {
        (if start <= other.start { one.end <= other.end })
          and if start >= other.start { one.end >= other.end }
      }
    }
  } by {
    prove every each in one.steps { each.is_right(longer, direction) } by {
      step.stays_right(calendar, longer, each.move, direction)
    }

    counting.counts_keep_order(longer, one, other, period, direction, delivery)
    counting.counts_keep_order(longer, other, one, period, direction, delivery)
  }
}

proof fn reach_gives_a_limit(
  speed: Speed,
  limit: Date,
  calendar: Calendar,
  start: Date,
  period: Period,
  direction: Direction,
  delivery: Delivery,
) {
  require calendar.first <= limit <= calendar.last

  claim if speed.reach(calendar, start, period, direction, delivery) returns reach
      and not speed.may_pass(reach, limit, direction) {
    speed.is_limit(limit, calendar, start, period, direction, delivery)
  }

  if speed.reach(calendar, start, period, direction, delivery) returns reach {
    prove every longer: Calendar {
      every other: Counting {
        if longer.extends(calendar)
            and speed.allows(start, other.start, direction)
            and is_count(other, longer, period, direction, delivery) {
          speed.keeps_to(reach, other.end, calendar, direction)
        }
      }
    } by {
      reach_is_kept(speed, calendar, start, period, direction, delivery, longer, other)
    }
  }
}

// With no reach, the quickest count is past the calendar's far end, and the slowest may be
// anywhere.
spec fn Speed.keeps_to(
  self,
  reach: Date?,
  date: Date,
  calendar: Calendar,
  direction: Direction,
) -> Bool {
  match reach {
    some(limit) => @allows(limit, date, direction)
    none => self is :slowest or distance(far_end(calendar, direction), date, direction) > 0
  }
}

spec fn far_end(calendar: Calendar, direction: Direction) -> Date {
  if direction is :forward { calendar.last } else { calendar.first }
}

proof fn reach_is_kept(
  speed: Speed,
  calendar: Calendar,
  start: Date,
  period: Period,
  direction: Direction,
  delivery: Delivery,
  longer: Calendar,
  other: Counting,
) {
  require longer.extends(calendar) and calendar.first <= calendar.last
  require speed.allows(start, other.start, direction)
  require other.is_right(longer, other.start, period, direction, delivery)

  claim speed.keeps_to(
    speed.reach(calendar, start, period, direction, delivery),
    other.end,
    calendar,
    direction,
  )

  steps = other.steps
  prove steps.size == if delivery.after_rolling { 4 } else { 3 }
  (first, extra, last) = (steps[0].move, steps[steps.size - 2].move, steps[steps.size - 1].move)
  prove spans(longer, first, period, direction) and is_roll(longer, last, direction)
  prove spans(longer, extra, delivery.extra, direction)
  span_is_kept(speed, calendar, start, period, direction, longer, first)
  never_goes_back(longer, extra, delivery.extra, direction)
  if speed.advanced(calendar, start, period, direction) is some(bare) {
    if delivery.after_rolling {
      roll_is_kept(speed, calendar, bare, direction, longer, steps[1].move)
    }

    rolled = if delivery.after_rolling { speed.rolled(calendar, bare, direction) } else { bare }
    if rolled is some(from) {
      span_is_kept(speed, calendar, from, delivery.extra, direction, longer, extra)
      if speed.advanced(calendar, from, delivery.extra, direction) is some(end) {
        roll_is_kept(speed, calendar, end, direction, longer, last)
      }
    }
  }
}

proof fn never_goes_back(calendar: Calendar, move: Move, period: Period, direction: Direction) {
  require spans(calendar, move, period, direction)

  claim distance(move.from, move.to, direction) >= 0
}

proof fn roll_is_kept(
  speed: Speed,
  calendar: Calendar,
  from: Date,
  direction: Direction,
  longer: Calendar,
  move: Move,
) {
  require longer.extends(calendar) and calendar.first <= calendar.last
  require is_roll(longer, move, direction) and speed.allows(from, move.from, direction)

  claim speed.keeps_to(speed.rolled(calendar, from, direction), move.to, calendar, direction)
}

proof fn span_is_kept(
  speed: Speed,
  calendar: Calendar,
  from: Date,
  period: Period,
  direction: Direction,
  longer: Calendar,
  move: Move,
) {
  require longer.extends(calendar) and calendar.first <= calendar.last
  require spans(longer, move, period, direction) and speed.allows(from, move.from, direction)

  claim speed.keeps_to(
    speed.advanced(calendar, from, period, direction),
    move.to,
    calendar,
    direction,
  )

  uncovered = days_short(calendar, from, direction) - 1
  if period.unit is not :court_days or period.amount == 0 {
    if advance(calendar, from, period, direction) is some(own) {
      step.stays_right(calendar, longer, own, direction)
      keep_order(longer, own, move, period, direction)
    }
  } else if speed is :slowest {
    if from.plus_days(max(uncovered, 0) * direction.sign) is some(eve)
        and advance(calendar, eve, period, direction) is some(own) {
      step.stays_right(calendar, longer, own, direction)
      keep_order(longer, own, move, period, direction)
    }
  } else if distance(far_end(calendar, direction), move.to, direction) <= 0 {
    passed = min(max(uncovered, 0), period.amount)
    step.open_days_add_up(
      longer,
      from,
      move.from,
      distance(move.from, move.to, direction),
      direction,
    )
    open_days_fit(longer, from, distance(from, move.from, direction), direction)
    prove open_days(longer, from, distance(from, move.to, direction), direction) >= period.amount
    if passed < period.amount and from.plus_days(passed * direction.sign) is some(eve) {
      days = distance(eve, move.to, direction)
      open_days_fit(longer, from, distance(from, move.to, direction), direction)
      step.open_days_add_up(longer, from, eve, days, direction)
      open_days_fit(longer, from, passed, direction)
      covered_days_agree(calendar, longer, eve, days, direction)
      rest = Period { ..period, amount: period.amount - passed }
      ends_once_counted(calendar, eve, rest, direction, move.to)
    }
  }
}

proof fn keep_order(
  calendar: Calendar,
  one: Move,
  other: Move,
  period: Period,
  direction: Direction,
) {
  require spans(calendar, one, period, direction) and spans(calendar, other, period, direction)

  claim if one.from <= other.from { one.to <= other.to }
  claim if one.from >= other.from { one.to >= other.to }

  if one.from <= other.from {
    step.spans_keep_order(calendar, one, other, period, direction)
  }

  if one.from >= other.from {
    step.spans_keep_order(calendar, other, one, period, direction)
  }
}

// A count of court days has ended by any day that has enough open ones before it.
proof fn ends_once_counted(
  calendar: Calendar,
  from: Date,
  period: Period,
  direction: Direction,
  date: Date,
) {
  require period.unit is :court_days and period.amount > 0
  require days_short(calendar, from, direction) <= 1
  require distance(date, far_end(calendar, direction), direction) >= 0
  require open_days(calendar, from, distance(from, date, direction), direction) >= period.amount

  claim advance(calendar, from, period, direction) is some(move)
    and distance(move.to, date, direction) >= 0

  if advance(calendar, from, period, direction) is some(move) {
    step.open_day_is_counted(calendar, from, date, move.to, direction)
  }
}

proof fn open_days_fit(calendar: Calendar, from: Date, days: Int, direction: Direction) {
  claim 0 <= open_days(calendar, from, days, direction) <= max(days, 0)
}

proof fn covered_days_agree(
  calendar: Calendar,
  longer: Calendar,
  from: Date,
  days: Int,
  direction: Direction,
) {
  require longer.extends(calendar) and days_short(calendar, from, direction) <= 1
  require 0 <= days <= distance(from, far_end(calendar, direction), direction)
  decreases days

  claim open_days(longer, from, days, direction) == open_days(calendar, from, days, direction)

  if days > 0 {
    covered_days_agree(calendar, longer, from, days - 1, direction)
    day = step.shifted(from, days, direction)
    prove distance(from, day, direction) == days
    prove calendar.first <= day <= calendar.last
  }
}

// Once a count has got to the calendar, it can only leave it by the far end.
proof fn quickest_runs_off(
  calendar: Calendar,
  start: Date,
  period: Period,
  direction: Direction,
  delivery: Delivery,
) {
  claim if days_short(calendar, start, direction) <= 0
      and count(calendar, start, period, direction, delivery) is none {
    Speed.quickest.reach(calendar, start, period, direction, delivery) is none
  }
}
