// The proof that a second call of `count_by`, in a longer calendar, finds the same limit. It shows
// that a method's `reach` only narrows, so one that couldn't pass the limit still can't.

part of methods

// A limit that the calendar is long enough for is the same in any longer one.
pub proof fn count_by_stays(
  speed: Speed,
  deliveries: Map<Text, Delivery>,
  calendar: Calendar,
  longer: Calendar,
  start: Date,
  period: Period,
  direction: Direction,
) {
  require longer.extends(calendar)

  claim if count_by(speed, deliveries, calendar, start, period, direction) returns :counted(limit) {
    if count_by(speed, deliveries, longer, start, period, direction) returns later {
      later is :counted(same) and same.end == limit.end
    }
  }

  if count_by(speed, deliveries, calendar, start, period, direction) returns :counted(limit)
      and count_by(speed, deliveries, longer, start, period, direction) returns later {
    prove calendar.first <= limit.end <= calendar.last
    prove every _, delivery in deliveries {
      can_count(longer, start, period, direction, delivery)
        or not speed.might_pass(limit.end, longer, start, period, direction, delivery)
    } by {
      can_still_count(calendar, longer, start, period, direction, delivery)
      still_cannot_pass(speed, limit.end, calendar, longer, start, period, direction, delivery)
    }

    steps_stay_right(calendar, longer, limit)
    prove any _, delivery in deliveries {
      limit.is_right(longer, start, period, direction, delivery)
    }

    prove later is :counted(_)
    if later is :counted(same) {
      prove longer.extends(longer)
      prove every _, delivery in deliveries {
        if same.is_right(longer, start, period, direction, delivery) {
          speed.allows(limit.end, same.end, direction)
        }
      } by {
        prove is_count(same, longer, period, direction, delivery)
        prove speed.is_limit(limit.end, calendar, start, period, direction, delivery)
      }

      prove every _, delivery in deliveries {
        if limit.is_right(longer, start, period, direction, delivery) {
          speed.allows(same.end, limit.end, direction)
        }
      } by {
        prove is_count(limit, longer, period, direction, delivery)
        prove speed.is_limit(same.end, longer, start, period, direction, delivery)
      }
    }
  }
}

proof fn still_cannot_pass(
  speed: Speed,
  limit: Date,
  calendar: Calendar,
  longer: Calendar,
  start: Date,
  period: Period,
  direction: Direction,
  delivery: Delivery,
) {
  require longer.extends(calendar) and calendar.first <= limit <= calendar.last

  claim if speed.cannot_pass(limit, calendar, start, period, direction, delivery) {
    not speed.might_pass(limit, longer, start, period, direction, delivery)
  }

  if speed.reach(calendar, start, period, direction, delivery) returns reach
      and speed.reach(longer, start, period, direction, delivery) returns inner {
    reach_narrows(speed, calendar, longer, start, period, direction, delivery)
    prove speed.narrows(reach, inner, calendar, direction)
  }
}

proof fn steps_stay_right(calendar: Calendar, longer: Calendar, one: Counting) {
  require longer.extends(calendar) and one.adds_up(calendar)

  claim one.adds_up(longer)

  prove every each in one.steps { each.is_right(longer, one.direction) } by {
    step.stays_right(calendar, longer, each.move, one.direction)
  }
}

proof fn can_still_count(
  calendar: Calendar,
  longer: Calendar,
  start: Date,
  period: Period,
  direction: Direction,
  delivery: Delivery,
) {
  require longer.extends(calendar)

  claim if can_count(calendar, start, period, direction, delivery) {
    can_count(longer, start, period, direction, delivery)
  }

  if count(calendar, start, period, direction, delivery) is some(one) {
    steps_stay_right(calendar, longer, one)
    prove one.is_right(longer, start, period, direction, delivery)
  }
}

// `inner` is a reach in a longer calendar, and keeps to `reach`.
spec fn Speed.narrows(
  self,
  reach: Date?,
  inner: Date?,
  calendar: Calendar,
  direction: Direction,
) -> Bool {
  date = inner else return self is :quickest or reach is none
  @keeps_to(reach, date, calendar, direction)
}

proof fn reach_narrows(
  speed: Speed,
  calendar: Calendar,
  longer: Calendar,
  start: Date,
  period: Period,
  direction: Direction,
  delivery: Delivery,
) {
  require longer.extends(calendar) and calendar.first <= calendar.last

  claim speed.narrows(
    speed.reach(calendar, start, period, direction, delivery),
    speed.reach(longer, start, period, direction, delivery),
    calendar,
    direction,
  )

  span_narrows(speed, calendar, start, longer, start, period, direction)
  bare = speed.advanced(calendar, start, period, direction)
  inner_bare = speed.advanced(longer, start, period, direction)
  if delivery.after_rolling {
    roll_narrows(speed, calendar, bare, longer, inner_bare, direction)
  }

  from = if delivery.after_rolling and bare is some(day) {
    speed.rolled(calendar, day, direction)
  } else {
    bare
  }

  inner = if delivery.after_rolling and inner_bare is some(day) {
    speed.rolled(longer, day, direction)
  } else {
    inner_bare
  }

  span_narrows(speed, calendar, from, longer, inner, delivery.extra, direction)
  end = if from is some(day) {
    speed.advanced(calendar, day, delivery.extra, direction)
  } else {
    none
  }

  inner_end = if inner is some(day) {
    speed.advanced(longer, day, delivery.extra, direction)
  } else {
    none
  }

  roll_narrows(speed, calendar, end, longer, inner_end, direction)
}

proof fn roll_narrows(
  speed: Speed,
  calendar: Calendar,
  from: Date?,
  longer: Calendar,
  inner: Date?,
  direction: Direction,
) {
  require longer.extends(calendar) and calendar.first <= calendar.last
  require speed.narrows(from, inner, calendar, direction)

  claim speed.narrows(
    if from is some(day) { speed.rolled(calendar, day, direction) } else { none },
    if inner is some(day) { speed.rolled(longer, day, direction) } else { none },
    calendar,
    direction,
  )

  if inner is some(start) {
    gap = days_short(longer, start, direction)
    if speed is :quickest and gap > 0 {
      prove speed.rolled(longer, start, direction) == start
      prove from is some(day) and speed.rolled(calendar, day, direction) == day
    } else if start.plus_days(max(gap, 0) * direction.sign) is some(begin) {
      prove days_short(longer, begin, direction) <= 0
      prove speed.rolled(longer, start, direction) == roll(longer, begin, direction)?.to
      if from is some(day) and speed.rolled(calendar, day, direction) is some(reach) {
        if speed is :slowest {
          prove calendar.is_open(reach) and longer.is_open(reach)
          prove distance(begin, reach, direction) >= 0
          prove step.can_roll(longer, begin, direction)
          prove roll(longer, begin, direction) is some(move)
            and distance(move.to, reach, direction) >= 0
        }
      }

      if speed is :quickest and from is some(day) and roll(longer, begin, direction) is some(move) {
        roll_is_kept(speed, calendar, day, direction, longer, move)
      }
    }
  }
}

proof fn span_narrows(
  speed: Speed,
  calendar: Calendar,
  from: Date?,
  longer: Calendar,
  inner: Date?,
  period: Period,
  direction: Direction,
) {
  require longer.extends(calendar) and calendar.first <= calendar.last
  require speed.narrows(from, inner, calendar, direction)

  claim speed.narrows(
    if from is some(day) { speed.advanced(calendar, day, period, direction) } else { none },
    if inner is some(day) { speed.advanced(longer, day, period, direction) } else { none },
    calendar,
    direction,
  )

  if inner is some(start) {
    uncovered = days_short(longer, start, direction) - 1
    if period.unit is not :court_days or period.amount == 0 or uncovered <= 0 {
      prove speed.advanced(longer, start, period, direction)
        == advance(longer, start, period, direction)?.to
      if advance(longer, start, period, direction) is some(move) {
        never_goes_back(longer, move, period, direction)
        if from is some(day) {
          span_is_kept(speed, calendar, day, period, direction, longer, move)
        }
      }

      if speed is :slowest and from is some(day) {
        slowest_span_narrows(calendar, day, longer, start, period, direction)
      }
    } else if from is some(day) {
      if speed is :quickest {
        quickest_span_narrows(calendar, day, longer, start, period, direction)
      } else if start.plus_days(uncovered * direction.sign) is some(eve) {
        slowest_span_narrows(calendar, day, longer, eve, period, direction)
      }
    }
  }
}

// The count begins before either calendar, so it takes its first days to be open in both.
proof fn quickest_span_narrows(
  calendar: Calendar,
  from: Date,
  longer: Calendar,
  start: Date,
  period: Period,
  direction: Direction,
) {
  spec speed = Speed.quickest

  require longer.extends(calendar) and calendar.first <= calendar.last
  require period.unit is :court_days and period.amount > 0
  require distance(from, start, direction) >= 0 and days_short(longer, start, direction) > 1

  claim if speed.advanced(longer, start, period, direction) is some(inner) {
    speed.keeps_to(speed.advanced(calendar, from, period, direction), inner, calendar, direction)
  }

  passed = min(days_short(longer, start, direction) - 1, period.amount)
  rest = Period { ..period, amount: period.amount - passed }
  prove from.plus_days(passed * direction.sign) is not none
  if from.plus_days(passed * direction.sign) is some(ahead)
      and start.plus_days(passed * direction.sign) is some(eve)
      and advance(longer, eve, rest, direction) is some(move) {
    prove days_short(calendar, ahead, direction) == days_short(calendar, from, direction) - passed
    more = min(days_short(calendar, ahead, direction) - 1, rest.amount)
    prove more >= 0
    prove from.plus_days((passed + more) * direction.sign) == ahead.plus_days(more * direction.sign)
    prove speed.advanced(calendar, from, period, direction)
      == speed.advanced(calendar, ahead, rest, direction)
    span_is_kept(speed, calendar, ahead, rest, direction, longer, move)
  }
}

proof fn slowest_span_narrows(
  calendar: Calendar,
  from: Date,
  longer: Calendar,
  eve: Date,
  period: Period,
  direction: Direction,
) {
  spec is_walked = period.unit is :court_days and period.amount > 0

  require longer.extends(calendar) and calendar.first <= calendar.last
  require if is_walked { days_short(longer, eve, direction) <= 1 }
  require distance(eve, from, direction) >= 0
    or is_walked and days_short(calendar, eve, direction) >= 1

  claim if Speed.slowest.advanced(calendar, from, period, direction) is some(reach) {
    advance(longer, eve, period, direction) is some(move)
      and distance(move.to, reach, direction) >= 0
  }

  passed = if is_walked { max(days_short(calendar, from, direction) - 1, 0) } else { 0 }
  if from.plus_days(passed * direction.sign) is some(start)
      and advance(calendar, start, period, direction) is some(own) {
    step.stays_right(calendar, longer, own, direction)
    if is_walked {
      step.open_days_add_up(longer, eve, start, distance(start, own.to, direction), direction)
      open_days_fit(longer, eve, distance(eve, start, direction), direction)
      ends_once_counted(longer, eve, period, direction, own.to)
    } else if advance(longer, eve, period, direction) is some(move) {
      keep_order(longer, own, move, period, direction)
    }
  }
}
