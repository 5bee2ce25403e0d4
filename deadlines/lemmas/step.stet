// Lemmas about moves.

part of step

proof fn open_days_only_grow(
  calendar: Calendar,
  from: Date,
  fewer: Int,
  more: Int,
  direction: Direction,
) {
  about open_days(calendar, from, fewer, direction), open_days(calendar, from, more, direction)

  claim if fewer <= more {
    open_days(calendar, from, fewer, direction) <= open_days(calendar, from, more, direction)
  }
}

// A move that's right can be made, and there's only one date where it can end.
pub proof fn only_one_roll(calendar: Calendar, move: Move, direction: Direction) {
  require is_roll(calendar, move, direction)

  claim can_roll(calendar, move.from, direction)
  claim every other: Move {
    if other.from == move.from and is_roll(calendar, other, direction) { other.to == move.to }
  }
}

pub proof fn only_one_span(calendar: Calendar, move: Move, period: Period, direction: Direction) {
  require spans(calendar, move, period, direction)

  claim can_advance(calendar, move.from, period, direction)
  claim every other: Move {
    if other.from == move.from and spans(calendar, other, period, direction) { other.to == move.to }
  }

  if period.unit is :court_days and period.amount > 0 {
    next = shifted(move.from, 1, direction)
    prove distance(move.from, next, direction) == 1
    prove calendar.first <= next <= calendar.last
    prove covers_next_day(calendar, move.from, direction)
    prove has_court_days(calendar, move.from, period.amount, direction)
    prove every other: Move {
      if other.from == move.from and spans(calendar, other, period, direction) {
        other.to == move.to
      }
    } by {
      open_day_is_counted(calendar, move.from, move.to, other.to, direction)
      open_day_is_counted(calendar, move.from, other.to, move.to, direction)
    }
  }
}

pub proof fn open_day_is_counted(
  calendar: Calendar,
  from: Date,
  near: Date,
  far: Date,
  direction: Direction,
) {
  spec fewer = distance(from, near, direction)
  spec more = distance(from, far, direction)
  claim if 0 <= fewer < more and calendar.is_open(far) {
    open_days(calendar, from, fewer, direction) < open_days(calendar, from, more, direction)
  }

  prove shifted(from, more, direction) == far
  open_days_only_grow(calendar, from, fewer, more - 1, direction)
}

// A move that's right only looks at days that the calendar covers, so a longer one can't upset it.
pub proof fn stays_right(calendar: Calendar, longer: Calendar, move: Move, direction: Direction) {
  require longer.extends(calendar)

  claim if is_roll(calendar, move, direction) { is_roll(longer, move, direction) }
  claim every period: Period {
    if spans(calendar, move, period, direction) { spans(longer, move, period, direction) }
  }

  length = distance(move.from, move.to, direction)
  if length >= 0
      and lists_closed_days(move.skipped, calendar, move.from, 1, length + 1, direction) {
    same_open_days(calendar, longer, move, length, direction)
  }
}

proof fn same_open_days(
  calendar: Calendar,
  longer: Calendar,
  move: Move,
  days: Int,
  direction: Direction,
) {
  require longer.extends(calendar)
  require 0 <= days <= distance(move.from, move.to, direction)
  require lists_closed_days(
    move.skipped,
    calendar,
    move.from,
    1,
    distance(move.from, move.to, direction) + 1,
    direction,
  )
  decreases days

  claim open_days(longer, move.from, days, direction)
    == open_days(calendar, move.from, days, direction)

  if days > 0 {
    same_open_days(calendar, longer, move, days - 1, direction)
    day = shifted(move.from, days, direction)
    prove distance(move.from, day, direction) == days
    prove calendar.first <= day <= calendar.last
  }
}

// A move from a later day never ends sooner, whichever way it goes.
pub proof fn rolls_keep_order(calendar: Calendar, early: Move, late: Move, direction: Direction) {
  require is_roll(calendar, early, direction) and is_roll(calendar, late, direction)
  require early.from <= late.from

  claim early.to <= late.to
}

pub proof fn spans_keep_order(
  calendar: Calendar,
  early: Move,
  late: Move,
  period: Period,
  direction: Direction,
) {
  require spans(calendar, early, period, direction) and spans(calendar, late, period, direction)
  require early.from <= late.from

  claim early.to <= late.to

  if period.unit is :court_days {
    match direction {
      :forward => never_overtakes(calendar, early, late, period.amount, direction)
      :backward => never_overtakes(calendar, late, early, period.amount, direction)
    }
  }
}

// To pass the count that began ahead of it, a count would need all of its open days and one more.
proof fn never_overtakes(
  calendar: Calendar,
  behind: Move,
  ahead: Move,
  amount: Int,
  direction: Direction,
) {
  require spans_court_days(calendar, behind, amount, direction)
  require spans_court_days(calendar, ahead, amount, direction)
  require distance(behind.from, ahead.from, direction) >= 0

  claim distance(behind.to, ahead.to, direction) >= 0

  open_days_add_up(
    calendar,
    behind.from,
    ahead.from,
    distance(ahead.from, ahead.to, direction),
    direction,
  )
  open_days_only_grow(
    calendar,
    behind.from,
    0,
    distance(behind.from, ahead.from, direction),
    direction,
  )
  open_day_is_counted(calendar, behind.from, ahead.to, behind.to, direction)
}

pub proof fn open_days_add_up(
  calendar: Calendar,
  from: Date,
  middle: Date,
  days: Int,
  direction: Direction,
) {
  spec gap = distance(from, middle, direction)

  require distance(from, middle, direction) >= 0 and days >= 0
  decreases days

  claim open_days(calendar, from, gap + days, direction)
    == open_days(calendar, from, gap, direction) + open_days(calendar, middle, days, direction)

  if days > 0 {
    open_days_add_up(calendar, from, middle, days - 1, direction)
    prove shifted(from, gap + days, direction) == shifted(middle, days, direction)
  }
}
