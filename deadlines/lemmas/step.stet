// Lemmas about moves.

part of step

proof fn open_days_only_grow(
  calendar: Calendar,
  from: Date,
  fewer: Int,
  more: Int,
  direction: Direction,
) {
  about open_days(calendar, from, fewer, direction), open_days(calendar, from, more, direction)

  claim if fewer <= more {
    open_days(calendar, from, fewer, direction) <= open_days(calendar, from, more, direction)
  }
}

// A move that's right can be made, and there's only one date where it can end.
pub proof fn only_one_roll(calendar: Calendar, move: Move, direction: Direction) {
  require is_roll(calendar, move, direction)

  claim can_roll(calendar, move.from, direction)
  claim every other: Move {
    if other.from == move.from and is_roll(calendar, other, direction) { other.to == move.to }
  }
}

pub proof fn only_one_span(calendar: Calendar, move: Move, period: Period, direction: Direction) {
  require spans(calendar, move, period, direction)

  claim can_advance(calendar, move.from, period, direction)
  claim every other: Move {
    if other.from == move.from and spans(calendar, other, period, direction) { other.to == move.to }
  }

  if period.unit is :court_days and period.amount > 0 {
    next = shifted(move.from, 1, direction)
    prove distance(move.from, next, direction) == 1
    prove calendar.first <= next <= calendar.last
    prove covers_next_day(calendar, move.from, direction)
    prove has_court_days(calendar, move.from, period.amount, direction)
    prove every other: Move {
      if other.from == move.from and spans(calendar, other, period, direction) {
        other.to == move.to
      }
    } by {
      open_day_is_counted(calendar, move.from, move.to, other.to, direction)
      open_day_is_counted(calendar, move.from, other.to, move.to, direction)
    }
  }
}

proof fn open_day_is_counted(
  calendar: Calendar,
  from: Date,
  near: Date,
  far: Date,
  direction: Direction,
) {
  spec fewer = distance(from, near, direction)
  spec more = distance(from, far, direction)
  claim if 0 <= fewer < more and calendar.is_open(far) {
    open_days(calendar, from, fewer, direction) < open_days(calendar, from, more, direction)
  }

  prove shifted(from, more, direction) == far
  open_days_only_grow(calendar, from, fewer, more - 1, direction)
}
