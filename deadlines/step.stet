// The single moves that a count is made of: counting a period, and rolling to an open day.

pub module

part lemmas/step

import time { Date }
import ./calendar { Calendar, ClosedDay }

pub table Direction | sign: Int {
  forward           | 1
  backward          | -1
}

pub type Unit = calendar_days | court_days | months
pub data Period { amount: Size, unit: Unit }

// `skipped` has the closed days that the move passed over and didn't count, in the order passed.
pub data Move { from: Date, to: Date, skipped: List<ClosedDay> = [] }

// Moves to the nearest open day in this direction, which may be `from` itself. Returns none if the
// calendar ends first.
pub fn roll(calendar: Calendar, from: Date, direction: Direction) -> Move? {
  claim if result is some(move) { move.from == from and is_roll(calendar, move, direction) }
  claim (result is not none) == can_roll(calendar, from, direction)

  var day = from, skipped = List<ClosedDay>()
  loop {
    invariant distance(from, day, direction) == skipped.size
    invariant is_closed_until(calendar, from, day, direction)
    invariant lists_closed_days(skipped, calendar, from, 0, skipped.size, direction)
    decreases max(days_left(calendar, day, direction) + 1, 0)

    match calendar.status(day) {
      :open => return Move { from, to: day, skipped }
      :closed(closed) => skipped.push(closed)
      :not_covered => return none
    }

    day = try day.plus_days(direction.sign)
  }
}

// Counts a period, leaving out `from` itself. The move may end on a closed day. Returns none if it
// needs a day that the calendar doesn't cover, or a date outside the years 0 to 9999.
pub fn advance(calendar: Calendar, from: Date, period: Period, direction: Direction) -> Move? {
  claim if result is some(move) {
    move.from == from and spans(calendar, move, period, direction)
  }

  claim if result is some(move) { distance(from, move.to, direction) >= least_days(period) }
  claim (result is not none) == can_advance(calendar, from, period, direction)

  match period.unit {
    :calendar_days => Move { from, to: try from.plus_days(period.amount * direction.sign) }
    :months => Move { from, to: try from.plus_months(period.amount * direction.sign) }
    :court_days => count_court_days(calendar, from, period.amount, direction)
  }
}

fn count_court_days(calendar: Calendar, from: Date, amount: Size, direction: Direction) -> Move? {
  claim if result is some(move) {
    move.from == from and spans_court_days(calendar, move, amount, direction)
  }

  claim (result is not none) == has_court_days(calendar, from, amount, direction)

  var day = from, counted = 0, skipped = List<ClosedDay>()
  while counted < amount {
    invariant 0 <= counted <= amount and distance(from, day, direction) == counted + skipped.size
    invariant open_days(calendar, from, counted + skipped.size, direction) == counted
    invariant lists_closed_days(skipped, calendar, from, 1, counted + skipped.size + 1, direction)
    invariant if counted == amount {
      if amount == 0 { day == from } else { calendar.is_open(day) }
    }

    invariant counted + skipped.size == 0
      or calendar.covers(day) and covers_next_day(calendar, from, direction)

    decreases max(days_left(calendar, day, direction), 0)

    day = try day.plus_days(direction.sign)
    match calendar.status(day) {
      :open => counted += 1
      :closed(closed) => skipped.push(closed)
      :not_covered => return none
    }
  }

  Move { from, to: day, skipped }
}

// The days from one date to another in this direction, which is negative if it's the wrong way.
pub spec fn distance(from: Date, to: Date, direction: Direction) -> Int {
  match direction {
    :forward => time.epoch_day(to) - time.epoch_day(from)
    :backward => time.epoch_day(from) - time.epoch_day(to)
  }
}

pub spec fn shifted(from: Date, days: Int, direction: Direction) -> Date {
  time.date_of_epoch_day(time.epoch_day(from) + if direction is :forward { days } else { -days })
}

// How many of the next `days` days are open.
pub spec fn open_days(calendar: Calendar, from: Date, days: Int, direction: Direction) -> Int {
  if days <= 0 { return 0 }
  is_open = calendar.is_open(shifted(from, days, direction))
  open_days(calendar, from, days - 1, direction) + if is_open { 1 } else { 0 }
}

// The move ends on the first open day that it meets, and lists the days before that.
pub spec fn is_roll(calendar: Calendar, move: Move, direction: Direction) -> Bool {
  length = distance(move.from, move.to, direction)
  length >= 0
    and is_closed_until(calendar, move.from, move.to, direction)
    and calendar.is_open(move.to)
    and lists_closed_days(move.skipped, calendar, move.from, 0, length, direction)
}

// Of the days whose distance from `from` is in `low..high`, `skipped` has just those that aren't
// open, nearest first. Each is known to be closed, so none is outside the calendar.
spec fn lists_closed_days(
  skipped: [ClosedDay],
  calendar: Calendar,
  from: Date,
  low: Int,
  high: Int,
  direction: Direction,
) -> Bool {
  (every day in skipped {
    calendar.is_closed(day) and low <= distance(from, day.date, direction) < high
  })
    and (every at in 1..skipped.size {
      distance(skipped[at - 1].date, skipped[at].date, direction) > 0
    })
    and every date: Date {
      if low <= distance(from, date, direction) < high and not calendar.is_open(date) {
        any day in skipped { day.date == date }
      }
    }
}

spec fn is_closed_until(calendar: Calendar, from: Date, to: Date, direction: Direction) -> Bool {
  every day: Date {
    if 0 <= distance(from, day, direction) < distance(from, to, direction) {
      not calendar.is_open(day)
    }
  }
}

pub spec fn least_days(period: Period) -> Int {
  if period.unit is :months { 28 * period.amount } else { period.amount }
}

// The move is exactly as long as the period. Only a count of court days skips anything.
pub spec fn spans(calendar: Calendar, move: Move, period: Period, direction: Direction) -> Bool {
  match period.unit {
    :calendar_days =>
      distance(move.from, move.to, direction) == period.amount and move.skipped.is_empty()
    :court_days => spans_court_days(calendar, move, period.amount, direction)
    :months => {
      months = (move.to.year - move.from.year) * 12 + move.to.month - move.from.month
      months == (if direction is :forward { period.amount } else { -period.amount })
        and move.to.day == min(move.from.day, time.days_in_month(move.to.year, move.to.month))
        and move.skipped.is_empty()
    }
  }
}

spec fn spans_court_days(
  calendar: Calendar,
  move: Move,
  amount: Int,
  direction: Direction,
) -> Bool {
  length = distance(move.from, move.to, direction)
  length >= amount
    and open_days(calendar, move.from, length, direction) == amount
    and lists_closed_days(move.skipped, calendar, move.from, 1, length + 1, direction)
    and if amount == 0 { move.to == move.from } else { calendar.is_open(move.to) }
}

// The calendar covers this date, and has an open day on it or beyond it.
pub spec fn can_roll(calendar: Calendar, from: Date, direction: Direction) -> Bool {
  calendar.first <= from <= calendar.last and any day: Date {
    distance(from, day, direction) >= 0 and calendar.is_open(day)
  }
}

// Calendar days and months only have to end in the years 0 to 9999.
pub spec fn can_advance(
  calendar: Calendar,
  from: Date,
  period: Period,
  direction: Direction,
) -> Bool {
  amount = if direction is :forward { period.amount } else { -period.amount }
  match period.unit {
    :calendar_days => -719_528 <= time.epoch_day(from) + amount <= 2_932_896
    :months => 1 <= from.year * 12 + from.month + amount <= 10_000 * 12
    :court_days => has_court_days(calendar, from, period.amount, direction)
  }
}

// The calendar covers the first day that's counted, and has enough open days from there to its end.
spec fn has_court_days(calendar: Calendar, from: Date, amount: Int, direction: Direction) -> Bool {
  amount == 0
    or covers_next_day(calendar, from, direction)
      and open_days(calendar, from, days_left(calendar, from, direction), direction) >= amount
}

spec fn covers_next_day(calendar: Calendar, from: Date, direction: Direction) -> Bool {
  near_end = if direction is :forward { calendar.first } else { calendar.last }
  distance(from, near_end, direction) <= 1 <= days_left(calendar, from, direction)
}

// The days from this date to the end of the calendar.
spec fn days_left(calendar: Calendar, from: Date, direction: Direction) -> Int {
  distance(from, if direction is :forward { calendar.last } else { calendar.first }, direction)
}
