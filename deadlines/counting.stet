// Counts from a date to a deadline, and keeps each step.

pub module

import time { Date }
import ./calendar { Calendar }
import ./step { Direction, Move, Period, advance, distance, is_roll, least_days, roll, spans }

// A way to deliver papers, and the time that it adds to a period. With `after_rolling`, the period
// is rolled to an open day before that time is added, as well as after.
pub data Delivery { method: Text, extra: Period, after_rolling: Bool = false }

pub type Action = period(Period) | delivery(Delivery) | roll
pub data Step { action: Action, move: Move }

// A roll from a day that's already open is kept as a step, which goes nowhere.
pub data Counting { start: Date, direction: Direction, steps: List<Step>, end: Date }

// Returns none if the count needs a day that the calendar doesn't cover.
pub fn count(
  calendar: Calendar,
  start: Date,
  period: Period,
  direction: Direction,
  delivery: Delivery? = none,
) -> Counting? {
  claim if result is some(counting) {
    counting.start == start
      and counting.direction == direction
      and counting.follows(period, delivery)
      and counting.adds_up(calendar)
  }

  // The deadline is an open day, and it leaves at least as many days as the rule and the delivery
  // give.
  claim if result is some(counting) {
    calendar.is_open(counting.end)
      and distance(start, counting.end, direction)
        >= least_days(period) + if delivery is some(used) { least_days(used.extra) } else { 0 }
  }

  var counting = Counting { start, direction, steps: [], end: start }
  try counting.add_step(calendar, :period(period))
  if delivery is some(used) {
    if used.after_rolling { try counting.add_step(calendar, :roll) }
    try counting.add_step(calendar, :delivery(used))
  }

  try counting.add_step(calendar, :roll)
  counting
}

fn Counting.add_step(edit self, calendar: Calendar, take action: Action) -> ()? {
  move = try match action {
    :period(period) => advance(calendar, @end, period, @direction)
    :delivery(delivery) => advance(calendar, @end, delivery.extra, @direction)
    :roll => roll(calendar, @end, @direction)
  }

  @end = move.to
  @steps.push(Step { action, move })
}

// The steps are those that the rule and the delivery call for, in order.
pub spec fn Counting.follows(self, period: Period, delivery: Delivery?) -> Bool {
  actions = @steps.map(step => step.action)
  match delivery {
    none => actions == [:period(period), :roll]
    some(used) if used.after_rolling => actions == [:period(period), :roll, :delivery(used), :roll]
    some(used) => actions == [:period(period), :delivery(used), :roll]
  }
}

// The steps lead from the start to the end with no gap, and each moves as its action says.
pub spec fn Counting.adds_up(self, calendar: Calendar) -> Bool {
  @steps.size > 0
    and @steps[0].move.from == @start
    and @steps[@steps.size - 1].move.to == @end
    and (every at in 1..@steps.size { @steps[at].move.from == @steps[at - 1].move.to })
    and every step in @steps {
      match step.action {
        :period(period) => spans(calendar, step.move, period, @direction)
        :delivery(delivery) => spans(calendar, step.move, delivery.extra, @direction)
        :roll => is_roll(calendar, step.move, @direction)
      }
    }
}

// Papers that take time to arrive never leave less time than the bare rule does.
pub proof fn delivery_never_shortens(
  calendar: Calendar,
  start: Date,
  period: Period,
  direction: Direction,
  delivery: Delivery,
) {
  claim if count(calendar, start, period, direction) is some(bare)
      and count(calendar, start, period, direction, delivery) is some(extended) {
    distance(bare.end, extended.end, direction) >= 0
  }
}
