// Counts from a date to a deadline, and keeps each step.

pub module

import time { Date }
import ./calendar { Calendar }
import ./step { Direction, Move, Period, advance, distance, is_roll, least_days, roll, spans }

// A way to deliver papers, and the time that it adds to a period. With `after_rolling`, the period
// is rolled to an open day before that time is added, as well as after.
pub data Delivery { method: Text, extra: Period, after_rolling: Bool = false }

pub type Action = period(Period) | delivery(Delivery) | roll
pub data Step { action: Action, move: Move }

// A roll from a day that's already open is kept as a step, which goes nowhere.
pub data Counting { start: Date, direction: Direction, steps: List<Step>, end: Date }

// The delivery method that it was counted with, if it adds days for one.
pub fn Counting.method(self) -> Text? {
  claim every period: Period {
    every delivery: Delivery? {
      if @follows(period, delivery) { result == delivery?.method }
    }
  }

  for step in @steps {
    if step.action is :delivery(delivery) { return delivery.method }
  }

  none
}

// Returns none if the count needs a day that the calendar doesn't cover.
pub fn count(
  calendar: Calendar,
  start: Date,
  period: Period,
  direction: Direction,
  delivery: Delivery? = none,
) -> Counting? {
  claim if result is some(counting) {
    counting.is_right(calendar, start, period, direction, delivery)
  }

  // If there's any right way to count this within the calendar, its date is the one that's given.
  claim every other: Counting {
    if other.is_right(calendar, start, period, direction, delivery) {
      result is some(counting) and counting.end == other.end
    }
  }

  // The deadline is an open day, and it leaves at least as many days as the rule and the delivery
  // give.
  claim if result is some(counting) {
    calendar.is_open(counting.end)
      and distance(start, counting.end, direction)
        >= least_days(period) + if delivery is some(used) { least_days(used.extra) } else { 0 }
  }

  var counting = Counting { start, direction, steps: [], end: start }
  try counting.add_step(calendar, :period(period))
  if delivery is some(used) {
    if used.after_rolling { try counting.add_step(calendar, :roll) }
    try counting.add_step(calendar, :delivery(used))
  }

  try counting.add_step(calendar, :roll)
  prove calendar.is_open(counting.end)
  counting
}

fn Counting.add_step(edit self, calendar: Calendar, take action: Action) -> ()? {
  move = try action.move_from(@end, calendar, @direction)
  @end = move.to
  @steps.push(Step { action, move })
}

fn Action.move_from(self, from: Date, calendar: Calendar, direction: Direction) -> Move? {
  claim if result is some(move) {
    move.from == from and Step { action: self, move }.is_right(calendar, direction)
  }

  claim every other: Step {
    if other.action == self and other.move.from == from and other.is_right(calendar, direction) {
      result is some(move) and move.to == other.move.to
    }
  } by {
    match self {
      :period(period) => step.only_one_span(calendar, other.move, period, direction)
      :delivery(delivery) => step.only_one_span(calendar, other.move, delivery.extra, direction)
      :roll => step.only_one_roll(calendar, other.move, direction)
    }
  }

  match self {
    :period(period) => advance(calendar, from, period, direction)
    :delivery(delivery) => advance(calendar, from, delivery.extra, direction)
    :roll => roll(calendar, from, direction)
  }
}

pub spec fn Counting.is_right(
  self,
  calendar: Calendar,
  start: Date,
  period: Period,
  direction: Direction,
  delivery: Delivery?,
) -> Bool {
  @start == start and @direction == direction and @follows(period, delivery) and @adds_up(calendar)
}

// The steps are those that the rule and the delivery call for, in order.
pub spec fn Counting.follows(self, period: Period, delivery: Delivery?) -> Bool {
  actions = @steps.map(step => step.action)
  match delivery {
    none => actions == [:period(period), :roll]
    some(used) if used.after_rolling => actions == [:period(period), :roll, :delivery(used), :roll]
    some(used) => actions == [:period(period), :delivery(used), :roll]
  }
}

// The steps lead from the start to the end with no gap, and each moves as its action says.
pub spec fn Counting.adds_up(self, calendar: Calendar) -> Bool {
  @steps.size > 0
    and @steps[0].move.from == @start
    and @steps[@steps.size - 1].move.to == @end
    and (every at in 1..@steps.size { @steps[at].move.from == @steps[at - 1].move.to })
    and every step in @steps { step.is_right(calendar, @direction) }
}

pub spec fn Step.is_right(self, calendar: Calendar, direction: Direction) -> Bool {
  match @action {
    :period(period) => spans(calendar, @move, period, direction)
    :delivery(delivery) => spans(calendar, @move, delivery.extra, direction)
    :roll => is_roll(calendar, @move, direction)
  }
}

// Papers that take time to arrive never leave less time than the bare rule does.
pub proof fn delivery_never_shortens(
  calendar: Calendar,
  start: Date,
  period: Period,
  direction: Direction,
  delivery: Delivery,
) {
  claim if count(calendar, start, period, direction) is some(bare)
      and count(calendar, start, period, direction, delivery) is some(extended) {
    distance(bare.end, extended.end, direction) >= 0
  }
}

// A count from a later day never ends sooner. That's why a count from a limit gives a limit.
pub proof fn counts_keep_order(
  calendar: Calendar,
  early: Counting,
  late: Counting,
  period: Period,
  direction: Direction,
  delivery: Delivery?,
) {
  require early.is_right(calendar, early.start, period, direction, delivery)
  require late.is_right(calendar, late.start, period, direction, delivery)

  claim if early.start <= late.start { early.end <= late.end }

  if early.start <= late.start {
    prove early.steps.map(step => step.action) == late.steps.map(step => step.action)
    steps_keep_order(calendar, early, late, early.steps.size - 1)
  }
}

proof fn steps_keep_order(calendar: Calendar, early: Counting, late: Counting, at: Int) {
  require early.adds_up(calendar) and late.adds_up(calendar)
  require early.start <= late.start and early.direction == late.direction
  require 0 <= at < early.steps.size and early.steps.size == late.steps.size
  require every each in 0..=at { early.steps[each].action == late.steps[each].action }
  decreases at

  claim early.steps[at].move.to <= late.steps[at].move.to

  if at > 0 { steps_keep_order(calendar, early, late, at - 1) }
  (one, other, direction) = (early.steps[at].move, late.steps[at].move, early.direction)
  match early.steps[at].action {
    :period(period) => step.spans_keep_order(calendar, one, other, period, direction)
    :delivery(delivery) => step.spans_keep_order(calendar, one, other, delivery.extra, direction)
    :roll => step.rolls_keep_order(calendar, one, other, direction)
  }
}
