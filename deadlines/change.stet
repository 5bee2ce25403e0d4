// What counsel stipulate, or a judge orders, for one deadline.

pub module

import time { Date }
import ./step { Period }

pub type Effect = extended(Period)

// `granted` only puts a deadline's changes in order, so it may be any day.
pub data Change { effect: Effect, granted: Date, reason: Text? = none }

// Why a deadline's changes can't be applied.
pub type Fault = same_day(granted: Date)

// `changes` are one deadline's, in the order that they were granted.
pub fn first_fault(changes: [Change]) -> Fault? {
  for at in 1..changes.size {
    granted = changes[at].granted
    if changes[at - 1].granted == granted { return :same_day(granted) }
  }

  none
}
