// Counts by the quickest or the slowest of a firm's delivery methods.

import time { Date }
import ./calendar { Calendar }
import ./counting { Counting, Delivery, count }
import ./step { Direction, Period }

// The quickest count ends nearest to its start, whichever way it goes.
pub type Speed = quickest | slowest

// Every method is tried, since weekends, holidays and rolling decide which is the quickest from
// this start. Returns none if there are no methods, or the calendar is too short to tell.
pub fn count_by(
  speed: Speed,
  deliveries: Map<Text, Delivery>,
  calendar: Calendar,
  start: Date,
  period: Period,
  direction: Direction,
) -> Counting? {
  var best: Counting? = none
  for _, delivery in deliveries {
    counting = try count(calendar, start, period, direction, delivery)
    if best is not some(known) or speed.passes(counting.end, known.end, direction) {
      best = counting
    }
  }

  best
}

// A count that ends on `date` is quicker, or slower, than one that ends on `limit`.
fn Speed.passes(self, date: Date, limit: Date, direction: Direction) -> Bool {
  if (self is :quickest) == (direction is :forward) { date < limit } else { date > limit }
}
