// What the search for conflicts knows of its floors.

part of sequence

spec fn gives_floor(
  chain: Chain,
  name: Text,
  floor: Floor,
  orders: [Order],
  dates: Map<Text, Date>,
) -> Bool {
  dates.get(floor.origin.name) == floor.origin.date
    and chain.links(floor.origin.name, name, orders, dates)
    and chain.least_days() == floor.days
}

// The soonest day that's known for a name.
spec fn soonest_day(name: Text, dates: Map<Text, Date>, floors: Map<Text, Floor>) -> Int? {
  if dates.get(name) is some(date) { return time.epoch_day(date) }
  floor = floors.get(name) else return none
  time.epoch_day(floor.origin.date) + floor.days
}

// What's known of the order's first name has been carried on to its second.
spec fn is_followed(
  order: Order,
  dates: Map<Text, Date>,
  floors: Map<Text, Floor>,
  conflicts: [Conflict],
) -> Bool {
  start = soonest_day(order.first, dates, floors) else return true
  needed = start + if order.allows_same_day { 0 } else { 1 }
  through: Text? = if dates.has(order.first) { none } else { order.first }
  (soonest_day(order.second, dates, floors) is some(day) and day >= needed)
    or dates.has(order.second)
      and any conflict in conflicts { conflict.asks_for(order.second, through, needed) }
}

// Each name along a chain has a floor that's at least as late as the chain makes it.
proof fn floors_rise(
  chain: Chain,
  at: Int,
  orders: [Order],
  dates: Map<Text, Date>,
  floors: Map<Text, Floor>,
  conflicts: [Conflict],
) {
  require every order in orders { is_followed(order, dates, floors, conflicts) }
  require 0 <= at < chain.orders.size and dates.has(chain.orders[0].first)
  require chain.links(
    chain.orders[0].first,
    chain.orders[chain.orders.size - 1].second,
    orders,
    dates,
  )
  decreases at

  claim soonest_day(chain.orders[at].first, dates, floors) is some(day)
    and day
      >= time.epoch_day(dates[chain.orders[0].first])
        + chain.orders[..at].count(order => not order.allows_same_day)

  if at > 0 {
    floors_rise(chain, at - 1, orders, dates, floors, conflicts)
    prove is_followed(chain.orders[at - 1], dates, floors, conflicts)
  }
}

proof fn chain_is_followed(
  chain: Chain,
  orders: [Order],
  dates: Map<Text, Date>,
  floors: Map<Text, Floor>,
  conflicts: [Conflict],
) {
  require every order in orders { is_followed(order, dates, floors, conflicts) }

  claim chain.is_reported_if_broken(orders, dates, conflicts)

  last = chain.orders.size - 1
  if last >= 0
      and dates.has(chain.orders[0].first)
      and chain.links(chain.orders[0].first, chain.orders[last].second, orders, dates) {
    floors_rise(chain, last, orders, dates, floors, conflicts)
    prove is_followed(chain.orders[last], dates, floors, conflicts)
  }
}
