// What the search for conflicts knows of its floors.

part of sequence

spec fn gives_floor(
  chain: Chain,
  name: Text,
  floor: Floor,
  orders: [Order],
  dates: Map<Text, Date>,
  limits: Map<Text, Limits>,
) -> Bool {
  first_possible(floor.origin.name, dates, limits) == floor.origin.date
    and floor.origin.is_limit != dates.has(floor.origin.name)
    and chain.links(floor.origin.name, name, orders, dates)
    and chain.least_days() == floor.days
}

// The soonest day that's known for a name.
spec fn soonest_day(
  name: Text,
  dates: Map<Text, Date>,
  limits: Map<Text, Limits>,
  floors: Map<Text, Floor>,
) -> Int? {
  if dates.get(name) is some(date) { return time.epoch_day(date) }
  own: Int? = if limits_of(name, limits).earliest is some(date) {
    time.epoch_day(date)
  } else {
    none
  }

  floor = floors.get(name) else return own
  carried = time.epoch_day(floor.origin.date) + floor.days
  max(carried, own else carried)
}

// What's known of the order's first name has been carried on to its second, and checked against it.
spec fn is_followed(
  order: Order,
  dates: Map<Text, Date>,
  limits: Map<Text, Limits>,
  floors: Map<Text, Floor>,
  conflicts: [Conflict],
) -> Bool {
  start = soonest_day(order.first, dates, limits, floors) else return true
  needed = start + if order.allows_same_day { 0 } else { 1 }
  (dates.has(order.second)
      or (soonest_day(order.second, dates, limits, floors) is some(day) and day >= needed))
    and if last_possible(order.second, dates, limits) is some(end)
        and time.epoch_day(end) < needed {
          any conflict in conflicts { conflict.asks_for(order, needed) }
        }
}

// Each name along a chain has a floor that's at least as late as the chain makes it.
proof fn floors_rise(
  chain: Chain,
  start: Date,
  at: Int,
  orders: [Order],
  dates: Map<Text, Date>,
  limits: Map<Text, Limits>,
  floors: Map<Text, Floor>,
  conflicts: [Conflict],
) {
  require every order in orders { is_followed(order, dates, limits, floors, conflicts) }
  require 0 <= at < chain.orders.size
  require first_possible(chain.orders[0].first, dates, limits) == start
  require chain.links(
    chain.orders[0].first,
    chain.orders[chain.orders.size - 1].second,
    orders,
    dates,
  )
  decreases at

  claim soonest_day(chain.orders[at].first, dates, limits, floors) is some(day)
    and day >= time.epoch_day(start) + chain.orders[..at].count(order => not order.allows_same_day)

  if at > 0 {
    floors_rise(chain, start, at - 1, orders, dates, limits, floors, conflicts)
    prove is_followed(chain.orders[at - 1], dates, limits, floors, conflicts)
  }
}

proof fn chain_is_followed(
  chain: Chain,
  orders: [Order],
  dates: Map<Text, Date>,
  limits: Map<Text, Limits>,
  floors: Map<Text, Floor>,
  conflicts: [Conflict],
) {
  require every order in orders { is_followed(order, dates, limits, floors, conflicts) }

  claim chain.is_reported_if_broken(orders, dates, limits, conflicts)

  last = chain.orders.size - 1
  if last >= 0
      and first_possible(chain.orders[0].first, dates, limits) is some(start)
      and chain.links(chain.orders[0].first, chain.orders[last].second, orders, dates) {
    floors_rise(chain, start, last, orders, dates, limits, floors, conflicts)
    prove is_followed(chain.orders[last], dates, limits, floors, conflicts)
  }
}
