// Finds dates that can't be in the order that the firm requires.

pub module

part lemmas/sequence

import time { Date }
import ./limit { Limits, limits_of }
import ./rulebook { Order, Rulebook }

// The orders need `first` to be at least `least_days` before `second`, and it isn't. If that
// follows from several orders, `through` is the last name between the two, which has no date.
pub data Conflict { first: Dated, second: Dated, least_days: Int, through: Text? }

// A limit is a "no earlier than" if it's a conflict's `first`, and a "no later than" if its
// `second`.
pub data Dated { name: Text, date: Date, is_limit: Bool = false }

// Something can't be sooner than `days` after `origin`. That's its own date or limit, unless orders
// have carried it on from another name.
data Floor { origin: Dated, days: Size = 0, is_carried: Bool = false }

fn Floor.day_number(self) -> Int { @origin.date.day_number() + @days }

// Orders are followed through names that have no date, so a trial before the filing is found even
// while the service between them is unknown. A name with no date may be on any day within its
// `limits`.
pub fn find_conflicts(
  book: Rulebook,
  dates: Map<Text, Date>,
  limits: Map<Text, Limits>,
) -> List<Conflict> {
  // Two dates that break an order are always reported.
  claim every order in book.orders { is_reported_if_broken(order, dates, result) }

  // Nothing is reported if there's any way to fill in the unknown dates, within their limits, that
  // keeps every order.
  claim every days: Map<Text, Int> {
    if is_possible(days, book.orders, dates, limits) { result.is_empty() }
  }

  // Each conflict is true in every detail, whatever else is broken.
  claim every conflict in result { conflict.is_true(book.orders, dates, limits) }

  // Orders that are broken by a limit, or by way of unknown dates, are reported too.
  claim every chain: Chain {
    chain.is_reported_if_broken(book.orders, dates, limits, result)
  }

  var floors = Map<Text, Floor>(), conflicts = List<Conflict>()

  // The orders that gave each floor.
  spec var chains = SpecMap<Text, Chain>()
  for at, order in book.orders {
    invariant every done in 0..at {
      is_followed(book.orders[done], dates, limits, floors, conflicts)
    }

    invariant every conflict in conflicts { conflict.is_true(book.orders, dates, limits) }
    invariant every name, floor in floors {
      floor.days <= at
        and floor.is_carried
        and not dates.has(name)
        and chains.get(name) is some(chain)
        and gives_floor(chain, name, floor, book.orders, dates, limits)
    }

    invariant every done in 0..at { is_reported_if_broken(book.orders[done], dates, conflicts) }

    invariant every days: Map<Text, Int> {
      if is_possible(days, book.orders, dates, limits) {
        conflicts.is_empty() and every name, floor in floors {
          days.has(name) and days[name] >= time.epoch_day(floor.origin.date) + floor.days
        }
      }
    }

    var floor = floor_of(order.first, dates, limits, floors) else continue
    if not order.allows_same_day { floor.days += 1 }
    spec lead = if floor.is_carried { chains[order.first] } else { Chain { orders: [] } }
    spec chain = Chain { orders: lead.orders + [order] }
    prove gives_floor(chain, order.second, floor, book.orders, dates, limits)
    if ceiling_of(order.second, dates, limits) is some(ceiling)
        and ceiling.date.day_number() < floor.day_number() {
      conflicts.push(Conflict {
        first: floor.origin,
        second: ceiling,
        least_days: floor.days,
        through: if floor.is_carried { order.first } else { none },
      })
    }

    // A floor is carried on even past a limit that it breaks, since it may break a later date too.
    if dates.has(order.second) { continue }
    if floors.get(order.second) is not some(known) or known.day_number() < floor.day_number() {
      floors[order.second] = Floor { ..floor, is_carried: true }
      spec chains = chains.with_entry(order.second, chain)
    }
  }

  prove every chain: Chain {
    chain.is_reported_if_broken(book.orders, dates, limits, conflicts)
  } by {
    chain_is_followed(chain, book.orders, dates, limits, floors, conflicts)
  }

  conflicts
}

// The name's date, or else the later of its own limit and the floor that orders have carried to it.
fn floor_of(
  name: Str,
  dates: Map<Text, Date>,
  limits: Map<Text, Limits>,
  floors: Map<Text, Floor>,
) -> Floor? {
  if dates.get(name) is some(date) { return Floor { origin: Dated { name, date } } }
  date = limits_of(name, limits).earliest else return floors.get(name)
  if floors.get(name) is some(carried) and carried.day_number() >= date.day_number() {
    return carried
  }

  Floor { origin: Dated { name, date, is_limit: true } }
}

// The name's date, or else its "no later than".
fn ceiling_of(name: Str, dates: Map<Text, Date>, limits: Map<Text, Limits>) -> Dated? {
  if dates.get(name) is some(date) { return Dated { name, date } }
  Dated { name, date: try limits_of(name, limits).latest, is_limit: true }
}

spec fn first_possible(name: Text, dates: Map<Text, Date>, limits: Map<Text, Limits>) -> Date? {
  dates.get(name) else limits_of(name, limits).earliest
}

spec fn last_possible(name: Text, dates: Map<Text, Date>, limits: Map<Text, Limits>) -> Date? {
  dates.get(name) else limits_of(name, limits).latest
}

spec fn keeps(order: Order, first_day: Int, second_day: Int) -> Bool {
  first_day < second_day or (order.allows_same_day and first_day == second_day)
}

pub spec fn is_reported_if_broken(
  order: Order,
  dates: Map<Text, Date>,
  conflicts: [Conflict],
) -> Bool {
  (some(first), some(second)) = (dates.get(order.first), dates.get(order.second)) else return true
  keeps(order, time.epoch_day(first), time.epoch_day(second))
    or conflicts.any(each => each.first.name == order.first and each.second.name == order.second)
}

// `days` gives day numbers that agree with the known dates and the limits, and keep every order.
pub spec fn is_possible(
  days: Map<Text, Int>,
  orders: [Order],
  dates: Map<Text, Date>,
  limits: Map<Text, Limits>,
) -> Bool {
  (every name, date in dates { days.has(name) and days[name] == time.epoch_day(date) })
    and (every name, day in days { dates.has(name) or limits_of(name, limits).allow(day) })
    and every order in orders {
      days.has(order.first)
        and days.has(order.second)
        and keeps(order, days[order.first], days[order.second])
    }
}

// Orders that follow on from each other, by way of names that have no date.
pub spec data Chain { orders: List<Order> }

pub spec fn Chain.links(
  self,
  first: Text,
  second: Text,
  orders: [Order],
  dates: Map<Text, Date>,
) -> Bool {
  @orders.size > 0
    and @orders[0].first == first
    and @orders[@orders.size - 1].second == second
    and (every order in @orders { orders.has(order) })
    and every at in 1..@orders.size {
      @orders[at].first == @orders[at - 1].second and not dates.has(@orders[at].first)
    }
}

// How far apart the chain's ends have to be.
pub spec fn Chain.least_days(self) -> Int { @orders.count(order => not order.allows_same_day) }

// The last name between the chain's ends.
pub spec fn Chain.through(self) -> Text? {
  if @orders.size > 1 { @orders[@orders.size - 1].first } else { none }
}

// The conflict gives the case's own dates or limits, and says which they are. They're closer than
// some chain of orders allows.
pub spec fn Conflict.is_true(
  self,
  orders: [Order],
  dates: Map<Text, Date>,
  limits: Map<Text, Limits>,
) -> Bool {
  first_possible(@first.name, dates, limits) == @first.date
    and last_possible(@second.name, dates, limits) == @second.date
    and @first.is_limit != dates.has(@first.name)
    and @second.is_limit != dates.has(@second.name)
    and time.epoch_day(@second.date) - time.epoch_day(@first.date) < @least_days
    and any chain: Chain {
      chain.links(@first.name, @second.name, orders, dates)
        and chain.least_days() == @least_days
        and chain.through() == @through
    }
}

// If the chain's ends are too close, a conflict names its last step, and asks for at least as late
// a date. That conflict may begin at another name, whose chain asks for more.
pub spec fn Chain.is_reported_if_broken(
  self,
  orders: [Order],
  dates: Map<Text, Date>,
  limits: Map<Text, Limits>,
  conflicts: [Conflict],
) -> Bool {
  if @orders.is_empty() { return true }
  (first, second) = (@orders[0].first, @orders[@orders.size - 1].second)
  start = first_possible(first, dates, limits) else return true
  end = last_possible(second, dates, limits) else return true
  soonest = time.epoch_day(start) + @least_days()
  if @links(first, second, orders, dates) and time.epoch_day(end) < soonest {
    any conflict in conflicts { conflict.asks_for(@orders[@orders.size - 1], soonest) }
  } else {
    true
  }
}

spec fn Conflict.asks_for(self, last: Order, day: Int) -> Bool {
  (@through else @first.name) == last.first
    and @second.name == last.second
    and time.epoch_day(@first.date) + @least_days >= day
}
