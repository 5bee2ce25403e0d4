// Compares the library, from text to dates and the report, with the plain model in model/.

import ./model/checks { Margin, check, expect_same_if_longer, is_refused }
import ./model/expected { refuses }
import ./model/world {
  Act, Day, Edit, Edits, Kind, Leg, Link, Method, Season, Shape, Shapes, Small, Weekday, World,
}

// This is 0 days after n0. The tests' other legs are variations on it.
const near = Leg { amount: 0, kind: :days, is_forward: true, source: 0, adds_delivery: false }

// They include the calendar's first and last days, and two in a row.
const holidays: List<Day> = [130, 151, 169, 186, 187, 230]

// The 149th day is a Saturday, and the 233rd is outside the calendar.
const acts: List<Act> = [
  :extend(0, :court),
  :extend(3, :court),
  :extend(9, :days),
  :extend(2, :months),
  :set(140),
  :set(149),
  :set(233),
  :vacate,
]

// Changes go to n3. It has a date if both events do, and otherwise both limits, or it's outside the
// calendar. The rules after it count from it both ways, and choose it.
fn changed_world(events: [Day?; 2], edits: Edits) -> World {
  World {
    season: :summer,
    weekend: none,
    holidays: [151, 186],
    events,
    method: none,
    shapes: [
      :earlier(Leg { ..near, amount: 9 }, Leg { ..near, source: 1 }),
      :later(Leg { ..near, source: 2, is_bare: true }, near),
      :one(Leg { ..near, amount: 4, is_forward: false, source: 3 }),
      :earlier(Leg { ..near, source: 3, is_bare: true }, Leg { ..near, amount: 12, source: 4 }),
    ],
    links: [Link { first: 3, second: 1, allows_same_day: false }],
    edits,
  }
}

// Dates

test "chains of rules agree with the model" (world: World) { _ = check(world) }

test "every kind of count, from every day, agrees with the model" {
  set_time_limit(120s)
  (kind, is_forward, method) = (each(Kind.all), each(true, false), each(Method.all))
  season = each(Season.all)
  amounts: List<Small> = [0, 1, 2, 5, 7]
  shapes = amounts.map(amount => Shape.one(Leg {
    amount,
    kind,
    is_forward,
    source: 0,
    adds_delivery: true,
  }))

  for day in 125..=235 {
    _ = check(World { season, weekend: none, holidays, events: [day, none], method, shapes })
  }
}

test "each set of closed weekdays agrees with the model, through a chain with bare terms" {
  set_time_limit(120s)
  bits = each(0..128)
  var weekend = List<Weekday>()
  for day in 0..=6 {
    if (bits >> day) % 2 == 1 { weekend.push(day) }
  }

  ahead = Leg { amount: 3, kind: :court, is_forward: true, source: 0, adds_delivery: true }
  back = Leg { amount: 9, kind: :days, is_forward: false, source: 1, adds_delivery: false }
  (first, second) =
    (Leg { ..ahead, source: 2, is_bare: true }, Leg { ..back, source: 3, is_bare: true })
  shapes: Shapes = [
    :one(ahead),
    :one(back),
    :earlier(first, second),
    :later(first, second),
    :one(second),
  ]
  for day in 147..=153 {
    _ = check(World {
      season: :leap_year,
      weekend,
      holidays: [154],
      events: [day, 170],
      method: :federal,
      shapes,
    })
  }
}

// Limits and orders

test "a count that's waiting for a method agrees with the model, for any firm and from any day" {
  set_time_limit(120s)
  (bits, is_forward) = (each(0..32), each(true, false))
  leg = Leg { amount: 0, kind: :days, is_forward, source: 0, adds_delivery: true }
  shapes: Shapes = [
    :one(leg),
    :one(Leg { ..leg, kind: :court }),
    :one(Leg { ..leg, amount: 2, kind: :court }),
    :one(Leg { ..leg, amount: 1, kind: :months }),
    :one(Leg { ..leg, amount: 1, is_forward: not is_forward, source: 2 }),
  ]
  for day in 125..=235 {
    _ = check(World {
      season: :summer,
      weekend: none,
      holidays,
      events: [day, none],
      method: none,
      shapes,
      dropped: Method.all.filter(method => (bits >> Int(method)) % 2 == 1),
    })
  }
}

test "every kind of count from a deadline's limits agrees with the model, down a chain" {
  set_time_limit(120s)
  (kind, is_forward) = (each(Kind.all), each(true, false))
  method = Method.all.get(each(0..=Method.all.size))  // The last is an unknown method.
  leg = Leg { amount: 4, kind, is_forward, source: 3, adds_delivery: true }
  shapes: Shapes = [
    :earlier(Leg { ..near, amount: 9 }, Leg { ..near, source: 1 }),
    :later(Leg { ..near, source: 2, is_bare: true }, near),  // This has both limits.
    :one(leg),
    :earlier(Leg { ..leg, source: 4, is_bare: true }, Leg { ..near, source: 3 }),
    :later(Leg { ..leg, source: 5 }, Leg { ..leg, source: 2 }),
  ]
  for day in 125..=235 by 3 {
    _ = check(World {
      season: :leap_year,
      weekend: none,
      holidays,
      events: [day, none],
      method,
      shapes,
    })
  }
}

test "two orders in a row agree with the model, between any dates, limits and unknown events" {
  set_time_limit(120s)
  (first, middle, last) = (each(0..7), each(0..7), each(0..7))
  (next, unknown) = (Leg { ..near, amount: 1 }, Leg { ..near, source: 1 })
  _ = check(World {
    season: :summer,
    weekend: none,
    holidays: [],
    events: [each(140, 141), none],  // After the second, a Friday, only a closed day may fit.
    method: none,
    shapes: [
      :earlier(next, unknown),
      :later(next, unknown),
      :later(near, Leg { ..near, source: 2, is_bare: true }),
      :one(Leg { ..next, source: 4 }),
      :one(next),
    ],
    links: [
      Link { first, second: middle, allows_same_day: each(true, false) },
      Link { first: middle, second: last, allows_same_day: each(true, false) },
    ],
  })
}

// What stays true as more is known

test "once the rest is entered, a date keeps to the limit that the report gave" (
  drawn: World,
  first: Day,
  second: Day,
  method: Method,
) {
  world = World { ..drawn, dropped: drawn.dropped.filter(other => other != method) }
  full = World {
    ..world,
    events: [world.events[0] else first, world.events[1] else second],
    method: world.method else method,
  }

  finals = check(full)
  for at, shown in check(world) {
    if shown.day is not none { expect finals[at].day == shown.day }
    final = finals[at].day else continue
    if shown.latest is some(limit) { expect final <= limit }
    if shown.earliest is some(limit) { expect final >= limit }
  }
}

test "if nothing needs attention, a longer calendar gives the same dates, limits and flags" (
  world: World,
  before: Margin,
  after: Margin,
) {
  expect_same_if_longer(world, before, after)
}

// Changes

test "any three changes in a row agree with the model, or are refused just when it says" {
  set_time_limit(120s)
  (first, second, third) = (each(acts), each(acts), each(acts))
  edits: Edits = [
    Edit { target: 1, granted: 2, act: third },
    Edit { target: 1, granted: 0, act: first },
    Edit { target: 1, granted: 1, act: second },
  ]
  starts: List<[Day?; 2]> = [[145, 160], [145, none], [165, none], [125, 160]]
  for events in starts {
    world = changed_world(events, edits)
    expect is_refused(world) == refuses(world, edits)
    _ = check(world)
  }
}

test "changes to several deadlines are refused just when the model says" (drawn: Edits) {
  edits = drawn.map(change => Edit { ..change, target: change.target % 2 })
  world = changed_world([145, 160], edits)
  expect is_refused(world) == refuses(world, edits)
  _ = check(world)
}
