// A plain model of what the library should say about a world. It's written from the spec, and calls
// none of the library's code.

import ./world { Edit, Leg, Link, Method, Shape, World, extension, first_day, last_day, weekdays }

// A side with no limit may be this far off.
const unlimited = 1_000_000

// What's taken to be true of the days outside the calendar.
type Outside = unknown | open | closed

// Each list has an item for every name so far. A name that has a date has it as both limits.
pub data Known { days: List<Int?>, earliest: List<Int?>, latest: List<Int?> }

// A date or its limits, and the report's lines on the days that were skipped, on why there's no
// date, and on the limits that were counted from or cut off.
pub data Outcome {
  day: Int?,
  earliest: Int?,
  latest: Int?,
  notes: List<Text>,
  is_outside: Bool = false,
  is_vacated: Bool = false,
}

// What's known of every name, and the outcome of each deadline.
pub fn work_out(world: World, changes: [Edit]) -> (Known, List<Outcome>) {
  events = world.events.map(day => day.map(number => Int(number)))
  var known = Known { days: events, earliest: events, latest: events }, outcomes = List<Outcome>()
  for at, shape in world.shapes {
    outcome = world.changed_outcome(shape, known, changes.filter(change => change.target == at))
    known.days.push(outcome.day)
    known.earliest.push(outcome.earliest)
    known.latest.push(outcome.latest)
    outcomes.push(outcome)
  }

  (known, outcomes)
}

// `changes` are this deadline's. Each is applied, even one that a later one will overwrite.
fn World.changed_outcome(self, shape: Shape, known: Known, changes: [Edit]) -> Outcome {
  var now = @shape_outcome(shape, known, changes.any(change => change.replaces()))
  for change in changes.sorted_by(change => change.granted) {
    next = match change.act {
      :extend(amount, kind) => @extended(now, extension(amount, kind), known.days.size)
      :set(day) => Outcome { day, earliest: day, latest: day, notes: [] }
      :vacate => Outcome { day: none, earliest: none, latest: none, notes: [], is_vacated: true }
    }

    is_replaced = change.is_replaced(changes)
    var notes = now.notes + marks(is_replaced) + ["granted {@season.shown(change.granted + 1)}"]
    if not is_replaced { notes.append(next.notes) }
    is_outside = next.is_outside or (now.is_outside and not change.replaces())
    now = Outcome { ..next, notes, is_outside }
  }

  now
}

fn World.extended(self, now: Outcome, leg: Leg, name: Int) -> Outcome {
  var next =
    @leg_outcome(leg, Known { days: [now.day], earliest: [now.earliest], latest: [now.latest] })
  next.notes = next.notes
    .filter(note => not note.starts_with("waiting"))
    .map(note => note.replace("n0 is", "n{name} was"))
  next
}

fn World.shape_outcome(self, shape: Shape, known: Known, is_replaced: Bool) -> Outcome {
  legs: List<Leg> = match shape {
    :one(leg) => [leg]
    :earlier(a, b) | :later(a, b) => [a, b]
  }

  outcomes = legs.map(leg => @leg_outcome(leg, known))
  days = outcomes.filter_map(outcome => outcome.day)
  day = if days.size < legs.size { none } else { shape.pick(days) }
  earliest = shape.pick(outcomes.map(outcome => outcome.earliest else -unlimited))
  latest = shape.pick(outcomes.map(outcome => outcome.latest else unlimited))
  notes = outcomes.flat_map(outcome => marks(is_replaced) + outcome.notes)
  Outcome { day, earliest, latest, notes, is_outside: outcomes.any(outcome => outcome.is_outside) }
}

fn Shape.pick(self, days: [Int]) -> Int? {
  day = try if self is :earlier(_, _) { days.min() } else { days.max() }
  if day.abs() == unlimited { none } else { day }
}

fn World.leg_outcome(self, leg: Leg, known: Known) -> Outcome {
  var skipped = List<Int>()
  if @leg_day(leg, known.days, @method, :unknown, edit skipped) is some(day) {
    return Outcome { day, earliest: day, latest: day, notes: skipped.map(each => @skip_note(each)) }
  }

  if leg.adds_delivery and @method is none and not leg.is_just_a_name(known.days.size) {
    return @waiting_outcome(leg, known)
  }

  source = leg.source % known.days.size
  if known.days[source] is none {
    var notes: List<Text> = ["waiting for the date of n{source}"]
    earliest = @leg_limit(leg, known.earliest, "no earlier than", edit notes)
    latest = @leg_limit(leg, known.latest, "no later than", edit notes)
    return Outcome { day: none, earliest, latest, notes, is_outside: says_outside(notes) }
  }

  Outcome { day: none, earliest: none, latest: none, notes: [@outside_note()], is_outside: true }
}

// The leg is waiting for a delivery method, and perhaps for its source too.
fn World.waiting_outcome(self, leg: Leg, known: Known) -> Outcome {
  var counts = List<Text>(), notes = List<Text>()
  earliest = @method_limit(leg, known, true, edit counts)
  latest = @method_limit(leg, known, false, edit counts)
  source = leg.source % known.days.size
  if known.days[source] is none { notes.push("waiting for the date of n{source}") }
  if notes.is_empty() or not counts.is_empty() {
    notes.push("waiting for the delivery method of n0")
  }

  Outcome { day: none, earliest, latest, notes: notes + counts, is_outside: says_outside(counts) }
}

// The earliest or the latest day that any method gives. The calendar can tell it if that's the same
// whatever the days outside it are, and some method gets there without them.
fn World.method_limit(
  self,
  leg: Leg,
  known: Known,
  is_earliest: Bool,
  edit notes: List<Text>,
) -> Int? {
  (starts, kind) = if is_earliest {
    (known.earliest, "no earlier than")
  } else {
    (known.latest, "no later than")
  }

  day = try @extreme(leg, starts, is_earliest, :open)  // There's no start, or no method.
  is_certain = @extreme(leg, starts, is_earliest, :closed) == day
  source = leg.source % starts.size
  for method in @methods() {
    var skipped = List<Int>()
    if not is_certain or @leg_day(leg, starts, method, :unknown, edit skipped) != day { continue }
    notes.push("limit: this count is {kind} {@season.shown(day)}, supposing n0 is by {method.name}")
    if known.days[source] is none {
      notes.push("counted from a limit: n{source} is {kind} {@season.shown(try starts[source])}")
    }

    notes.append(skipped.map(each => @skip_note(each)))
    return day
  }

  notes.push(@cut_off_note(kind))
  none
}

fn World.extreme(self, leg: Leg, starts: [Int?], is_earliest: Bool, outside: Outside) -> Int? {
  var skipped = List<Int>()
  days = @methods().filter_map(method => @leg_day(leg, starts, method, outside, edit skipped))
  if is_earliest { days.min() } else { days.max() }
}

fn World.leg_limit(self, leg: Leg, limits: [Int?], kind: Str, edit notes: List<Text>) -> Int? {
  var skipped = List<Int>()
  source = leg.source % limits.size
  start = try limits[source]
  day = @leg_day(leg, limits, @method, :unknown, edit skipped) else {
    notes.push(@cut_off_note(kind))
    return none
  }

  mark = if leg.is_just_a_name(limits.size) { "limit" } else { "counted from a limit" }
  notes.push("{mark}: n{source} is {kind} {@season.shown(start)}")
  notes.append(skipped.map(each => @skip_note(each)))
  day
}

// This and the two below add the days that they pass over to `skipped`.
fn World.leg_day(
  self,
  leg: Leg,
  known: [Int?],
  method: Method?,
  outside: Outside,
  edit skipped: List<Int>,
) -> Int? {
  (start, sign) = (try known[leg.source % known.size], if leg.is_forward { 1 } else { -1 })
  if leg.is_just_a_name(known.size) { return start }
  bare = match leg.kind {
    :days => start + sign * leg.size()
    :court => try @court_days(start, leg.size(), sign, outside, edit skipped)
    :months => @season.months_later(start, sign * leg.size())
  }

  extended = match if leg.adds_delivery { try method } else { Method.hand } {
    :hand => bare
    :mail => bare + sign * 5
    :courier => try @court_days(bare, 2, sign, outside, edit skipped)
    :federal => (try @rolled(bare, sign, outside, edit skipped)) + sign * 3
    :abroad => @season.months_later(bare, sign)
  }

  @rolled(extended, sign, outside, edit skipped)
}

fn World.rolled(self, day: Int, sign: Int, outside: Outside, edit skipped: List<Int>) -> Int? {
  if try @is_open(day, outside) { return day }
  skipped.push(day)
  @rolled(day + sign, sign, outside, edit skipped)
}

fn World.court_days(
  self,
  day: Int,
  amount: Int,
  sign: Int,
  outside: Outside,
  edit skipped: List<Int>,
) -> Int? {
  var reached = day
  for _ in 0..amount {
    reached = try @rolled(reached + sign, sign, outside, edit skipped)
  }

  reached
}

fn World.is_open(self, day: Int, outside: Outside = :unknown) -> Bool? {
  if day < first_day or day > last_day {
    return match outside {
      :unknown => none
      :open => true
      :closed => day < first_day - 10 or day > last_day + 10  // So that every count ends.
    }
  }

  weekday = @season.weekday(day)
  is_weekend = if @weekend is some(closed) {
    closed.any(each => each == weekday)
  } else {
    weekday >= 5
  }

  not is_weekend and not @holidays.any(holiday => holiday == day)
}

pub fn verdict_text(world: World, outcome: Outcome) -> Text {
  if outcome.day is some(final) { return world.season.shown(final) }
  var verdict = if outcome.is_vacated { "vacated" } else { "unknown" }
  if outcome.earliest is some(limit) {
    verdict.add(", but no earlier than {world.season.shown(limit)}")
  }

  if outcome.latest is some(limit) {
    verdict.add(if outcome.earliest is none { ", but" } else { " and" })
    verdict.add(" no later than {world.season.shown(limit)}")
  }

  verdict
}

pub fn marks(is_replaced: Bool) -> List<Text> {
  if is_replaced { ["replaced"] } else { [] }
}

fn World.outside_note(self) -> Text {
  "OUTSIDE THE CALENDAR, which only covers {@season.written(first_day)} to "
    + @season.written(last_day)
}

fn World.cut_off_note(self, kind: Str) -> Text { "{@outside_note()}, so its \"{kind}\" is cut off" }

fn says_outside(notes: [Text]) -> Bool { notes.any(note => note.starts_with("OUTSIDE")) }

fn World.skip_note(self, day: Int) -> Text {
  names = @holidays.filter(holiday => holiday == day).map(_ => "Holiday")
  reason = if names.is_empty() {
    "closed on {weekdays[@season.weekday(day)]}s"
  } else {
    names.join(", ")
  }

  "skip {@season.shown(day)}: {reason}"
}

pub fn refuses(world: World, edits: [Edit]) -> Bool {
  edits.any(one => {
    others = edits.filter(other => other.target == one.target)
    next = others.filter(other => other.granted > one.granted).min_by(other => other.granted)
    others.count(other => other.granted == one.granted) > 1
      or (one.act is :vacate and next?.act is some(:extend(_, _)))
      or (one.act is :set(day) and world.is_open(day) != true and not one.is_replaced(edits))
  })
}

// The edits, less any that would have the case refused. Each target is a rule's place in `shapes`.
pub fn valid_changes(world: World) -> List<Edit> {
  if world.shapes.is_empty() { return [] }
  drawn = world.edits.map(change => Edit { ..change, target: change.target % world.shapes.size })
  if not refuses(world, drawn) { return drawn }
  var changes = List<Edit>()
  for change in drawn {
    if not refuses(world, changes + [change]) { changes.push(change) }
  }

  changes
}

fn Edit.replaces(self) -> Bool { @act is :set(_) | :vacate }

fn Edit.is_replaced(self, edits: [Edit]) -> Bool {
  edits.any(other => other.target == @target and other.granted > @granted and other.replaces())
}

// Puts each name on its last day, and then moves it back only as far as the orders force it.
pub fn can_keep(orders: [Link], known: Known) -> Bool {
  var days = known.latest.map(day => day else unlimited)
  for _ in orders {
    for order in orders {
      gap = if order.allows_same_day { 0 } else { 1 }
      days[order.first] = min(days[order.first], days[order.second] - gap)
    }
  }

  for at, earliest in known.earliest {
    if days[at] < (earliest else -unlimited) { return false }
  }

  true
}

// Goes through the calendar a day at a time. `places` has the order that ties keep.
pub fn in_report_order(places: [Int], outcomes: [Outcome]) -> List<Int> {
  var order = List<Int>()
  for day in first_day..=last_day {
    for at in places {
      if outcomes[at].day == day { order.push(at) }
    }

    for at in places {
      if (outcomes[at].earliest else outcomes[at].latest) == day { order.push_unique(at) }
    }
  }

  for at in places { order.push_unique(at) }
  order
}

pub fn Outcome.is_sure_to_follow(self, other: Outcome) -> Bool {
  (@earliest else -unlimited) > (other.latest else unlimited)
}
