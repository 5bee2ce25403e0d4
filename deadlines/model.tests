// Compares the library, from text to dates and the report, with a plain model that's written from
// the spec and calls none of its code. The model's days are numbered from 1 for the first day of a
// season.

import ./deadlines
import ./parse
import ./report
import ./rulebook { Rulebook }
import ./samples { date }

const month_lengths = [31, 28, 31, 30, 31, 30, 31, 31, 30, 31, 30, 31]
const weekdays = ["Monday", "Tuesday", "Wednesday", "Thursday", "Friday", "Saturday", "Sunday"]

// The calendar covers May to August of the first, and December to March of the others.
table Season     | first_year: Int | first_month: Int | first_weekday: Int {
  summer         | 2027            | 1                | 4
  leap_year      | 2027            | 8                | 6
  leap_century   | 1999            | 8                | 6
  common_century | 2099            | 8                | 5
}

// The calendar is short, so that counts often run off one end or the other.
const first_day = 130
const last_day = 230

type Day = Int where 125 <= it <= 235
type Small = Int where 0 <= it <= 12
type Weekday = Int where 0 <= it <= 6
type Weekend = List<Weekday> where it.size <= 7

table Kind | words: Str {
  days     | "calendar days"
  court    | "court days"
  months   | "months"
}

table Method | words: Str {
  hand       | "nothing"
  mail       | "5 days"
  courier    | "2 court days"
  federal    | "3 days after rolling"
  abroad     | "1 month"
}

// `source` picks one of the two events or of the rules before this one. If that's a rule, a bare
// leg is just its name.
data Leg {
  amount: Small,
  kind: Kind,
  is_forward: Bool,
  source: Small,
  adds_delivery: Bool,
  is_bare: Bool = false,
}

type Shape = one(Leg) | earlier(Leg, Leg) | later(Leg, Leg)
type Shapes = List<Shape> where it.size <= 5

// An order between two of the events and rules.
data Link { first: Small, second: Small, allows_same_day: Bool }
type Links = List<Link> where it.size <= 5

// A change to one of the rules. It's granted on one of a few days, so that some are the same.
type Act = extend(Small, Kind) | set(Day) | vacate
data Edit { target: Small, granted: Small, act: Act }
type Edits = List<Edit> where it.size <= 6

// With no `weekend`, the calendar has no "closed" line. The firm has the case's `method`, and every
// other that isn't `dropped`.
data World {
  season: Season,
  weekend: Weekend?,
  holidays: List<Day>,
  events: [Day?; 2],
  method: Method?,
  shapes: Shapes,
  links: Links = [],
  edits: Edits = [],
  dropped: List<Method> = [],
}

fn World.methods(self) -> List<Method> {
  Method.all.filter(method => method == @method or not @dropped.has(method))
}

// What's taken to be true of the days outside the calendar.
type Outside = unknown | open | closed

fn Leg.size(self) -> Int {
  if @kind is :months { @amount % 3 } else { @amount }
}

fn Leg.is_just_a_name(self, known: Int) -> Bool { @is_bare and @source % known >= 2 }

// Months are counted from 0 for the season's first.
fn Season.year_and_month(self, month: Int) -> (Int, Int) {
  since_january = @first_month - 1 + month
  (@first_year + since_january / 12, since_january % 12 + 1)
}

fn Season.month_length(self, month: Int) -> Int {
  (year, number) = @year_and_month(month)
  if number == 2 and (year == 2000 or year == 2028) { 29 } else { month_lengths[number - 1] }
}

fn Season.month_and_day(self, day: Int) -> (Int, Int) {
  var month = 0, rest = day
  while rest > @month_length(month) {
    rest -= @month_length(month)
    month += 1
  }

  (month, rest)
}

fn Season.months_later(self, day: Int, months: Int) -> Int {
  (month, rest) = @month_and_day(day)
  var total = min(rest, @month_length(month + months))
  for earlier in 0..month + months { total += @month_length(earlier) }
  total
}

fn Season.weekday(self, day: Int) -> Int { (@first_weekday + day - 1) % 7 }

fn Season.written(self, day: Int) -> Text {
  (month, rest) = @month_and_day(day)
  (year, number) = @year_and_month(month)
  "{year}-{number.zero_pad(2)}-{rest.zero_pad(2)}"
}

fn World.is_open(self, day: Int, outside: Outside = :unknown) -> Bool? {
  if day < first_day or day > last_day {
    return match outside {
      :unknown => none
      :open => true
      :closed => day < first_day - 10 or day > last_day + 10  // So that every count ends.
    }
  }

  weekday = @season.weekday(day)
  is_weekend = if @weekend is some(closed) {
    closed.any(each => each == weekday)
  } else {
    weekday >= 5
  }

  not is_weekend and not @holidays.any(holiday => holiday == day)
}

// Each of these adds the days that it passes over to `skipped`.
fn World.rolled(self, day: Int, sign: Int, outside: Outside, edit skipped: List<Int>) -> Int? {
  if try @is_open(day, outside) { return day }
  skipped.push(day)
  @rolled(day + sign, sign, outside, edit skipped)
}

fn World.court_days(
  self,
  day: Int,
  amount: Int,
  sign: Int,
  outside: Outside,
  edit skipped: List<Int>,
) -> Int? {
  var reached = day
  for _ in 0..amount {
    reached = try @rolled(reached + sign, sign, outside, edit skipped)
  }

  reached
}

fn World.leg_day(
  self,
  leg: Leg,
  known: [Int?],
  method: Method?,
  outside: Outside,
  edit skipped: List<Int>,
) -> Int? {
  (start, sign) = (try known[leg.source % known.size], if leg.is_forward { 1 } else { -1 })
  if leg.is_just_a_name(known.size) { return start }
  bare = match leg.kind {
    :days => start + sign * leg.size()
    :court => try @court_days(start, leg.size(), sign, outside, edit skipped)
    :months => @season.months_later(start, sign * leg.size())
  }

  extended = match if leg.adds_delivery { try method } else { Method.hand } {
    :hand => bare
    :mail => bare + sign * 5
    :courier => try @court_days(bare, 2, sign, outside, edit skipped)
    :federal => (try @rolled(bare, sign, outside, edit skipped)) + sign * 3
    :abroad => @season.months_later(bare, sign)
  }

  @rolled(extended, sign, outside, edit skipped)
}

// Each list has an item for every name so far. A name that has a date has it as both limits.
data Known { days: List<Int?>, earliest: List<Int?>, latest: List<Int?> }

// A date or its limits, and the report's lines on the days that were skipped, on why there's no
// date, and on the limits that were counted from or cut off.
data Outcome {
  day: Int?,
  earliest: Int?,
  latest: Int?,
  notes: List<Text>,
  is_outside: Bool = false,
  is_vacated: Bool = false,
}

fn World.leg_outcome(self, leg: Leg, known: Known) -> Outcome {
  var skipped = List<Int>()
  if @leg_day(leg, known.days, @method, :unknown, edit skipped) is some(day) {
    return Outcome { day, earliest: day, latest: day, notes: skipped.map(each => @skip_note(each)) }
  }

  if leg.adds_delivery and @method is none and not leg.is_just_a_name(known.days.size) {
    return @waiting_outcome(leg, known)
  }

  source = leg.source % known.days.size
  if known.days[source] is none {
    var notes: List<Text> = ["waiting for the date of n{source}"]
    earliest = @leg_limit(leg, known.earliest, "no earlier than", edit notes)
    latest = @leg_limit(leg, known.latest, "no later than", edit notes)
    return Outcome { day: none, earliest, latest, notes, is_outside: says_outside(notes) }
  }

  Outcome { day: none, earliest: none, latest: none, notes: [@outside_note()], is_outside: true }
}

fn World.outside_note(self) -> Text {
  "OUTSIDE THE CALENDAR, which only covers {@season.written(first_day)} to "
    + @season.written(last_day)
}

fn World.cut_off_note(self, kind: Str) -> Text { "{@outside_note()}, so its \"{kind}\" is cut off" }

fn says_outside(notes: [Text]) -> Bool { notes.any(note => note.starts_with("OUTSIDE")) }

// The leg is waiting for a delivery method, and perhaps for its source too.
fn World.waiting_outcome(self, leg: Leg, known: Known) -> Outcome {
  var counts = List<Text>(), notes = List<Text>()
  earliest = @method_limit(leg, known, true, edit counts)
  latest = @method_limit(leg, known, false, edit counts)
  source = leg.source % known.days.size
  if known.days[source] is none { notes.push("waiting for the date of n{source}") }
  if notes.is_empty() or not counts.is_empty() {
    notes.push("waiting for the delivery method of n0")
  }

  Outcome { day: none, earliest, latest, notes: notes + counts, is_outside: says_outside(counts) }
}

// The earliest or the latest day that any method gives. The calendar can tell it if that's the same
// whatever the days outside it are, and some method gets there without them.
fn World.method_limit(
  self,
  leg: Leg,
  known: Known,
  is_earliest: Bool,
  edit notes: List<Text>,
) -> Int? {
  (starts, kind) = if is_earliest {
    (known.earliest, "no earlier than")
  } else {
    (known.latest, "no later than")
  }

  day = try @extreme(leg, starts, is_earliest, :open)  // There's no start, or no method.
  is_certain = @extreme(leg, starts, is_earliest, :closed) == day
  source = leg.source % starts.size
  for method in @methods() {
    var skipped = List<Int>()
    if not is_certain or @leg_day(leg, starts, method, :unknown, edit skipped) != day { continue }
    notes.push("limit: this count is {kind} {@season.shown(day)}, supposing n0 is by {method.name}")
    if known.days[source] is none {
      notes.push("counted from a limit: n{source} is {kind} {@season.shown(try starts[source])}")
    }

    notes.append(skipped.map(each => @skip_note(each)))
    return day
  }

  notes.push(@cut_off_note(kind))
  none
}

fn World.extreme(self, leg: Leg, starts: [Int?], is_earliest: Bool, outside: Outside) -> Int? {
  var skipped = List<Int>()
  days = @methods().filter_map(method => @leg_day(leg, starts, method, outside, edit skipped))
  if is_earliest { days.min() } else { days.max() }
}

fn World.leg_limit(self, leg: Leg, limits: [Int?], kind: Str, edit notes: List<Text>) -> Int? {
  var skipped = List<Int>()
  source = leg.source % limits.size
  start = try limits[source]
  day = @leg_day(leg, limits, @method, :unknown, edit skipped) else {
    notes.push(@cut_off_note(kind))
    return none
  }

  mark = if leg.is_just_a_name(limits.size) { "limit" } else { "counted from a limit" }
  notes.push("{mark}: n{source} is {kind} {@season.shown(start)}")
  notes.append(skipped.map(each => @skip_note(each)))
  day
}

fn World.skip_note(self, day: Int) -> Text {
  names = @holidays.filter(holiday => holiday == day).map(_ => "Holiday")
  reason = if names.is_empty() {
    "closed on {weekdays[@season.weekday(day)]}s"
  } else {
    names.join(", ")
  }

  "skip {@season.shown(day)}: {reason}"
}

fn Season.shown(self, day: Int) -> Text { "{weekdays[@weekday(day)][..3]} {@written(day)}" }

fn World.shape_outcome(self, shape: Shape, known: Known, is_replaced: Bool) -> Outcome {
  legs: List<Leg> = match shape {
    :one(leg) => [leg]
    :earlier(a, b) | :later(a, b) => [a, b]
  }

  outcomes = legs.map(leg => @leg_outcome(leg, known))
  days = outcomes.filter_map(outcome => outcome.day)
  day = if days.size < legs.size { none } else { shape.pick(days) }
  earliest = shape.pick(outcomes.map(outcome => outcome.earliest else -unlimited))
  latest = shape.pick(outcomes.map(outcome => outcome.latest else unlimited))
  notes = outcomes.flat_map(outcome => marks(is_replaced) + outcome.notes)
  Outcome { day, earliest, latest, notes, is_outside: outcomes.any(outcome => outcome.is_outside) }
}

fn marks(is_replaced: Bool) -> List<Text> {
  if is_replaced { ["replaced"] } else { [] }
}

fn World.verdict(self, outcome: Outcome) -> Text {
  if outcome.day is some(final) { return @season.shown(final) }
  var verdict = if outcome.is_vacated { "vacated" } else { "unknown" }
  if outcome.earliest is some(limit) { verdict.add(", but no earlier than {@season.shown(limit)}") }
  if outcome.latest is some(limit) {
    verdict.add(if outcome.earliest is none { ", but" } else { " and" })
    verdict.add(" no later than {@season.shown(limit)}")
  }

  verdict
}

fn Edit.replaces(self) -> Bool { @act is :set(_) | :vacate }

fn Edit.is_replaced(self, edits: [Edit]) -> Bool {
  edits.any(other => other.target == @target and other.granted > @granted and other.replaces())
}

fn World.refuses(self, edits: [Edit]) -> Bool {
  edits.any(one => {
    others = edits.filter(other => other.target == one.target)
    next = others.filter(other => other.granted > one.granted).min_by(other => other.granted)
    others.count(other => other.granted == one.granted) > 1
      or (one.act is :vacate and next?.act is some(:extend(_, _)))
      or (one.act is :set(day) and @is_open(day) != true and not one.is_replaced(edits))
  })
}

// The edits, less any that would have the case refused. Each target is a rule's place in `shapes`.
fn World.changes(self) -> List<Edit> {
  if @shapes.is_empty() { return [] }
  drawn = @edits.map(change => Edit { ..change, target: change.target % @shapes.size })
  if not @refuses(drawn) { return drawn }
  var changes = List<Edit>()
  for change in drawn {
    if not @refuses(changes + [change]) { changes.push(change) }
  }

  changes
}

// `changes` are this deadline's. Each is applied, even one that a later one will overwrite.
fn World.changed_outcome(self, shape: Shape, known: Known, changes: [Edit]) -> Outcome {
  var now = @shape_outcome(shape, known, changes.any(change => change.replaces()))
  for change in changes.sorted_by(change => change.granted) {
    next = match change.act {
      :extend(amount, kind) => @extended(now, extension(amount, kind), known.days.size)
      :set(day) => Outcome { day, earliest: day, latest: day, notes: [] }
      :vacate => Outcome { day: none, earliest: none, latest: none, notes: [], is_vacated: true }
    }

    is_replaced = change.is_replaced(changes)
    var notes = now.notes + marks(is_replaced) + ["granted {@season.shown(change.granted + 1)}"]
    if not is_replaced { notes.append(next.notes) }
    is_outside = next.is_outside or (now.is_outside and not change.replaces())
    now = Outcome { ..next, notes, is_outside }
  }

  now
}

fn extension(amount: Small, kind: Kind) -> Leg {
  Leg { amount, kind, is_forward: true, source: 0, adds_delivery: false }
}

fn World.extended(self, now: Outcome, leg: Leg, name: Int) -> Outcome {
  var next =
    @leg_outcome(leg, Known { days: [now.day], earliest: [now.earliest], latest: [now.latest] })
  next.notes = next.notes
    .filter(note => not note.starts_with("waiting"))
    .map(note => note.replace("n0 is", "n{name} was"))
  next
}

// What's known of every name, and the outcome of each deadline.
fn World.work_out(self, changes: [Edit]) -> (Known, List<Outcome>) {
  events = @events.map(day => day.map(number => Int(number)))
  var known = Known { days: events, earliest: events, latest: events }, outcomes = List<Outcome>()
  for at, shape in @shapes {
    outcome = @changed_outcome(shape, known, changes.filter(change => change.target == at))
    known.days.push(outcome.day)
    known.earliest.push(outcome.earliest)
    known.latest.push(outcome.latest)
    outcomes.push(outcome)
  }

  (known, outcomes)
}

// A side with no limit may be this far off.
const unlimited = 1_000_000

fn Shape.pick(self, days: [Int]) -> Int? {
  day = try if self is :earlier(_, _) { days.min() } else { days.max() }
  if day.abs() == unlimited { none } else { day }
}

// The links, less any that would close a circle, since the rules would then be refused.
fn World.orders(self) -> List<Link> {
  var orders = List<Link>()
  for link in @links {
    (first, second) = (link.first % (@shapes.size + 2), link.second % (@shapes.size + 2))
    if not leads(second, first, orders) { orders.push(Link { ..link, first, second }) }
  }

  orders
}

fn leads(from: Int, to: Int, orders: [Link]) -> Bool {
  from == to or orders.any(order => order.first == from and leads(order.second, to, orders))
}

// Puts each name on its last day, and then moves it back only as far as the orders force it.
fn can_keep(orders: [Link], known: Known) -> Bool {
  var days = known.latest.map(day => day else unlimited)
  for _ in orders {
    for order in orders {
      gap = if order.allows_same_day { 0 } else { 1 }
      days[order.first] = min(days[order.first], days[order.second] - gap)
    }
  }

  for at, earliest in known.earliest {
    if days[at] < (earliest else -unlimited) { return false }
  }

  true
}

fn Leg.words(self, known: Int) -> Text {
  if @is_just_a_name(known) { return "n{@source % known}" }
  "{@size()} {@kind.words} {if @is_forward { "after" } else { "before" }} n{@source % known}"
    + if @adds_delivery { " plus delivery of n0" } else { "" }
}

// The rules are written last to first, so that the library has to sort them.
fn World.rules_text(self) -> Text {
  var text = "event n0\nevent n1\n"
  for method in @methods() { text.add("delivery {method.name} adds {method.words}\n") }
  for at, shape in reverse @shapes {
    known = at + 2
    formula = match shape {
      :one(leg) => leg.words(known)
      :earlier(a, b) => "earlier of {a.words(known)} and {b.words(known)}"
      :later(a, b) => "later of {a.words(known)} and {b.words(known)}"
    }

    text.add("deadline n{known} = {formula}\n")
  }

  for order in @orders() {
    relation = if order.allows_same_day { "on or before" } else { "before" }
    text.add("order n{order.first} {relation} n{order.second}\n")
  }

  text
}

fn World.calendar_text(self) -> Text {
  var text = "covers {@season.written(first_day)} to {@season.written(last_day)}\n"
  if @weekend is some(closed) {
    days: Text = if closed.is_empty() {
      "never"
    } else {
      closed.map(day => weekdays[day]).join(" ")
    }

    text.add("closed {days}\n")
  }

  for day in @holidays {
    if first_day <= day <= last_day { text.add("holiday {@season.written(day)} Holiday\n") }
  }

  text
}

fn World.case_text(self, changes: [Edit]) -> Text {
  var text = ""
  for at, day in @events {
    date = if day is some(known) { " {@season.written(known)}" } else { "" }
    method = if at == 0 and @method is some(used) { " by {used.name}" } else { "" }
    if date + method != "" { text.add("n{at}{date}{method}\n") }
  }

  for change in changes {
    effect: Text = match change.act {
      :extend(amount, kind) => "extended {extension(amount, kind).size()} {kind.words}"
      :set(day) => "set to {@season.written(day)}"
      :vacate => "vacated"
    }

    text.add("n{change.target + 2} {effect} on {@season.written(change.granted + 1)}\n")
  }

  text
}

// Returns what the report says of each deadline.
fn check(world: World) -> List<Outcome> {
  book = Rulebook.new(parse.read_rules(world.rules_text()))
  calendar = parse.read_calendar(world.calendar_text())
  schedule = deadlines.derive(calendar, book, parse.read_case(world.case_text(world.changes())))
  sections =
    report.lines(schedule, calendar).split_where(line => line == "").map(lines => notes_in(lines))

  (known, outcomes) = world.work_out(world.changes())
  (_, unchanged) = world.work_out([])
  for at, outcome in outcomes {
    var heading = "n{at + 2}: {world.verdict(outcome)}"
    if unchanged[at].day is some(day) and outcome.day != day {
      heading.add(" (by the rules alone: {world.season.shown(day)})")
    }

    expect sections.filter(notes => notes[0].starts_with("n{at + 2}:"))
      == [[heading] + outcome.notes]
  }

  listed = sections.filter_map(notes => place_of(try notes.first()))
  expect listed == in_report_order(book.rules.filter_map(rule => place_of(rule.name)), outcomes)
  for row, at in listed {
    expect not listed[..row].any(above => outcomes[above].is_sure_to_follow(outcomes[at]))
  }

  is_outside = outcomes.any(outcome => outcome.is_outside)
  is_possible = can_keep(world.orders(), known)
  expect sections.any(notes => notes.any(note => note.starts_with("IMPOSSIBLE"))) == not is_possible
  expect schedule.needs_attention() == (is_outside or not is_possible)
  for at, day in known.days {
    expect schedule.dates.get("n{at}").map(date => "{date}")
      == day.map(number => world.season.written(number))
  }

  outcomes
}

// The place in `shapes` of the deadline whose name or heading this is.
fn place_of(heading: Str) -> Int? {
  (try (try heading.cut(':').0.strip_prefix("n")).to_int()) - 2
}

// Goes through the calendar a day at a time. `places` has the order that ties keep.
fn in_report_order(places: [Int], outcomes: [Outcome]) -> List<Int> {
  var order = List<Int>()
  for day in first_day..=last_day {
    for at in places {
      if outcomes[at].day == day { order.push(at) }
    }

    for at in places {
      if (outcomes[at].earliest else outcomes[at].latest) == day { order.push_unique(at) }
    }
  }

  for at in places { order.push_unique(at) }
  order
}

fn Outcome.is_sure_to_follow(self, other: Outcome) -> Bool {
  (@earliest else -unlimited) > (other.latest else unlimited)
}

fn notes_in(section: [Text]) -> List<Text> {
  var notes = List<Text>()
  for indented in section {
    line = indented.trim()
    notes.append(marks(line.starts_with("replaced: ")))
    if line.cut_text(", granted ").1 is some(day) {
      notes.push("granted {day}")
    } else if line.starts_with("waiting")
        or line.starts_with("OUTSIDE")
        or (line.contains(": ") and not line.starts_with("replaced: ")) {
      notes.push(line)
    }
  }

  notes
}

test "chains of rules agree with the model" (world: World) { _ = check(world) }

test "every kind of count, from every day, agrees with the model" {
  set_time_limit(120s)
  (kind, is_forward, method) = (each(Kind.all), each(true, false), each(Method.all))
  season = each(Season.all)
  amounts: List<Small> = [0, 1, 2, 5, 7]
  shapes = amounts.map(amount => Shape.one(Leg {
    amount,
    kind,
    is_forward,
    source: 0,
    adds_delivery: true,
  }))

  for day in 125..=235 {
    _ = check(World {
      season,
      weekend: none,
      holidays: [130, 151, 169, 186, 187, 230],
      events: [day, none],
      method,
      shapes,
    })
  }
}

test "a count that's waiting for a method agrees with the model, for any firm and from any day" {
  set_time_limit(120s)
  (bits, is_forward) = (each(0..32), each(true, false))
  leg = Leg { amount: 0, kind: :days, is_forward, source: 0, adds_delivery: true }
  shapes: Shapes = [
    :one(leg),
    :one(Leg { ..leg, kind: :court }),
    :one(Leg { ..leg, amount: 2, kind: :court }),
    :one(Leg { ..leg, amount: 1, kind: :months }),
    :one(Leg { ..leg, amount: 1, is_forward: not is_forward, source: 2 }),
  ]
  for day in 125..=235 {
    _ = check(World {
      season: :summer,
      weekend: none,
      holidays: [130, 151, 169, 186, 187, 230],
      events: [day, none],
      method: none,
      shapes,
      dropped: Method.all.filter(method => (bits >> Int(method)) % 2 == 1),
    })
  }
}

test "each set of closed weekdays agrees with the model, through a chain with bare terms" {
  set_time_limit(120s)
  bits = each(0..128)
  var weekend = List<Weekday>()
  for day in 0..=6 {
    if (bits >> day) % 2 == 1 { weekend.push(day) }
  }

  ahead = Leg { amount: 3, kind: :court, is_forward: true, source: 0, adds_delivery: true }
  back = Leg { amount: 9, kind: :days, is_forward: false, source: 1, adds_delivery: false }
  (first, second) =
    (Leg { ..ahead, source: 2, is_bare: true }, Leg { ..back, source: 3, is_bare: true })
  shapes: Shapes = [
    :one(ahead),
    :one(back),
    :earlier(first, second),
    :later(first, second),
    :one(second),
  ]
  for day in 147..=153 {
    _ = check(World {
      season: :leap_year,
      weekend,
      holidays: [154],
      events: [day, 170],
      method: :federal,
      shapes,
    })
  }
}

test "every kind of count from a deadline's limits agrees with the model, down a chain" {
  set_time_limit(120s)
  (kind, is_forward) = (each(Kind.all), each(true, false))
  method = Method.all.get(each(0..=Method.all.size))  // The last is an unknown method.
  near = Leg { amount: 0, kind: :days, is_forward: true, source: 0, adds_delivery: false }
  leg = Leg { amount: 4, kind, is_forward, source: 3, adds_delivery: true }
  shapes: Shapes = [
    :earlier(Leg { ..near, amount: 9 }, Leg { ..near, source: 1 }),
    :later(Leg { ..near, source: 2, is_bare: true }, near),  // This has both limits.
    :one(leg),
    :earlier(Leg { ..leg, source: 4, is_bare: true }, Leg { ..near, source: 3 }),
    :later(Leg { ..leg, source: 5 }, Leg { ..leg, source: 2 }),
  ]
  for day in 125..=235 by 3 {
    _ = check(World {
      season: :leap_year,
      weekend: none,
      holidays: [130, 151, 169, 186, 187, 230],
      events: [day, none],
      method,
      shapes,
    })
  }
}

test "two orders in a row agree with the model, between any dates, limits and unknown events" {
  set_time_limit(120s)
  (first, middle, last) = (each(0..7), each(0..7), each(0..7))
  near = Leg { amount: 0, kind: :days, is_forward: true, source: 0, adds_delivery: false }
  (next, unknown) = (Leg { ..near, amount: 1 }, Leg { ..near, source: 1 })
  _ = check(World {
    season: :summer,
    weekend: none,
    holidays: [],
    events: [each(140, 141), none],  // After the second, a Friday, only a closed day may fit.
    method: none,
    shapes: [
      :earlier(next, unknown),
      :later(next, unknown),
      :later(near, Leg { ..near, source: 2, is_bare: true }),
      :one(Leg { ..next, source: 4 }),
      :one(next),
    ],
    links: [
      Link { first, second: middle, allows_same_day: each(true, false) },
      Link { first: middle, second: last, allows_same_day: each(true, false) },
    ],
  })
}

test "once the rest is entered, a date keeps to the limit that the report gave" (
  drawn: World,
  first: Day,
  second: Day,
  method: Method,
) {
  world = World { ..drawn, dropped: drawn.dropped.filter(other => other != method) }
  full = World {
    ..world,
    events: [world.events[0] else first, world.events[1] else second],
    method: world.method else method,
  }

  finals = check(full)
  for at, shown in check(world) {
    if shown.day is not none { expect finals[at].day == shown.day }
    final = finals[at].day else continue
    if shown.latest is some(limit) { expect final <= limit }
    if shown.earliest is some(limit) { expect final >= limit }
  }
}

// How many days are added at one end of the calendar, and how far out its new holidays are.
type Reach = Int where 0 <= it <= 70
data Margin { days: Reach, holidays: List<Small> }

fn expect_same_if_longer(world: World, before: Margin, after: Margin) {
  book = Rulebook.new(parse.read_rules(world.rules_text()))
  case = parse.read_case(world.case_text(world.changes()))
  calendar = parse.read_calendar(world.calendar_text())
  now = deadlines.derive(calendar, book, case)
  if now.needs_attention() { return }

  season = world.season
  var longer = copy calendar
  longer.first = date(season.written(first_day - before.days))
  longer.last = date(season.written(last_day + after.days))
  for day in before.holidays.map(gap => first_day - 1 - gap)
      + after.holidays.map(gap => last_day + 1 + gap) {
    holiday = date(season.written(day))
    if longer.covers(holiday) { longer.holidays[holiday] = "Holiday" }
  }

  later = deadlines.derive(longer, book, case)
  expect (later.dates, later.limits, later.conflicts) == (now.dates, now.limits, now.conflicts)
}

test "if nothing needs attention, a longer calendar gives the same dates, limits and flags" (
  world: World,
  before: Margin,
  after: Margin,
) {
  expect_same_if_longer(world, before, after)
}

// Changes go to n3. It has a date if both events do, and otherwise both limits, or it's outside the
// calendar. The rules after it count from it both ways, and choose it.
fn changed_world(events: [Day?; 2], edits: Edits) -> World {
  near = Leg { amount: 0, kind: :days, is_forward: true, source: 0, adds_delivery: false }
  World {
    season: :summer,
    weekend: none,
    holidays: [151, 186],
    events,
    method: none,
    shapes: [
      :earlier(Leg { ..near, amount: 9 }, Leg { ..near, source: 1 }),
      :later(Leg { ..near, source: 2, is_bare: true }, near),
      :one(Leg { ..near, amount: 4, is_forward: false, source: 3 }),
      :earlier(Leg { ..near, source: 3, is_bare: true }, Leg { ..near, amount: 12, source: 4 }),
    ],
    links: [Link { first: 3, second: 1, allows_same_day: false }],
    edits,
  }
}

// The 149th day is a Saturday, and the 233rd is outside the calendar.
const acts: List<Act> = [
  :extend(0, :court),
  :extend(3, :court),
  :extend(9, :days),
  :extend(2, :months),
  :set(140),
  :set(149),
  :set(233),
  :vacate,
]

test "any three changes in a row agree with the model, or are refused just when it says" {
  set_time_limit(120s)
  (first, second, third) = (each(acts), each(acts), each(acts))
  edits: Edits = [
    Edit { target: 1, granted: 2, act: third },
    Edit { target: 1, granted: 0, act: first },
    Edit { target: 1, granted: 1, act: second },
  ]
  starts: List<[Day?; 2]> = [[145, 160], [145, none], [165, none], [125, 160]]
  for events in starts {
    world = changed_world(events, edits)
    expect is_refused(world) == world.refuses(edits)
    _ = check(world)
  }
}

test "changes to several deadlines are refused just when the model says" (drawn: Edits) {
  edits = drawn.map(change => Edit { ..change, target: change.target % 2 })
  world = changed_world([145, 160], edits)
  expect is_refused(world) == world.refuses(edits)
  _ = check(world)
}

fn is_refused(world: World) -> Bool {
  book = Rulebook.new(parse.read_rules(world.rules_text()))
  calendar = parse.read_calendar(world.calendar_text())
  case = parse.read_case(world.case_text(world.edits))
  _ = deadlines.derive(calendar, book, case) catch _ { return true }
  false
}
