// Compares the library, from text to dates, with a plain model that's written from the spec and
// calls none of its code. The model's days are numbered from 1 for Friday 2027-01-01.

import ./deadlines
import ./parse
import ./rulebook { Rulebook }

const month_lengths = [31, 28, 31, 30, 31, 30, 31, 31, 30, 31, 30, 31]

// The calendar is short, so that counts often run off one end or the other.
const first_day = 130
const last_day = 230

type Day = Int where 125 <= it <= 235
type Small = Int where 0 <= it <= 12

table Kind | words: Str {
  days     | "calendar days"
  court    | "court days"
  months   | "months"
}

table Method | words: Str {
  hand       | "nothing"
  mail       | "5 days"
  courier    | "2 court days"
  federal    | "3 days after rolling"
}

// `source` picks one of the two events or of the rules before this one.
data Leg { amount: Small, kind: Kind, is_forward: Bool, source: Small, adds_delivery: Bool }
type Shape = one(Leg) | earlier(Leg, Leg) | later(Leg, Leg)
type Shapes = List<Shape> where it.size <= 5

data World { holidays: List<Day>, events: [Day?; 2], method: Method?, shapes: Shapes }

fn Leg.size(self) -> Int {
  if @kind is :months { @amount % 3 } else { @amount }
}

fn month_and_day(day: Int) -> (Int, Int) {
  var month = 0, rest = day
  while rest > month_lengths[month] {
    rest -= month_lengths[month]
    month += 1
  }

  (month, rest)
}

fn written(day: Int) -> Text {
  (month, rest) = month_and_day(day)
  "2027-{(month + 1).zero_pad(2)}-{rest.zero_pad(2)}"
}

fn World.is_open(self, day: Int) -> Bool? {
  if day < first_day or day > last_day { return none }
  day % 7 != 2 and day % 7 != 3 and not @holidays.any(holiday => holiday == day)
}

fn World.rolled(self, day: Int, sign: Int) -> Int? {
  if try @is_open(day) { day } else { @rolled(day + sign, sign) }
}

fn World.court_days(self, day: Int, amount: Int, sign: Int) -> Int? {
  if amount == 0 { day } else { @court_days(try @rolled(day + sign, sign), amount - 1, sign) }
}

fn World.leg_day(self, leg: Leg, known: [Int?]) -> Int? {
  (start, sign) = (try known[leg.source % known.size], if leg.is_forward { 1 } else { -1 })
  bare = match leg.kind {
    :days => start + sign * leg.size()
    :court => try @court_days(start, leg.size(), sign)
    :months => {
      (month, day) = month_and_day(start)
      target = month + sign * leg.size()
      month_lengths[..target].sum() + min(day, month_lengths[target])
    }
  }

  extended = match if leg.adds_delivery { try @method } else { Method.hand } {
    :hand => bare
    :mail => bare + sign * 5
    :courier => try @court_days(bare, 2, sign)
    :federal => (try @rolled(bare, sign)) + sign * 3
  }

  @rolled(extended, sign)
}

fn World.shape_day(self, shape: Shape, known: [Int?]) -> Int? {
  match shape {
    :one(leg) => @leg_day(leg, known)
    :earlier(a, b) => min(try @leg_day(a, known), try @leg_day(b, known))
    :later(a, b) => max(try @leg_day(a, known), try @leg_day(b, known))
  }
}

fn Leg.words(self, known: Int) -> Text {
  "{@size()} {@kind.words} {if @is_forward { "after" } else { "before" }} n{@source % known}"
    + if @adds_delivery { " plus delivery of n0" } else { "" }
}

// The rules are written last to first, so that the library has to sort them.
fn World.rules_text(self) -> Text {
  var text = "event n0\nevent n1\n"
  for method in Method.all { text.add("delivery {method.name} adds {method.words}\n") }
  for at, shape in reverse @shapes {
    known = at + 2
    formula = match shape {
      :one(leg) => leg.words(known)
      :earlier(a, b) => "earlier of {a.words(known)} and {b.words(known)}"
      :later(a, b) => "later of {a.words(known)} and {b.words(known)}"
    }

    text.add("deadline n{known} = {formula}\n")
  }

  text
}

fn World.calendar_text(self) -> Text {
  var text = "covers {written(first_day)} to {written(last_day)}\n"
  for day in @holidays {
    if first_day <= day <= last_day { text.add("holiday {written(day)} Holiday\n") }
  }

  text
}

fn World.case_text(self) -> Text {
  var text = ""
  for at, day in @events {
    date = if day is some(known) { " {written(known)}" } else { "" }
    method = if at == 0 and @method is some(used) { " by {used.name}" } else { "" }
    if date + method != "" { text.add("n{at}{date}{method}\n") }
  }

  text
}

fn check(world: World) {
  book = Rulebook.new(parse.read_rules(world.rules_text()))
  calendar = parse.read_calendar(world.calendar_text())
  schedule = deadlines.derive(calendar, book, parse.read_case(world.case_text()))

  var known = List<Int?>()
  for day in world.events { known.push(day.map(number => Int(number))) }
  for shape in world.shapes { known.push(world.shape_day(shape, known)) }
  for at, day in known {
    expect schedule.dates.get("n{at}").map(date => "{date}") == day.map(number => written(number))
  }
}

test "chains of rules agree with the model" (world: World) { check(world) }

test "every kind of count, from every day, agrees with the model" {
  set_time_limit(120s)
  (kind, is_forward, method) = (each(Kind.all), each(true, false), each(Method.all))
  amounts: List<Small> = [0, 1, 2, 5, 7]
  shapes = amounts.map(amount => Shape.one(Leg {
    amount,
    kind,
    is_forward,
    source: 0,
    adds_delivery: true,
  }))

  for day in 125..=235 {
    check(World { holidays: [130, 151, 169, 186, 187, 230], events: [day, none], method, shapes })
  }
}
