// Reads the text formats that README.md describes. Each has one statement on a line.

pub module

must not panic
must terminate

import time { Date }
import unicode
import ./calendar { Calendar, Weekday }
import ./change { Change, Effect }
import ./counting { Delivery }
import ./line_breaks { is_line_break }
import ./rulebook { Choice, Count, Draft, Formula, Order, Rule, Term }
import ./deadlines { Case }
import ./step { Direction, Period, Unit }

// `line` counts from 1, and is none if the fault is that a line is missing.
pub data SyntaxError { line: Int?, message: Text }

pub SyntaxError is Shown {
  fn text(self) -> Text {
    if @line is some(line) { "line {line}: {@message}" } else { @message }
  }
}

// A fault in the line that's being read.
data Mistake { message: Text }

fn expected(form: Str) -> Mistake { Mistake { message: "expected {form}" } }

// Passes on the words of each line that isn't blank or a comment.
fn each_statement(text: Str, handle: fn([Str]) fails Mistake) fails SyntaxError {
  // `Str.lines` doesn't know every break. If one were missed, a comment would hide the next line.
  lines =
    text.trim_prefix("\u{feff}").lines().flat_map(line => unicode.split_where(line, is_line_break))
  for at, line in lines {
    words = line.words().list()
    if words.is_empty() or begins_comment(words[0]) { continue }
    handle(words) catch e { fail SyntaxError { line: at + 1, message: e.message } }
  }
}

fn begins_comment(word: Str) -> Bool { word.starts_with("#") }

fn read_date(word: Str) -> Date fails Mistake {
  Date.parse(word) else fail Mistake { message: "{word} isn't a real date, written as YYYY-MM-DD" }
}

pub fn read_calendar(text: Str) -> Calendar fails SyntaxError {
  var span: (Date, Date)? = none, closed: List<Weekday>? = none, holidays = Map<Date, Text>()
  each_statement(text, words => match words {
    ["covers", first, "to", last] => {
      if span is not none {
        fail Mistake { message: "there's already a \"covers\" line" }
      }

      (from, to) = (read_date(first), read_date(last))
      if from > to { fail Mistake { message: "{from} is after {to}" } }
      span = (from, to)
    }
    ["closed", ..] => {
      if closed is not none {
        fail Mistake { message: "there's already a \"closed\" line" }
      }

      closed = read_weekdays(words[1..])
    }
    // The end of a range may be in words or cut short, and then it has no digit to refuse.
    ["holiday", _, "to" | "through", ..] => fail Mistake { message: one_day_per_line }
    ["holiday", day, _, ..] => {
      (date, name) = (read_date(day), read_holiday_name(words[2..]))
      holidays[date] = if holidays.get(date) is some(other) { "{other}, {name}" } else { name }
    }
    else => fail expected(`"covers DATE to DATE", "closed WEEKDAY ..." or "holiday DATE NAME"`)
  })

  (first, last) = span else fail SyntaxError {
    line: none,
    message: `a line "covers DATE to DATE" has to say for which dates the holidays are complete`,
  }

  var calendar = Calendar { first, last, holidays }
  if closed is some(weekdays) { calendar.closed_weekdays = weekdays }

  calendar.check_holidays() catch e { fail SyntaxError { line: none, message: "{e}" } }
  calendar
}

const one_day_per_line = "give each closed day its own line"

// A digit may be a second day, or the end of a range, which would be left open.
fn read_holiday_name(words: [Str]) -> Text fails Mistake {
  name = words.join(" ")
  if name.bytes.any(byte => byte.is_digit()) {
    fail Mistake { message: "a holiday's name can't have digits: {one_day_per_line}" }
  }

  name
}

fn read_weekdays(words: [Str]) -> List<Weekday> fails Mistake {
  if words is ["never"] { return [] }

  // A line that was left unfinished would otherwise open the court on weekends.
  if words.is_empty() or words.has("never") {
    fail expected(`"closed WEEKDAY ..." or just "closed never"`)
  }

  var weekdays = List<Weekday>()
  for word in words {
    weekdays.push_unique(Weekday.from_name(word.lower_ascii())
      else fail Mistake { message: "{word} isn't a day of the week" })
  }

  weekdays
}

pub fn read_case(text: Str) -> Case fails SyntaxError {
  var case = Case {}
  each_statement(text, words => {
    if words is [name, "extended" | "set" | "vacated", ..] {
      case.changes.get_or_insert(name, []).push(read_change(words[1..]))
      return
    }

    event = words[0]
    if case.dates.has(event) or case.methods.has(event) {
      fail Mistake { message: "{event} is entered twice" }
    }

    match words[1..] {
      [day] => case.dates[event] = read_date(day)
      ["by", method] => case.methods[event] = method
      [day, "by", method] => {
        case.dates[event] = read_date(day)
        case.methods[event] = method
      }
      else => fail expected(`"EVENT DATE", "EVENT DATE by METHOD" or "EVENT by METHOD"`)
    }
  })

  case
}

fn read_change(words: [Str]) -> Change fails Mistake {
  (effect, used) = read_effect(words)
  rest = words[used..]
  match rest {
    ["on", day] => Change { effect, granted: read_date(day) }
    ["on", day, "because", _, ..] => Change {
      effect,
      granted: read_date(day),
      reason: rest[3..].join(" "),
    }
    else => fail expected(`"on DATE" or "on DATE because REASON", for when the change was granted`)
  }
}

// Reads the effect that the words begin with, and says how many words it took.
fn read_effect(words: [Str]) -> (Effect, Size) fails Mistake {
  match words {
    ["extended", ..] => {
      (period, used) = read_period(words[1..])
      (:extended(period), used + 1)
    }
    ["set", "to", day, ..] => (:set_to(read_date(day)), 3)
    ["vacated", ..] => (:vacated, 1)
    else => fail expected(`"extended PERIOD", "set to DATE" or "vacated"`)
  }
}

// This only reads the lines. `Rulebook.new` checks that they fit together.
pub fn read_rules(text: Str) -> Draft fails SyntaxError {
  var draft = Draft {}
  each_statement(text, words => match words {
    ["event", name] if begins_comment(name) => fail Mistake {
      message: "an event's name can't begin with #, since its line in a case would be a comment",
    }
    ["event", name] => draft.events.push(name)
    ["event", ..] => fail expected(`"event NAME", where NAME is one word`)
    ["delivery", method, "adds", ..] => draft.deliveries.push(read_delivery(method, words[3..]))
    ["delivery", ..] => fail expected(`"delivery METHOD adds ..."`)
    ["deadline", name, "=", ..] if begins_comment(name) => fail Mistake {
      message: "a deadline's name can't begin with #, since its changes would be comments",
    }
    ["deadline", name, "=", ..] =>
      draft.rules.push(Rule { name, formula: read_formula(words[3..]) })
    ["deadline", ..] => fail expected(`"deadline NAME = ...", where NAME is one word`)
    ["order", first, "before", second] => draft.orders.push(Order { first, second })
    ["order", first, "on", "or", "before", second] =>
      draft.orders.push(Order { first, second, allows_same_day: true })
    ["order", ..] => fail expected(`"order NAME before NAME" or "order NAME on or before NAME"`)
    else => fail expected(`"event", "delivery", "deadline" or "order"`)
  })

  draft
}

fn read_delivery(method: Str, words: [Str]) -> Delivery fails Mistake {
  if words is ["nothing"] {
    return Delivery { method, extra: Period { amount: 0, unit: :calendar_days } }
  }

  (extra, used) = read_period(words)
  match words[used..] {
    [] => Delivery { method, extra }
    ["after", "rolling"] => Delivery { method, extra, after_rolling: true }
    else => fail expected(`"after rolling" or the end of the line`)
  }
}

fn read_formula(words: [Str]) -> Formula fails Mistake {
  choice: Choice = match words {
    ["earlier", "of", ..] => :earlier
    ["later", "of", ..] => :later
    else => return :single(read_term(words))
  }

  terms = words[2..].split_where(word => word == "and")
  [first, second] = terms else fail expected(`two dates, as in "later of ... and ..."`)
  :choice(choice, read_term(first), read_term(second))
}

fn read_term(words: [Str]) -> Term fails Mistake {
  if words is [name] { return :deadline(name) }

  (period, used) = read_period(words)
  (direction, from) = match words[used..] {
    ["after", name, ..] => (Direction.forward, name)
    ["before", name, ..] => (Direction.backward, name)
    else => fail expected(`"after NAME" or "before NAME"`)
  }

  delivery_of: Text? = match words[used + 2..] {
    [] => none
    ["plus", "delivery"] => from
    ["plus", "delivery", "of", event] => event
    else => fail expected(`"plus delivery", "plus delivery of EVENT" or the end of the count`)
  }

  :count(Count { period, direction, from, delivery_of })
}

// Reads the period that the words begin with, and says how many words it took.
fn read_period(words: [Str]) -> (Period, Size) fails Mistake {
  (unit, used): (Unit, Size) = match words {
    [_, "day" | "days", ..] => (:calendar_days, 2)
    [_, "calendar", "day" | "days", ..] => (:calendar_days, 3)
    [_, "court", "day" | "days", ..] => (:court_days, 3)
    [_, "month" | "months", ..] => (:months, 2)
    else => fail expected(`a period, such as "21 calendar days", "5 court days" or "6 months"`)
  }

  (Period { amount: read_amount(words[0]), unit }, used)
}

fn read_amount(word: Str) -> Size fails Mistake {
  if word.parse_digits(10) is some(number) and Size.of(number) is some(amount) { return amount }
  fault = if word.bytes.all(byte => byte.is_digit()) {
    "is too large"
  } else {
    "isn't a whole number, 0 or more"
  }

  fail Mistake { message: "{word} {fault}" }
}
