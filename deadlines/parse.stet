// Reads the text formats that README.md describes. Each has one statement on a line.

pub module

import time { Date }
import ./calendar { Calendar, Weekday }
import ./schedule { Case }

// `line` counts from 1, and is none if the fault is that a line is missing.
pub data SyntaxError { line: Int?, message: Text }

pub SyntaxError is Shown {
  fn text(self) -> Text {
    if @line is some(line) { "line {line}: {@message}" } else { @message }
  }
}

// A fault in the line that's being read.
data Mistake { message: Text }

fn expected(form: Str) -> Mistake { Mistake { message: "expected {form}" } }

// Passes on the words of each line that isn't blank or a comment.
fn each_statement(text: Str, handle: fn([Str]) fails Mistake) fails SyntaxError {
  for at, line in text.trim_prefix("\u{feff}").lines() {
    words = line.words().list()
    if words.is_empty() or words[0].starts_with("#") { continue }
    handle(words) catch e { fail SyntaxError { line: at + 1, message: e.message } }
  }
}

fn read_date(word: Str) -> Date fails Mistake {
  Date.parse(word) else fail Mistake { message: "{word} isn't a real date, written as YYYY-MM-DD" }
}

pub fn read_calendar(text: Str) -> Calendar fails SyntaxError {
  var span: (Date, Date)? = none, closed: List<Weekday>? = none, holidays = Map<Date, Text>()
  each_statement(text, words => match words {
    ["covers", first, "to", last] => {
      if span is not none {
        fail Mistake { message: "there's already a \"covers\" line" }
      }

      (from, to) = (read_date(first), read_date(last))
      if from > to { fail Mistake { message: "{from} is after {to}" } }
      span = (from, to)
    }
    ["closed", ..] => {
      if closed is not none {
        fail Mistake { message: "there's already a \"closed\" line" }
      }

      closed = read_weekdays(words[1..])
    }
    ["holiday", day, _, ..] => {
      (date, name) = (read_date(day), words[2..].join(" "))
      holidays[date] = if holidays.get(date) is some(other) { "{other}, {name}" } else { name }
    }
    else => fail expected(`"covers DATE to DATE", "closed WEEKDAY ..." or "holiday DATE NAME"`)
  })

  (first, last) = span else fail SyntaxError {
    line: none,
    message: `a line "covers DATE to DATE" has to say for which dates the holidays are complete`,
  }

  var calendar = Calendar { first, last, holidays }
  if closed is some(weekdays) { calendar.closed_weekdays = weekdays }

  // Its year may be mistyped, and then the real holiday would count as open.
  for date, name in calendar.holidays {
    if not calendar.covers(date) {
      fail SyntaxError { line: none, message: "{name} is on {date}, outside {first} to {last}" }
    }
  }

  calendar
}

fn read_weekdays(words: [Str]) -> List<Weekday> fails Mistake {
  var weekdays = List<Weekday>()
  for word in words {
    weekdays.push_unique(Weekday.from_name(word.lower_ascii())
      else fail Mistake { message: "{word} isn't a day of the week" })
  }

  weekdays
}

pub fn read_case(text: Str) -> Case fails SyntaxError {
  var case = Case {}
  each_statement(text, words => {
    event = words[0]
    if case.dates.has(event) or case.methods.has(event) {
      fail Mistake { message: "{event} is entered twice" }
    }

    match words[1..] {
      [day] => case.dates[event] = read_date(day)
      ["by", method] => case.methods[event] = method
      [day, "by", method] => {
        case.dates[event] = read_date(day)
        case.methods[event] = method
      }
      else => fail expected(`"EVENT DATE", "EVENT DATE by METHOD" or "EVENT by METHOD"`)
    }
  })

  case
}
