// Writes a world out as the three files, and has the library read them.

import ../calendar { Calendar }
import ../deadlines { Case }
import ../parse
import ../rulebook { Rulebook }
import ./world { Edit, Leg, World, extension, first_day, last_day, weekdays }

pub data Inputs { calendar: Calendar, book: Rulebook, case: Case }

// The case has these changes in place of the world's edits.
pub fn inputs_of(world: World, changes: [Edit]) -> Inputs {
  Inputs {
    calendar: parse.read_calendar(world.calendar_text()),
    book: Rulebook.new(parse.read_rules(world.rules_text())),
    case: parse.read_case(world.case_text(changes)),
  }
}

fn World.calendar_text(self) -> Text {
  var text = "covers {@season.written(first_day)} to {@season.written(last_day)}\n"
  if @weekend is some(closed) {
    days: Text = if closed.is_empty() {
      "never"
    } else {
      closed.map(day => weekdays[day]).join(" ")
    }

    text.add("closed {days}\n")
  }

  for day in @holidays {
    if first_day <= day <= last_day { text.add("holiday {@season.written(day)} Holiday\n") }
  }

  text
}

// The rules are written last to first, so that the library has to sort them.
fn World.rules_text(self) -> Text {
  var text = "event n0\nevent n1\n"
  for method in @methods() { text.add("delivery {method.name} adds {method.words}\n") }
  for at, shape in reverse @shapes {
    known = at + 2
    formula = match shape {
      :one(leg) => leg.words(known)
      :earlier(a, b) => "earlier of {a.words(known)} and {b.words(known)}"
      :later(a, b) => "later of {a.words(known)} and {b.words(known)}"
    }

    text.add("deadline n{known} = {formula}\n")
  }

  for order in @orders() {
    relation = if order.allows_same_day { "on or before" } else { "before" }
    text.add("order n{order.first} {relation} n{order.second}\n")
  }

  text
}

fn Leg.words(self, known: Int) -> Text {
  if @is_just_a_name(known) { return "n{@source % known}" }
  "{@size()} {@kind.words} {if @is_forward { "after" } else { "before" }} n{@source % known}"
    + if @adds_delivery { " plus delivery of n0" } else { "" }
}

fn World.case_text(self, changes: [Edit]) -> Text {
  var text = ""
  for at, day in @events {
    date = if day is some(known) { " {@season.written(known)}" } else { "" }
    method = if at == 0 and @method is some(used) { " by {used.name}" } else { "" }
    if date + method != "" { text.add("n{at}{date}{method}\n") }
  }

  for change in changes {
    effect: Text = match change.act {
      :extend(amount, kind) => "extended {extension(amount, kind).size()} {kind.words}"
      :set(day) => "set to {@season.written(day)}"
      :vacate => "vacated"
    }

    text.add("n{change.target + 2} {effect} on {@season.written(change.granted + 1)}\n")
  }

  text
}
