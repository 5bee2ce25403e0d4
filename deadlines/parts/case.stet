// What's entered for one case, and why it may be refused.

part of deadlines

// What's known of a case's events, by name. An event may have a delivery method and no date yet, as
// when a notice is going to be mailed. A deadline's `changes` may be listed in any order.
pub data Case {
  dates: Map<Text, Date> = Map(),
  methods: Map<Text, Text> = Map(),
  changes: Map<Text, List<Change>> = Map(),
}

// In the order that they were granted.
pub fn Case.changes_to(self, name: Str) -> List<Change> {
  claim if @changes.get(name) is some(given) {
    is_permutation(result, given)
  } else {
    result.is_empty()
  }

  claim every at, each in result {
    every earlier in 0..at { result[earlier].granted <= each.granted }
  }

  listed = @changes.get(name) else return []
  listed.sorted_by(each => each.granted)
}

// The event whose delivery method the term needs, if the case doesn't give it.
fn Case.missing_method(self, term: Term) -> Text? {
  // The claims of `derive` rely on this function, so it has its own.
  claim every event: Text {
    (result == event)
      == (term is :count(count) and count.delivery_of == event and not @methods.has(event))
  }

  :count(Count { delivery_of: some(event), .. }) = term else return none
  if @methods.has(event) { none } else { event }
}

fn Case.without_changes(self) -> Case {
  claim result.has_same_entries(self) and result.changes.is_empty()

  Case { dates: @dates, methods: @methods }
}

pub type CaseError =
  | unknown_event(Text)
  | unknown_method(event: Text, method: Text)
  | date_for_deadline(Text)
  | unknown_deadline(Text)
  | invalid_changes(deadline: Text, fault: Fault)

pub CaseError is Shown {
  fn text(self) -> Text {
    match self {
      :unknown_event(name) => "{name} isn't one of the rules' events"
      :unknown_method(event, method) =>
        "{event} is by {method}, which isn't one of the rules' delivery methods"
      :date_for_deadline(name) =>
        "{name} is a deadline, so to give it a date, write \"{name} set to DATE on DATE\""
      :unknown_deadline(name) => "{name} can't be changed, as it isn't one of the rules' deadlines"
      :invalid_changes(name, :same_day(granted)) =>
        "{name} has two changes that were granted on {granted}, so their order isn't known"
      :invalid_changes(name, :extends_vacated(granted)) =>
        "{name} is extended on {granted}, but it was vacated, and has no date until it's set to one"
      :invalid_changes(name, :set_to_closed_day(day)) =>
        "{name} is set to {day.date}, when the court is closed ({day.reason()})"
      :invalid_changes(name, :set_outside_calendar(date)) =>
        "{name} is set to {date}, which is outside the calendar"
    }
  }
}

// A misspelled event would otherwise just leave its deadlines unknown.
fn Case.check(self, calendar: Calendar, book: Rulebook) fails CaseError {
  claim succeeds == (@fits(book) and @has_valid_changes(calendar, book))

  for name, _ in @dates {
    if book.events.has(name) { continue }
    if book.positions.has(name) { fail :date_for_deadline(name) }
    fail :unknown_event(name)
  }

  for event, method in @methods {
    if not book.events.has(event) { fail :unknown_event(event) }
    if not book.deliveries.has(method) { fail :unknown_method(event, method) }
  }

  for name, _ in @changes {
    if not book.positions.has(name) { fail :unknown_deadline(name) }
    if change.first_fault(@changes_to(name), calendar) is some(fault) {
      fail :invalid_changes(name, fault)
    }
  }
}

pub spec fn Case.fits(self, book: Rulebook) -> Bool {
  (every event, _ in @dates { book.events.has(event) })
    and every event, method in @methods { book.events.has(event) and book.deliveries.has(method) }
}

pub spec fn Case.has_valid_changes(self, calendar: Calendar, book: Rulebook) -> Bool {
  every name, _ in @changes {
    book.positions.has(name) and change.are_valid(@changes_to(name), calendar)
  }
}

// All that was entered in the other case is the same in this one.
pub spec fn Case.extends(self, other: Case) -> Bool {
  (every event, date in other.dates { @dates.get(event) == date })
    and every event, method in other.methods { @methods.get(event) == method }
}

// The two cases differ at most in their changes.
pub spec fn Case.has_same_entries(self, other: Case) -> Bool {
  @extends(other) and other.extends(self)
}
