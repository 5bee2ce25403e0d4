// Works out one term of a rule, from a date or from limits. The spec functions stand below the code
// that they judge, and are written apart from it so that one slip can't change both.

part of deadlines

// How one term of a rule got its date, or why it has none.
pub type Working =
  | counted(Counting)
  | copied(Date)  // The term is another deadline.
  | needs_date(Text)
  | needs_delivery(Text)
  | outside_calendar

pub fn Working.date(self) -> Date? {
  // The claims of `derive` rely on this function, so it has its own.
  claim if self is :counted(counting) { result == counting.end }
  claim if self is :copied(date) { result == date }

  match self {
    :counted(counting) => counting.end
    :copied(date) => date
    :needs_date(_) | :needs_delivery(_) | :outside_calendar => none
  }
}

// One term of a rule. If the deadline that it depends on has limits in place of a date, the term is
// also worked out from each of those. If that working is `outside_calendar`, the limit is cut off.
//
// If the term is waiting for the delivery method of an event, `missing_method` names that event.
// `from_earliest` and `from_latest` then suppose the methods that end earliest and latest, which
// `Counting.method` names, and both start from the source's date if it has one. A firm with no
// methods has none to suppose, so they're `needs_delivery` in place of a count, and aren't cut off.
// Either is none if there's no date or limit for it to start from.
pub data Side {
  working: Working,
  from_earliest: Working? = none,
  from_latest: Working? = none,
  missing_method: Text? = none,
}

pub fn Side.limits(self) -> Limits {
  // The claims of `standing_from` rely on this function, so it has its own.
  claim result.earliest == (@working.date() else @from_earliest?.date())
  claim result.latest == (@working.date() else @from_latest?.date())

  if @working.date() is some(date) { return Limits { earliest: date, latest: date } }
  Limits { earliest: @from_earliest?.date(), latest: @from_latest?.date() }
}

internal fn Side.working_for(self, bound: Bound) -> read Working? {
  match bound {
    :earliest => @from_earliest
    :latest => @from_latest
  }
}

fn Side.standing(self) -> Standing {
  if @working.date() is some(date) { Standing { date } } else { Standing { limits: @limits() } }
}

// The calendar is too short for its date, or for one of its limits.
fn Side.leaves_calendar(self) -> Bool {
  @working is :outside_calendar
    or @from_earliest is some(:outside_calendar)
    or @from_latest is some(:outside_calendar)
}

spec fn Side.is_outside_calendar(self) -> Bool {
  any working in [some(@working), @from_earliest, @from_latest] {
    working is some(:outside_calendar)
  }
}

fn side_for(term: Term, calendar: Calendar, book: Rulebook, case: Case, source: Standing) -> Side {
  proved require case.fits(book)

  claim result.follows_term(term, calendar, book, case, source)

  if case.missing_method(term) is some(event) and term is :count(count) {
    return side_without_method(count, event, calendar, book, source)
  }

  Side {
    working: work_out(term, calendar, book, case, source.date),
    from_earliest: source.limits.earliest.map(date => work_out(term, calendar, book, case, date)),
    from_latest: source.limits.latest.map(date => work_out(term, calendar, book, case, date)),
  }
}

// The term is worked out from its source's date, and from each limit that its source has. While
// it's waiting for a method it has no date, and its source's date stands for both limits.
spec fn Side.follows_term(
  self,
  term: Term,
  calendar: Calendar,
  book: Rulebook,
  case: Case,
  source: Standing,
) -> Bool {
  starts = starts_of_limits(term, case, source)
  @working.explains(term, calendar, book, case, source.date)
    and @missing_method == case.missing_method(term)
    and (@missing_method is none or @working.date() is none)
    and (@from_earliest is none) == (starts.earliest is none)
    and (@from_latest is none) == (starts.latest is none)
    and (if @from_earliest is some(working) and starts.earliest is some(start) {
      working.explains_limit(:earliest, term, calendar, book, case, start)
    })
    and if @from_latest is some(working) and starts.latest is some(start) {
      working.explains_limit(:latest, term, calendar, book, case, start)
    }
}

spec fn starts_of_limits(term: Term, case: Case, source: Standing) -> Limits {
  if source.date is none or case.missing_method(term) is none { return source.limits }
  Limits { earliest: source.date, latest: source.date }
}

// A method is supposed just if the case gives none.
spec fn Working.explains_limit(
  self,
  bound: Bound,
  term: Term,
  calendar: Calendar,
  book: Rulebook,
  case: Case,
  start: Date,
) -> Bool {
  (:count(count), some(event)) =
    (term, case.missing_method(term)) else return @explains(term, calendar, book, case, start)
  @supposes_method(bound, count, event, calendar, book, start)
}

// `source` is the date of what the term depends on, or one of its limits.
fn work_out(term: Term, calendar: Calendar, book: Rulebook, case: Case, source: Date?) -> Working {
  proved require case.fits(book) and case.missing_method(term) is none

  claim result.explains(term, calendar, book, case, source)

  start = source else return :needs_date(term.source())
  :count(count) = term else return :copied(start)

  var delivery: Delivery? = none
  if count.delivery_of is some(event) { delivery = book.deliveries[case.methods[event]] }
  :counted(
    counting.count(calendar, start, count.period, count.direction, delivery)
      else return :outside_calendar
  )
}

// A count is only said to leave the calendar if there's no right way to count it within it.
spec fn Working.explains(
  self,
  term: Term,
  calendar: Calendar,
  book: Rulebook,
  case: Case,
  source: Date?,
) -> Bool {
  opaque
  start = source else return self is :needs_date(name) and name == term.source()
  :count(count) = term else return self is :copied(date) and date == start
  if count.delivery_of is some(event) and not case.methods.has(event) {
    return self is :needs_delivery(name) and name == event
  }

  delivery = if count.delivery_of is some(event) {
    book.deliveries.get(case.methods[event])
  } else {
    none
  }

  match self {
    :counted(counting) => counting.is_right(
      calendar, start, count.period, count.direction, delivery,
    )
      and calendar.is_open(counting.end)
      and every other: Counting {
        if other.is_right(calendar, start, count.period, count.direction, delivery) {
          other.end == counting.end
        }
      }
    :outside_calendar => every counting: Counting {
      not counting.is_right(calendar, start, count.period, count.direction, delivery)
    }
    :copied(_) | :needs_date(_) | :needs_delivery(_) => false
  }
}

// The count is waiting for the delivery method of `event`, so at most it has limits.
fn side_without_method(
  count: Count,
  take event: Text,
  calendar: Calendar,
  book: Rulebook,
  source: Standing,
) -> Side {
  (working, starts): (Working, Limits) = match source.date {
    some(date) => (:needs_delivery(event), Limits { earliest: date, latest: date })
    none => (:needs_date(count.from), source.limits)
  }

  Side {
    working,
    from_earliest: starts.earliest.map(
      date => suppose_method(:earliest, count, event, calendar, book, date)
    ),
    from_latest: starts.latest.map(
      date => suppose_method(:latest, count, event, calendar, book, date)
    ),
    missing_method: event,
  }
}

// Counts from `start` by whichever of the firm's methods gives this limit.
fn suppose_method(
  bound: Bound,
  count: Count,
  event: Text,
  calendar: Calendar,
  book: Rulebook,
  start: Date,
) -> Working {
  claim result.supposes_method(bound, count, event, calendar, book, start)

  speed = speed_for(bound, count.direction)
  found = methods.count_by(speed, book.deliveries, calendar, start, count.period, count.direction)
  match take found {
    :counted(counting) => :counted(counting)
    :no_methods => :needs_delivery(event)
    :outside_calendar => :outside_calendar
  }
}

// It's what `count_by` finds, and that function claims what this is.
spec fn Working.supposes_method(
  self,
  bound: Bound,
  count: Count,
  event: Text,
  calendar: Calendar,
  book: Rulebook,
  start: Date,
) -> Bool {
  opaque
  (speed, period, direction) = (speed_for(bound, count.direction), count.period, count.direction)

  // The prover doesn't suppose that a spec function's calls return, as this one could run out of
  // memory. Without `returns _`, the lemmas couldn't use the claims of `count_by`.
  methods.count_by(speed, book.deliveries, calendar, start, period, direction) returns _
    and match methods.count_by(speed, book.deliveries, calendar, start, period, direction) {
      :counted(counted) => self is :counted(counting) and counting == counted
      :no_methods => self is :needs_delivery(name) and name == event
      :outside_calendar => self is :outside_calendar
    }
}

table speed_for(bound: Bound, direction: Direction) -> Speed {
  :earliest | :forward  => :quickest
  :latest   | :forward  => :slowest
  :earliest | :backward => :slowest
  :latest   | :backward => :quickest
}
