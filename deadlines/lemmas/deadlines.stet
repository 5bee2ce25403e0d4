// Lemmas about how deadlines depend on the dates before them.

part of deadlines

// A deadline isn't affected by the date or the limits of what its rule doesn't name.
proof fn still_follows(
  deadline: Deadline,
  calendar: Calendar,
  book: Rulebook,
  case: Case,
  old_dates: Map<Text, Date>,
  old_limits: Map<Text, Limits>,
  dates: Map<Text, Date>,
  limits: Map<Text, Limits>,
) {
  require deadline.follows_rule(calendar, book, case, old_dates, old_limits)
  require every term in deadline.rule.formula.terms() {
    dates.get(term.source()) == old_dates.get(term.source())
      and limits.get(term.source()) == old_limits.get(term.source())
  }

  claim deadline.follows_rule(calendar, book, case, dates, limits)
}

// What `derive` claims of its deadlines.
spec fn Schedule.is_derived(self, calendar: Calendar, book: Rulebook, case: Case) -> Bool {
  are_derived(@deadlines, @dates, @limits, calendar, book, case)
}

// How the deadline stood after the first `done` of its changes.
spec fn Deadline.stood(self, done: Int) -> Standing {
  standing_after(@changes, done, @standing_by_rule())
}

// What `derive` claims of each deadline by itself.
spec fn Deadline.is_sound(self, calendar: Calendar) -> Bool {
  (if @date is some(date) { calendar.is_open(date) })
    and (@date is none) == @is_held_up()
    and @is_rule_replaced()
      == (any each in @changes { each.change.effect is :set_to(_) | :vacated })
    and @is_vacated() == (@changes.last()?.change.effect is some(:vacated))
}

proof fn follows_soundly(
  deadline: Deadline,
  calendar: Calendar,
  book: Rulebook,
  case: Case,
  dates: Map<Text, Date>,
  limits: Map<Text, Limits>,
) {
  require case.has_valid_changes(calendar, book)
  require deadline.follows_rule(calendar, book, case, dates, limits)
  require deadline.follows_changes(calendar, book, case)
  require every term in deadline.rule.formula.terms() {
    if term is :deadline(name) and dates.get(name) is some(date) { calendar.is_open(date) }
  }

  claim deadline.is_sound(calendar)

  changes = case.changes_to(deadline.rule.name)
  prove change.are_valid(changes, calendar)
  first = change.last_replacement(changes)
  prove deadline.is_rule_replaced() == (first is not none)
  prove if deadline.standing_by_rule().date is some(date) { calendar.is_open(date) }
  prove (deadline.standing_by_rule().date is none) == any side in deadline.sides {
    side.working is :needs_date(_) | :needs_delivery(_) | :outside_calendar
  }

  start = if first is some(at) { at + 1 } else { 0 }
  prove every at in start..changes.size { deadline.changes[at].outcome is :extended(_) }
  prove every at in 0..start { deadline.changes[at].outcome is not :extended(_) }
  extensions_keep_a_date(start, changes.size, deadline, calendar, book, case)
  prove deadline.is_vacated() == (deadline.changes.last()?.change.effect is some(:vacated))
  prove if deadline.date is some(date) { calendar.is_open(date) }
  prove (deadline.date is none) == deadline.is_held_up()
}

// A run of extensions gives a date just if it began with one, and none of them leaves the calendar.
proof fn extensions_keep_a_date(
  start: Int,
  done: Int,
  deadline: Deadline,
  calendar: Calendar,
  book: Rulebook,
  case: Case,
) {
  require deadline.follows_changes(calendar, book, case)
  require 0 <= start <= done <= deadline.changes.size
  require every at in start..done { deadline.changes[at].outcome is :extended(_) }
  decreases done

  claim (deadline.stood(done).date is none)
    == (deadline.stood(start).date is none or any at in start..done {
      deadline.changes[at].outcome is :extended(side) and side.working is :outside_calendar
    })

  if start < done {
    extensions_keep_a_date(start, done - 1, deadline, calendar, book, case)
  }
}

// Each induction on the rules rests on this.
proof fn needs_only_earlier(book: Rulebook, at: Int) {
  require 0 <= at < book.rules.size

  claim every term in book.rules[at].formula.terms() {
    book.events.has(term.source())
      or any earlier in 0..at { book.rules[earlier].name == term.source() }
  }
}

proof fn all_are_kept(
  done: Int,
  book: Rulebook,
  calendar: Calendar,
  case: Case,
  now: Schedule,
  longer: Calendar,
  fuller: Case,
  later: Schedule,
) {
  require longer.extends(calendar) and fuller.extends(case) and fuller.fits(book)
  require every name: Text { fuller.changes.get(name) == case.changes.get(name) }
  require now.is_derived(calendar, book, case) and later.is_derived(longer, book, fuller)
  require 0 <= done <= book.rules.size
  decreases done

  claim every at in 0..done { now.name_is_kept_by(later, book.rules[at].name) }

  if done > 0 {
    all_are_kept(done - 1, book, calendar, case, now, longer, fuller, later)
    needs_only_earlier(book, done - 1)
    prove every event in book.events { now.name_is_kept_by(later, event) }
    (before, after) = (now.deadlines[done - 1], later.deadlines[done - 1])
    rule_is_kept(book, calendar, case, now, before, longer, fuller, later, after)
    changes_are_kept(before.changes.size, book, calendar, case, before, longer, fuller, after)
    prove now.name_is_kept_by(later, book.rules[done - 1].name)
  }
}

spec fn Schedule.standing(self, name: Text) -> Standing { standing_of(name, @dates, @limits) }

spec fn Schedule.name_is_kept_by(self, later: Schedule, name: Text) -> Bool {
  opaque
  now = @standing(name)
  now.is_kept_by(later.dates.get(name)) and (now.date is none or now.limits == Limits {})
}

proof fn rule_is_kept(
  book: Rulebook,
  calendar: Calendar,
  case: Case,
  now: Schedule,
  before: Deadline,
  longer: Calendar,
  fuller: Case,
  later: Schedule,
  after: Deadline,
) {
  require longer.extends(calendar) and fuller.extends(case) and before.rule == after.rule
  require fuller.fits(book)
  require before.follows_rule(calendar, book, case, now.dates, now.limits)
  require after.follows_rule(longer, book, fuller, later.dates, later.limits)
  require every term in before.rule.formula.terms() { now.name_is_kept_by(later, term.source()) }

  claim before.standing_by_rule().is_kept_by(after.standing_by_rule().date)

  prove every at, term in before.rule.formula.terms() {
    before.sides[at].standing().is_kept_by(after.sides[at].working.date())
  } by {
    (source, final) = (now.standing(term.source()), later.standing(term.source()))
    side_is_kept(
      term,
      book,
      calendar,
      case,
      source,
      before.sides[at],
      longer,
      fuller,
      final,
      after.sides[at],
    )
  }
}

// By induction on a deadline's changes.
proof fn changes_are_kept(
  done: Int,
  book: Rulebook,
  calendar: Calendar,
  case: Case,
  before: Deadline,
  longer: Calendar,
  fuller: Case,
  after: Deadline,
) {
  require longer.extends(calendar) and fuller.extends(case) and before.rule == after.rule
  require fuller.fits(book)
  require before.follows_changes(calendar, book, case)
    and after.follows_changes(longer, book, fuller)
  require before.standing_by_rule().is_kept_by(after.standing_by_rule().date)
  require fuller.changes.get(before.rule.name) == case.changes.get(before.rule.name)
  require 0 <= done <= before.changes.size
  decreases done

  claim after.changes.size == before.changes.size
  claim before.stood(done).is_kept_by(after.stood(done).date)

  prove case.changes_to(before.rule.name) == fuller.changes_to(before.rule.name)

  if done > 0 {
    changes_are_kept(done - 1, book, calendar, case, before, longer, fuller, after)
    (one, other) = (before.changes[done - 1], after.changes[done - 1])
    if one.change.effect is :extended(period)
        and one.outcome is :extended(side)
        and other.outcome is :extended(final) {
      side_is_kept(
        extension_of(before.rule.name, period),
        book,
        calendar,
        case,
        before.stood(done - 1),
        side,
        longer,
        fuller,
        after.stood(done - 1),
        final,
      )
    }
  }
}

proof fn side_is_kept(
  term: Term,
  book: Rulebook,
  calendar: Calendar,
  case: Case,
  source: Standing,
  before: Side,
  longer: Calendar,
  fuller: Case,
  final: Standing,
  after: Side,
) {
  require longer.extends(calendar) and fuller.extends(case) and source.is_kept_by(final.date)
  require fuller.fits(book) and (source.date is none or source.limits == Limits {})
  require before.follows_term(term, calendar, book, case, source)
  require after.follows_term(term, longer, book, fuller, final)

  claim before.standing().is_kept_by(after.working.date())

  working_is_kept(
    term, book, calendar, case, source.date, before.working, longer, fuller, after.working,
  )
  starts = starts_of_limits(term, case, source)
  if before.from_earliest is some(carried) and starts.earliest is some(from) {
    limit_is_kept(
      :earliest, term, book, calendar, case, from, carried, longer, fuller, final.date,
      after.working,
    )
  }

  if before.from_latest is some(carried) and starts.latest is some(from) {
    limit_is_kept(
      :latest, term, book, calendar, case, from, carried, longer, fuller, final.date, after.working,
    )
  }
}

proof fn limit_is_kept(
  bound: Bound,
  term: Term,
  book: Rulebook,
  calendar: Calendar,
  case: Case,
  from: Date,
  before: Working,
  longer: Calendar,
  fuller: Case,
  source: Date?,
  after: Working,
) {
  require longer.extends(calendar) and fuller.extends(case) and fuller.fits(book)
  require before.explains_limit(bound, term, calendar, book, case, from)
  require after.explains(term, longer, book, fuller, source)

  claim if before.date() is some(carried) and after.date() is some(final) {
    source is some(start) and match bound {
      :earliest => if from <= start { carried <= final }
      :latest => if from >= start { carried >= final }
    }
  }

  if case.missing_method(term) is none {
    workings_keep_order(term, book, calendar, case, from, before, longer, fuller, source, after)
  } else if term is :count(count)
      and count.delivery_of is some(event)
      and after is :counted(other)
      and fuller.methods.get(event) is some(method) {
    prove source == other.start
    (period, direction, delivery) = (count.period, count.direction, book.deliveries[method])
    prove methods.is_count(other, longer, period, direction, delivery)
    prove if before is :counted(one) {
      speed_for(bound, direction).is_limit(one.end, calendar, from, period, direction, delivery)
    }
  }
}

proof fn working_is_kept(
  term: Term,
  book: Rulebook,
  calendar: Calendar,
  case: Case,
  source: Date?,
  before: Working,
  longer: Calendar,
  fuller: Case,
  after: Working,
) {
  require longer.extends(calendar) and fuller.extends(case)
  require before.explains(term, calendar, book, case, source)

  claim if before.date() is some(date) {
    source is not none
      and if after.explains(term, longer, book, fuller, source) { after.date() == date }
  }

  if before is :counted(counted) and term is :count(count) and source is some(start) {
    delivery = if count.delivery_of is some(event) and case.methods.get(event) is some(method) {
      book.deliveries.get(method)
    } else {
      none
    }

    prove counted.is_right(calendar, start, count.period, count.direction, delivery)
    prove every each in counted.steps { each.is_right(longer, count.direction) } by {
      step.stays_right(calendar, longer, each.move, count.direction)
    }

    prove counted.is_right(longer, start, count.period, count.direction, delivery)
  }
}

// A working from a limit, and one from the date that came later, end in the order that they began.
proof fn workings_keep_order(
  term: Term,
  book: Rulebook,
  calendar: Calendar,
  case: Case,
  limit: Date?,
  before: Working,
  longer: Calendar,
  fuller: Case,
  source: Date?,
  after: Working,
) {
  require longer.extends(calendar) and fuller.extends(case)
  require before.explains(term, calendar, book, case, limit)
  require after.explains(term, longer, book, fuller, source)

  claim if before.date() is some(carried) and after.date() is some(final) {
    limit is some(from)
      and source is some(start)
      and (if from <= start { carried <= final })
      and if from >= start { carried >= final }
  }

  if before is :counted(one) and after is :counted(other) and term is :count(count) {
    delivery = if count.delivery_of is some(event) and case.methods.get(event) is some(method) {
      book.deliveries.get(method)
    } else {
      none
    }

    prove limit == one.start and source == other.start
    prove one.is_right(calendar, one.start, count.period, count.direction, delivery)
    prove every each in one.steps { each.is_right(longer, count.direction) } by {
      step.stays_right(calendar, longer, each.move, count.direction)
    }

    prove one.is_right(longer, one.start, count.period, count.direction, delivery)
    prove other.is_right(longer, other.start, count.period, count.direction, delivery)
    counting.counts_keep_order(longer, one, other, count.period, count.direction, delivery)
    counting.counts_keep_order(longer, other, one, count.period, count.direction, delivery)
  }
}
