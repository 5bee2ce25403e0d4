// Lemmas that show a deadline to have the same date or limits in two schedules. The later one may
// have a longer calendar, and its case may have other changes. A longer calendar can only matter to
// a count that left the first one, so each lemma asks that none did, or else that each calendar
// extends the other, and they cover the same days.

part of deadlines

// By induction on the rules.
proof fn unaffected_stay(
  done: Int,
  affected: Set<Text>,
  book: Rulebook,
  calendar: Calendar,
  case: Case,
  now: Schedule,
  longer: Calendar,
  other: Case,
  later: Schedule,
) {
  require longer.extends(calendar) and other.has_same_entries(case)
  require calendar.extends(longer)
    or every deadline in now.deadlines { deadline.is_inside_calendar() }
  require are_affected(affected, book, case, other)
  require now.is_derived(calendar, book, case) and later.is_derived(longer, book, other)
  require 0 <= done <= book.rules.size
  decreases done

  claim every at in 0..done {
    affected.has(book.rules[at].name) or now.agrees_on(later, book.rules[at].name)
  }

  if done > 0 {
    unaffected_stay(done - 1, affected, book, calendar, case, now, longer, other, later)
    if not affected.has(book.rules[done - 1].name) {
      needs_only_earlier(book, done - 1)
      prove every event in book.events { now.agrees_on(later, event) }
      (before, after) = (now.deadlines[done - 1], later.deadlines[done - 1])
      if not before.is_rule_replaced() {
        rule_stays(book, calendar, case, now, before, longer, other, later, after)
      }

      changes_stay(before.changes.size, book, calendar, case, before, longer, other, after)
      prove now.agrees_on(later, book.rules[done - 1].name)
    }
  }
}

spec fn Schedule.agrees_on(self, later: Schedule, name: Text) -> Bool {
  opaque
  @standing(name) == later.standing(name)
}

spec fn Deadline.is_inside_calendar(self) -> Bool {
  (@is_rule_replaced() or every side in @sides { not side.is_outside_calendar() })
    and every each in @changes {
      if each.outcome is :extended(side) { not side.is_outside_calendar() }
    }
}

proof fn rule_stays(
  book: Rulebook,
  calendar: Calendar,
  case: Case,
  now: Schedule,
  before: Deadline,
  longer: Calendar,
  other: Case,
  later: Schedule,
  after: Deadline,
) {
  require longer.extends(calendar) and other.has_same_entries(case) and before.rule == after.rule
  require calendar.extends(longer) or every side in before.sides { not side.is_outside_calendar() }
  require before.follows_rule(calendar, book, case, now.dates, now.limits)
  require after.follows_rule(longer, book, other, later.dates, later.limits)
  require every term in before.rule.formula.terms() { now.agrees_on(later, term.source()) }

  claim before.standing_by_rule() == after.standing_by_rule()

  prove every at, term in before.rule.formula.terms() {
    before.sides[at].standing() == after.sides[at].standing()
  } by {
    source = now.standing(term.source())
    side_stays(term, source, book, calendar, case, before.sides[at], longer, other, after.sides[at])
  }
}

// By induction on a deadline's changes. A replaced rule may differ, but nothing counts from it.
proof fn changes_stay(
  done: Int,
  book: Rulebook,
  calendar: Calendar,
  case: Case,
  before: Deadline,
  longer: Calendar,
  other: Case,
  after: Deadline,
) {
  require longer.extends(calendar) and other.has_same_entries(case) and before.rule == after.rule
  require calendar.extends(longer) or before.is_inside_calendar()
  require before.follows_changes(calendar, book, case)
    and after.follows_changes(longer, book, other)
  require before.is_rule_replaced() or before.standing_by_rule() == after.standing_by_rule()
  require other.changes.get(before.rule.name) == case.changes.get(before.rule.name)
  require 0 <= done <= before.changes.size
  decreases done

  claim after.changes.size == before.changes.size
  claim before.stood(done) == after.stood(done) or (done == 0 and before.is_rule_replaced())

  prove case.changes_to(before.rule.name) == other.changes_to(before.rule.name)

  if done > 0 {
    changes_stay(done - 1, book, calendar, case, before, longer, other, after)
    if before.changes[done - 1].change.effect is :extended(period)
        and before.changes[done - 1].outcome is :extended(one)
        and after.changes[done - 1].outcome is :extended(two) {
      prove done > 1 or not before.is_rule_replaced()
      term = extension_of(before.rule.name, period)
      side_stays(term, before.stood(done - 1), book, calendar, case, one, longer, other, two)
    }
  }
}

proof fn side_stays(
  term: Term,
  source: Standing,
  book: Rulebook,
  calendar: Calendar,
  case: Case,
  before: Side,
  longer: Calendar,
  other: Case,
  after: Side,
) {
  require longer.extends(calendar) and other.has_same_entries(case)
  require calendar.extends(longer) or not before.is_outside_calendar()
  require before.follows_term(term, calendar, book, case, source)
  require after.follows_term(term, longer, book, other, source)

  claim before.standing() == after.standing()

  working_stays(
    term, source.date, book, calendar, case, before.working, longer, other, after.working,
  )
  prove case.missing_method(term) == other.missing_method(term)
  starts = starts_of_limits(term, case, source)
  if before.from_earliest is some(one)
      and after.from_earliest is some(two)
      and starts.earliest is some(start) {
    limit_stays(:earliest, term, start, book, calendar, case, one, longer, other, two)
  }

  if before.from_latest is some(one)
      and after.from_latest is some(two)
      and starts.latest is some(start) {
    limit_stays(:latest, term, start, book, calendar, case, one, longer, other, two)
  }
}

proof fn limit_stays(
  bound: Bound,
  term: Term,
  start: Date,
  book: Rulebook,
  calendar: Calendar,
  case: Case,
  before: Working,
  longer: Calendar,
  other: Case,
  after: Working,
) {
  require longer.extends(calendar) and other.has_same_entries(case)
  require calendar.extends(longer) or before is not :outside_calendar
  require before.explains_limit(bound, term, calendar, book, case, start)
  require after.explains_limit(bound, term, longer, book, other, start)

  claim before.date() == after.date()

  prove case.missing_method(term) == other.missing_method(term)

  if case.missing_method(term) is none {
    working_stays(term, start, book, calendar, case, before, longer, other, after)
  } else if term is :count(Count { period, direction, .. }) {
    speed = speed_for(bound, direction)
    methods.count_by_stays(speed, book.deliveries, calendar, longer, start, period, direction)
    if calendar.extends(longer) {
      methods.count_by_stays(speed, book.deliveries, longer, calendar, start, period, direction)
    }
  }
}

proof fn working_stays(
  term: Term,
  source: Date?,
  book: Rulebook,
  calendar: Calendar,
  case: Case,
  before: Working,
  longer: Calendar,
  other: Case,
  after: Working,
) {
  require longer.extends(calendar) and other.has_same_entries(case)
  require calendar.extends(longer) or before is not :outside_calendar
  require before.explains(term, calendar, book, case, source)
  require after.explains(term, longer, book, other, source)

  claim before.date() == after.date()

  working_is_kept(term, book, calendar, case, source, before, longer, other, after)
  if calendar.extends(longer) {
    working_is_kept(term, book, longer, other, source, after, calendar, case, before)
  }
}

// A schedule that reports every broken chain has a flag, if another with its dates and limits does.
proof fn conflict_stays(conflict: Conflict, book: Rulebook, now: Schedule, later: Schedule) {
  require every name: Text { now.agrees_on(later, name) }
  require conflict.is_true(book.orders, later.dates, later.limits)
  require every chain: sequence.Chain {
    chain.is_reported_if_broken(book.orders, now.dates, now.limits, now.conflicts)
  }

  claim now.conflicts.size > 0

  prove every name: Text {
    now.dates.get(name) == later.dates.get(name)
      and limits_of(name, now.limits) == limits_of(name, later.limits)
  } by {
    prove now.agrees_on(later, name)
  }

  prove conflict.is_true(book.orders, now.dates, now.limits)
}
