// Lemmas that compare a schedule that needs no attention with the same one in a longer calendar.

part of deadlines

// By induction on the rules.
proof fn all_stay_if_longer(
  done: Int,
  book: Rulebook,
  case: Case,
  calendar: Calendar,
  now: Schedule,
  longer: Calendar,
  later: Schedule,
) {
  require longer.extends(calendar)
  require every deadline in now.deadlines { deadline.is_inside_calendar() }
  require now.is_derived(calendar, book, case) and later.is_derived(longer, book, case)
  require 0 <= done <= book.rules.size
  decreases done

  claim every at in 0..done { now.agrees_on(later, book.rules[at].name) }

  if done > 0 {
    all_stay_if_longer(done - 1, book, case, calendar, now, longer, later)
    needs_only_earlier(book, done - 1)
    prove every event in book.events { now.agrees_on(later, event) }
    (before, after) = (now.deadlines[done - 1], later.deadlines[done - 1])
    if not before.is_rule_replaced() {
      rule_stays_if_longer(book, case, calendar, now, before, longer, later, after)
    }

    changes_stay_if_longer(before.changes.size, book, case, calendar, before, longer, after)
    prove now.agrees_on(later, book.rules[done - 1].name)
  }
}

spec fn Deadline.is_inside_calendar(self) -> Bool {
  (@is_rule_replaced() or every side in @sides { not side.is_outside_calendar() })
    and every each in @changes {
      if each.outcome is :extended(side) { not side.is_outside_calendar() }
    }
}

proof fn rule_stays_if_longer(
  book: Rulebook,
  case: Case,
  calendar: Calendar,
  now: Schedule,
  before: Deadline,
  longer: Calendar,
  later: Schedule,
  after: Deadline,
) {
  require longer.extends(calendar) and before.rule == after.rule
  require every side in before.sides { not side.is_outside_calendar() }
  require before.follows_rule(calendar, book, case, now.dates, now.limits)
  require after.follows_rule(longer, book, case, later.dates, later.limits)
  require every term in before.rule.formula.terms() { now.agrees_on(later, term.source()) }

  claim before.standing_by_rule() == after.standing_by_rule()

  prove every at, term in before.rule.formula.terms() {
    before.sides[at].standing() == after.sides[at].standing()
  } by {
    source = now.standing(term.source())
    side_stays_if_longer(
      term,
      source,
      book,
      case,
      calendar,
      before.sides[at],
      longer,
      after.sides[at],
    )
  }
}

// By induction on a deadline's changes. A replaced rule may differ, but nothing counts from it.
proof fn changes_stay_if_longer(
  done: Int,
  book: Rulebook,
  case: Case,
  calendar: Calendar,
  before: Deadline,
  longer: Calendar,
  after: Deadline,
) {
  require longer.extends(calendar) and before.rule == after.rule and before.is_inside_calendar()
  require before.follows_changes(calendar, book, case) and after.follows_changes(longer, book, case)
  require before.is_rule_replaced() or before.standing_by_rule() == after.standing_by_rule()
  require 0 <= done <= before.changes.size
  decreases done

  claim after.changes.size == before.changes.size
  claim before.stood(done) == after.stood(done) or (done == 0 and before.is_rule_replaced())

  if done > 0 {
    changes_stay_if_longer(done - 1, book, case, calendar, before, longer, after)
    if before.changes[done - 1].change.effect is :extended(period)
        and before.changes[done - 1].outcome is :extended(one)
        and after.changes[done - 1].outcome is :extended(two) {
      prove done > 1 or not before.is_rule_replaced()
      term = extension_of(before.rule.name, period)
      side_stays_if_longer(term, before.stood(done - 1), book, case, calendar, one, longer, two)
    }
  }
}

proof fn side_stays_if_longer(
  term: Term,
  source: Standing,
  book: Rulebook,
  case: Case,
  calendar: Calendar,
  before: Side,
  longer: Calendar,
  after: Side,
) {
  require longer.extends(calendar) and not before.is_outside_calendar()
  require before.follows_term(term, calendar, book, case, source)
  require after.follows_term(term, longer, book, case, source)

  claim before.standing() == after.standing()

  working_stays_if_longer(
    term, source.date, book, case, calendar, before.working, longer, after.working,
  )
  starts = starts_of_limits(term, case, source)
  if before.from_earliest is some(one)
      and after.from_earliest is some(two)
      and starts.earliest is some(start) {
    limit_stays_if_longer(:earliest, term, start, book, case, calendar, one, longer, two)
  }

  if before.from_latest is some(one)
      and after.from_latest is some(two)
      and starts.latest is some(start) {
    limit_stays_if_longer(:latest, term, start, book, case, calendar, one, longer, two)
  }
}

proof fn limit_stays_if_longer(
  bound: Bound,
  term: Term,
  start: Date,
  book: Rulebook,
  case: Case,
  calendar: Calendar,
  before: Working,
  longer: Calendar,
  after: Working,
) {
  require longer.extends(calendar) and before is not :outside_calendar
  require before.explains_limit(bound, term, calendar, book, case, start)
  require after.explains_limit(bound, term, longer, book, case, start)

  claim before.date() == after.date()

  if case.missing_method(term) is none {
    working_stays_if_longer(term, start, book, case, calendar, before, longer, after)
  } else if term is :count(Count { period, direction, .. }) {
    speed = speed_for(bound, direction)
    methods.count_by_stays(speed, book.deliveries, calendar, longer, start, period, direction)
  }
}

proof fn working_stays_if_longer(
  term: Term,
  source: Date?,
  book: Rulebook,
  case: Case,
  calendar: Calendar,
  before: Working,
  longer: Calendar,
  after: Working,
) {
  require longer.extends(calendar) and before is not :outside_calendar
  require before.explains(term, calendar, book, case, source)
  require after.explains(term, longer, book, case, source)

  claim before.date() == after.date()

  working_is_kept(term, book, calendar, case, source, before, longer, case, after)
}

// A schedule that reports every broken chain has a flag, if another with its dates and limits does.
proof fn conflict_stays(conflict: Conflict, book: Rulebook, now: Schedule, later: Schedule) {
  require every name: Text { now.agrees_on(later, name) }
  require conflict.is_true(book.orders, later.dates, later.limits)
  require every chain: sequence.Chain {
    chain.is_reported_if_broken(book.orders, now.dates, now.limits, now.conflicts)
  }

  claim now.conflicts.size > 0

  prove every name: Text {
    now.dates.get(name) == later.dates.get(name)
      and limits_of(name, now.limits) == limits_of(name, later.limits)
  } by {
    prove now.agrees_on(later, name)
  }

  prove conflict.is_true(book.orders, now.dates, now.limits)
}
