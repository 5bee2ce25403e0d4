// Lemmas that compare the schedules of two cases which differ only in their changes.

part of deadlines

// By induction on the rules.
proof fn others_stay(
  done: Int,
  affected: Set<Text>,
  calendar: Calendar,
  book: Rulebook,
  case: Case,
  now: Schedule,
  other: Case,
  later: Schedule,
) {
  require other.has_same_entries(case) and are_affected(affected, book, case, other)
  require now.is_derived(calendar, book, case) and later.is_derived(calendar, book, other)
  require 0 <= done <= book.rules.size
  decreases done

  claim every at in 0..done {
    affected.has(book.rules[at].name) or now.agrees_on(later, book.rules[at].name)
  }

  if done > 0 {
    others_stay(done - 1, affected, calendar, book, case, now, other, later)
    if not affected.has(book.rules[done - 1].name) {
      needs_only_earlier(book, done - 1)
      prove every event in book.events { now.agrees_on(later, event) }
      (before, after) = (now.deadlines[done - 1], later.deadlines[done - 1])
      rule_stays(calendar, book, case, now, before, other, later, after)
      changes_stay(before.changes.size, calendar, book, case, before, other, after)
      prove now.agrees_on(later, book.rules[done - 1].name)
    }
  }
}

spec fn Schedule.agrees_on(self, later: Schedule, name: Text) -> Bool {
  opaque
  @standing(name) == later.standing(name)
}

proof fn rule_stays(
  calendar: Calendar,
  book: Rulebook,
  case: Case,
  now: Schedule,
  before: Deadline,
  other: Case,
  later: Schedule,
  after: Deadline,
) {
  require other.has_same_entries(case) and before.rule == after.rule
  require before.follows_rule(calendar, book, case, now.dates, now.limits)
  require after.follows_rule(calendar, book, other, later.dates, later.limits)
  require every term in before.rule.formula.terms() { now.agrees_on(later, term.source()) }

  claim before.standing_by_rule() == after.standing_by_rule()

  prove every at, term in before.rule.formula.terms() {
    before.sides[at].standing() == after.sides[at].standing()
  } by {
    source = now.standing(term.source())
    side_stays(term, source, calendar, book, case, before.sides[at], other, after.sides[at])
  }
}

// By induction on a deadline's changes.
proof fn changes_stay(
  done: Int,
  calendar: Calendar,
  book: Rulebook,
  case: Case,
  before: Deadline,
  other: Case,
  after: Deadline,
) {
  require other.has_same_entries(case) and before.rule == after.rule
  require before.follows_changes(calendar, book, case)
    and after.follows_changes(calendar, book, other)
  require before.standing_by_rule() == after.standing_by_rule()
  require other.changes.get(before.rule.name) == case.changes.get(before.rule.name)
  require 0 <= done <= before.changes.size
  decreases done

  claim after.changes.size == before.changes.size and before.stood(done) == after.stood(done)

  prove case.changes_to(before.rule.name) == other.changes_to(before.rule.name)

  if done > 0 {
    changes_stay(done - 1, calendar, book, case, before, other, after)
    if before.changes[done - 1].change.effect is :extended(period)
        and before.changes[done - 1].outcome is :extended(one)
        and after.changes[done - 1].outcome is :extended(two) {
      term = extension_of(before.rule.name, period)
      side_stays(term, before.stood(done - 1), calendar, book, case, one, other, two)
    }
  }
}

proof fn side_stays(
  term: Term,
  source: Standing,
  calendar: Calendar,
  book: Rulebook,
  case: Case,
  before: Side,
  other: Case,
  after: Side,
) {
  require other.has_same_entries(case)
  require before.follows_term(term, calendar, book, case, source)
  require after.follows_term(term, calendar, book, other, source)

  claim before.standing() == after.standing()

  working_stays(term, source.date, calendar, book, case, before.working, other, after.working)
  prove case.missing_method(term) == other.missing_method(term)
  starts = starts_of_limits(term, case, source)
  if before.from_earliest is some(one)
      and after.from_earliest is some(two)
      and starts.earliest is some(start) {
    limit_stays(:earliest, term, start, calendar, book, case, one, other, two)
  }

  if before.from_latest is some(one)
      and after.from_latest is some(two)
      and starts.latest is some(start) {
    limit_stays(:latest, term, start, calendar, book, case, one, other, two)
  }
}

proof fn limit_stays(
  bound: Bound,
  term: Term,
  start: Date,
  calendar: Calendar,
  book: Rulebook,
  case: Case,
  before: Working,
  other: Case,
  after: Working,
) {
  require other.has_same_entries(case)
  require before.explains_limit(bound, term, calendar, book, case, start)
  require after.explains_limit(bound, term, calendar, book, other, start)

  claim before.date() == after.date()

  if case.missing_method(term) is none {
    working_stays(term, start, calendar, book, case, before, other, after)
  }
}

proof fn working_stays(
  term: Term,
  source: Date?,
  calendar: Calendar,
  book: Rulebook,
  case: Case,
  before: Working,
  other: Case,
  after: Working,
) {
  require other.has_same_entries(case)
  require before.explains(term, calendar, book, case, source)
  require after.explains(term, calendar, book, other, source)

  claim before.date() == after.date()

  working_is_kept(term, book, calendar, case, source, before, calendar, other, after)
  working_is_kept(term, book, calendar, other, source, after, calendar, case, before)
}
