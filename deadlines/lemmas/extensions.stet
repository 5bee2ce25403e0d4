// Lemmas that compare a case's schedule with that of the same case with more extensions.

part of deadlines

spec fn is_no_later(before: Date?, after: Date?) -> Bool {
  (some(one), some(other)) = (before, after) else return true
  one <= other
}

// By induction on the rules.
proof fn none_is_earlier(
  done: Int,
  calendar: Calendar,
  book: Rulebook,
  case: Case,
  now: Schedule,
  extended: Case,
  later: Schedule,
) {
  require extended.has_same_entries(case) and extended.only_adds_extensions_to(case)
  require case.has_valid_changes(calendar, book) and extended.has_valid_changes(calendar, book)
  require now.is_derived(calendar, book, case) and later.is_derived(calendar, book, extended)
  require 0 <= done <= book.rules.size
  decreases done

  claim every at in 0..done { now.has_no_later_than(later, book.rules[at].name) }

  if done > 0 {
    none_is_earlier(done - 1, calendar, book, case, now, extended, later)
    needs_only_earlier(book, done - 1)
    prove every event in book.events { now.has_no_later_than(later, event) }
    (before, after) = (now.deadlines[done - 1], later.deadlines[done - 1])
    rule_is_no_earlier(calendar, book, case, now, before, extended, later, after)
    deadline_is_no_earlier(calendar, book, case, before, extended, after)
    prove now.has_no_later_than(later, book.rules[done - 1].name)
  }
}

spec fn Schedule.has_no_later_than(self, later: Schedule, name: Text) -> Bool {
  opaque
  is_no_later(@dates.get(name), later.dates.get(name))
}

proof fn rule_is_no_earlier(
  calendar: Calendar,
  book: Rulebook,
  case: Case,
  now: Schedule,
  before: Deadline,
  extended: Case,
  later: Schedule,
  after: Deadline,
) {
  require extended.has_same_entries(case) and before.rule == after.rule
  require before.follows_rule(calendar, book, case, now.dates, now.limits)
  require after.follows_rule(calendar, book, extended, later.dates, later.limits)
  require every term in before.rule.formula.terms() { now.has_no_later_than(later, term.source()) }

  claim is_no_later(before.standing_by_rule().date, after.standing_by_rule().date)

  prove every at, term in before.rule.formula.terms() {
    is_no_later(before.sides[at].working.date(), after.sides[at].working.date())
  } by {
    (from, start) = (now.dates.get(term.source()), later.dates.get(term.source()))
    (one, other) = (before.sides[at].working, after.sides[at].working)
    workings_keep_order(term, book, calendar, case, from, one, calendar, extended, start, other)
  }
}

proof fn deadline_is_no_earlier(
  calendar: Calendar,
  book: Rulebook,
  case: Case,
  before: Deadline,
  extended: Case,
  after: Deadline,
) {
  require extended.has_same_entries(case) and extended.only_adds_extensions_to(case)
  require case.has_valid_changes(calendar, book) and extended.has_valid_changes(calendar, book)
  require before.follows_changes(calendar, book, case) and before.rule == after.rule
  require after.follows_changes(calendar, book, extended)
  require is_no_later(before.standing_by_rule().date, after.standing_by_rule().date)

  claim is_no_later(before.date, after.date)

  (fewer, more) = (case.changes_to(before.rule.name), extended.changes_to(before.rule.name))
  days_rise(calendar, book, case, before.rule.name)
  days_rise(calendar, book, extended, before.rule.name)
  prove every each in fewer { more.has(each) }
  prove every each in more { fewer.has(each) or each.effect is :extended(_) }
  members_interleave(fewer, more, fewer.size, more.size)
  changes_are_no_earlier(fewer.size, more.size, calendar, book, case, before, extended, after)
}

spec fn are_on_rising_days(changes: [Change]) -> Bool {
  every at, each in changes {
    every earlier in 0..at { changes[earlier].granted < each.granted }
  }
}

proof fn days_rise(calendar: Calendar, book: Rulebook, case: Case, name: Text) {
  require case.has_valid_changes(calendar, book)

  claim are_on_rising_days(case.changes_to(name))

  changes = case.changes_to(name)
  prove every at in 1..changes.size { changes[at - 1].granted < changes[at].granted }
}

// The first `all` of `more` are the first `kept` of `fewer`, with extensions put among them.
spec fn interleaves(fewer: [Change], more: [Change], kept: Int, all: Int) -> Bool {
  decreases all

  if not (0 <= kept <= fewer.size and 0 < all <= more.size) { return kept == 0 and all == 0 }
  if kept > 0 and fewer[kept - 1] == more[all - 1] {
    return interleaves(fewer, more, kept - 1, all - 1)
  }

  more[all - 1].effect is :extended(_) and interleaves(fewer, more, kept, all - 1)
}

proof fn members_interleave(fewer: [Change], more: [Change], kept: Int, all: Int) {
  require are_on_rising_days(fewer) and are_on_rising_days(more)
  require 0 <= kept <= fewer.size and 0 <= all <= more.size
  require every at in 0..kept {
    any place in 0..all { more[place] == fewer[at] }
  }

  require every place in 0..all {
    more[place].effect is :extended(_) or any at in 0..kept { more[place] == fewer[at] }
  }

  decreases all

  claim interleaves(fewer, more, kept, all)

  if kept > 0 {
    prove any place in 0..all { more[place] == fewer[kept - 1] }
  }

  if all > 0 {
    if kept > 0 and fewer[kept - 1] == more[all - 1] {
      members_interleave(fewer, more, kept - 1, all - 1)
    } else {
      prove every at in 0..kept { fewer[at].granted < more[all - 1].granted }
      members_interleave(fewer, more, kept, all - 1)
    }
  }
}

// By induction on both deadlines' changes.
proof fn changes_are_no_earlier(
  kept: Int,
  all: Int,
  calendar: Calendar,
  book: Rulebook,
  case: Case,
  before: Deadline,
  extended: Case,
  after: Deadline,
) {
  require extended.has_same_entries(case) and before.rule == after.rule
  require before.follows_changes(calendar, book, case)
  require after.follows_changes(calendar, book, extended)
  require is_no_later(before.standing_by_rule().date, after.standing_by_rule().date)
  require 0 <= kept <= before.changes.size and 0 <= all <= after.changes.size
  require interleaves(
    case.changes_to(before.rule.name),
    extended.changes_to(before.rule.name),
    kept,
    all,
  )
  decreases all

  claim is_no_later(before.stood(kept).date, after.stood(all).date)

  if all > 0 {
    last = after.changes[all - 1]
    is_in_both = kept > 0 and before.changes[kept - 1].change == last.change
    rest = if is_in_both { kept - 1 } else { kept }
    changes_are_no_earlier(rest, all - 1, calendar, book, case, before, extended, after)
    if last.change.effect is :extended(period) and last.outcome is :extended(side) {
      (term, start) = (extension_of(before.rule.name, period), after.stood(all - 1).date)
      if not is_in_both {
        extension_is_no_earlier(
          before.rule.name, period, calendar, book, extended, start, side.working,
        )
      } else if before.changes[rest].outcome is :extended(shorter) {
        (from, one) = (before.stood(rest).date, shorter.working)
        workings_keep_order(
          term, book, calendar, case, from, one, calendar, extended, start, side.working,
        )
      }
    }
  }
}

proof fn extension_is_no_earlier(
  name: Text,
  period: Period,
  calendar: Calendar,
  book: Rulebook,
  case: Case,
  start: Date?,
  working: Working,
) {
  require working.explains(extension_of(name, period), calendar, book, case, start)

  claim if working.date() is some(end) { start is some(from) and from <= end }

  if working is :counted(counted) and start is some(from) {
    prove counted.is_right(calendar, from, period, :forward, none)
    prove counting.count(calendar, from, period, :forward) is some(made) and made.end == counted.end
  }
}
