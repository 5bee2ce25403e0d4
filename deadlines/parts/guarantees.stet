// What's proved of whole schedules, mostly by comparing two calls of `derive`. The steps of these
// proofs are in lemmas/.

part of deadlines

// As more events and methods are entered, or the calendar is made longer, no date that was given
// changes, and a deadline that gets its date keeps to the limits that it had.
pub proof fn limits_are_kept(
  book: Rulebook,
  calendar: Calendar,
  case: Case,
  longer: Calendar,
  fuller: Case,
) {
  require longer.extends(calendar) and fuller.extends(case)
  require every name: Text { fuller.changes.get(name) == case.changes.get(name) }

  claim if derive(calendar, book, case) returns now and derive(longer, book, fuller) returns later {
    every deadline in now.deadlines { deadline.is_kept_by(later.dates.get(deadline.rule.name)) }
  }

  if derive(calendar, book, case) returns now and derive(longer, book, fuller) returns later {
    all_are_kept(book.rules.size, book, calendar, case, now, longer, fuller, later)
  }
}

pub spec fn Deadline.is_kept_by(self, final: Date?) -> Bool {
  Standing { date: @date, limits: @limits() }.is_kept_by(final)
}

// If a schedule doesn't need attention, a longer calendar gives just the same dates and limits, and
// still no flag.
pub proof fn calendar_is_long_enough(
  book: Rulebook,
  case: Case,
  calendar: Calendar,
  longer: Calendar,
) {
  require longer.extends(calendar) and longer.covers_its_holidays()

  claim if derive(calendar, book, case) returns now and not now.needs_attention() {
    derive(longer, book, case) returns later and later.conflicts.is_empty() and every name: Text {
      later.dates.get(name) == now.dates.get(name)
        and limits_of(name, later.limits) == limits_of(name, now.limits)
    }
  }

  if derive(calendar, book, case) returns now and not now.needs_attention() {
    prove case.has_valid_changes(longer, book)
    if derive(longer, book, case) returns later {
      unaffected_stay(book.rules.size, Set(), book, calendar, case, now, longer, case, later)
      prove every name: Text { now.agrees_on(later, name) }
      if later.conflicts.first() is some(conflict) { conflict_stays(conflict, book, now, later) }
    }
  }
}

// No deadline's "no earlier than" is after its "no later than".
pub proof fn limits_are_in_order(calendar: Calendar, book: Rulebook, case: Case) {
  claim if derive(calendar, book, case) returns now {
    every deadline in now.deadlines { deadline.limits().are_in_order() }
  }

  if derive(calendar, book, case) returns now {
    all_are_in_order(book.rules.size, calendar, book, case, now)
  }
}

// Changes move only their own deadlines, and those that depend on them.
pub proof fn changes_move_nothing_else(
  calendar: Calendar,
  book: Rulebook,
  case: Case,
  other: Case,
  affected: Set<Text>,
) {
  require other.has_same_entries(case) and are_affected(affected, book, case, other)

  claim if derive(calendar, book, case) returns now
      and derive(calendar, book, other) returns later {
    every rule in book.rules {
      affected.has(rule.name)
        or (later.dates.get(rule.name) == now.dates.get(rule.name)
          and limits_of(rule.name, later.limits) == limits_of(rule.name, now.limits))
    }
  }

  if derive(calendar, book, case) returns now and derive(calendar, book, other) returns later {
    unaffected_stay(book.rules.size, affected, book, calendar, case, now, calendar, other, later)
  }
}

// `affected` has each deadline whose changes differ between the cases, and all that depend on
// those.
pub spec fn are_affected(affected: Set<Text>, book: Rulebook, case: Case, other: Case) -> Bool {
  every rule in book.rules {
    affected.has(rule.name)
      or (other.changes.get(rule.name) == case.changes.get(rule.name)
        and every term in rule.formula.terms() { not affected.has(term.source()) })
  }
}

// Adding extensions makes no date earlier, wherever they fall among the case's other changes.
pub proof fn extensions_never_shorten(
  calendar: Calendar,
  book: Rulebook,
  case: Case,
  extended: Case,
) {
  require extended.has_same_entries(case) and extended.only_adds_extensions_to(case)

  claim if derive(calendar, book, case) returns now
      and derive(calendar, book, extended) returns later {
    every rule in book.rules {
      if now.dates.get(rule.name) is some(before) and later.dates.get(rule.name) is some(after) {
        before <= after
      }
    }
  }

  if derive(calendar, book, case) returns now and derive(calendar, book, extended) returns later {
    none_is_earlier(book.rules.size, calendar, book, case, now, extended, later)
  }
}

pub spec fn Case.only_adds_extensions_to(self, other: Case) -> Bool {
  (every name, listed in other.changes {
    every each in listed { @has_change(name, each) }
  })
    and every name, listed in @changes {
      every each in listed { other.has_change(name, each) or each.effect is :extended(_) }
    }
}

spec fn Case.has_change(self, name: Text, wanted: Change) -> Bool {
  @changes.get(name) is some(listed) and listed.has(wanted)
}

// `by_rules_alone` has just the dates that the case would have without its changes, and now hasn't.
pub proof fn rules_alone_are_right(calendar: Calendar, book: Rulebook, case: Case) {
  spec unchanged = case.without_changes()

  claim if derive(calendar, book, case) returns now {
    derive(calendar, book, unchanged) returns alone and every rule in book.rules {
      date = alone.dates.get(rule.name)
      now.by_rules_alone.get(rule.name)
        == if date == now.dates.get(rule.name) { none } else { date }
    }
  }

  if case.changes.is_empty() {
    changes_move_nothing_else(calendar, book, case, unchanged, Set())
  }
}
