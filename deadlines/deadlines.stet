// Applies a firm's rules to one case. This is the library's main module.

pub module

must not panic
must terminate

part parts/case, parts/side, parts/outcome, parts/deadline
part lemmas/deadlines, lemmas/changes, lemmas/extensions, lemmas/calendars, lemmas/limits

import time { Date }
import ./calendar { Calendar, StrayHoliday }
import ./change { Change, Fault }
import ./counting { Counting, Delivery }
import ./limit { Limits, Standing, limits_of, standing_of }
import ./methods { Speed }
import ./rulebook { Choice, Count, Formula, Rule, Rulebook, Term }
import ./sequence { Conflict, find_conflicts }
import ./step { Direction, Period }

pub data Schedule {
  deadlines: List<Deadline>,  // One for each rule, in the rulebook's order.
  dates: Map<Text, Date>,     // Every event and deadline that has a date.
  limits: Map<Text, Limits>,  // Every deadline that has no date.
  // Impossible sequences. The dates and limits in them are left as they were counted.
  conflicts: List<Conflict>,
  // The date that a deadline would have in the same case without changes, if it now has another or
  // none.
  by_rules_alone: Map<Text, Date> = Map(),
}

// Waiting for an event is normal. An impossible sequence, or a calendar that's too short, is
// something that a person has to mend.
pub fn Schedule.needs_attention(self) -> Bool {
  claim result
    == (@conflicts.size > 0 or any deadline in @deadlines {
      (any each in deadline.changes {
        each.outcome is :extended(side) and side.is_outside_calendar()
      })
        or (not deadline.is_rule_replaced()
          and any side in deadline.sides { side.is_outside_calendar() })
    })

  not @conflicts.is_empty() or @deadlines.any(deadline => deadline.leaves_calendar())
}

pub fn derive(calendar: Calendar, book: Rulebook, case: Case) -> Schedule
    fails CaseError | StrayHoliday {
  claim succeeds
    == (calendar.covers_its_holidays()
      and case.fits(book)
      and case.has_valid_changes(calendar, book))

  // No rule is left out, and `dates` has just what was entered and what was derived.
  claim if succeeds {
    result.deadlines.size == book.rules.size
      and (every event in book.events { result.dates.get(event) == case.dates.get(event) })
      and every at, deadline in result.deadlines {
        deadline.rule == book.rules[at] and result.dates.get(deadline.rule.name) == deadline.date
      }
  }

  // `limits` has each deadline's own, and an event has none.
  claim if succeeds {
    (every event in book.events { not result.limits.has(event) })
      and every deadline in result.deadlines {
        limits_of(deadline.rule.name, result.limits) == deadline.limits()
      }
  }

  claim if succeeds { result.names_only_those_in(book) }

  // Each deadline follows from the final dates and limits, so none was worked out too soon.
  claim if succeeds {
    every deadline in result.deadlines {
      deadline.follows_rule(calendar, book, case, result.dates, result.limits)
        and deadline.follows_changes(calendar, book, case)
    }
  }

  // A rule is only replaced by a `set_to` or a `vacated`, and a deadline stands vacated if that's
  // its last change.
  claim if succeeds {
    every deadline in result.deadlines {
      deadline.is_rule_replaced()
          == (any each in deadline.changes { each.change.effect is :set_to(_) | :vacated })
        and deadline.is_vacated() == (deadline.changes.last()?.change.effect is some(:vacated))
    }
  }

  // No deadline is on a closed day. Nor has it a date when something that it depends on has none,
  // unless its rule was replaced.
  claim if succeeds {
    every deadline in result.deadlines {
      if deadline.date is some(date) {
        calendar.is_open(date)
          and (deadline.is_rule_replaced()
            or every term in deadline.rule.formula.terms() { result.dates.has(term.source()) })
      }
    }
  }

  claim if succeeds {
    every deadline in result.deadlines { (deadline.date is none) == deadline.is_held_up() }
  }

  // A broken order is flagged, and a case that's possible isn't.
  claim if succeeds {
    (every order in book.orders {
      sequence.is_reported_if_broken(order, result.dates, result.conflicts)
    })
      and every days: Map<Text, Int> {
        if sequence.is_possible(days, book.orders, result.dates, result.limits) {
          result.conflicts.is_empty()
        }
      }
  }

  // Each conflict is true, and none is missed because it rests on a limit or an unknown date.
  claim if succeeds {
    (every conflict in result.conflicts {
      conflict.is_true(book.orders, result.dates, result.limits)
    })
      and every chain: sequence.Chain {
        chain.is_reported_if_broken(book.orders, result.dates, result.limits, result.conflicts)
      }
  }

  // `rules_alone_are_right` says this in terms of two calls of `derive`.
  claim if succeeds {
    identical(result.dates, apply_rules(calendar, book, case).dates) and every name: Text {
      alone = apply_rules(calendar, book, case.without_changes()).dates.get(name)
      is_same = case.changes.is_empty() or alone == result.dates.get(name)
      result.by_rules_alone.get(name) == if is_same { none } else { alone }
    }
  }

  calendar.check_holidays()
  case.check(calendar, book)
  var by_rules_alone = Map<Text, Date>()
  if not case.changes.is_empty() {
    by_rules_alone = apply_rules(calendar, book, case.without_changes()).dates
  }

  var schedule = apply_rules(calendar, book, case)
  by_rules_alone.retain((name, date) => schedule.dates.get(name) != date)
  schedule.by_rules_alone = by_rules_alone
  schedule.conflicts = find_conflicts(book, schedule.dates, schedule.limits)
  schedule
}

// Works out just the schedule's deadlines, dates and limits.
fn apply_rules(calendar: Calendar, book: Rulebook, case: Case) -> Schedule {
  proved require case.fits(book) and case.has_valid_changes(calendar, book)

  claim result.is_derived(calendar, book, case) and result.names_only_those_in(book)
  claim every deadline in result.deadlines { deadline.is_sound(calendar) }

  var dates = case.dates, limits = Map<Text, Limits>(), deadlines = List<Deadline>()
  for at, rule in book.rules {
    invariant deadlines.size == at
    invariant every name, _ in dates { book.events.has(name) or book.positions.has(name) }
    invariant every name, _ in limits { book.positions.has(name) }
    invariant every event in book.events { dates.get(event) == case.dates.get(event) }
    invariant every event in book.events { not limits.has(event) }
    invariant every later in at..book.rules.size { not dates.has(book.rules[later].name) }
    invariant every later in at..book.rules.size { not limits.has(book.rules[later].name) }
    invariant every done, deadline in deadlines {
      deadline.rule == book.rules[done] and dates.get(book.rules[done].name) == deadline.date
    }

    invariant every done, deadline in deadlines {
      limits_of(book.rules[done].name, limits) == deadline.limits()
    }

    invariant every deadline in deadlines {
      deadline.follows_rule(calendar, book, case, dates, limits)
    }

    invariant every deadline in deadlines { deadline.follows_changes(calendar, book, case) }
    invariant every deadline in deadlines { deadline.is_sound(calendar) }

    deadline = apply(rule, calendar, book, case, dates, limits)
    proof follows_soundly(deadline, calendar, book, case, dates, limits)

    // No rule so far names this one, so it can't upset a deadline that's already derived.
    spec old_dates = dates
    spec old_limits = limits
    match deadline.date {
      some(date) => dates[rule.name] = date
      none => limits[rule.name] = deadline.limits()
    }

    prove every done in 0..=at {
      every term in book.rules[done].formula.terms() {
        dates.get(term.source()) == old_dates.get(term.source())
          and limits.get(term.source()) == old_limits.get(term.source())
      }
    }

    prove every done in 0..at {
      deadlines[done].follows_rule(calendar, book, case, dates, limits)
    } by {
      still_follows(deadlines[done], calendar, book, case, old_dates, old_limits, dates, limits)
    }

    proof still_follows(deadline, calendar, book, case, old_dates, old_limits, dates, limits)
    deadlines.push(deadline)
  }

  Schedule { deadlines, dates, limits, conflicts: [] }
}

// As more events and methods are entered, or the calendar is made longer, no date that was given
// changes, and a deadline that gets its date keeps to the limits that it had.
pub proof fn limits_are_kept(
  book: Rulebook,
  calendar: Calendar,
  case: Case,
  longer: Calendar,
  fuller: Case,
) {
  require longer.extends(calendar) and fuller.extends(case)
  require every name: Text { fuller.changes.get(name) == case.changes.get(name) }

  claim if derive(calendar, book, case) returns now and derive(longer, book, fuller) returns later {
    every deadline in now.deadlines { deadline.is_kept_by(later.dates.get(deadline.rule.name)) }
  }

  if derive(calendar, book, case) returns now and derive(longer, book, fuller) returns later {
    all_are_kept(book.rules.size, book, calendar, case, now, longer, fuller, later)
  }
}

// If a schedule doesn't need attention, a longer calendar gives just the same dates and limits, and
// still no flag.
pub proof fn calendar_is_long_enough(
  book: Rulebook,
  case: Case,
  calendar: Calendar,
  longer: Calendar,
) {
  require longer.extends(calendar) and longer.covers_its_holidays()

  claim if derive(calendar, book, case) returns now and not now.needs_attention() {
    derive(longer, book, case) returns later and later.conflicts.is_empty() and every name: Text {
      later.dates.get(name) == now.dates.get(name)
        and limits_of(name, later.limits) == limits_of(name, now.limits)
    }
  }

  if derive(calendar, book, case) returns now and not now.needs_attention() {
    prove case.has_valid_changes(longer, book)
    if derive(longer, book, case) returns later {
      all_stay_if_longer(book.rules.size, book, case, calendar, now, longer, later)
      prove every name: Text { now.agrees_on(later, name) }
      if later.conflicts.first() is some(conflict) { conflict_stays(conflict, book, now, later) }
    }
  }
}

// No deadline's "no earlier than" is after its "no later than".
pub proof fn limits_are_in_order(calendar: Calendar, book: Rulebook, case: Case) {
  claim if derive(calendar, book, case) returns now {
    every deadline in now.deadlines { deadline.limits().are_in_order() }
  }

  if derive(calendar, book, case) returns now {
    all_are_in_order(book.rules.size, calendar, book, case, now)
  }
}

// Changes move only their own deadlines, and those that depend on them.
pub proof fn changes_move_nothing_else(
  calendar: Calendar,
  book: Rulebook,
  case: Case,
  other: Case,
  affected: Set<Text>,
) {
  require other.has_same_entries(case) and are_affected(affected, book, case, other)

  claim if derive(calendar, book, case) returns now
      and derive(calendar, book, other) returns later {
    every rule in book.rules {
      affected.has(rule.name)
        or (later.dates.get(rule.name) == now.dates.get(rule.name)
          and limits_of(rule.name, later.limits) == limits_of(rule.name, now.limits))
    }
  }

  if derive(calendar, book, case) returns now and derive(calendar, book, other) returns later {
    others_stay(book.rules.size, affected, calendar, book, case, now, other, later)
  }
}

// Adding extensions makes no date earlier, wherever they fall among the case's other changes.
pub proof fn extensions_never_shorten(
  calendar: Calendar,
  book: Rulebook,
  case: Case,
  extended: Case,
) {
  require extended.has_same_entries(case) and extended.only_adds_extensions_to(case)

  claim if derive(calendar, book, case) returns now
      and derive(calendar, book, extended) returns later {
    every rule in book.rules {
      if now.dates.get(rule.name) is some(before) and later.dates.get(rule.name) is some(after) {
        before <= after
      }
    }
  }

  if derive(calendar, book, case) returns now and derive(calendar, book, extended) returns later {
    none_is_earlier(book.rules.size, calendar, book, case, now, extended, later)
  }
}

// `by_rules_alone` has just the dates that the case would have without its changes, and now hasn't.
pub proof fn rules_alone_are_right(calendar: Calendar, book: Rulebook, case: Case) {
  spec unchanged = case.without_changes()

  claim if derive(calendar, book, case) returns now {
    derive(calendar, book, unchanged) returns alone and every rule in book.rules {
      date = alone.dates.get(rule.name)
      now.by_rules_alone.get(rule.name)
        == if date == now.dates.get(rule.name) { none } else { date }
    }
  }

  if case.changes.is_empty() {
    changes_move_nothing_else(calendar, book, case, unchanged, Set())
  }
}

pub spec fn Case.only_adds_extensions_to(self, other: Case) -> Bool {
  (every name, listed in other.changes {
    every each in listed { @has_change(name, each) }
  })
    and every name, listed in @changes {
      every each in listed { other.has_change(name, each) or each.effect is :extended(_) }
    }
}

spec fn Case.has_change(self, name: Text, wanted: Change) -> Bool {
  @changes.get(name) is some(listed) and listed.has(wanted)
}

// `affected` has each deadline whose changes differ between the cases, and all that depend on
// those.
pub spec fn are_affected(affected: Set<Text>, book: Rulebook, case: Case, other: Case) -> Bool {
  every rule in book.rules {
    affected.has(rule.name)
      or (other.changes.get(rule.name) == case.changes.get(rule.name)
        and every term in rule.formula.terms() { not affected.has(term.source()) })
  }
}

pub spec fn Deadline.is_kept_by(self, final: Date?) -> Bool {
  Standing { date: @date, limits: @limits() }.is_kept_by(final)
}

pub spec fn Schedule.names_only_those_in(self, book: Rulebook) -> Bool {
  (every name, _ in @dates { book.events.has(name) or book.positions.has(name) })
    and every name, _ in @limits { book.positions.has(name) }
}
