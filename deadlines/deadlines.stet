// Applies a firm's rules to one case. This is the library's main module. This file has the
// derivation, and parts/ has a file for each thing that it takes, builds or guarantees.

pub module

must not panic
must terminate

part parts/case, parts/side, parts/outcome, parts/deadline, parts/schedule, parts/guarantees
part lemmas/deadlines, lemmas/schedule_stays, lemmas/extensions, lemmas/limits

import time { Date }
import ./calendar { Calendar, StrayHoliday }
import ./change { Change, Fault }
import ./counting { Counting, Delivery }
import ./limit { Bound, Limits, Standing, limits_of, standing_of }
import ./methods { Speed }
import ./rulebook { Choice, Count, Formula, Rule, Rulebook, Term }
import ./sequence { Conflict, find_conflicts }
import ./step { Direction, Period }

pub fn derive(calendar: Calendar, book: Rulebook, case: Case) -> Schedule
    fails CaseError | StrayHoliday {
  claim succeeds
    == (calendar.covers_its_holidays()
      and case.fits(book)
      and case.has_valid_changes(calendar, book))

  // No rule is left out, and `dates` has just what was entered and what was derived.
  claim if succeeds {
    result.deadlines.size == book.rules.size
      and (every event in book.events { result.dates.get(event) == case.dates.get(event) })
      and every at, deadline in result.deadlines {
        deadline.rule == book.rules[at] and result.dates.get(deadline.rule.name) == deadline.date
      }
  }

  // `limits` has each deadline's own, and an event has none.
  claim if succeeds {
    (every event in book.events { not result.limits.has(event) })
      and every deadline in result.deadlines {
        limits_of(deadline.rule.name, result.limits) == deadline.limits()
      }
  }

  claim if succeeds { result.names_only_those_in(book) }

  // Each deadline follows from the final dates and limits, so none was worked out too soon.
  claim if succeeds {
    every deadline in result.deadlines {
      deadline.follows_rule(calendar, book, case, result.dates, result.limits)
        and deadline.follows_changes(calendar, book, case)
    }
  }

  // A rule is only replaced by a `set_to` or a `vacated`, and a deadline stands vacated if that's
  // its last change.
  claim if succeeds {
    every deadline in result.deadlines {
      deadline.is_rule_replaced()
          == (any each in deadline.changes { each.change.effect is :set_to(_) | :vacated })
        and deadline.is_vacated() == (deadline.changes.last()?.change.effect is some(:vacated))
    }
  }

  // No deadline is on a closed day. Nor has it a date when something that it depends on has none,
  // unless its rule was replaced.
  claim if succeeds {
    every deadline in result.deadlines {
      if deadline.date is some(date) {
        calendar.is_open(date)
          and (deadline.is_rule_replaced()
            or every term in deadline.rule.formula.terms() { result.dates.has(term.source()) })
      }
    }
  }

  claim if succeeds {
    every deadline in result.deadlines { (deadline.date is none) == deadline.is_held_up() }
  }

  // A broken order is flagged, and a case that's possible isn't.
  claim if succeeds {
    (every order in book.orders {
      sequence.is_reported_if_broken(order, result.dates, result.conflicts)
    })
      and every days: Map<Text, Int> {
        if sequence.is_possible(days, book.orders, result.dates, result.limits) {
          result.conflicts.is_empty()
        }
      }
  }

  // Each conflict is true, and none is missed because it rests on a limit or an unknown date.
  claim if succeeds {
    (every conflict in result.conflicts {
      conflict.is_true(book.orders, result.dates, result.limits)
    })
      and every chain: sequence.Chain {
        chain.is_reported_if_broken(book.orders, result.dates, result.limits, result.conflicts)
      }
  }

  // `rules_alone_are_right` says this in terms of two calls of `derive`.
  claim if succeeds {
    identical(result.dates, apply_rules(calendar, book, case).dates) and every name: Text {
      alone = apply_rules(calendar, book, case.without_changes()).dates.get(name)
      is_same = case.changes.is_empty() or alone == result.dates.get(name)
      result.by_rules_alone.get(name) == if is_same { none } else { alone }
    }
  }

  calendar.check_holidays()
  case.check(calendar, book)
  var by_rules_alone = Map<Text, Date>()
  if not case.changes.is_empty() {
    by_rules_alone = apply_rules(calendar, book, case.without_changes()).dates
  }

  Derived { deadlines, dates, limits } = take apply_rules(calendar, book, case)
  by_rules_alone.retain((name, date) => dates.get(name) != date)
  conflicts = find_conflicts(book, dates, limits)
  Schedule { deadlines, dates, limits, conflicts, by_rules_alone }
}

// What the rules and the changes give, before any order is checked. The fields are as in
// `Schedule`.
data Derived { deadlines: List<Deadline>, dates: Map<Text, Date>, limits: Map<Text, Limits> }

fn apply_rules(calendar: Calendar, book: Rulebook, case: Case) -> Derived {
  proved require case.fits(book) and case.has_valid_changes(calendar, book)

  claim are_derived(result.deadlines, result.dates, result.limits, calendar, book, case)
  claim every name, _ in result.dates { book.events.has(name) or book.positions.has(name) }
  claim every name, _ in result.limits { book.positions.has(name) }
  claim every deadline in result.deadlines { deadline.is_sound(calendar) }

  var dates = case.dates, limits = Map<Text, Limits>(), deadlines = List<Deadline>()
  for at, rule in book.rules {
    invariant deadlines.size == at
    invariant every name, _ in dates { book.events.has(name) or book.positions.has(name) }
    invariant every name, _ in limits { book.positions.has(name) }
    invariant every event in book.events { dates.get(event) == case.dates.get(event) }
    invariant every event in book.events { not limits.has(event) }
    invariant every later in at..book.rules.size { not dates.has(book.rules[later].name) }
    invariant every later in at..book.rules.size { not limits.has(book.rules[later].name) }
    invariant every done, deadline in deadlines {
      deadline.rule == book.rules[done] and dates.get(book.rules[done].name) == deadline.date
    }

    invariant every done, deadline in deadlines {
      limits_of(book.rules[done].name, limits) == deadline.limits()
    }

    invariant every deadline in deadlines {
      deadline.follows_rule(calendar, book, case, dates, limits)
    }

    invariant every deadline in deadlines { deadline.follows_changes(calendar, book, case) }
    invariant every deadline in deadlines { deadline.is_sound(calendar) }

    deadline = apply(rule, calendar, book, case, dates, limits)
    proof follows_soundly(deadline, calendar, book, case, dates, limits)

    // No rule so far names this one, so it can't upset a deadline that's already derived.
    spec old_dates = dates
    spec old_limits = limits
    match deadline.date {
      some(date) => dates[rule.name] = date
      none => limits[rule.name] = deadline.limits()
    }

    prove every done in 0..=at {
      every term in book.rules[done].formula.terms() {
        dates.get(term.source()) == old_dates.get(term.source())
          and limits.get(term.source()) == old_limits.get(term.source())
      }
    }

    prove every done in 0..at {
      deadlines[done].follows_rule(calendar, book, case, dates, limits)
    } by {
      still_follows(deadlines[done], calendar, book, case, old_dates, old_limits, dates, limits)
    }

    proof still_follows(deadline, calendar, book, case, old_dates, old_limits, dates, limits)
    deadlines.push(deadline)
  }

  Derived { deadlines, dates, limits }
}

// There's a deadline for each rule, which follows from the final dates and limits, and is among
// them.
spec fn are_derived(
  deadlines: [Deadline],
  dates: Map<Text, Date>,
  limits: Map<Text, Limits>,
  calendar: Calendar,
  book: Rulebook,
  case: Case,
) -> Bool {
  deadlines.size == book.rules.size
    and (every event in book.events { dates.get(event) == case.dates.get(event) })
    and (every event in book.events { not limits.has(event) })
    and every at, deadline in deadlines {
      deadline.rule == book.rules[at]
        and dates.get(deadline.rule.name) == deadline.date
        and limits_of(deadline.rule.name, limits) == deadline.limits()
        and deadline.follows_rule(calendar, book, case, dates, limits)
        and deadline.follows_changes(calendar, book, case)
    }
}
