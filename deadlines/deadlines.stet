// Applies a firm's rules to one case. This is the library's main module.

pub module

must not panic
must terminate

part parts/case, parts/side
part lemmas/deadlines, lemmas/changes, lemmas/extensions, lemmas/calendars, lemmas/limits

import time { Date }
import ./calendar { Calendar, StrayHoliday }
import ./change { Change, Fault }
import ./counting { Counting, Delivery }
import ./limit { Limits, Standing, limits_of, standing_of }
import ./methods { Speed }
import ./rulebook { Choice, Count, Formula, Rule, Rulebook, Term }
import ./sequence { Conflict, find_conflicts }
import ./step { Direction, Period }

// What a change did. An extension is worked out like a term, from the deadline as it then stood.
// A change that's been replaced isn't counted.
pub type Outcome = extended(Side) | set_to(Date) | vacated | replaced

pub fn Outcome.standing(self) -> Standing {
  // The claims of `derive` rely on this function, so it has its own.
  claim result.date == match self {
    :extended(side) => side.working.date()
    :set_to(date) => date
    :vacated | :replaced => none
  }

  claim result.limits
    == if self is :extended(side) and result.date is none {
      side.limits()
    } else {
      Limits { earliest: none, latest: none }
    }

  match self {
    :extended(side) => side.standing()
    :set_to(date) => Standing { date }
    :vacated | :replaced => Standing {}
  }
}

pub data AppliedChange { change: Change, outcome: Outcome }

// There's a side for each of the rule's terms. The `changes` are in the order that they were
// granted, and `date` is what the last of them left.
pub data Deadline { rule: Rule, date: Date?, sides: List<Side>, changes: List<AppliedChange> = [] }
  where sides.size == if rule.formula is :single(_) { 1 } else { 2 }

// A deadline that has its date has no limits. `limits_are_kept` proves that it keeps to those that
// it had.
pub fn Deadline.limits(self) -> Limits {
  claim if @date is not none { result.earliest is none and result.latest is none }
  claim if @date is none {
    result == standing_after(@changes, @changes.size, @standing_by_rule()).limits
  }

  if @date is not none { return Limits {} }
  last = @changes.last() else return @standing_by_rule().limits
  last.outcome.standing().limits
}

// How the deadline stood before its own changes.
fn Deadline.standing_by_rule(self) -> Standing {
  claim if result.date is not none { result.limits == Limits { earliest: none, latest: none } }
  claim if @rule.formula is :single(_) { result.date == @sides[0].working.date() }
  claim if @rule.formula is :choice(choice, _, _) {
    is_chosen(result.date, choice, @sides[0].working.date(), @sides[1].working.date())
  }

  // A looser limit would be kept too, but would suggest that there's more time than there is.
  claim if result.date is none and @rule.formula is :single(_) {
    result.limits == @sides[0].limits()
  }

  claim if result.date is none and @rule.formula is :choice(choice, _, _) {
    are_chosen(result.limits, choice, @sides[0].limits(), @sides[1].limits())
  }

  :choice(choice, _, _) = @rule.formula else return @sides[0].standing()
  if choose(choice, @sides[0].working.date(), @sides[1].working.date()) is some(date) {
    return Standing { date }
  }

  (first, second) = (@sides[0].limits(), @sides[1].limits())
  earliest = choose(choice, first.earliest, second.earliest)
  latest = choose(choice, first.latest, second.latest)
  Standing {
    limits: match choice {
      :earlier => Limits { earliest, latest: latest else first.latest else second.latest }
      :later => Limits { earliest: earliest else first.earliest else second.earliest, latest }
    },
  }
}

// The rule's `sides` are still worked out then, but only to be shown.
pub fn Deadline.is_rule_replaced(self) -> Bool {
  @changes.any(each => each.outcome is :set_to(_) | :vacated)
}

pub fn Deadline.is_vacated(self) -> Bool { @changes.last()?.outcome is some(:vacated) }

// A count that's been replaced doesn't matter here.
fn Deadline.leaves_calendar(self) -> Bool {
  (not @is_rule_replaced() and @sides.any(side => side.leaves_calendar()))
    or @changes.any(each => each.outcome is :extended(side) and side.leaves_calendar())
}

pub data Schedule {
  deadlines: List<Deadline>,  // One for each rule, in the rulebook's order.
  dates: Map<Text, Date>,     // Every event and deadline that has a date.
  limits: Map<Text, Limits>,  // Every deadline that has no date.
  // Impossible sequences. The dates and limits in them are left as they were counted.
  conflicts: List<Conflict>,
  // The date that a deadline would have in the same case without changes, if it now has another or
  // none.
  by_rules_alone: Map<Text, Date> = Map(),
}

// Waiting for an event is normal. An impossible sequence, or a calendar that's too short, is
// something that a person has to mend.
pub fn Schedule.needs_attention(self) -> Bool {
  claim result
    == (@conflicts.size > 0 or any deadline in @deadlines {
      (any each in deadline.changes {
        each.outcome is :extended(side) and side.is_outside_calendar()
      })
        or (not deadline.is_rule_replaced()
          and any side in deadline.sides { side.is_outside_calendar() })
    })

  not @conflicts.is_empty() or @deadlines.any(deadline => deadline.leaves_calendar())
}

pub fn derive(calendar: Calendar, book: Rulebook, case: Case) -> Schedule
    fails CaseError | StrayHoliday {
  claim succeeds
    == (calendar.covers_its_holidays()
      and case.fits(book)
      and case.has_valid_changes(calendar, book))

  // No rule is left out, and `dates` has just what was entered and what was derived.
  claim if succeeds {
    result.deadlines.size == book.rules.size
      and (every event in book.events { result.dates.get(event) == case.dates.get(event) })
      and every at, deadline in result.deadlines {
        deadline.rule == book.rules[at] and result.dates.get(deadline.rule.name) == deadline.date
      }
  }

  // `limits` has each deadline's own, and an event has none.
  claim if succeeds {
    (every event in book.events { not result.limits.has(event) })
      and every deadline in result.deadlines {
        limits_of(deadline.rule.name, result.limits) == deadline.limits()
      }
  }

  claim if succeeds { result.names_only_those_in(book) }

  // Each deadline follows from the final dates and limits, so none was worked out too soon.
  claim if succeeds {
    every deadline in result.deadlines {
      deadline.follows_rule(calendar, book, case, result.dates, result.limits)
        and deadline.follows_changes(calendar, book, case)
    }
  }

  // A rule is only replaced by a `set_to` or a `vacated`, and a deadline stands vacated if that's
  // its last change.
  claim if succeeds {
    every deadline in result.deadlines {
      deadline.is_rule_replaced()
          == (any each in deadline.changes { each.change.effect is :set_to(_) | :vacated })
        and deadline.is_vacated() == (deadline.changes.last()?.change.effect is some(:vacated))
    }
  }

  // No deadline is on a closed day. Nor has it a date when something that it depends on has none,
  // unless its rule was replaced.
  claim if succeeds {
    every deadline in result.deadlines {
      if deadline.date is some(date) {
        calendar.is_open(date)
          and (deadline.is_rule_replaced()
            or every term in deadline.rule.formula.terms() { result.dates.has(term.source()) })
      }
    }
  }

  claim if succeeds {
    every deadline in result.deadlines { (deadline.date is none) == deadline.is_held_up() }
  }

  // A broken order is flagged, and a case that's possible isn't.
  claim if succeeds {
    (every order in book.orders {
      sequence.is_reported_if_broken(order, result.dates, result.conflicts)
    })
      and every days: Map<Text, Int> {
        if sequence.is_possible(days, book.orders, result.dates, result.limits) {
          result.conflicts.is_empty()
        }
      }
  }

  // Each conflict is true, and none is missed because it rests on a limit or an unknown date.
  claim if succeeds {
    (every conflict in result.conflicts {
      conflict.is_true(book.orders, result.dates, result.limits)
    })
      and every chain: sequence.Chain {
        chain.is_reported_if_broken(book.orders, result.dates, result.limits, result.conflicts)
      }
  }

  // `rules_alone_are_right` says this in terms of two calls of `derive`.
  claim if succeeds {
    identical(result.dates, apply_rules(calendar, book, case).dates) and every name: Text {
      alone = apply_rules(calendar, book, case.without_changes()).dates.get(name)
      is_same = case.changes.is_empty() or alone == result.dates.get(name)
      result.by_rules_alone.get(name) == if is_same { none } else { alone }
    }
  }

  calendar.check_holidays()
  case.check(calendar, book)
  var by_rules_alone = Map<Text, Date>()
  if not case.changes.is_empty() {
    by_rules_alone = apply_rules(calendar, book, case.without_changes()).dates
  }

  var schedule = apply_rules(calendar, book, case)
  by_rules_alone.retain((name, date) => schedule.dates.get(name) != date)
  schedule.by_rules_alone = by_rules_alone
  schedule.conflicts = find_conflicts(book, schedule.dates, schedule.limits)
  schedule
}

// Works out just the schedule's deadlines, dates and limits.
fn apply_rules(calendar: Calendar, book: Rulebook, case: Case) -> Schedule {
  proved require case.fits(book) and case.has_valid_changes(calendar, book)

  claim result.is_derived(calendar, book, case) and result.names_only_those_in(book)
  claim every deadline in result.deadlines { deadline.is_sound(calendar) }

  var dates = case.dates, limits = Map<Text, Limits>(), deadlines = List<Deadline>()
  for at, rule in book.rules {
    invariant deadlines.size == at
    invariant every name, _ in dates { book.events.has(name) or book.positions.has(name) }
    invariant every name, _ in limits { book.positions.has(name) }
    invariant every event in book.events { dates.get(event) == case.dates.get(event) }
    invariant every event in book.events { not limits.has(event) }
    invariant every later in at..book.rules.size { not dates.has(book.rules[later].name) }
    invariant every later in at..book.rules.size { not limits.has(book.rules[later].name) }
    invariant every done, deadline in deadlines {
      deadline.rule == book.rules[done] and dates.get(book.rules[done].name) == deadline.date
    }

    invariant every done, deadline in deadlines {
      limits_of(book.rules[done].name, limits) == deadline.limits()
    }

    invariant every deadline in deadlines {
      deadline.follows_rule(calendar, book, case, dates, limits)
    }

    invariant every deadline in deadlines { deadline.follows_changes(calendar, book, case) }
    invariant every deadline in deadlines { deadline.is_sound(calendar) }

    deadline = apply(rule, calendar, book, case, dates, limits)
    proof follows_soundly(deadline, calendar, book, case, dates, limits)

    // No rule so far names this one, so it can't upset a deadline that's already derived.
    spec old_dates = dates
    spec old_limits = limits
    match deadline.date {
      some(date) => dates[rule.name] = date
      none => limits[rule.name] = deadline.limits()
    }

    prove every done in 0..=at {
      every term in book.rules[done].formula.terms() {
        dates.get(term.source()) == old_dates.get(term.source())
          and limits.get(term.source()) == old_limits.get(term.source())
      }
    }

    prove every done in 0..at {
      deadlines[done].follows_rule(calendar, book, case, dates, limits)
    } by {
      still_follows(deadlines[done], calendar, book, case, old_dates, old_limits, dates, limits)
    }

    proof still_follows(deadline, calendar, book, case, old_dates, old_limits, dates, limits)
    deadlines.push(deadline)
  }

  Schedule { deadlines, dates, limits, conflicts: [] }
}

fn apply(
  rule: Rule,
  calendar: Calendar,
  book: Rulebook,
  case: Case,
  dates: Map<Text, Date>,
  limits: Map<Text, Limits>,
) -> Deadline {
  proved require case.fits(book) and case.has_valid_changes(calendar, book)

  claim result.rule == rule and result.follows_rule(calendar, book, case, dates, limits)
  claim result.follows_changes(calendar, book, case)

  sides: List<Side> = match rule.formula {
    :single(term) => [
      side_for(term, calendar, book, case, standing_of(term.source(), dates, limits)),
    ]
    :choice(_, first, second) => [
      side_for(first, calendar, book, case, standing_of(first.source(), dates, limits)),
      side_for(second, calendar, book, case, standing_of(second.source(), dates, limits)),
    ]
  }

  var deadline = Deadline { rule, date: none, sides }
  (changes, date) = apply_changes(rule.name, deadline.standing_by_rule(), calendar, book, case)
  deadline.changes = changes
  deadline.date = date
  deadline
}

// Returns what each of a deadline's changes did, and the date that they leave it with.
fn apply_changes(
  name: Str,
  by_rule: Standing,
  calendar: Calendar,
  book: Rulebook,
  case: Case,
) -> (List<AppliedChange>, Date?) {
  proved require case.fits(book)

  claim are_applied(result.0, case.changes_to(name), name, by_rule, calendar, book, case)
  claim result.1 == standing_after(result.0, result.0.size, by_rule).date

  changes = case.changes_to(name)
  first_in_force = change.last_replacement(changes) else 0
  var applied = List<AppliedChange>(), standing = by_rule
  for at, each in changes {
    invariant applied.size == at and standing == standing_after(applied, at, by_rule)
    invariant every done in 0..at {
      applied[done].is_right(
        changes,
        done,
        name,
        standing_after(applied, done, by_rule),
        calendar,
        book,
        case,
      )
    }

    outcome: Outcome = match each.effect {
      _ if at < first_in_force => :replaced
      :set_to(date) => :set_to(date)
      :vacated => :vacated
      :extended(period) => {
        term = Term.count(Count { period, direction: :forward, from: name })
        :extended(side_for(term, calendar, book, case, standing))
      }
    }

    standing = outcome.standing()
    applied.push(AppliedChange { change: each, outcome })
  }

  (applied, standing.date)
}

fn choose(choice: Choice, first: Date?, second: Date?) -> Date? {
  match choice {
    :earlier => min(try first, try second)
    :later => max(try first, try second)
  }
}

// As more events and methods are entered, or the calendar is made longer, no date that was given
// changes, and a deadline that gets its date keeps to the limits that it had.
pub proof fn limits_are_kept(
  book: Rulebook,
  calendar: Calendar,
  case: Case,
  longer: Calendar,
  fuller: Case,
) {
  require longer.extends(calendar) and fuller.extends(case)
  require every name: Text { fuller.changes.get(name) == case.changes.get(name) }

  claim if derive(calendar, book, case) returns now and derive(longer, book, fuller) returns later {
    every deadline in now.deadlines { deadline.is_kept_by(later.dates.get(deadline.rule.name)) }
  }

  if derive(calendar, book, case) returns now and derive(longer, book, fuller) returns later {
    all_are_kept(book.rules.size, book, calendar, case, now, longer, fuller, later)
  }
}

// If a schedule doesn't need attention, a longer calendar gives just the same dates and limits, and
// still no flag.
pub proof fn calendar_is_long_enough(
  book: Rulebook,
  case: Case,
  calendar: Calendar,
  longer: Calendar,
) {
  require longer.extends(calendar) and longer.covers_its_holidays()

  claim if derive(calendar, book, case) returns now and not now.needs_attention() {
    derive(longer, book, case) returns later and later.conflicts.is_empty() and every name: Text {
      later.dates.get(name) == now.dates.get(name)
        and limits_of(name, later.limits) == limits_of(name, now.limits)
    }
  }

  if derive(calendar, book, case) returns now and not now.needs_attention() {
    prove case.has_valid_changes(longer, book)
    if derive(longer, book, case) returns later {
      all_stay_if_longer(book.rules.size, book, case, calendar, now, longer, later)
      prove every name: Text { now.agrees_on(later, name) }
      if later.conflicts.first() is some(conflict) { conflict_stays(conflict, book, now, later) }
    }
  }
}

// No deadline's "no earlier than" is after its "no later than".
pub proof fn limits_are_in_order(calendar: Calendar, book: Rulebook, case: Case) {
  claim if derive(calendar, book, case) returns now {
    every deadline in now.deadlines { deadline.limits().are_in_order() }
  }

  if derive(calendar, book, case) returns now {
    all_are_in_order(book.rules.size, calendar, book, case, now)
  }
}

// Changes move only their own deadlines, and those that depend on them.
pub proof fn changes_move_nothing_else(
  calendar: Calendar,
  book: Rulebook,
  case: Case,
  other: Case,
  affected: Set<Text>,
) {
  require other.has_same_entries(case) and are_affected(affected, book, case, other)

  claim if derive(calendar, book, case) returns now
      and derive(calendar, book, other) returns later {
    every rule in book.rules {
      affected.has(rule.name)
        or (later.dates.get(rule.name) == now.dates.get(rule.name)
          and limits_of(rule.name, later.limits) == limits_of(rule.name, now.limits))
    }
  }

  if derive(calendar, book, case) returns now and derive(calendar, book, other) returns later {
    others_stay(book.rules.size, affected, calendar, book, case, now, other, later)
  }
}

// Adding extensions makes no date earlier, wherever they fall among the case's other changes.
pub proof fn extensions_never_shorten(
  calendar: Calendar,
  book: Rulebook,
  case: Case,
  extended: Case,
) {
  require extended.has_same_entries(case) and extended.only_adds_extensions_to(case)

  claim if derive(calendar, book, case) returns now
      and derive(calendar, book, extended) returns later {
    every rule in book.rules {
      if now.dates.get(rule.name) is some(before) and later.dates.get(rule.name) is some(after) {
        before <= after
      }
    }
  }

  if derive(calendar, book, case) returns now and derive(calendar, book, extended) returns later {
    none_is_earlier(book.rules.size, calendar, book, case, now, extended, later)
  }
}

// `by_rules_alone` has just the dates that the case would have without its changes, and now hasn't.
pub proof fn rules_alone_are_right(calendar: Calendar, book: Rulebook, case: Case) {
  spec unchanged = case.without_changes()

  claim if derive(calendar, book, case) returns now {
    derive(calendar, book, unchanged) returns alone and every rule in book.rules {
      date = alone.dates.get(rule.name)
      now.by_rules_alone.get(rule.name)
        == if date == now.dates.get(rule.name) { none } else { date }
    }
  }

  if case.changes.is_empty() {
    changes_move_nothing_else(calendar, book, case, unchanged, Set())
  }
}

pub spec fn Case.only_adds_extensions_to(self, other: Case) -> Bool {
  (every name, listed in other.changes {
    every each in listed { @has_change(name, each) }
  })
    and every name, listed in @changes {
      every each in listed { other.has_change(name, each) or each.effect is :extended(_) }
    }
}

spec fn Case.has_change(self, name: Text, wanted: Change) -> Bool {
  @changes.get(name) is some(listed) and listed.has(wanted)
}

// `affected` has each deadline whose changes differ between the cases, and all that depend on
// those.
pub spec fn are_affected(affected: Set<Text>, book: Rulebook, case: Case, other: Case) -> Bool {
  every rule in book.rules {
    affected.has(rule.name)
      or (other.changes.get(rule.name) == case.changes.get(rule.name)
        and every term in rule.formula.terms() { not affected.has(term.source()) })
  }
}

pub spec fn Deadline.is_kept_by(self, final: Date?) -> Bool {
  Standing { date: @date, limits: @limits() }.is_kept_by(final)
}

pub spec fn Schedule.names_only_those_in(self, book: Rulebook) -> Bool {
  (every name, _ in @dates { book.events.has(name) or book.positions.has(name) })
    and every name, _ in @limits { book.positions.has(name) }
}

// A deadline only lacks a date if it's vacated, it's waiting for something, or a count leaves the
// calendar.
pub spec fn Deadline.is_held_up(self) -> Bool {
  @is_vacated()
    or @is_extended_outside_calendar()
    or (not @is_rule_replaced() and any side in @sides {
      side.working is :needs_date(_) | :needs_delivery(_) | :outside_calendar
    })
}

pub spec fn Deadline.is_extended_outside_calendar(self) -> Bool {
  any each in @changes {
    each.outcome is :extended(side) and side.working is :outside_calendar
  }
}

// The case's changes lead from the rule's date or limits to the deadline's, with none left out.
pub spec fn Deadline.follows_changes(self, calendar: Calendar, book: Rulebook, case: Case) -> Bool {
  by_rule = @standing_by_rule()
  last = standing_after(@changes, @changes.size, by_rule)
  are_applied(@changes, case.changes_to(@rule.name), @rule.name, by_rule, calendar, book, case)
    and @date == last.date
    and @limits() == last.limits
}

spec fn standing_after(applied: [AppliedChange], done: Int, by_rule: Standing) -> Standing {
  if 0 < done <= applied.size { applied[done - 1].outcome.standing() } else { by_rule }
}

spec fn are_applied(
  applied: [AppliedChange],
  changes: [Change],
  name: Text,
  by_rule: Standing,
  calendar: Calendar,
  book: Rulebook,
  case: Case,
) -> Bool {
  applied.size == changes.size and every at, each in applied {
    each.is_right(changes, at, name, standing_after(applied, at, by_rule), calendar, book, case)
  }
}

// This is the change that's `at` that place in order, and it was applied to what stood `before` it.
spec fn AppliedChange.is_right(
  self,
  changes: [Change],
  at: Int,
  name: Text,
  before: Standing,
  calendar: Calendar,
  book: Rulebook,
  case: Case,
) -> Bool {
  if changes.get(at) != @change { return false }
  if change.is_replaced(changes, at) { return @outcome is :replaced }
  match @change.effect {
    :set_to(date) => @outcome == :set_to(date)
    :vacated => @outcome is :vacated
    :extended(period) => @outcome is :extended(side)
      and side.follows_term(extension_of(name, period), calendar, book, case, before)
  }
}

// An extension counts forward and adds no days for delivery, whatever the rule does.
spec fn extension_of(name: Text, period: Period) -> Term {
  :count(Count { period, direction: :forward, from: name, delivery_of: none })
}

pub spec fn Deadline.follows_rule(
  self,
  calendar: Calendar,
  book: Rulebook,
  case: Case,
  dates: Map<Text, Date>,
  limits: Map<Text, Limits>,
) -> Bool {
  every at, term in @rule.formula.terms() {
    @sides[at].follows_term(term, calendar, book, case, standing_of(term.source(), dates, limits))
  }
}

spec fn is_chosen(chosen: Date?, choice: Choice, first: Date?, second: Date?) -> Bool {
  (some(one), some(other)) = (first, second) else return chosen is none
  chosen is some(date)
    and (date == one or date == other)
    and if choice is :earlier {
      date <= one and date <= other
    } else {
      date >= one and date >= other
    }
}

// One side is enough to keep the earlier of two from being late, but it takes both to keep it from
// being early. The later of two is the mirror image.
pub spec fn are_chosen(chosen: Limits, choice: Choice, first: Limits, second: Limits) -> Bool {
  match choice {
    :earlier => is_chosen(chosen.earliest, choice, first.earliest, second.earliest)
      and is_chosen_from_either(chosen.latest, choice, first.latest, second.latest)
    :later => is_chosen_from_either(chosen.earliest, choice, first.earliest, second.earliest)
      and is_chosen(chosen.latest, choice, first.latest, second.latest)
  }
}

spec fn is_chosen_from_either(chosen: Date?, choice: Choice, first: Date?, second: Date?) -> Bool {
  if first is none { return chosen == second }
  if second is none { return chosen == first }
  is_chosen(chosen, choice, first, second)
}
