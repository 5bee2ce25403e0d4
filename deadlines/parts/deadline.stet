// One deadline: the sides of its rule, the choice between them, and then its changes.

part of deadlines

// There's a side for each of the rule's terms. The `changes` are in the order that they were
// granted, and `date` is what the last of them left.
pub data Deadline { rule: Rule, date: Date?, sides: List<Side>, changes: List<AppliedChange> = [] }
  where sides.size == if rule.formula is :single(_) { 1 } else { 2 }

// A deadline that has its date has no limits. `limits_are_kept` proves that it keeps to those that
// it had.
pub fn Deadline.limits(self) -> Limits {
  claim if @date is not none { result.earliest is none and result.latest is none }
  claim if @date is none {
    result == standing_after(@changes, @changes.size, @standing_by_rule()).limits
  }

  if @date is not none { return Limits {} }
  last = @changes.last() else return @standing_by_rule().limits
  last.outcome.standing().limits
}

// The rule's `sides` are still worked out then, but only to be shown.
pub fn Deadline.is_rule_replaced(self) -> Bool {
  @changes.any(each => each.outcome is :set_to(_) | :vacated)
}

pub fn Deadline.is_vacated(self) -> Bool { @changes.last()?.outcome is some(:vacated) }

// A count that's been replaced doesn't matter here.
fn Deadline.leaves_calendar(self) -> Bool {
  (not @is_rule_replaced() and @sides.any(side => side.leaves_calendar()))
    or @changes.any(each => each.outcome is :extended(side) and side.leaves_calendar())
}

// A deadline only lacks a date if it's vacated, it's waiting for something, or a count leaves the
// calendar.
pub spec fn Deadline.is_held_up(self) -> Bool {
  @is_vacated()
    or @is_extended_outside_calendar()
    or (not @is_rule_replaced() and any side in @sides {
      side.working is :needs_date(_) | :needs_delivery(_) | :outside_calendar
    })
}

pub spec fn Deadline.is_extended_outside_calendar(self) -> Bool {
  any each in @changes {
    each.outcome is :extended(side) and side.working is :outside_calendar
  }
}

fn apply(
  rule: Rule,
  calendar: Calendar,
  book: Rulebook,
  case: Case,
  dates: Map<Text, Date>,
  limits: Map<Text, Limits>,
) -> Deadline {
  proved require case.fits(book) and case.has_valid_changes(calendar, book)

  claim result.rule == rule and result.follows_rule(calendar, book, case, dates, limits)
  claim result.follows_changes(calendar, book, case)

  sides: List<Side> = match rule.formula {
    :single(term) => [
      side_for(term, calendar, book, case, standing_of(term.source(), dates, limits)),
    ]
    :choice(_, first, second) => [
      side_for(first, calendar, book, case, standing_of(first.source(), dates, limits)),
      side_for(second, calendar, book, case, standing_of(second.source(), dates, limits)),
    ]
  }

  by_rule = standing_from(rule.formula, sides)
  (changes, date) = apply_changes(rule.name, by_rule, calendar, book, case)
  Deadline { rule, date, sides, changes }
}

pub spec fn Deadline.follows_rule(
  self,
  calendar: Calendar,
  book: Rulebook,
  case: Case,
  dates: Map<Text, Date>,
  limits: Map<Text, Limits>,
) -> Bool {
  every at, term in @rule.formula.terms() {
    @sides[at].follows_term(term, calendar, book, case, standing_of(term.source(), dates, limits))
  }
}

// The case's changes lead from the rule's date or limits to the deadline's, with none left out.
pub spec fn Deadline.follows_changes(self, calendar: Calendar, book: Rulebook, case: Case) -> Bool {
  by_rule = @standing_by_rule()
  last = standing_after(@changes, @changes.size, by_rule)
  are_applied(@changes, case.changes_to(@rule.name), @rule.name, by_rule, calendar, book, case)
    and @date == last.date
    and @limits() == last.limits
}

// How the deadline stood before its own changes.
fn Deadline.standing_by_rule(self) -> Standing { standing_from(@rule.formula, @sides) }

// The date or the limits that a rule's sides give.
fn standing_from(formula: Formula, sides: [Side]) -> Standing {
  proved require sides.size == if formula is :single(_) { 1 } else { 2 }

  claim if result.date is not none { result.limits == Limits { earliest: none, latest: none } }
  claim if formula is :single(_) { result.date == sides[0].working.date() }
  claim if formula is :choice(choice, _, _) {
    is_chosen(result.date, choice, sides[0].working.date(), sides[1].working.date())
  }

  // A looser limit would be kept too, but would suggest that there's more time than there is.
  claim if result.date is none and formula is :single(_) { result.limits == sides[0].limits() }

  claim if result.date is none and formula is :choice(choice, _, _) {
    are_chosen(result.limits, choice, sides[0].limits(), sides[1].limits())
  }

  :choice(choice, _, _) = formula else return sides[0].standing()
  if choose(choice, sides[0].working.date(), sides[1].working.date()) is some(date) {
    return Standing { date }
  }

  (first, second) = (sides[0].limits(), sides[1].limits())
  earliest = choose(choice, first.earliest, second.earliest)
  latest = choose(choice, first.latest, second.latest)
  Standing {
    limits: match choice {
      :earlier => Limits { earliest, latest: latest else first.latest else second.latest }
      :later => Limits { earliest: earliest else first.earliest else second.earliest, latest }
    },
  }
}

fn choose(choice: Choice, first: Date?, second: Date?) -> Date? {
  match choice {
    :earlier => min(try first, try second)
    :later => max(try first, try second)
  }
}

spec fn is_chosen(chosen: Date?, choice: Choice, first: Date?, second: Date?) -> Bool {
  (some(one), some(other)) = (first, second) else return chosen is none
  chosen is some(date)
    and (date == one or date == other)
    and if choice is :earlier {
      date <= one and date <= other
    } else {
      date >= one and date >= other
    }
}

// One side is enough to keep the earlier of two from being late, but it takes both to keep it from
// being early. The later of two is the mirror image.
pub spec fn are_chosen(chosen: Limits, choice: Choice, first: Limits, second: Limits) -> Bool {
  match choice {
    :earlier => is_chosen(chosen.earliest, choice, first.earliest, second.earliest)
      and is_chosen_from_either(chosen.latest, choice, first.latest, second.latest)
    :later => is_chosen_from_either(chosen.earliest, choice, first.earliest, second.earliest)
      and is_chosen(chosen.latest, choice, first.latest, second.latest)
  }
}

spec fn is_chosen_from_either(chosen: Date?, choice: Choice, first: Date?, second: Date?) -> Bool {
  if first is none { return chosen == second }
  if second is none { return chosen == first }
  is_chosen(chosen, choice, first, second)
}
