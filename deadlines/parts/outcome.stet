// Applies a deadline's changes in turn, to the date or the limits that its rule gave.

part of deadlines

// What a change did. An extension is worked out like a term, from the deadline as it then stood.
// A change that's been replaced isn't counted.
pub type Outcome = extended(Side) | set_to(Date) | vacated | replaced

pub fn Outcome.standing(self) -> Standing {
  // The claims of `derive` rely on this function, so it has its own.
  claim result.date == match self {
    :extended(side) => side.working.date()
    :set_to(date) => date
    :vacated | :replaced => none
  }

  claim result.limits
    == if self is :extended(side) and result.date is none {
      side.limits()
    } else {
      Limits { earliest: none, latest: none }
    }

  match self {
    :extended(side) => side.standing()
    :set_to(date) => Standing { date }
    :vacated | :replaced => Standing {}
  }
}

pub data AppliedChange { change: Change, outcome: Outcome }

// Returns what each of a deadline's changes did, and the date that they leave it with.
fn apply_changes(
  name: Str,
  by_rule: Standing,
  calendar: Calendar,
  book: Rulebook,
  case: Case,
) -> (List<AppliedChange>, Date?) {
  proved require case.fits(book)

  claim are_applied(result.0, case.changes_to(name), name, by_rule, calendar, book, case)
  claim result.1 == standing_after(result.0, result.0.size, by_rule).date

  changes = case.changes_to(name)
  first_in_force = change.last_replacement(changes) else 0
  var applied = List<AppliedChange>(), standing = by_rule
  for at, each in changes {
    invariant applied.size == at and standing == standing_after(applied, at, by_rule)
    invariant every done in 0..at {
      applied[done].is_right(
        changes,
        done,
        name,
        standing_after(applied, done, by_rule),
        calendar,
        book,
        case,
      )
    }

    outcome: Outcome = match each.effect {
      _ if at < first_in_force => :replaced
      :set_to(date) => :set_to(date)
      :vacated => :vacated
      :extended(period) => {
        term = Term.count(Count { period, direction: :forward, from: name })
        :extended(side_for(term, calendar, book, case, standing))
      }
    }

    standing = outcome.standing()
    applied.push(AppliedChange { change: each, outcome })
  }

  (applied, standing.date)
}

spec fn are_applied(
  applied: [AppliedChange],
  changes: [Change],
  name: Text,
  by_rule: Standing,
  calendar: Calendar,
  book: Rulebook,
  case: Case,
) -> Bool {
  applied.size == changes.size and every at, each in applied {
    each.is_right(changes, at, name, standing_after(applied, at, by_rule), calendar, book, case)
  }
}

// This is the change that's `at` that place in order, and it was applied to what stood `before` it.
spec fn AppliedChange.is_right(
  self,
  changes: [Change],
  at: Int,
  name: Text,
  before: Standing,
  calendar: Calendar,
  book: Rulebook,
  case: Case,
) -> Bool {
  if changes.get(at) != @change { return false }
  if change.is_replaced(changes, at) { return @outcome is :replaced }
  match @change.effect {
    :set_to(date) => @outcome == :set_to(date)
    :vacated => @outcome is :vacated
    :extended(period) => @outcome is :extended(side)
      and side.follows_term(extension_of(name, period), calendar, book, case, before)
  }
}

spec fn standing_after(applied: [AppliedChange], done: Int, by_rule: Standing) -> Standing {
  if 0 < done <= applied.size { applied[done - 1].outcome.standing() } else { by_rule }
}

// An extension counts forward and adds no days for delivery, whatever the rule does.
spec fn extension_of(name: Text, period: Period) -> Term {
  :count(Count { period, direction: :forward, from: name, delivery_of: none })
}
