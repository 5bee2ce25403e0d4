// Lemmas that compare a deadline's two limits with each other.

part of deadlines

// By induction on the rules.
proof fn all_are_in_order(
  done: Int,
  calendar: Calendar,
  book: Rulebook,
  case: Case,
  now: Schedule,
) {
  require now.is_derived(calendar, book, case) and 0 <= done <= book.rules.size
  decreases done

  claim every at in 0..done { limits_of(book.rules[at].name, now.limits).are_in_order() }

  if done > 0 {
    all_are_in_order(done - 1, calendar, book, case, now)
    needs_only_earlier(book, done - 1)
    deadline = now.deadlines[done - 1]
    prove every term in deadline.rule.formula.terms() {
      now.standing(term.source()).limits.are_in_order()
    }

    rule_is_in_order(deadline, calendar, book, case, now)
    changes_are_in_order(deadline.changes.size, deadline, calendar, book, case)
  }
}

proof fn rule_is_in_order(
  deadline: Deadline,
  calendar: Calendar,
  book: Rulebook,
  case: Case,
  now: Schedule,
) {
  require deadline.follows_rule(calendar, book, case, now.dates, now.limits)
  require every term in deadline.rule.formula.terms() {
    now.standing(term.source()).limits.are_in_order()
  }

  claim deadline.standing_by_rule().limits.are_in_order()

  prove every at, term in deadline.rule.formula.terms() {
    deadline.sides[at].limits().are_in_order()
  } by {
    side_is_in_order(deadline.sides[at], term, now.standing(term.source()), calendar, book, case)
  }
}

// By induction on a deadline's changes.
proof fn changes_are_in_order(
  done: Int,
  deadline: Deadline,
  calendar: Calendar,
  book: Rulebook,
  case: Case,
) {
  require deadline.follows_changes(calendar, book, case) and 0 <= done <= deadline.changes.size
  require deadline.standing_by_rule().limits.are_in_order()
  decreases done

  claim deadline.stood(done).limits.are_in_order()

  if done > 0 {
    changes_are_in_order(done - 1, deadline, calendar, book, case)
    last = deadline.changes[done - 1]
    if last.change.effect is :extended(period) and last.outcome is :extended(side) {
      term = extension_of(deadline.rule.name, period)
      side_is_in_order(side, term, deadline.stood(done - 1), calendar, book, case)
    }
  }
}

proof fn side_is_in_order(
  side: Side,
  term: Term,
  source: Standing,
  calendar: Calendar,
  book: Rulebook,
  case: Case,
) {
  require side.follows_term(term, calendar, book, case, source) and source.limits.are_in_order()

  claim side.limits().are_in_order()

  starts = starts_of_limits(term, case, source)
  if side.from_earliest is some(one)
      and side.from_latest is some(other)
      and starts.earliest is some(first)
      and starts.latest is some(last) {
    if case.missing_method(term) is none {
      workings_keep_order(term, book, calendar, case, first, one, calendar, case, last, other)
    } else if term is :count(Count { period, direction, .. })
        and one is :counted(early)
        and other is :counted(late) {
      speed = speed_for(:earliest, direction)
      prove calendar.extends(calendar) and late.start == last
      prove any _, delivery in book.deliveries {
        methods.is_count(late, calendar, period, direction, delivery)
          and speed.is_limit(early.end, calendar, first, period, direction, delivery)
      }

      prove early.end <= late.end
    }
  }
}
