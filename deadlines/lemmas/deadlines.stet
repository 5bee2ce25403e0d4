// Lemmas about how deadlines depend on the dates before them.

part of deadlines

// A deadline isn't affected by the date or the limits of what its rule doesn't name.
proof fn still_follows(
  deadline: Deadline,
  calendar: Calendar,
  book: Rulebook,
  case: Case,
  old_dates: Map<Text, Date>,
  old_limits: Map<Text, Limits>,
  dates: Map<Text, Date>,
  limits: Map<Text, Limits>,
) {
  require deadline.follows_rule(calendar, book, case, old_dates, old_limits)
  require every term in deadline.rule.formula.terms() {
    dates.get(term.source()) == old_dates.get(term.source())
      and limits.get(term.source()) == old_limits.get(term.source())
  }

  claim deadline.follows_rule(calendar, book, case, dates, limits)
}

// What `derive` claims of its deadlines.
spec fn Schedule.is_derived(self, calendar: Calendar, book: Rulebook, case: Case) -> Bool {
  @deadlines.size == book.rules.size
    and (every event in book.events { @dates.get(event) == case.dates.get(event) })
    and (every event in book.events { not @limits.has(event) })
    and every at, deadline in @deadlines {
      deadline.rule == book.rules[at]
        and @dates.get(deadline.rule.name) == deadline.date
        and limits_of(deadline.rule.name, @limits) == deadline.limits()
        and deadline.follows_rule(calendar, book, case, @dates, @limits)
    }
}

// By induction on the rules, since each needs only events and those before it.
proof fn all_are_kept(
  done: Int,
  book: Rulebook,
  calendar: Calendar,
  case: Case,
  now: Schedule,
  longer: Calendar,
  fuller: Case,
  later: Schedule,
) {
  require longer.extends(calendar) and fuller.extends(case)
  require now.is_derived(calendar, book, case) and later.is_derived(longer, book, fuller)
  require 0 <= done <= book.rules.size
  decreases done

  claim every at in 0..done { now.deadlines[at].is_kept_by(later.deadlines[at].date) }

  if done > 0 {
    all_are_kept(done - 1, book, calendar, case, now, longer, fuller, later)
    (before, after) = (now.deadlines[done - 1], later.deadlines[done - 1])
    terms = book.rules[done - 1].formula.terms()
    prove every term in terms {
      if now.dates.has(term.source()) {
        later.dates.get(term.source()) == now.dates.get(term.source())
      }
    }

    prove every at, term in terms {
      if before.sides[at].working.date() is some(date) { after.sides[at].working.date() == date }
    } by {
      working_is_kept(
        term,
        book,
        calendar,
        case,
        now.dates.get(term.source()),
        before.sides[at].working,
        longer,
        fuller,
        after.sides[at].working,
      )
    }

    prove every term in terms {
      if later.dates.get(term.source()) is some(final) {
        limits_of(term.source(), now.limits).allow(time.epoch_day(final))
      }
    }

    prove every at, term in terms {
      if after.sides[at].working.date() is some(final) {
        before.sides[at].limits().allow(time.epoch_day(final))
      }
    } by {
      (side, limits) = (before.sides[at], limits_of(term.source(), now.limits))
      (source, working) = (later.dates.get(term.source()), after.sides[at].working)
      if side.from_earliest is some(carried) {
        workings_keep_order(
          term, book, calendar, case, limits.earliest, carried, longer, fuller, source, working,
        )
      }

      if side.from_latest is some(carried) {
        workings_keep_order(
          term, book, calendar, case, limits.latest, carried, longer, fuller, source, working,
        )
      }
    }

    prove before.is_kept_by(after.date)
  }
}

proof fn working_is_kept(
  term: Term,
  book: Rulebook,
  calendar: Calendar,
  case: Case,
  source: Date?,
  before: Working,
  longer: Calendar,
  fuller: Case,
  after: Working,
) {
  require longer.extends(calendar) and fuller.extends(case)
  require before.explains(term, calendar, book, case, source)

  claim if before.date() is some(date) {
    source is not none
      and if after.explains(term, longer, book, fuller, source) { after.date() == date }
  }

  if before is :counted(counted) and term is :count(count) and source is some(start) {
    delivery = if count.delivery_of is some(event) and case.methods.get(event) is some(method) {
      book.deliveries.get(method)
    } else {
      none
    }

    prove counted.is_right(calendar, start, count.period, count.direction, delivery)
    prove every each in counted.steps { each.is_right(longer, count.direction) } by {
      step.stays_right(calendar, longer, each.move, count.direction)
    }

    prove counted.is_right(longer, start, count.period, count.direction, delivery)
  }
}

// A working from a limit, and one from the date that came later, end in the order that they began.
proof fn workings_keep_order(
  term: Term,
  book: Rulebook,
  calendar: Calendar,
  case: Case,
  limit: Date?,
  before: Working,
  longer: Calendar,
  fuller: Case,
  source: Date?,
  after: Working,
) {
  require longer.extends(calendar) and fuller.extends(case)
  require before.explains(term, calendar, book, case, limit)
  require after.explains(term, longer, book, fuller, source)

  claim if before.date() is some(carried) and after.date() is some(final) {
    limit is some(from)
      and source is some(start)
      and (if from <= start { carried <= final })
      and if from >= start { carried >= final }
  }

  if before is :counted(one) and after is :counted(other) and term is :count(count) {
    delivery = if count.delivery_of is some(event) and case.methods.get(event) is some(method) {
      book.deliveries.get(method)
    } else {
      none
    }

    prove limit == one.start and source == other.start
    prove one.is_right(calendar, one.start, count.period, count.direction, delivery)
    prove every each in one.steps { each.is_right(longer, count.direction) } by {
      step.stays_right(calendar, longer, each.move, count.direction)
    }

    prove one.is_right(longer, one.start, count.period, count.direction, delivery)
    prove other.is_right(longer, other.start, count.period, count.direction, delivery)
    counting.counts_keep_order(longer, one, other, count.period, count.direction, delivery)
    counting.counts_keep_order(longer, other, one, count.period, count.direction, delivery)
  }
}
