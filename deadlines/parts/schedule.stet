// All of a case's deadlines, as `derive` gives them to its caller.

part of deadlines

pub data Schedule {
  deadlines: List<Deadline>,  // One for each rule, in the rulebook's order.
  dates: Map<Text, Date>,     // Every event and deadline that has a date.
  limits: Map<Text, Limits>,  // Every deadline that has no date.
  // Impossible sequences. The dates and limits in them are left as they were counted.
  conflicts: List<Conflict>,
  // The date that a deadline would have in the same case without changes, if it now has another or
  // none.
  by_rules_alone: Map<Text, Date> = Map(),
}

// Waiting for an event is normal. An impossible sequence, or a calendar that's too short, is
// something that a person has to mend.
pub fn Schedule.needs_attention(self) -> Bool {
  claim result
    == (@conflicts.size > 0 or any deadline in @deadlines {
      (any each in deadline.changes {
        each.outcome is :extended(side) and side.is_outside_calendar()
      })
        or (not deadline.is_rule_replaced()
          and any side in deadline.sides { side.is_outside_calendar() })
    })

  not @conflicts.is_empty() or @deadlines.any(deadline => deadline.leaves_calendar())
}

pub spec fn Schedule.names_only_those_in(self, book: Rulebook) -> Bool {
  (every name, _ in @dates { book.events.has(name) or book.positions.has(name) })
    and every name, _ in @limits { book.positions.has(name) }
}
