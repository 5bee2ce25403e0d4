// Writes a schedule out for a person to read and check.

pub module

must not panic
must terminate

import time { Date }
import ./calendar { Calendar, ClosedDay, weekday_of }
import ./change { Change }
import ./counting { Counting, Step }
import ./deadlines { Deadline, Schedule, Side }
import ./limit { Bound }
import ./line_breaks { put_on_one_line }
import ./rulebook { Term }
import ./sequence { Conflict, Dated }
import ./step { Direction, Period }

// Impossible sequences come first, and then the deadlines, with the most urgent at the top.
// `calendar` is the one that the schedule was derived with.
pub fn lines(schedule: Schedule, calendar: Calendar) -> List<Text> {
  var sections = List<List<Text>>()
  if not schedule.conflicts.is_empty() { sections.push(schedule.conflicts.map(conflict_line)) }
  for deadline in most_urgent_first(schedule.deadlines) {
    by_rules_alone = schedule.by_rules_alone.get(deadline.rule.name)
    sections.push(deadline_lines(deadline, by_rules_alone, calendar))
  }

  // A line break in a caller's name or reason could make the rest of it pass for a heading.
  var written = sections.join([""])
  for edit line in written { put_on_one_line(edit line) }
  written
}

// Each goes by its date, or else its "no earlier than", or else its "no later than". On the same
// day, those that have a date come first. Those with no date and no limit come last.
fn most_urgent_first(deadlines: [Deadline]) -> List<Deadline> {
  claim is_permutation(result, deadlines)

  // `limits_are_in_order` proves the condition, of every deadline that's been derived.
  claim every at, below in result {
    if below.limits().are_in_order() {
      every above in 0..at { not is_sure_to_follow(result[above], below) }
    }
  }

  deadlines.sorted_by(deadline => {
    limits = deadline.limits()
    day = deadline.date else limits.earliest else limits.latest
    (day is none, day?.day_number() else 0, deadline.date is none)
  })
}

spec fn is_sure_to_follow(one: Deadline, other: Deadline) -> Bool {
  first = (one.date else one.limits().earliest) else return false
  last = (other.date else other.limits().latest) else return false
  first > last
}

fn conflict_line(conflict: Conflict) -> Text {
  relation = match conflict.least_days {
    0 => "on or before"
    1 => "before"
    else => "at least {conflict.least_days} days before"
  }

  reason = if conflict.through is some(name) { ", since {name} comes between them" } else { "" }
  "IMPOSSIBLE: {dated_text(conflict.first, :earliest)} has to be {relation} "
    + "{dated_text(conflict.second, :latest)}{reason}"
}

// `bound` says which limit the date is, if it's one.
fn dated_text(dated: Dated, bound: Bound) -> Text {
  mark = if dated.is_limit { "limit: {bound_text(bound)} " } else { "" }
  "{dated.name} ({mark}{day_text(dated.date)})"
}

fn deadline_lines(deadline: Deadline, by_rules_alone: Date?, calendar: Calendar) -> List<Text> {
  var written: List<Text> = ["{deadline.rule.name}: {verdict(deadline)}"]
  if by_rules_alone is some(date) { written[0].add(" (by the rules alone: {day_text(date)})") }
  rule_mark = mark_if_replaced(deadline.is_rule_replaced())
  for at, term in deadline.rule.formula.terms() {
    lead = match deadline.rule.formula {
      :single(_) => ""
      :choice(choice, _, _) => if at == 0 { "the {choice.name} of " } else { "and " }
    }

    written.push("  {rule_mark}{lead}{term_text(term)}")
    for line in side_lines(deadline.sides[at], Source { name: term.source() }, calendar) {
      written.push("    {line}")
    }
  }

  for each in deadline.changes {
    written.push("  {mark_if_replaced(each.outcome is :replaced)}{change_text(each.change)}")
    :extended(side) = each.outcome else continue
    for line in side_lines(side, Source { name: deadline.rule.name, is_past: true }, calendar) {
      written.push("    {line}")
    }
  }

  written
}

fn mark_if_replaced(is_replaced: Bool) -> Text {
  if is_replaced { "replaced: " } else { "" }
}

fn verdict(deadline: Deadline) -> Text {
  if deadline.date is some(date) { return day_text(date) }
  if deadline.is_vacated() { return "vacated" }
  limits = deadline.limits()
  (not_before, not_after) = (bound_text(:earliest), bound_text(:latest))
  match (limits.earliest, limits.latest) {
    (some(earliest), some(latest)) =>
      "unknown, but {not_before} {day_text(earliest)} and {not_after} {day_text(latest)}"
    (some(earliest), none) => "unknown, but {not_before} {day_text(earliest)}"
    (none, some(latest)) => "unknown, but {not_after} {day_text(latest)}"
    (none, none) => "unknown"
  }
}

fn term_text(term: Term) -> Text {
  :count(count) = term else return term.source()
  relation = if count.direction is :forward { "after" } else { "before" }
  delivery = if count.delivery_of is some(event) { " plus delivery of {event}" } else { "" }
  "{period_text(count.period)} {relation} {count.from}{delivery}"
}

fn change_text(change: Change) -> Text {
  effect = match change.effect {
    :extended(period) => "extended {period_text(period)}"
    :set_to(date) => "set to {day_text(date)}"
    :vacated => "vacated"
  }

  reason = if change.reason is some(given) { " because {given}" } else { "" }
  "{effect}, granted {day_text(change.granted)}{reason}"
}

// The event or deadline that a side counts from. An extension counts from its own deadline, at a
// date or a limit that no longer holds, so that one is put in the past.
data Source { name: Str, is_past: Bool = false }

fn Source.date_line(self, date: Date) -> Text {
  "{day_text(date)}  {@name}{if @is_past { ", as it then stood" } else { "" }}"
}

fn Source.no_date_line(self) -> Text {
  if @is_past { "no date to extend" } else { "waiting for the date of {@name}" }
}

fn Source.verb(self) -> Str {
  if @is_past { "was" } else { "is" }
}

fn side_lines(side: Side, source: Source, calendar: Calendar) -> List<Text> {
  match side.working {
    :counted(counting) => {
      var written: List<Text> = [source.date_line(counting.start)]
      for step in counting.steps { written.append(step_lines(step, counting.direction)) }
      written
    }
    :copied(date) => [source.date_line(date)]
    :needs_date(_) | :needs_delivery(_) => waiting_lines(side, source, calendar)
    :outside_calendar => [outside_text(calendar)]
  }
}

// Says what the side is waiting for, and then shows how it got or lost each limit. A limit is said
// to be the count's or its source's, since the deadline that's being shown may not keep to it.
fn waiting_lines(side: Side, source: Source, calendar: Calendar) -> List<Text> {
  var written = List<Text>()
  if side.working is :needs_date(_) { written.push(source.no_date_line()) }
  if awaited_delivery(side) is some(event) {
    written.push("waiting for the delivery method of {event}")
  }

  for bound in Bound.all {
    match side.working_for(bound) {
      some(:counted(counting)) => add_limit_count(edit written, counting, bound, side, source)
      some(:copied(date)) =>
        written.push("limit: {source.name} {source.verb()} {bound_text(bound)} {day_text(date)}")
      some(:outside_calendar) => written.push(cut_off_line(bound, calendar))
      some(:needs_date(_) | :needs_delivery(_)) | none => {}
    }
  }

  written
}

// The event whose method the side is said to be waiting for. If it lacks its date as well, the
// method is only worth naming where one is supposed for a limit, even a limit that's cut off.
fn awaited_delivery(side: Side) -> Str? {
  if side.working is :needs_delivery(event) { return event }
  has_limit =
    Bound.all.any(bound => side.working_for(bound) is some(:counted(_) | :outside_calendar))
  if has_limit { side.missing_method } else { none }
}

// Shows the count that gave one of the side's limits, under any method that it supposes.
fn add_limit_count(
  edit written: List<Text>,
  counting: Counting,
  bound: Bound,
  side: Side,
  source: Source,
) {
  var indent: Str = ""
  if awaited_delivery(side) is some(event) and counting.method() is some(method) {
    end = day_text(counting.end)
    written.push("limit: this count is {bound_text(bound)} {end}, supposing {event} is by {method}")
    indent = "  "
  }

  if side.working is :needs_date(_) {
    (verb, start) = (source.verb(), day_text(counting.start))
    written.push("{indent}counted from a limit: {source.name} {verb} {bound_text(bound)} {start}")
  } else {
    written.push("{indent}{source.date_line(counting.start)}")
  }

  for step in counting.steps {
    for line in step_lines(step, counting.direction) { written.push("  {line}") }
  }
}

fn cut_off_line(bound: Bound, calendar: Calendar) -> Text {
  "{outside_text(calendar)}, so its \"{bound_text(bound)}\" is cut off"
}

fn outside_text(calendar: Calendar) -> Text {
  "OUTSIDE THE CALENDAR, which only covers {calendar.first} to {calendar.last}"
}

fn step_lines(step: Step, direction: Direction) -> List<Text> {
  (move, way) = (step.move, if direction is :forward { "later" } else { "earlier" })
  action = match step.action {
    :period(period) => "{period_text(period)} {way}{short_month_note(step, period)}"
    :delivery(delivery) if delivery.extra.amount == 0 => "nothing added for {delivery.method}"
    :delivery(delivery) => "{period_text(delivery.extra)} {way} for {delivery.method}"
      + short_month_note(step, delivery.extra)
    :roll if move.from == move.to => return []
    :roll => "rolled {way} to an open day"
  }

  move.skipped.map(skipped_line) + ["{day_text(move.to)}  {action}"]
}

fn short_month_note(step: Step, period: Period) -> Text {
  if period.unit is not :months or step.move.to.day == step.move.from.day { return "" }
  ", on the month's last day as it has no day {step.move.from.day}"
}

fn skipped_line(day: ClosedDay) -> Text { "  skip {day_text(day.date)}: {day.reason()}" }

fn period_text(period: Period) -> Text {
  match period.unit {
    :calendar_days => period.amount.with_noun("calendar day", "calendar days")
    :court_days => period.amount.with_noun("court day", "court days")
    :months => period.amount.with_noun("month", "months")
  }
}

table bound_text(bound: Bound) -> Str {
  :earliest => "no earlier than"
  :latest   => "no later than"
}

fn day_text(date: Date) -> Text { "{weekday_of(date).title[..3]} {date}" }
