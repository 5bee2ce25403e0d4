// Writes a schedule out for a person to read and check.

pub module

must not panic
must terminate

import time { Date }
import ./calendar { Calendar, ClosedDay, weekday_of }
import ./change { Change }
import ./counting { Counting, Step }
import ./deadlines { Deadline, Outcome, Schedule, Side, Working }
import ./line_breaks { put_on_one_line }
import ./rulebook { Term }
import ./sequence { Conflict, Dated }
import ./step { Direction, Period }

// Impossible sequences come first, and then the deadlines, with the most urgent at the top.
// `calendar` is the one that the schedule was derived with.
pub fn lines(schedule: Schedule, calendar: Calendar) -> List<Text> {
  var sections = List<List<Text>>()
  if not schedule.conflicts.is_empty() { sections.push(schedule.conflicts.map(conflict_line)) }
  for deadline in most_urgent_first(schedule.deadlines) {
    by_rules_alone = schedule.by_rules_alone.get(deadline.rule.name)
    sections.push(deadline_lines(deadline, by_rules_alone, calendar))
  }

  // A line break in a caller's name or reason could make the rest of it pass for a heading.
  var written = sections.join([""])
  for edit line in written { put_on_one_line(edit line) }
  written
}

// Each goes by its date, or else its "no earlier than", or else its "no later than". On the same
// day, those that have a date come first. Those with no date and no limit come last.
fn most_urgent_first(deadlines: [Deadline]) -> List<Deadline> {
  claim is_permutation(result, deadlines)

  // `limits_are_in_order` proves the condition, of every deadline that's been derived.
  claim every at, below in result {
    if below.limits().are_in_order() {
      every above in 0..at { not is_sure_to_follow(result[above], below) }
    }
  }

  deadlines.sorted_by(deadline => {
    limits = deadline.limits()
    day = deadline.date else limits.earliest else limits.latest
    (day is none, day?.day_number() else 0, deadline.date is none)
  })
}

spec fn is_sure_to_follow(one: Deadline, other: Deadline) -> Bool {
  first = (one.date else one.limits().earliest) else return false
  last = (other.date else other.limits().latest) else return false
  first > last
}

fn conflict_line(conflict: Conflict) -> Text {
  relation = match conflict.least_days {
    0 => "on or before"
    1 => "before"
    else => "at least {conflict.least_days} days before"
  }

  reason = if conflict.through is some(name) { ", since {name} comes between them" } else { "" }
  "IMPOSSIBLE: {dated_text(conflict.first, "no earlier than")} has to be {relation} "
    + "{dated_text(conflict.second, "no later than")}{reason}"
}

// `kind` is which limit the date is, if it's one.
fn dated_text(dated: Dated, kind: Str) -> Text {
  mark = if dated.is_limit { "limit: {kind} " } else { "" }
  "{dated.name} ({mark}{day_text(dated.date)})"
}

fn deadline_lines(deadline: Deadline, by_rules_alone: Date?, calendar: Calendar) -> List<Text> {
  var written: List<Text> = ["{deadline.rule.name}: {verdict(deadline)}"]
  if by_rules_alone is some(date) { written[0].add(" (by the rules alone: {day_text(date)})") }
  rule_mark = mark_if_replaced(deadline.is_rule_replaced())
  for at, term in deadline.rule.formula.terms() {
    lead = match deadline.rule.formula {
      :single(_) => ""
      :choice(choice, _, _) => if at == 0 { "the {choice.name} of " } else { "and " }
    }

    written.push("  {rule_mark}{lead}{term_text(term)}")
    for line in side_lines(deadline.sides[at], term.source(), calendar) {
      written.push("    {line}")
    }
  }

  for each in deadline.changes {
    written.push("  {mark_if_replaced(each.outcome is :replaced)}{change_text(each.change)}")
    for line in outcome_lines(each.outcome, deadline.rule.name, calendar) {
      written.push("    {line}")
    }
  }

  written
}

fn mark_if_replaced(is_replaced: Bool) -> Text {
  if is_replaced { "replaced: " } else { "" }
}

fn verdict(deadline: Deadline) -> Text {
  if deadline.date is some(date) { return day_text(date) }
  if deadline.is_vacated() { return "vacated" }
  limits = deadline.limits()
  match (limits.earliest, limits.latest) {
    (some(earliest), some(latest)) =>
      "unknown, but no earlier than {day_text(earliest)} and no later than {day_text(latest)}"
    (some(earliest), none) => "unknown, but no earlier than {day_text(earliest)}"
    (none, some(latest)) => "unknown, but no later than {day_text(latest)}"
    (none, none) => "unknown"
  }
}

fn term_text(term: Term) -> Text {
  :count(count) = term else return term.source()
  relation = if count.direction is :forward { "after" } else { "before" }
  delivery = if count.delivery_of is some(event) { " plus delivery of {event}" } else { "" }
  "{period_text(count.period)} {relation} {count.from}{delivery}"
}

fn change_text(change: Change) -> Text {
  effect = match change.effect {
    :extended(period) => "extended {period_text(period)}"
    :set_to(date) => "set to {day_text(date)}"
    :vacated => "vacated"
  }

  reason = if change.reason is some(given) { " because {given}" } else { "" }
  "{effect}, granted {day_text(change.granted)}{reason}"
}

// An extension starts from a date or a limit that no longer holds, so each is put in the past.
fn outcome_lines(outcome: Outcome, name: Str, calendar: Calendar) -> List<Text> {
  match outcome {
    :extended(side) if side.working is :needs_date(_) => ["no date to extend"]
      + limit_lines(side.from_earliest, name, "was", "no earlier than", calendar)
      + limit_lines(side.from_latest, name, "was", "no later than", calendar)
    :extended(side) => side_lines(side, "{name}, as it then stood", calendar)
    :set_to(_) | :vacated | :replaced => []
  }
}

// `source` names the date that the side starts from.
fn side_lines(side: Side, source: Str, calendar: Calendar) -> List<Text> {
  match side.working {
    :counted(counting) => {
      var written: List<Text> = ["{day_text(counting.start)}  {source}"]
      for step in counting.steps { written.append(step_lines(step, counting.direction)) }
      written
    }
    :copied(date) => ["{day_text(date)}  {source}"]
    :needs_date(name) if side.missing_method is some(event) and supposes_a_method(side) =>
      ["waiting for the date of {name}"] + missing_method_lines(side, event, name, calendar)
    :needs_date(name) => ["waiting for the date of {name}"]
      + limit_lines(side.from_earliest, name, "is", "no earlier than", calendar)
      + limit_lines(side.from_latest, name, "is", "no later than", calendar)
    :needs_delivery(event) => missing_method_lines(side, event, source, calendar)
    :outside_calendar => [outside_text(calendar)]
  }
}

// For a side that lacks its method: it gives a limit, or would if the calendar were longer.
fn supposes_a_method(side: Side) -> Bool {
  [side.from_earliest, side.from_latest].any(each => each is some(:counted(_) | :outside_calendar))
}

fn outside_text(calendar: Calendar) -> Text {
  "OUTSIDE THE CALENDAR, which only covers {calendar.first} to {calendar.last}"
}

fn cut_off_line(kind: Str, calendar: Calendar) -> Text {
  "{outside_text(calendar)}, so its \"{kind}\" is cut off"
}

// Each limit is said to be the count's, since the deadline that's being shown may not keep to it.
fn missing_method_lines(side: Side, event: Str, source: Str, calendar: Calendar) -> List<Text> {
  var written: List<Text> = ["waiting for the delivery method of {event}"]
  for (working, kind) in [
    (side.from_earliest, "no earlier than"),
    (side.from_latest, "no later than"),
  ] {
    if working is some(:outside_calendar) { written.push(cut_off_line(kind, calendar)) }
    some(:counted(counting)) = working else continue
    method = counting.method() else continue
    (start, end) = (day_text(counting.start), day_text(counting.end))
    written.push("limit: this count is {kind} {end}, supposing {event} is by {method}")
    written.push(
      if side.working is :needs_date(_) {
        "  counted from a limit: {source} is {kind} {start}"
      } else {
        "  {start}  {source}"
      }
    )

    written.append(indented_steps(counting))
  }

  written
}

// The limit is said to be its source's, since the deadline that's being shown may not keep to it.
fn limit_lines(
  working: Working?,
  source: Str,
  verb: Str,
  kind: Str,
  calendar: Calendar,
) -> List<Text> {
  match working {
    some(:counted(counting)) => [
      "counted from a limit: {source} {verb} {kind} {day_text(counting.start)}",
    ] + indented_steps(counting)
    some(:copied(date)) => ["limit: {source} {verb} {kind} {day_text(date)}"]
    some(:outside_calendar) => [cut_off_line(kind, calendar)]
    some(:needs_date(_) | :needs_delivery(_)) | none => []
  }
}

fn indented_steps(counting: Counting) -> List<Text> {
  counting.steps.flat_map(step => step_lines(step, counting.direction)).map(line => "  {line}")
}

fn step_lines(step: Step, direction: Direction) -> List<Text> {
  (move, way) = (step.move, if direction is :forward { "later" } else { "earlier" })
  action = match step.action {
    :period(period) => "{period_text(period)} {way}{short_month_note(step, period)}"
    :delivery(delivery) if delivery.extra.amount == 0 => "nothing added for {delivery.method}"
    :delivery(delivery) => "{period_text(delivery.extra)} {way} for {delivery.method}"
      + short_month_note(step, delivery.extra)
    :roll if move.from == move.to => return []
    :roll => "rolled {way} to an open day"
  }

  move.skipped.map(skipped_line) + ["{day_text(move.to)}  {action}"]
}

fn short_month_note(step: Step, period: Period) -> Text {
  if period.unit is not :months or step.move.to.day == step.move.from.day { return "" }
  ", on the month's last day as it has no day {step.move.from.day}"
}

fn skipped_line(day: ClosedDay) -> Text { "  skip {day_text(day.date)}: {day.reason()}" }

fn period_text(period: Period) -> Text {
  match period.unit {
    :calendar_days => period.amount.with_noun("calendar day", "calendar days")
    :court_days => period.amount.with_noun("court day", "court days")
    :months => period.amount.with_noun("month", "months")
  }
}

fn day_text(date: Date) -> Text { "{weekday_of(date).title[..3]} {date}" }
