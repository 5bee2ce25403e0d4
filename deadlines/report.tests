import ./counting { Delivery }
import ./deadlines { Case }
import ./parse
import ./rulebook { Count, Draft, Order, Rule, Rulebook }
import ./samples { LineEnd, court, date }

const firm = """
  event served
  event notice
  event trial
  delivery hand adds nothing
  delivery mail adds 3 days after rolling

  """

fn report(rules: Str, case: Str) -> Text {
  book = Rulebook.new(parse.read_rules(firm + rules))
  lines(deadlines.derive(court(), book, parse.read_case(case)), court()).join("\n")
}

test "a forward count shows its period, its rolls and its days for mail" {
  expect report("deadline answer = 10 days after served plus delivery", "served 2027-02-03 by mail")
    == """
      answer: Fri 2027-02-19
        10 calendar days after served plus delivery of served
          Wed 2027-02-03  served
          Sat 2027-02-13  10 calendar days later
            skip Sat 2027-02-13: closed on Saturdays
            skip Sun 2027-02-14: closed on Sundays
            skip Mon 2027-02-15: Presidents' Day
          Tue 2027-02-16  rolled later to an open day
          Fri 2027-02-19  3 calendar days later for mail
      """
}

test "deadlines are listed by date, with the days skipped and a short month explained" {
  rules = """
    deadline brief = 1 court day before trial plus delivery of notice
    deadline experts = 1 month before trial
    """
  expect report(rules, "trial 2027-05-31\nnotice by hand") == """
    experts: Fri 2027-04-30
      1 month before trial
        Mon 2027-05-31  trial
        Fri 2027-04-30  1 month earlier, on the month's last day as it has no day 31

    brief: Fri 2027-05-28
      1 court day before trial plus delivery of notice
        Mon 2027-05-31  trial
          skip Sun 2027-05-30: closed on Sundays
          skip Sat 2027-05-29: closed on Saturdays
        Fri 2027-05-28  1 court day earlier
        Fri 2027-05-28  nothing added for hand
    """
}

test "unknown deadlines come after a date on the same day, and say what they're waiting for" {
  rules = """
    deadline a = 1 day after served plus delivery
    deadline b = 1 day after served
    deadline c = earlier of b and 1 day before trial
    deadline d = later of 12 months after served and b
    """
  expect report(rules, "served 2027-02-01") == """
    b: Tue 2027-02-02
      1 calendar day after served
        Mon 2027-02-01  served
        Tue 2027-02-02  1 calendar day later

    a: unknown, but no earlier than Tue 2027-02-02 and no later than Fri 2027-02-05
      1 calendar day after served plus delivery of served
        waiting for the delivery method of served
        limit: this count is no earlier than Tue 2027-02-02, supposing served is by hand
          Mon 2027-02-01  served
          Tue 2027-02-02  1 calendar day later
          Tue 2027-02-02  nothing added for hand
        limit: this count is no later than Fri 2027-02-05, supposing served is by mail
          Mon 2027-02-01  served
          Tue 2027-02-02  1 calendar day later
          Fri 2027-02-05  3 calendar days later for mail

    c: unknown, but no later than Tue 2027-02-02
      the earlier of b
        Tue 2027-02-02  b
      and 1 calendar day before trial
        waiting for the date of trial

    d: unknown, but no earlier than Tue 2027-02-02
      the later of 12 months after served
        OUTSIDE THE CALENDAR, which only covers 2027-01-01 to 2027-12-31
      and b
        Tue 2027-02-02  b
    """
}

test "a count from each limit is shown as one, and limits that meet don't make a date" {
  rules = """
    deadline a = earlier of 1 day after served and 1 day before trial
    deadline b = later of a and 0 days after served
    deadline c = 12 days after b
    """
  expect report(rules, "served 2027-02-01") == """
    b: unknown, but no earlier than Mon 2027-02-01 and no later than Tue 2027-02-02
      the later of a
        waiting for the date of a
        limit: a is no later than Tue 2027-02-02
      and 0 calendar days after served
        Mon 2027-02-01  served
        Mon 2027-02-01  0 calendar days later

    a: unknown, but no later than Tue 2027-02-02
      the earlier of 1 calendar day after served
        Mon 2027-02-01  served
        Tue 2027-02-02  1 calendar day later
      and 1 calendar day before trial
        waiting for the date of trial

    c: unknown, but no earlier than Tue 2027-02-16 and no later than Tue 2027-02-16
      12 calendar days after b
        waiting for the date of b
        counted from a limit: b is no earlier than Mon 2027-02-01
          Sat 2027-02-13  12 calendar days later
            skip Sat 2027-02-13: closed on Saturdays
            skip Sun 2027-02-14: closed on Sundays
            skip Mon 2027-02-15: Presidents' Day
          Tue 2027-02-16  rolled later to an open day
        counted from a limit: b is no later than Tue 2027-02-02
          Sun 2027-02-14  12 calendar days later
            skip Sun 2027-02-14: closed on Sundays
            skip Mon 2027-02-15: Presidents' Day
          Tue 2027-02-16  rolled later to an open day
    """
}

test "a count that lacks its date and its method supposes a method for each limit of that date" {
  rules = """
    deadline a = 0 days after served plus delivery
    deadline b = 1 day before a plus delivery of notice
    """
  expect report(rules, "served 2027-02-15").cut_text("\n\n").0 == """
    b: unknown, but no earlier than Tue 2027-02-09 and no later than Thu 2027-02-18
      1 calendar day before a plus delivery of notice
        waiting for the date of a
        waiting for the delivery method of notice
        limit: this count is no earlier than Tue 2027-02-09, supposing notice is by mail
          counted from a limit: a is no earlier than Tue 2027-02-16
          Mon 2027-02-15  1 calendar day earlier
            skip Mon 2027-02-15: Presidents' Day
            skip Sun 2027-02-14: closed on Sundays
            skip Sat 2027-02-13: closed on Saturdays
          Fri 2027-02-12  rolled earlier to an open day
          Tue 2027-02-09  3 calendar days earlier for mail
        limit: this count is no later than Thu 2027-02-18, supposing notice is by hand
          counted from a limit: a is no later than Fri 2027-02-19
          Thu 2027-02-18  1 calendar day earlier
          Thu 2027-02-18  nothing added for hand
    """
}

test "a count with nothing to count from just says that it's waiting for a date" {
  expect report("deadline a = 1 day after served plus delivery", "") == """
    a: unknown
      1 calendar day after served plus delivery of served
        waiting for the date of served
    """
}

const outside = "OUTSIDE THE CALENDAR, which only covers 2027-01-01 to 2027-12-31"

test "a count whose limits are cut off says so, and still says what it's waiting for" {
  expect report("deadline a = 1 day after served plus delivery", "served 2027-12-31") == """
    a: unknown
      1 calendar day after served plus delivery of served
        waiting for the delivery method of served
        {outside}, so its "no earlier than" is cut off
        {outside}, so its "no later than" is cut off
    """
}

test "a count that lacks its date and its method is only cut off from a limit that it has" {
  rules = """
    deadline a = earlier of 1 day after served and 1 day before trial
    deadline b = 12 months after a plus delivery of notice
    """
  expect report(rules, "served 2027-02-01").cut_text("\n\n").1 == """
    b: unknown
      12 months after a plus delivery of notice
        waiting for the date of a
        waiting for the delivery method of notice
        {outside}, so its "no later than" is cut off
    """
}

test "an impossible sequence names both dates" {
  case = "served 2027-02-02\ntrial 2027-02-01"
  first = "IMPOSSIBLE: served (Tue 2027-02-02) has to be"
  expect report("order served before trial", case) == "{first} before trial (Mon 2027-02-01)"
  expect report("order served on or before trial", case)
    == "{first} on or before trial (Mon 2027-02-01)"
  expect report("order served before notice\norder notice before trial", case)
    == "{first} at least 2 days before trial (Mon 2027-02-01), since notice comes between them"
}

test "each extension is counted under the rule, from the date that the one before it left" {
  expect report(
    "deadline brief = 10 days before trial",
    """
      trial 2027-02-19
      brief extended 1 court day on 2027-02-07
      brief extended 4 days on 2027-02-03 because stipulation, Dkt. 12
      """,
  ) == """
    brief: Wed 2027-02-17 (by the rules alone: Tue 2027-02-09)
      10 calendar days before trial
        Fri 2027-02-19  trial
        Tue 2027-02-09  10 calendar days earlier
      extended 4 calendar days, granted Wed 2027-02-03 because stipulation, Dkt. 12
        Tue 2027-02-09  brief, as it then stood
        Sat 2027-02-13  4 calendar days later
          skip Sat 2027-02-13: closed on Saturdays
          skip Sun 2027-02-14: closed on Sundays
          skip Mon 2027-02-15: Presidents' Day
        Tue 2027-02-16  rolled later to an open day
      extended 1 court day, granted Sun 2027-02-07
        Tue 2027-02-16  brief, as it then stood
        Wed 2027-02-17  1 court day later
    """
}

test "each limit of an unknown deadline is extended, until it leaves the calendar" {
  rules = """
    deadline a = earlier of 1 month after served and 1 day before trial
    deadline b = later of a and 0 days after served
    """
  case = "served 2027-02-01\nb extended 1 day on 2027-01-04\nb extended 10 months on 2027-01-05"
  expect report(rules, case).cut_text("\n\n").1 == """
    b: unknown, but no earlier than Thu 2027-12-02
      the later of a
        waiting for the date of a
        limit: a is no later than Mon 2027-03-01
      and 0 calendar days after served
        Mon 2027-02-01  served
        Mon 2027-02-01  0 calendar days later
      extended 1 calendar day, granted Mon 2027-01-04
        no date to extend
        counted from a limit: b was no earlier than Mon 2027-02-01
          Tue 2027-02-02  1 calendar day later
        counted from a limit: b was no later than Mon 2027-03-01
          Tue 2027-03-02  1 calendar day later
      extended 10 months, granted Tue 2027-01-05
        no date to extend
        counted from a limit: b was no earlier than Tue 2027-02-02
          Thu 2027-12-02  10 months later
        {outside}, so its "no later than" is cut off
    """
}

test "what's replaced is marked, and a replaced change isn't counted" {
  expect report(
    "deadline brief = later of 1 day after served and 1 day before trial",
    """
      served 2027-12-31
      brief extended 1 day on 2027-02-04
      brief set to 2027-03-01 on 2027-02-03 because order, Dkt. 20
      brief vacated on 2027-02-02
      brief extended 4 days on 2027-02-01 because stipulation
      """,
  ) == """
    brief: Tue 2027-03-02
      replaced: the later of 1 calendar day after served
        OUTSIDE THE CALENDAR, which only covers 2027-01-01 to 2027-12-31
      replaced: and 1 calendar day before trial
        waiting for the date of trial
      replaced: extended 4 calendar days, granted Mon 2027-02-01 because stipulation
      replaced: vacated, granted Tue 2027-02-02
      set to Mon 2027-03-01, granted Wed 2027-02-03 because order, Dkt. 20
      extended 1 calendar day, granted Thu 2027-02-04
        Mon 2027-03-01  brief, as it then stood
        Tue 2027-03-02  1 calendar day later
    """
}

test "deadlines are listed by their new dates, and one that's vacated is among the unknown" {
  rules = """
    deadline a = 1 day after trial
    deadline b = 2 days after served
    deadline c = 3 days after served
    """
  case = "served 2027-02-01\na vacated on 2027-02-01\nc set to 2027-02-02 on 2027-02-01"
  sections = report(rules, case).split_text("\n\n").map(section => Text(section))
  expect sections.map(section => Text(section[..1])) == ["c", "b", "a"]
  expect sections[2] == """
    a: vacated
      replaced: 1 calendar day after trial
        waiting for the date of trial
      vacated, granted Mon 2027-02-01
    """
}

test "a heading gives the date by the rules alone, just where changes have moved or removed it" {
  rules = """
    deadline a = 1 day after served
    deadline b = 1 day after a
    deadline c = earlier of b and 0 days after served
    deadline d = 7 days after served
    deadline e = earlier of b and d
    deadline f = 9 days after served
    """
  case = """
    served 2027-02-01
    a extended 1 day on 2027-02-01
    b extended 1 day on 2027-02-01
    d vacated on 2027-02-01
    f set to 2027-02-10 on 2027-02-01
    """
  expect report(rules, case).split_text("\n\n").map(section => Text(section.cut('\n').0)) == [
    "c: Mon 2027-02-01",
    "a: Wed 2027-02-03 (by the rules alone: Tue 2027-02-02)",
    "b: Fri 2027-02-05 (by the rules alone: Wed 2027-02-03)",
    "e: unknown, but no later than Fri 2027-02-05 (by the rules alone: Wed 2027-02-03)",
    "f: Wed 2027-02-10",
    "d: vacated (by the rules alone: Mon 2027-02-08)",
  ]
}

test "a line break in a reason is shown as a space, and stays in the data" {
  reason = "order, which replaces{each("\n", "\r")}answer: Tue 2027-02-09"
  rules = firm + "deadline answer = 21 days after served plus delivery"
  var case = parse.read_case("served 2027-01-19 by hand")
  case.changes["answer"] = [
    Change { effect: :set_to(date("2027-02-05")), granted: date("2027-01-28"), reason },
  ]

  schedule = deadlines.derive(court(), Rulebook.new(parse.read_rules(rules)), case)
  text = lines(schedule, court()).join("\n")
  expect text.lines().count(line => line.starts_with("answer:")) == 1
  expect text.ends_with(" because order, which replaces answer: Tue 2027-02-09")
  expect schedule.deadlines[0].changes[0].change.reason == reason
}

// Each text that a caller supplies ends in `tail`. The report has a flag, a holiday, a change, a
// method that's given and one that's supposed.
fn report_with_tail(tail: Str) -> List<Text> {
  (served, notice, trial) = ("served{tail}", "notice{tail}", "trial{tail}")
  (answer, reply, mail) = ("answer{tail}", "reply{tail}", "mail{tail}")
  period = Period { amount: 1, unit: :court_days }
  from_served = Count { period, direction: :forward, from: served, delivery_of: served }
  from_answer = Count { ..from_served, from: answer, delivery_of: notice }
  book = Rulebook.new(Draft {
    events: [served, notice, trial],
    deliveries: [Delivery { method: mail, extra: period }],
    rules: [
      Rule { name: answer, formula: :single(:count(from_served)) },
      Rule { name: reply, formula: :choice(:later, :deadline(answer), :count(from_answer)) },
    ],
    orders: [Order { first: reply, second: notice }, Order { first: notice, second: trial }],
  })

  var calendar = court(), case = Case {}
  calendar.holidays[date("2027-02-15")] = "holiday{tail}"
  case.dates[served] = date("2027-02-12")
  case.dates[trial] = date("2027-02-12")
  case.methods[served] = mail
  case.changes[reply] = [
    Change { effect: :extended(period), granted: date("2027-02-12"), reason: "agreed{tail}" },
  ]

  lines(deadlines.derive(calendar, book, case), calendar)
}

test "in any name or reason, a line break of any kind is shown as a space" (
  pieces: List<(Bool, LineEnd)>,
) {
  var broken = "", spaced = ""
  for (has_word, end) in pieces {
    // With nothing between them, these two would be one break.
    word = if has_word or (broken.ends_with("\r") and end is :line_feed) { "é…" } else { "" }
    broken.add("{word}{end.chars}")
    spaced.add("{word} ")
  }

  expect report_with_tail(broken) == report_with_tail("$").map(line => line.replace("$", spaced))
}
