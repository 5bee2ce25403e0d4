// Dates and limits that the calendar is too short for.

import server/scenarios
import ./command { between, expect_lines, headings, outside_marks, run }
import ./samples {
  chain, discovery, example_calendar, example_rules, firm, firm_without_methods, hand_and_mail,
  motion, no_trial, served_by_mail,
}

with scenarios

const in_december = "served 2027-12-01\nhearing 2027-12-15\n"
const too_long = "extended 11 months on 2027-02-10"
const answer_was = "(by the rules alone: Tue 2027-02-16)"
const both_of_answer: List<Text> = ["answer: no earlier than", "answer: no later than"]

test "a count that leaves the calendar exits with 1" {
  result = run(example_rules, "hearing 2028-06-07")
  expect result.exit_code == 1 and result.stdout.contains("OUTSIDE THE CALENDAR")
}

test "a count from a limit that leaves the calendar gives none, and exits with 1" {
  result = run(chain + "deadline audit = 10 months after discovery", no_trial)
  expect_lines(result, ["audit: unknown"], exit_code: 1)
  expect outside_marks(result) == ["audit: no later than"]
}

test "a backward count says that its earlier limit is cut off, and exits with 1" {
  result = run(firm + motion, "hearing 2027-01-28")
  expect_lines(result, ["motion: unknown, but no later than Tue 2027-01-05"], exit_code: 1)
  expect outside_marks(result) == ["motion: no earlier than"]
}

test "a count with nothing to count from isn't cut off" {
  result = run(firm + motion, "hearing 2027-06-07")
  expect_lines(result, ["answer: unknown"])
  expect outside_marks(result) == []
}

test "a mistyped year cuts off both limits, if the firm has a method" {
  (methods, marks, exit_code): (Str, List<Text>, Int) =
    each((hand_and_mail, both_of_answer, 1), ("", [], 0))
  result = run(firm_without_methods + methods + motion, "served 2026-01-19")
  waiting = "    waiting for the delivery method of served"
  expect_lines(result, ["answer: unknown", waiting], exit_code)
  expect outside_marks(result) == marks
}

test "a limit is marked where it's cut off, and not where it was counted from" {
  result = run(firm + motion + "deadline experts = 6 months after answer", "served 2027-06-08")
  answer = between("answer", "Tue 2027-06-29", "Tue 2027-07-06")
  heading = "experts: unknown, but no earlier than Wed 2027-12-29"
  expect_lines(result, [answer, heading], exit_code: 1)
  expect outside_marks(result) == ["experts: no later than"]
}

test "a side's limits are marked as cut off, even if the other side gives one" {
  meeting = "deadline meeting = earlier of 10 days after served and 12 months after answer"
  result = run(firm + meeting, "served 2027-01-19")
  expect_lines(result, ["meeting: unknown, but no later than Fri 2027-01-29"], exit_code: 1)
  expect outside_marks(result) == ["meeting: no earlier than", "meeting: no later than"]
  expect result.stdout.contains(
    "  and 12 months after answer\n    waiting for the date of answer\n    OUTSIDE"
  )
}

test "an extension that leaves the calendar gives no date, and exits with 1" {
  result = run(firm + discovery, served_by_mail + "answer {too_long}")
  reason = "    OUTSIDE THE CALENDAR, which only covers 2027-01-01 to 2027-12-31"
  expect_lines(result, ["answer: unknown {answer_was}", reason], exit_code: 1)
}

test "an extension that leaves the calendar from a limit exits with 1 too" {
  result = run(firm + discovery, served_by_mail + "discovery {too_long}")
  expect_lines(result, ["discovery: unknown"], exit_code: 1)
  expect outside_marks(result) == ["discovery: no later than"]
}

test "an extension that takes a flag off the calendar still exits with 1" {
  result = run(firm + motion, in_december + "answer extended 14 days on 2027-12-10")
  expect_lines(result, ["answer: unknown"], exit_code: 1)
  expect outside_marks(result) == both_of_answer and not result.stdout.contains("IMPOSSIBLE")
  expect result.stdout.contains("granted Fri 2027-12-10\n    no date to extend\n    OUTSIDE")
}

test "an extension that cuts off one limit keeps the other, and its flag" {
  result = run(firm + motion, in_december + "answer extended 7 days on 2027-12-10")
  flag = "IMPOSSIBLE: answer (limit: no earlier than Wed 2027-12-29) has to be before "
    + "hearing (Wed 2027-12-15)"
  heading = "answer: unknown, but no earlier than Wed 2027-12-29"
  expect_lines(result, [flag, heading], exit_code: 1)

  // The reply is 14 days after the limit that's kept.
  expect outside_marks(result) == ["answer: no later than", "reply: no earlier than"]
}

test "an extension that leaves the calendar isn't a failure if it's replaced" {
  (changes, heading) = each(
    (
      "answer {too_long}\nanswer set to 2027-02-19 on 2027-02-12",
      "answer: Fri 2027-02-19 {answer_was}",
    ),
    ("discovery {too_long}\ndiscovery vacated on 2027-02-11", "discovery: vacated"),
  )
  result = run(firm + discovery, served_by_mail + changes)
  expect_lines(result, [heading])
  expect outside_marks(result) == []
}

test "a replaced rule's limits are still marked, but that isn't a failure" {
  result = run(firm + motion, "served 2026-01-19\nanswer set to 2027-03-01 on 2027-02-01")
  expect_lines(result, ["answer: Mon 2027-03-01"])
  expect outside_marks(result) == both_of_answer
}

test "if just a replaced rule leaves the calendar, a longer one adds its date to the headings" {
  case = "served 2027-12-13 by hand\nanswer set to 2027-12-16 on 2027-12-14"
  now = run(firm, case)
  expect headings(now) == ["answer: Thu 2027-12-16", "reply: Thu 2027-12-30", "opposition: unknown"]
  expect outside_marks(now) == ["answer: its date"] and now.exit_code == 0
  expect now.stdout.contains(
    "  replaced: 21 calendar days after served plus delivery of served\n    OUTSIDE THE CALENDAR"
  )

  later = run(firm, case, calendar: example_calendar.replace("to 2027-12-31", "to 2028-12-31"))
  expect headings(later) == [
    "answer: Thu 2027-12-16 (by the rules alone: Mon 2028-01-03)",
    "reply: Thu 2027-12-30 (by the rules alone: Mon 2028-01-17)",
    "opposition: unknown",
  ]
  expect outside_marks(later) == [] and later.exit_code == 0
}
