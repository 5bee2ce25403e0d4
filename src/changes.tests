// Deadlines that are extended, set to a date or vacated.

import server/scenarios
import ./command { expect_lines, refused, run }
import ./samples { discovery, firm, served_by_mail }

with scenarios

const rules = firm + discovery

// Each of these is a line of a case.
const stipulation = "answer extended 11 days on 2027-02-10 because stipulation, Dkt. 12\n"
const three_more = "answer extended 3 court days on 2027-02-25\n"
const answer_is_set = "answer set to 2027-02-19 on 2027-02-12\n"
const answer_is_vacated = "answer vacated on 2027-02-11\n"
const more_discovery = "discovery extended 20 days on 2027-04-01\n"

const answer_was = "(by the rules alone: Tue 2027-02-16)"
const reply_was = "(by the rules alone: Tue 2027-03-02)"

test "an extension moves its deadline, and the dates and limits that follow from it" {
  expect_lines(run(rules, served_by_mail + stipulation), [
    "answer: Mon 2027-03-01 {answer_was}",
    "  extended 11 calendar days, granted Wed 2027-02-10 because stipulation, Dkt. 12",
    "    Sat 2027-02-27  11 calendar days later",
    "      skip Sat 2027-02-27: closed on Saturdays",
    "      skip Sun 2027-02-28: closed on Sundays",
    "reply: Mon 2027-03-15 {reply_was}",
    "opposition: Mon 2027-05-24",
    "discovery: unknown, but no later than Wed 2027-09-01",
  ])
}

test "extensions apply in the order that they were granted, not that of their lines" {
  (granted, answer, reply) = each(
    ("2027-02-25", "Thu 2027-03-04", "Thu 2027-03-18"),
    ("2027-02-01", "Tue 2027-03-02", "Tue 2027-03-16"),
  )
  case = served_by_mail + "answer extended 3 court days on {granted}\n" + stipulation
  expect_lines(run(rules, case), ["answer: {answer} {answer_was}", "reply: {reply} {reply_was}"])
}

test "extensions add up along a chain, whenever they were granted" {
  result = run(firm, """
    served 2027-01-19 by hand
    reply extended 7 days on 2027-01-25
    answer extended 7 days on 2027-02-01
    """)
  expect_lines(result, [
    "answer: Tue 2027-02-16 (by the rules alone: Tue 2027-02-09)",
    "reply: Tue 2027-03-09 (by the rules alone: Tue 2027-02-23)",
  ])
}

test "an extension rolls later even if its rule counts backward" {
  expect_lines(run(rules, served_by_mail + "opposition extended 5 days on 2027-05-20"), [
    "opposition: Tue 2027-06-01 (by the rules alone: Mon 2027-05-24)",
    "    Sat 2027-05-29  5 calendar days later",
  ])
}

test "an unknown deadline's limit is extended, and passes down the chain" {
  expect_lines(run(rules, served_by_mail + more_discovery), [
    "discovery: unknown, but no later than Tue 2027-09-07",
    "    counted from a limit: discovery was no later than Mon 2027-08-16",
    "        skip Mon 2027-09-06: Labor Day",
    "requests: unknown, but no later than Fri 2027-08-06",
  ])
}

test "the same extension applies to the date, once there is one" {
  expect_lines(run(rules, served_by_mail + more_discovery + "trial 2027-09-01"), [
    "discovery: Mon 2027-08-23 (by the rules alone: Mon 2027-08-02)",
    "requests: Fri 2027-07-23 (by the rules alone: Fri 2027-07-02)",
  ])
}

test "a date that's set replaces the rule and the earlier changes, but not the later" {
  expect_lines(run(rules, served_by_mail + three_more + stipulation + answer_is_set), [
    "answer: Wed 2027-02-24 {answer_was}",
    "  replaced: 21 calendar days after served plus delivery of served",
    "  replaced: extended 11 calendar days, granted Wed 2027-02-10 because stipulation, Dkt. 12",
    "  extended 3 court days, granted Thu 2027-02-25",
    "reply: Wed 2027-03-10 {reply_was}",
  ])
}

test "a date can be set while its rule is waiting" {
  result = run(rules, "hearing 2027-06-07\n" + answer_is_set)
  expect_lines(result, ["answer: Fri 2027-02-19", "reply: Fri 2027-03-05"])
}

test "a date that was set to a closed day is accepted once it's replaced" {
  case = served_by_mail + "answer set to 2027-02-15 on 2027-02-10\n" + answer_is_set
  expect_lines(run(rules, case), ["answer: Fri 2027-02-19 {answer_was}"])
}

test "a vacated deadline leaves no date or limit to those that follow from it" {
  expect_lines(run(rules, served_by_mail + answer_is_vacated), [
    "answer: vacated {answer_was}",
    "reply: unknown {reply_was}",
    "discovery: unknown",
  ])
}

test "a vacated deadline can be extended once it's been set again" {
  case = served_by_mail + answer_is_vacated + three_more + answer_is_set
  expect_lines(run(rules, case), ["answer: Wed 2027-02-24 {answer_was}"])
}

test "a vacated deadline can't be extended" {
  message =
    "answer is extended on 2027-02-25, but it was vacated, and has no date until it's set to one"
  expect run(rules, served_by_mail + answer_is_vacated + three_more) == refused("case: {message}")
}

test "two changes to a deadline on one day are refused" {
  case = served_by_mail + "answer extended 3 court days on 2027-02-10\n" + stipulation
  message = "answer has two changes that were granted on 2027-02-10, so their order isn't known"
  expect run(rules, case) == refused("case: {message}")
}

test "a change that can't be applied is refused, with its name or its line" {
  unfinished =
    `line 3: expected "on DATE" or "on DATE because REASON", for when the change was granted`
  (line, message): (Str, Str) = each(
    (
      "answer set to 2027-02-15 on 2027-02-10",
      "answer is set to 2027-02-15, when the court is closed (Presidents' Day)",
    ),
    (
      "answer set to 2028-01-10 on 2027-02-10",
      "answer is set to 2028-01-10, which is outside the calendar",
    ),
    (
      "hearing extended 7 days on 2027-02-10",
      "hearing can't be changed, as it isn't one of the rules' deadlines",
    ),
    ("answer extended 14 days", unfinished),
    ("answer vacated on 2027-02-11 because", unfinished),
    (
      "answer 2027-03-05",
      `answer is a deadline, so to give it a date, write "answer set to DATE on DATE"`,
    ),
  )
  expect run(rules, served_by_mail + line) == refused("case: {message}")
}
