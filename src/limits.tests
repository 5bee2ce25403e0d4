// The limits of deadlines that are waiting for an event or a delivery method.

import server/scenarios
import ./command { between, expect_lines, headings, run }
import ./samples {
  chain, firm_without_methods, motion, no_methods_given, no_trial, objection, three_methods,
}

with scenarios

const rules_without_methods = firm_without_methods + motion + objection
const rules = rules_without_methods + three_methods

test "limits pass down a chain" {
  result = run(chain, no_trial)
  expect headings(result).sorted() == [
    "discovery: unknown, but no later than Wed 2027-03-31",
    "experts: unknown, but no later than Wed 2027-03-31",
    "mailed: unknown, but no later than Tue 2027-03-16",
    "opens: unknown, but no earlier than Wed 2027-03-31",
    "reminder: unknown, but no later than Tue 2027-03-16",
    "reply: unknown, but no earlier than Mon 2027-04-12",
    "requests: unknown, but no later than Fri 2027-03-19",
    "summary: unknown, but no earlier than Mon 2027-03-15 and no later than Wed 2027-03-31",
  ]
  expect result.exit_code == 0 and not result.stdout.contains("OUTSIDE")
}

test "a count from a limit adds days for delivery, once the method is known" {
  result = run(chain, no_trial + "notice by mail")
  expect_lines(result, ["mailed: unknown, but no later than Tue 2027-03-16"])
}

test "a count that's waiting for a method has limits, which pass down the chain" {
  expect_lines(run(rules, no_methods_given), [
    between("answer", "Tue 2027-02-09", "Tue 2027-02-16"),
    "    waiting for the delivery method of served",
    "    limit: this count is no earlier than Tue 2027-02-09, supposing served is by hand",
    "    limit: this count is no later than Tue 2027-02-16, supposing served is by mail",
    "        skip Mon 2027-02-15: Presidents' Day",
    between("reply", "Tue 2027-02-23", "Tue 2027-03-02"),
    between("objection", "Fri 2027-02-19", "Wed 2027-03-03"),
  ])
}

test "counting backward, the slowest method gives the earlier limit" {
  expect_lines(run(rules, no_methods_given), [
    between("motion", "Fri 2027-05-07", "Thu 2027-05-13"),
    "    limit: this count is no earlier than Fri 2027-05-07, supposing notice is by mail",
    "    limit: this count is no later than Thu 2027-05-13, supposing notice is by hand",
  ])
}

test "entering one of two methods gives some dates, and narrows the other limits" {
  expect_lines(run(rules, no_methods_given + "notice by mail"), [
    "motion: Fri 2027-05-07",
    between("objection", "Wed 2027-02-24", "Wed 2027-03-03"),
  ])
}

test "a count from a deadline's date may still be waiting for a method" {
  expect_lines(run(rules, "served 2027-01-19 by courier\nhearing 2027-06-07"), [
    "answer: Thu 2027-02-11",
    between("objection", "Mon 2027-02-22", "Fri 2027-02-26"),
  ])
}

test "limits that suppose a method are extended" {
  expect_lines(run(rules, no_methods_given + "answer extended 11 days on 2027-02-05"), [
    between("answer", "Mon 2027-02-22", "Mon 2027-03-01"),
    between("reply", "Mon 2027-03-08", "Mon 2027-03-15"),
  ])
}

test "limits that suppose a method are vacated" {
  result = run(rules, no_methods_given + "answer vacated on 2027-02-05")
  expect_lines(result, ["answer: vacated", "reply: unknown", "objection: unknown"])
}

test "a firm's only method gives limits, and still no date" {
  result = run(rules_without_methods + "delivery mail adds 5 calendar days", no_methods_given)
  expect_lines(result, [between("answer", "Tue 2027-02-16", "Tue 2027-02-16")])
}

test "there are no limits if the firm has no methods, or the calendar is too short" {
  (case, methods, opposition, exit_code): (Str, Str, Str, Int) = each(
    (no_methods_given, "", "Mon 2027-05-24", 0),
    ("served 2027-12-20", three_methods, "unknown", 1),
  )
  result = run(rules_without_methods + methods, case)
  expect headings(result).sorted() == [
    "answer: unknown",
    "motion: unknown",
    "objection: unknown",
    "opposition: {opposition}",
    "reply: unknown",
  ]
  expect result.exit_code == exit_code and result.stdout.contains("OUTSIDE") == (exit_code == 1)
}

test "a calendar that's too short for one method still gives the other limit" {
  (case, heading) = each(
    ("served 2027-12-07", "answer: unknown, but no earlier than Tue 2027-12-28"),
    ("served 2026-12-08", "answer: unknown, but no later than Mon 2027-01-04"),
  )
  expect_lines(run(rules, case), [heading], exit_code: 1)
}
