// Impossible sequences, among dates and among limits.

import server/scenarios { CommandResult }
import ./command { between, expect_lines, refused, run }
import ./samples {
  chain, discovery, example_case, example_rules, firm, firm_without_methods, motion, no_trial,
  served_by_mail, three_methods,
}

with scenarios

// The report on `chain` begins with this flag, or has none. Either way, the orders change nothing
// else in it.
fn expect_flag(orders: Str, entries: Str, flag: Str?) {
  plain = run(chain, no_trial + entries).stdout
  expect run(chain + orders, no_trial + entries) == match flag {
    some(text) => CommandResult { exit_code: 1, stdout: "IMPOSSIBLE: {text}\n\n{plain}" }
    none => CommandResult { exit_code: 0, stdout: plain }
  }
}

test "an impossible sequence is printed above the deadlines, and exits with 1" {
  result = run(example_rules, example_case + "trial 2027-06-01\n")
  expect result.exit_code == 1
  expect result.stdout.starts_with(
    "IMPOSSIBLE: hearing (Mon 2027-06-07) has to be before trial (Tue 2027-06-01)\n\nanswer_due: "
  )
}

test "an extension that breaks an order is flagged" {
  result = run(firm + discovery, served_by_mail + "opposition extended 12 days on 2027-05-20")
  flag = "IMPOSSIBLE: opposition (Mon 2027-06-07) has to be before hearing (Mon 2027-06-07)"
  heading = "opposition: Mon 2027-06-07 (by the rules alone: Mon 2027-05-24)"
  expect_lines(result, [flag, heading], exit_code: 1)
}

test "a hearing that can't come before a deadline's limit is flagged" {
  (weekday, day) = each(("Tue", "2027-06-01"), ("Wed", "2027-03-31"))
  expect_flag(
    "order hearing before discovery",
    "hearing {day}",
    "hearing ({weekday} {day}) has to be before discovery (limit: no later than Wed 2027-03-31)",
  )
}

test "a limit is followed through orders on other unknown names" {
  expect_flag(
    "order reply before notice\norder notice before hearing",
    "hearing 2027-04-13",
    "reply (limit: no earlier than Mon 2027-04-12) has to be at least 2 days before "
      + "hearing (Tue 2027-04-13), since notice comes between them",
  )
}

test "two limits that break an order are flagged" {
  expect_flag(
    "order reply before discovery",
    "",
    "reply (limit: no earlier than Mon 2027-04-12) has to be before "
      + "discovery (limit: no later than Wed 2027-03-31)",
  )
}

test "orders that can just be kept within the limits aren't flagged" {
  (orders, day) = each(
    ("order hearing before discovery", "2027-03-30"),
    ("order hearing on or before discovery", "2027-03-31"),
    ("order reply before notice\norder notice before hearing", "2027-04-14"),
    ("order discovery before requests", "2027-03-30"),  // Only their rules say that it can't be.
  )
  expect_flag(orders, "hearing {day}", none)
}

test "an order that no method could keep is flagged" {
  result =
    run(firm_without_methods + three_methods + motion, "served 2027-01-19\nhearing 2027-02-09")
  flag = "IMPOSSIBLE: answer (limit: no earlier than Tue 2027-02-09) has to be before "
    + "hearing (Tue 2027-02-09)"
  expect_lines(result, [flag], exit_code: 1)
}

test "an order that the quickest method could keep isn't flagged" {
  result =
    run(firm_without_methods + three_methods + motion, "served 2027-01-19\nhearing 2027-02-10")
  expect result.exit_code == 0 and not result.stdout.contains("IMPOSSIBLE")
}

test "an order that the rules can never keep isn't flagged while the limits leave room" {
  rules = firm + "deadline draft = 2 days before answer\norder answer before draft"
  waiting = run(rules, "served 2027-01-19")
  expect_lines(waiting, [between("draft", "Fri 2027-02-05", "Fri 2027-02-12")])
  expect not waiting.stdout.contains("IMPOSSIBLE")

  known = run(rules, "served 2027-01-19 by hand")
  expect known.exit_code == 1
    and known.stdout.starts_with(
      "IMPOSSIBLE: answer (Tue 2027-02-09) has to be before draft (Fri 2027-02-05)\n"
    )
}

test "orders are refused if they form a circle, or name what isn't defined" {
  (orders, message): (Str, Str) = each(
    (
      "order answer before hearing\norder hearing before answer",
      "circular orders: answer comes after hearing, which comes after answer",
    ),
    ("order answer before trial", "an order names trial, which isn't an event or a deadline"),
  )
  expect run(firm + orders, "") == refused("rules: {message}")
}
