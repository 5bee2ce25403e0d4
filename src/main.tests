// The command as a whole: what it prints, in what order, and what it refuses. The other .tests
// files here each have one subject, apart from `command` and `samples`, which they all share.

import server/scenarios { CommandResult }
import ./command { headings, listed_names, refused, usual_arguments }
import ./samples { example_case, example_report, example_rules, firm, motion, no_methods_given }

with scenarios

test "the example case, which has an unknown event" {
  expect command.run(example_rules, example_case) == CommandResult { stdout: example_report }
}

test "a deadline that has only limits is listed by them, among those that have dates" {
  more = """
    deadline response = 5 days after notice
    deadline status = 21 days after served
    deadline meeting = earlier of 10 days after served and 5 days after notice
    """
  (rules, names): (Str, Str) = each(
    ("", "answer reply motion opposition"),
    (more, "meeting status answer reply motion opposition response"),
  )
  result = command.run(firm + motion + rules, no_methods_given)
  expect listed_names(result) == names and result.exit_code == 0
}

test "a deadline is only listed above the one that it counts back from once it has a date" {
  rules = firm + "deadline reminder = 10 days before answer"
  unknown = command.run(rules, "")
  expect headings(unknown)
    == ["answer: unknown", "reply: unknown", "opposition: unknown", "reminder: unknown"]

  known = command.run(rules, "served 2027-01-19 by hand")
  expect headings(known) == [
    "reminder: Fri 2027-01-29",
    "answer: Tue 2027-02-09",
    "reply: Tue 2027-02-23",
    "opposition: unknown",
  ]
  expect unknown.exit_code == 0 and known.exit_code == 0
}

test "a name can't send controls to the terminal" {
  result = command.run("event e\ndeadline a\u{1b}[2J = 1 day after e", "")
  expect result.stdout.starts_with("a\u{fffd}[2J: unknown\n")
}

test "circular rules are refused by name" {
  expect command.run("deadline a = 1 day after b\ndeadline b = 1 day before a", example_case)
    == refused("rules: circular rules: a depends on b, which depends on a")
}

test "a case is refused if its method isn't one of the firm's" {
  expect command.run(firm, "served 2027-01-19 by fax")
    == refused("case: served is by fax, which isn't one of the rules' delivery methods")
}

test "a refusal names the file at fault" {
  (arguments, message): (Str, Str) = each(
    (usual_arguments, "case: trail isn't one of the rules' events"),
    ("--calendar calendar --rules rules x", "x: no such file or folder"),
    (
      "--calendar calendar --rules case case",
      `case: line 1: expected "event", "delivery", "deadline" or "order"`,
    ),
    (
      "--calendar case --rules rules case",
      `case: line 1: expected "covers DATE to DATE", "closed WEEKDAY ..." or "holiday DATE NAME"`,
    ),
    (
      "--calendar calendar --rules rules rules",
      "rules: line 2: complaint_served isn't a real date, written as YYYY-MM-DD",
    ),
  )
  expect command.run(example_rules, "trail 2027-09-13", arguments: arguments) == refused(message)
}

test "a second calendar or rules file is refused, and doesn't replace the first" {
  (option, file) = each(("--calendar", "calendar"), ("--rules", "rules"))
  result = command.run(example_rules, example_case, arguments: "{option} {file} {usual_arguments}")
  expect result.exit_code == 2 and result.stdout == "" and result.stderr.contains(option)
}
