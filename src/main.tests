// These tests run the real main on a simulated machine.
import server/scenarios { CommandResult, run_command }

const example_calendar: Str = embed "../example/calendar.txt"
const example_rules: Str = embed "../example/rules.txt"
const example_case: Str = embed "../example/case.txt"
const example_report: Str = embed "../example/report.txt"

const arguments = "--calendar calendar --rules rules case"

fn with_files(
  calendar: Str = example_calendar,
  rules: Str = example_rules,
  case: Str = example_case,
  scene: fn(),
) {
  scenarios.run(
    main,
    autostart: false,
    files: [("calendar", calendar), ("rules", rules), ("case", case)],
    scene,
  )
}

fn refused(message: Str) -> CommandResult {
  CommandResult { exit_code: 2, stderr: "deadlines: {message}\n" }
}

test "the example case, which has an unknown event" with scenarios {
  with_files(scene: () => {
    expect run_command(arguments) == CommandResult { stdout: example_report }
  })
}

test "a count that leaves the calendar exits with 1" with scenarios {
  with_files(case: "hearing 2028-06-07", scene: () => {
    result = run_command(arguments)
    expect result.exit_code == 1 and result.stdout.contains("OUTSIDE THE CALENDAR")
  })
}

test "circular rules are refused by name" with scenarios {
  with_files(rules: "deadline a = 1 day after b\ndeadline b = 1 day before a", scene: () => {
    expect run_command(arguments)
      == refused("rules: circular rules: a depends on b, which depends on a")
  })
}

test "a refusal names the file at fault" with scenarios {
  with_files(case: "trail 2027-09-13", scene: () => {
    expect run_command(arguments) == refused("case: trail isn't one of the rules' events")
    expect run_command("--calendar calendar --rules rules x")
      == refused("x: no such file or folder")
    expect run_command("--calendar calendar --rules case case")
      == refused(`case: line 1: expected "event", "delivery", "deadline" or "order"`)
    expect run_command("--calendar case --rules rules case").stderr
      .starts_with("deadlines: case: line 1: ")
    expect run_command("--calendar calendar --rules rules rules").stderr
      .starts_with("deadlines: rules: line 2: ")
  })
}

test "a second calendar or rules file is refused, and doesn't replace the first" with scenarios {
  (option, file) = each(("--calendar", "calendar"), ("--rules", "rules"))
  with_files(scene: () => {
    result = run_command("{option} {file} {arguments}")
    expect result.exit_code == 2 and result.stdout == "" and result.stderr.contains(option)
  })
}

test "a name can't send controls to the terminal" with scenarios {
  with_files(rules: "event e\ndeadline a\u{1b}[2J = 1 day after e", case: "", scene: () => {
    expect run_command(arguments).stdout.starts_with("a\u{fffd}[2J: unknown\n")
  })
}

const chained_rules = """
  event served
  event trial
  event pretrial
  event hearing
  event notice
  delivery mail adds 5 calendar days
  deadline discovery = earlier of 30 days after served and 30 days before trial
  deadline experts = earlier of discovery and 10 days before pretrial
  deadline requests = 10 days before discovery
  deadline reminder = 3 court days before requests
  deadline mailed = 10 days before discovery plus delivery of notice
  deadline summary = later of discovery and 14 days after served
  deadline opens = later of 30 days after served and 30 days before trial
  deadline reply = 10 days after opens

  """

// The trial isn't set, so every deadline is unknown.
fn with_no_trial(orders: Str = "", entries: Str = "", check: fn(CommandResult)) {
  with_files(
    rules: chained_rules + orders,
    case: "served 2027-03-01\npretrial 2027-09-01\n{entries}",
    scene: () => check(run_command(arguments)),
  )
}

fn headings(result: CommandResult) -> List<Text> {
  result.stdout.lines().filter(line => line.contains(": unknown")).map(line => Text(line)).sorted()
}

test "a count from a limit that leaves the calendar gives none, and exits with 1" with scenarios {
  with_no_trial("deadline audit = 10 months after discovery", check: result => {
    expect headings(result).has("audit: unknown")
    expect cut_off_limits(result) == ["audit: no later than"] and result.exit_code == 1
  })
}

const changed_rules = """
  event served
  event hearing
  event trial
  delivery mail adds 5 calendar days
  deadline answer = 21 days after served plus delivery
  deadline reply = 14 days after answer
  deadline opposition = 9 court days before hearing
  deadline discovery = earlier of 6 months after answer and 30 days before trial
  deadline requests = 30 days before discovery
  order opposition before hearing
  """

const answer_is_set = "answer set to 2027-02-19 on 2027-02-12"
const answer_was = "(by the rules alone: Tue 2027-02-16)"

// The lines begin at the case's third.
fn with_changes(lines: [Str], served: Str = "served 2027-01-19 by mail", check: fn(CommandResult)) {
  with_files(
    rules: changed_rules,
    case: "{served}\nhearing 2027-06-07\n{lines.join("\n")}",
    scene: () => check(run_command(arguments)),
  )
}

fn expect_lines(result: CommandResult, wanted: [Str], exit_code: Int = 0) {
  for line in wanted { expect result.stdout.lines().has(line) }
  expect result.exit_code == exit_code
}

const too_long = "answer extended 11 months on 2027-02-10"

test "an extension that leaves the calendar gives no date, and exits with 1" with scenarios {
  with_changes([too_long], check: result => {
    reason = "    OUTSIDE THE CALENDAR, which only covers 2027-01-01 to 2027-12-31"
    expect_lines(result, ["answer: unknown {answer_was}", reason], exit_code: 1)
  })
}

test "an extension that leaves the calendar from a limit exits with 1 too" with scenarios {
  with_changes(["discovery extended 11 months on 2027-02-10"], check: result => {
    expect_lines(result, ["discovery: unknown"], exit_code: 1)
    expect cut_off_limits(result) == ["discovery: no later than"]
  })
}

test "an extension that leaves the calendar isn't a failure if it's replaced" with scenarios {
  (lines, heading) = each(
    ("{too_long}\n{answer_is_set}", "answer: Fri 2027-02-19 {answer_was}"),
    (
      "discovery extended 11 months on 2027-02-10\ndiscovery vacated on 2027-02-11",
      "discovery: vacated",
    ),
  )
  with_changes([lines], check: result => {
    expect_lines(result, [heading])
    expect not result.stdout.contains("OUTSIDE")
  })
}

const no_methods_given = "served 2027-01-19\nhearing 2027-06-07\n"

fn between(name: Str, earliest: Str, latest: Str) -> Text {
  "{name}: unknown, but no earlier than {earliest} and no later than {latest}"
}

const motion_rules = """
  event served
  event notice
  event hearing
  deadline opposition = 9 court days before hearing
  deadline motion = 16 court days before hearing plus delivery of notice
  deadline answer = 21 days after served plus delivery
  order answer before hearing

  """

const hand_and_mail = "delivery hand adds nothing\ndelivery mail adds 5 days\n"

fn with_motion(case: Str, more_rules: Str = hand_and_mail, check: fn(CommandResult)) {
  with_files(
    rules: motion_rules + more_rules,
    case: case,
    scene: () => check(run_command(arguments)),
  )
}

// Each mark in the report, as the deadline that it's under and the limit that it names.
fn cut_off_limits(result: CommandResult) -> List<Text> {
  var found = List<Text>()
  for section in result.stdout.split_text("\n\n") {
    for line in section.lines().filter(line => line.contains("OUTSIDE")) {
      found.push("{section.cut(':').0}: {line.split('"').get(1) else "its date"}")
    }
  }

  found
}

const both_of_answer: List<Text> = ["answer: no earlier than", "answer: no later than"]

test "a backward count says that its earlier limit is cut off, and exits with 1" with scenarios {
  with_motion("hearing 2027-01-28", check: result => {
    expect_lines(result, ["motion: unknown, but no later than Tue 2027-01-05"], exit_code: 1)
    expect cut_off_limits(result) == ["motion: no earlier than"]
  })
}

test "a count with nothing to count from isn't cut off" with scenarios {
  with_motion("hearing 2027-06-07", check: result => {
    expect_lines(result, ["answer: unknown"])
    expect cut_off_limits(result) == []
  })
}

test "a mistyped year cuts off both limits, if the firm has a method" with scenarios {
  (methods, marks, exit_code): (Str, List<Text>, Int) =
    each((hand_and_mail, both_of_answer, 1), ("", [], 0))
  with_motion("served 2026-01-19", methods, result => {
    waiting = "    waiting for the delivery method of served"
    expect_lines(result, ["answer: unknown", waiting], exit_code)
    expect cut_off_limits(result) == marks
  })
}

test "a replaced rule's limits are still marked, but that isn't a failure" with scenarios {
  with_motion("served 2026-01-19\nanswer set to 2027-03-01 on 2027-02-01", check: result => {
    expect_lines(result, ["answer: Mon 2027-03-01"])
    expect cut_off_limits(result) == both_of_answer
  })
}

const in_december = "served 2027-12-01\nhearing 2027-12-15\n"

test "an extension that takes a flag off the calendar still exits with 1" with scenarios {
  with_motion(in_december + "answer extended 14 days on 2027-12-10", check: result => {
    expect_lines(result, ["answer: unknown"], exit_code: 1)
    expect cut_off_limits(result) == both_of_answer and not result.stdout.contains("IMPOSSIBLE")
    expect result.stdout.contains("granted Fri 2027-12-10\n    no date to extend\n    OUTSIDE")
  })
}

test "an extension that cuts off one limit keeps the other, and its flag" with scenarios {
  with_motion(in_december + "answer extended 7 days on 2027-12-10", check: result => {
    flag = "IMPOSSIBLE: answer (limit: no earlier than Wed 2027-12-29) has to be before "
      + "hearing (Wed 2027-12-15)"
    heading = "answer: unknown, but no earlier than Wed 2027-12-29"
    expect_lines(result, [flag, heading], exit_code: 1)
    expect cut_off_limits(result) == ["answer: no later than"]
  })
}

test "a limit is marked where it's cut off, and not where it was counted from" with scenarios {
  experts = "deadline experts = 6 months after answer"
  with_motion("served 2027-06-08", hand_and_mail + experts, result => {
    answer = between("answer", "Tue 2027-06-29", "Tue 2027-07-06")
    heading = "experts: unknown, but no earlier than Wed 2027-12-29"
    expect_lines(result, [answer, heading], exit_code: 1)
    expect cut_off_limits(result) == ["experts: no later than"]
  })
}

fn listed_names(result: CommandResult) -> Text {
  result.stdout.split_text("\n\n").map(section => Text(section.cut(':').0)).join(" ")
}

test "a deadline that has only limits is listed by them, among those that have dates"
    with scenarios {
  more = """
    deadline response = 5 days after notice
    deadline status = 21 days after served
    deadline meeting = earlier of 10 days after served and 5 days after notice
    """
  (rules, names): (Str, Str) = each(
    ("", "answer motion opposition"),
    (more, "meeting status answer motion opposition response"),
  )
  with_motion(no_methods_given, hand_and_mail + rules, result => {
    expect listed_names(result) == names and result.exit_code == 0
  })
}
