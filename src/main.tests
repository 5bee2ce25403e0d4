// These tests run the real main on a simulated machine.
import server/scenarios { CommandResult, run_command }

const example_calendar: Str = embed "../example/calendar.txt"
const example_rules: Str = embed "../example/rules.txt"
const example_case: Str = embed "../example/case.txt"
const example_report: Str = embed "../example/report.txt"

const arguments = "--calendar calendar --rules rules case"

fn with_files(
  calendar: Str = example_calendar,
  rules: Str = example_rules,
  case: Str = example_case,
  scene: fn(),
) {
  scenarios.run(
    main,
    autostart: false,
    files: [("calendar", calendar), ("rules", rules), ("case", case)],
    scene,
  )
}

fn refused(message: Str) -> CommandResult {
  CommandResult { exit_code: 2, stderr: "deadlines: {message}\n" }
}

test "the example case, which has an unknown event" with scenarios {
  with_files(scene: () => {
    expect run_command(arguments) == CommandResult { stdout: example_report }
  })
}

test "an impossible sequence is printed above the deadlines, and exits with 1" with scenarios {
  with_files(case: example_case + "trial 2027-06-01\n", scene: () => {
    result = run_command(arguments)
    expect result.exit_code == 1
    expect result.stdout.starts_with(
      "IMPOSSIBLE: hearing (Mon 2027-06-07) has to be before trial (Tue 2027-06-01)\n\nanswer_due: "
    )
  })
}

test "a count that leaves the calendar exits with 1" with scenarios {
  with_files(case: "hearing 2028-06-07", scene: () => {
    result = run_command(arguments)
    expect result.exit_code == 1 and result.stdout.contains("OUTSIDE THE CALENDAR")
  })
}

test "circular rules are refused by name" with scenarios {
  with_files(rules: "deadline a = 1 day after b\ndeadline b = 1 day before a", scene: () => {
    expect run_command(arguments)
      == refused("rules: circular rules: a depends on b, which depends on a")
  })
}

test "a refusal names the file at fault" with scenarios {
  with_files(case: "trail 2027-09-13", scene: () => {
    expect run_command(arguments) == refused("case: trail isn't one of the rules' events")
    expect run_command("--calendar calendar --rules rules x")
      == refused("x: no such file or folder")
    expect run_command("--calendar calendar --rules case case")
      == refused(`case: line 1: expected "event", "delivery", "deadline" or "order"`)
    expect run_command("--calendar case --rules rules case").stderr
      .starts_with("deadlines: case: line 1: ")
    expect run_command("--calendar calendar --rules rules rules").stderr
      .starts_with("deadlines: rules: line 2: ")
  })
}

test "a second calendar or rules file is refused, and doesn't replace the first" with scenarios {
  (option, file) = each(("--calendar", "calendar"), ("--rules", "rules"))
  with_files(scene: () => {
    result = run_command("{option} {file} {arguments}")
    expect result.exit_code == 2 and result.stdout == "" and result.stderr.contains(option)
  })
}

test "a name can't send controls to the terminal" with scenarios {
  with_files(rules: "event e\ndeadline a\u{1b}[2J = 1 day after e", case: "", scene: () => {
    expect run_command(arguments).stdout.starts_with("a\u{fffd}[2J: unknown\n")
  })
}

// Serves papers 21 days before a Saturday, in a court whose calendar has this second line.
fn with_closed_line(line: Str, scene: fn()) {
  with_files(
    "covers 2027-01-01 to 2027-12-31\n{line}\n",
    "event served\ndeadline answer = 21 days after served",
    "served 2027-03-06",
    scene,
  )
}

test "an unfinished closed line is refused, and doesn't open the weekend" with scenarios {
  with_closed_line(each("closed", "closed never Sunday"), () => {
    expect run_command(arguments)
      == refused(`calendar: line 2: expected "closed WEEKDAY ..." or just "closed never"`)
  })
}

test "a court only opens all week if its calendar says so" with scenarios {
  (line, due) = each(("closed never", "Sat 2027-03-27"), ("", "Mon 2027-03-29"))
  with_closed_line(line, () => {
    result = run_command(arguments)
    expect result.exit_code == 0 and result.stdout.starts_with("answer: {due}\n")
  })
}

const chained_rules = """
  event served
  event trial
  event pretrial
  event hearing
  event notice
  delivery mail adds 5 calendar days
  deadline discovery = earlier of 30 days after served and 30 days before trial
  deadline experts = earlier of discovery and 10 days before pretrial
  deadline requests = 10 days before discovery
  deadline reminder = 3 court days before requests
  deadline mailed = 10 days before discovery plus delivery of notice
  deadline audit = 10 months after discovery
  deadline summary = later of discovery and 14 days after served
  deadline opens = later of 30 days after served and 30 days before trial
  deadline reply = 10 days after opens

  """

// The trial isn't set, so every deadline is unknown.
fn with_no_trial(orders: Str = "", entries: Str = "", check: fn(CommandResult)) {
  with_files(
    rules: chained_rules + orders,
    case: "served 2027-03-01\npretrial 2027-09-01\n{entries}",
    scene: () => check(run_command(arguments)),
  )
}

fn headings(result: CommandResult) -> List<Text> {
  result.stdout.lines().filter(line => line.contains(": unknown")).map(line => Text(line)).sorted()
}

test "limits pass down a chain, and a count that can't give one isn't a failure" with scenarios {
  with_no_trial(check: result => {
    expect headings(result) == [
      "audit: unknown",
      "discovery: unknown, but no later than Wed 2027-03-31",
      "experts: unknown, but no later than Wed 2027-03-31",
      "mailed: unknown",
      "opens: unknown, but no earlier than Wed 2027-03-31",
      "reminder: unknown, but no later than Tue 2027-03-16",
      "reply: unknown, but no earlier than Mon 2027-04-12",
      "requests: unknown, but no later than Fri 2027-03-19",
      "summary: unknown, but no earlier than Mon 2027-03-15 and no later than Wed 2027-03-31",
    ]
    expect result.exit_code == 0 and not result.stdout.contains("OUTSIDE")
  })
}

test "a count from a limit adds days for delivery, once the method is known" with scenarios {
  with_no_trial(entries: "notice by mail", check: result => {
    expect headings(result).has("mailed: unknown, but no later than Tue 2027-03-16")
    expect result.exit_code == 0
  })
}

// The report begins with this flag, or has none. Either way, the orders change nothing else in it.
fn expect_flag(orders: Str, entries: Str, flag: Str?) {
  with_no_trial(orders, entries, result => {
    scenarios.write_file("rules", chained_rules)
    plain = run_command(arguments).stdout
    expect result == match flag {
      some(text) => CommandResult { exit_code: 1, stdout: "IMPOSSIBLE: {text}\n\n{plain}" }
      none => CommandResult { exit_code: 0, stdout: plain }
    }
  })
}

test "a hearing that can't come before a deadline's limit is flagged" with scenarios {
  (weekday, day) = each(("Tue", "2027-06-01"), ("Wed", "2027-03-31"))
  expect_flag(
    "order hearing before discovery",
    "hearing {day}",
    "hearing ({weekday} {day}) has to be before discovery (limit: no later than Wed 2027-03-31)",
  )
}

test "a limit is followed through orders on other unknown names" with scenarios {
  expect_flag(
    "order reply before notice\norder notice before hearing",
    "hearing 2027-04-13",
    "reply (limit: no earlier than Mon 2027-04-12) has to be at least 2 days before "
      + "hearing (Tue 2027-04-13), since notice comes between them",
  )
}

test "two limits that break an order are flagged" with scenarios {
  expect_flag(
    "order reply before discovery",
    "",
    "reply (limit: no earlier than Mon 2027-04-12) has to be before "
      + "discovery (limit: no later than Wed 2027-03-31)",
  )
}

test "orders that can just be kept within the limits aren't flagged" with scenarios {
  (orders, day) = each(
    ("order hearing before discovery", "2027-03-30"),
    ("order hearing on or before discovery", "2027-03-31"),
    ("order reply before notice\norder notice before hearing", "2027-04-14"),
    ("order discovery before requests", "2027-03-30"),  // Only their rules say that it can't be.
  )
  expect_flag(orders, "hearing {day}", none)
}
