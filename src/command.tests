// Runs the real main on a simulated machine, and reads what it prints.

import server/scenarios { CommandResult, run_command }
import ./main
import ./samples { example_calendar }

pub const usual_arguments = "--calendar calendar --rules rules case"

// The machine has three files, which are named "calendar", "rules" and "case".
pub fn run(
  rules: Str,
  case: Str,
  calendar: Str = example_calendar,
  arguments: Str = usual_arguments,
) -> CommandResult {
  var result = CommandResult {}
  scenarios.run(
    main.main,
    autostart: false,
    files: [("calendar", calendar), ("rules", rules), ("case", case)],
    scene: () => { result = run_command(arguments) },
  )

  result
}

pub fn refused(message: Str) -> CommandResult {
  CommandResult { exit_code: 2, stderr: "deadlines: {message}\n" }
}

pub fn expect_lines(result: CommandResult, wanted: [Str], exit_code: Int = 0) {
  for line in wanted { expect result.stdout.lines().has(line) }
  expect result.exit_code == exit_code
}

// The heading of a deadline that has both limits.
pub fn between(name: Str, earliest: Str, latest: Str) -> Text {
  "{name}: unknown, but no earlier than {earliest} and no later than {latest}"
}

// One deadline's part of the report, or else all of its flags, whose name is IMPOSSIBLE.
data Section { name: Text, lines: List<Text> }

fn sections(result: CommandResult) -> List<Section> {
  result.stdout.split_text("\n\n")
    .map(text => Section { name: text.cut(':').0, lines: text.lines().map(line => Text(line)) })
}

pub fn headings(result: CommandResult) -> List<Text> {
  sections(result).map(section => section.lines[0])
}

pub fn listed_names(result: CommandResult) -> Text {
  sections(result).map(section => section.name).join(" ")
}

// Each OUTSIDE THE CALENDAR, as the deadline that it's under and what that has lost.
pub fn outside_marks(result: CommandResult) -> List<Text> {
  sections(result).flat_map(section => {
    section.lines
      .filter(line => line.contains("OUTSIDE"))
      .map(line => "{section.name}: {line.split('"').get(1) else "its date"}")
  })
}
