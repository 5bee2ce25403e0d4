// deadlines --calendar FILE --rules FILE CASE
//
// Prints a case's deadlines, each with its counting.
import cli
import deadlines { CaseError }
import io
import printf
import system
import deadlines/calendar { StrayHoliday }
import deadlines/parse
import deadlines/report
import deadlines/rulebook { Rulebook }

// Prints a case's deadlines, each with its counting. Exits with 1 if a sequence is impossible or
// the calendar is too short for a date or a limit, and with 2 if a file is refused.
data Options {
  calendar: cli.File,  // the days when the court is closed
  rules: cli.File,     // the firm's rules
  case: cli.File,      // the case's events
}

Options is cli.Cli {
  calendar as "--calendar FILE", rules as "--rules FILE", case as "CASE"
}

// Says which file is at fault, and why.
data Refusal { message: Text }

fn refusal(file: cli.File, reason: Str) -> Refusal {
  Refusal { message: "{file.path()}: {reason}" }
}

fn read(file: cli.File) -> Text {
  io.read_text(file.path()) catch e { fail Refusal { message: "{e.unquoted()}" } }
}

data Outcome { lines: List<Text>, needs_attention: Bool }

fn run(options: Options) -> Outcome {
  (calendar_text, rules_text, case_text) =
    (read(options.calendar), read(options.rules), read(options.case))
  calendar = parse.read_calendar(calendar_text) catch e { fail refusal(options.calendar, "{e}") }
  draft = parse.read_rules(rules_text) catch e { fail refusal(options.rules, "{e}") }
  book = Rulebook.new(draft) catch e { fail refusal(options.rules, "{e}") }
  case = parse.read_case(case_text) catch e { fail refusal(options.case, "{e}") }
  schedule = deadlines.derive(calendar, book, case) catch e {
    at_fault = match e {
      CaseError(_) => options.case
      StrayHoliday(_) => options.calendar
    }

    fail refusal(at_fault, "{e}")
  }

  Outcome { lines: report.lines(schedule, calendar), needs_attention: schedule.needs_attention() }
}

fn main() -> u8 {
  // Otherwise a second calendar would replace the first, and its holidays would count as open.
  options = cli.read<Options>("deadlines", reject_repeats: true) catch e { return cli.report(e) }
  outcome = run(options) catch e {
    return io.report(2, "deadlines: {system.unquoted_line(e.message)}")
  }

  io.with_stdout(
    add => for line in outcome.lines { add("{printf.replace_control_chars(line)}\n") }
  ) catch e {
    return io.report(3, "deadlines: the output is incomplete: {e}")
  }

  if outcome.needs_attention { 1 } else { 0 }
}
