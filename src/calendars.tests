// The days that a calendar file closes.

import server/scenarios
import ./command { expect_lines, refused, run }
import ./samples { example_calendar, firm }

with scenarios

const year = "covers 2027-01-01 to 2027-12-31\n"

// The answer's 21 days end on a Saturday in the first, and the day after Thanksgiving in the
// second.
const served_in_march = "served 2027-03-06 by hand"
const served_in_november = "served 2027-11-05 by hand"

const thanksgiving = "holiday 2027-11-25 Thanksgiving"

test "an unfinished closed line is refused, and doesn't open the weekend" {
  expect run(firm, served_in_march, calendar: year + each("closed", "closed never Sunday"))
    == refused(`calendar: line 2: expected "closed WEEKDAY ..." or just "closed never"`)
}

test "a court only opens all week if its calendar says so" {
  (line, due) = each(("closed never", "Sat 2027-03-27"), ("", "Mon 2027-03-29"))
  result = run(firm, served_in_march, calendar: year + line)
  expect result.exit_code == 0 and result.stdout.starts_with("answer: {due}\n")
}

test "a holiday's second day isn't taken for part of its name" {
  name = each("and 26 Thanksgiving", "thru 11/26 Thanksgiving", "Thanksgiving (Nov 25-26)")
  calendar = example_calendar.replace(thanksgiving, "holiday 2027-11-25 {name}")
  message = "a holiday's name can't have digits: give each closed day its own line"
  expect run(firm, served_in_november, calendar) == refused("calendar: line 14: {message}")
}

test "a holiday's second day is closed by a line of its own" {
  calendar = example_calendar + "holiday 2027-11-26 Day after Thanksgiving"
  expect_lines(run(firm, served_in_november, calendar), ["answer: Mon 2027-11-29"])
}

test "a holiday outside the calendar is the calendar file's fault" {
  expect run(firm, served_in_march, calendar: year + "holiday 2072-04-01 Furlough day")
    == refused("calendar: Furlough day is on 2072-04-01, outside 2027-01-01 to 2027-12-31")
}

test "an event on a closed day is counted from as it is, and isn't flagged" {
  result = run(firm, "hearing 2027-06-06")
  expect result.exit_code == 0 and result.stdout.starts_with("""
    opposition: Mon 2027-05-24
      9 court days before hearing
        Sun 2027-06-06  hearing

    """)
}
