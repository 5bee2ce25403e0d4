import ./samples { court, date }

test "the court is closed on weekends and holidays" {
  expect court().status(date("2027-02-12")) == :open
  expect court().status(date("2027-02-13")) is :closed(ClosedDay { holiday: none, .. })
  expect court().status(date("2027-02-14")) is :closed(ClosedDay { holiday: none, .. })
  expect court().status(date("2027-02-15"))
    == :closed(ClosedDay { date: date("2027-02-15"), holiday: "Presidents' Day" })
}

test "a court may close on other days of the week" {
  calendar = Calendar { ..court(), closed_weekdays: [:friday] }
  expect calendar.status(date("2027-02-12")) is :closed(_)
  expect calendar.status(date("2027-02-13")) == :open
}

test "nothing is known of a day outside the calendar" {
  expect court().status(date("2026-12-31")) == :not_covered
  expect court().status(date("2027-01-01")) == :open
  expect court().status(date("2027-12-31")) == :open
  expect court().status(date("2028-01-01")) == :not_covered
}
