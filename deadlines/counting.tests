import ./samples { court, date }

fn days(amount: Size) -> Period { Period { amount, unit: :calendar_days } }
fn court_days(amount: Size) -> Period { Period { amount, unit: :court_days } }

// The date that each step reaches.
fn stops(start: Str, period: Period, direction: Direction, delivery: Delivery? = none) -> Text {
  counting = count(court(), date(start), period, direction, delivery) else return "none"
  counting.steps.map(step => "{step.move.to}").join(" ")
}

test "a forward count rolls later, and a backward count rolls earlier" {
  expect stops("2027-02-03", days(10), :forward) == "2027-02-13 2027-02-16"
  expect stops("2027-02-25", days(10), :backward) == "2027-02-15 2027-02-12"
}

test "days for delivery lengthen the period in either direction" {
  mail = Delivery { method: "mail", extra: days(5) }
  expect stops("2027-02-01", days(9), :forward, mail) == "2027-02-10 2027-02-15 2027-02-16"
  expect stops("2027-03-12", court_days(16), :backward, mail) == "2027-02-18 2027-02-13 2027-02-12"
}

test "a delivery may add court days" {
  overnight = Delivery { method: "overnight", extra: court_days(2) }
  expect stops("2027-02-02", days(10), :forward, overnight) == "2027-02-12 2027-02-17 2027-02-17"
}

test "a method says whether the period is rolled before its days are added" {
  mail = Delivery { method: "mail", extra: days(3) }
  expect stops("2027-02-03", days(10), :forward, mail) == "2027-02-13 2027-02-16 2027-02-16"
  expect stops("2027-02-03", days(10), :forward, Delivery { ..mail, after_rolling: true })
    == "2027-02-13 2027-02-16 2027-02-19 2027-02-19"
}

test "months for delivery are counted after the period's own months" {
  month = Period { amount: 1, unit: :months }
  expect stops("2027-01-31", month, :forward, Delivery { method: "abroad", extra: month })
    == "2027-02-28 2027-03-28 2027-03-29"
}

test "a count may start before the calendar, but can't end outside it" {
  expect stops("2025-03-06", Period { amount: 24, unit: :months }, :forward)
    == "2027-03-06 2027-03-08"
  expect stops("2027-12-20", days(14), :forward) == "none"
}
