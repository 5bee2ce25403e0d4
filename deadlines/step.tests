import ./samples { court, date }

// Where a move ends, and the days of the month that it skipped.
fn summary(move: Move?) -> Text {
  found = move else return "none"
  "{found.to} {found.skipped.map(day => day.date.day)}"
}

fn rolled(from: Str, direction: Direction) -> Text { summary(roll(court(), date(from), direction)) }

test rolled {
  "2027-02-12", :forward  => "2027-02-12 []"
  "2027-02-13", :forward  => "2027-02-16 [13, 14, 15]"
  "2027-02-15", :backward => "2027-02-12 [15, 14, 13]"
  "2028-01-03", :backward => "none"
}

test "a roll stops where the calendar ends" {
  calendar = Calendar { ..court(), last: date("2027-02-15") }
  expect roll(calendar, date("2027-02-13"), :forward) is none
}

test "a roll stops at the last date that there is" {
  last = date("9999-12-31")
  expect roll(Calendar { first: last, last, closed_weekdays: [:friday] }, last, :forward) is none
}

fn advanced(from: Str, amount: Size, unit: Unit, direction: Direction) -> Text {
  summary(advance(court(), date(from), Period { amount, unit }, direction))
}

test advanced {
  "2027-02-01", 12, :calendar_days, :forward => "2027-02-13 []"
  "2027-03-01", 1, :calendar_days, :backward => "2027-02-28 []"
  "2027-02-11", 2, :court_days, :forward     => "2027-02-16 [13, 14, 15]"
  "2027-02-13", 1, :court_days, :forward     => "2027-02-16 [14, 15]"
  "2027-02-17", 2, :court_days, :backward    => "2027-02-12 [15, 14, 13]"
  "2027-02-13", 0, :court_days, :forward     => "2027-02-13 []"
  "2026-12-31", 1, :court_days, :forward     => "2027-01-01 []"
  "2027-12-30", 2, :court_days, :forward     => "none"
  "2027-01-31", 1, :months, :forward         => "2027-02-28 []"
  "2027-01-31", 2, :months, :forward         => "2027-03-31 []"
  "2028-03-31", 1, :months, :backward        => "2028-02-29 []"
}

test "the longest period has no end" {
  expect advanced("2027-06-01", 1 << 56, each(Unit.all), each(Direction.all)) == "none"
}
