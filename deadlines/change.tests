import ./samples { court, date }

const one_day = Effect.extended(Period { amount: 1, unit: :calendar_days })

// The changes are granted a day apart, from 1 February.
fn fault_in(effects: [Effect]) -> Fault? {
  var changes = List<Change>()
  for at, effect in effects {
    changes.push(Change { effect, granted: date("2027-02-0{at + 1}") })
  }

  first_fault(changes, court())
}

test "an extension can't directly follow a vacated, even if both are replaced" {
  set = Effect.set_to(date("2027-03-01"))
  expect fault_in([:vacated, one_day]) == :extends_vacated(date("2027-02-02"))
  expect fault_in([:vacated, one_day, set]) == :extends_vacated(date("2027-02-02"))
  expect fault_in([:vacated, set, one_day]) is none
  expect fault_in([one_day, :vacated, :vacated]) is none
}

test "a date that's set has to be open, unless it's replaced" {
  (holiday, next_year) = (date("2027-02-15"), date("2028-01-10"))
  (day, fault) = each(
    (holiday, Fault.set_to_closed_day(ClosedDay { date: holiday, holiday: "Presidents' Day" })),
    (next_year, Fault.set_outside_calendar(next_year)),
  )
  expect fault_in([:set_to(day)]) == fault
  expect fault_in([:set_to(day), one_day]) == fault
  expect fault_in([:set_to(day), one_day, :vacated]) is none
  expect fault_in([:set_to(day), :set_to(date("2027-03-01"))]) is none
}

test "two changes can't be granted on one day, even if they're the same or both are replaced" {
  twice = Change { effect: each(one_day, Effect.vacated), granted: date("2027-02-01") }
  last = Change { effect: :vacated, granted: date("2027-02-02") }
  expect first_fault([twice, twice, last], court()) == :same_day(twice.granted)
}
