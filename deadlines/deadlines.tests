import ./rulebook { Count, Draft, Order }
import ./samples { court, date }
import ./step { Direction, Period }

fn days(amount: Size, direction: Direction, from: Str, delivery_of: Text? = none) -> Term {
  :count(Count { period: Period { amount, unit: :calendar_days }, direction, from, delivery_of })
}

fn book() -> Rulebook {
  (answer, notice) = (Term.deadline("answer"), Term.deadline("notice"))
  Rulebook.new(Draft {
    events: ["served", "hearing"],
    deliveries: [Delivery { method: "mail", extra: Period { amount: 3, unit: :calendar_days } }],
    rules: [
      Rule { name: "reply", formula: :single(days(4, :forward, "answer")) },
      Rule { name: "answer", formula: :single(days(10, :forward, "served", "served")) },
      Rule { name: "notice", formula: :single(days(9, :backward, "hearing")) },
      Rule { name: "first", formula: :choice(:earlier, answer, notice) },
      Rule { name: "last", formula: :choice(:later, answer, notice) },
    ],
    orders: [Order { first: "reply", second: "hearing" }],
  }) catch _ {
    panic("the rules are valid")
  }
}

fn case_of(dates: [(Str, Str)], method: Str? = "mail") -> Case {
  var case = Case {}
  for (event, text) in dates { case.dates[event] = date(text) }
  if method is some(name) { case.methods["served"] = name }
  case
}

fn Schedule.workings(self, name: Str) -> List<Working> {
  deadline = @deadlines.first_where(each => each.rule.name == name) else panic("it's a rule")
  deadline.sides.map(side => side.working)
}

test "deadlines run forward from service, backward from a hearing, and on from each other" {
  schedule = derive(court(), book(), case_of([("served", "2027-02-01"), ("hearing", "2027-03-01")]))
  expect schedule.dates["answer"] == date("2027-02-16")
  expect schedule.dates["reply"] == date("2027-02-22")  // It counts from the day rolled to.
  expect schedule.dates["notice"] == date("2027-02-19")
  expect schedule.dates["first"] == date("2027-02-16")
  expect schedule.dates["last"] == date("2027-02-19")
}

test "what depends on an unknown event stays unknown, even as the earlier or later of two" {
  schedule = derive(court(), book(), case_of([("hearing", "2027-03-01")]))
  expect schedule.dates.keys() == ["hearing", "notice"]
  expect schedule.workings("answer") == [:needs_date("served")]
  expect schedule.workings("reply") == [:needs_date("answer")]
  expect schedule.workings(each("first", "last"))
    == [:needs_date("answer"), :copied(date("2027-02-19"))]
}

test "a hearing that's set too soon is flagged, and no date is moved to fit it" {
  schedule = derive(court(), book(), case_of([("served", "2027-02-01"), ("hearing", "2027-02-19")]))
  expect schedule.conflicts.map(each => "{each.first.name} {each.second.name}") == ["reply hearing"]
  expect schedule.dates["reply"] == date("2027-02-22")
}

test "a delivery method isn't guessed" {
  schedule = derive(court(), book(), case_of([("served", "2027-02-01")], method: none))
  expect schedule.workings("answer") == [:needs_delivery("served")]
}

test "a caller reads the counting of each limit, and the method that it supposes" {
  schedule = derive(court(), book(), case_of([("served", "2027-02-01")], method: none))
  answer = schedule.deadlines.first_where(each => each.rule.name == "answer") else panic("a rule")
  side = answer.sides[0]
  some(:counted(counting)) = each(side.from_earliest, side.from_latest) else panic("it's counted")
  expect side.missing_method == "served" and counting.method() == "mail"
  expect counting.start == date("2027-02-01")
  expect counting.steps.map(step => "{step.move.to}") == ["2027-02-11", "2027-02-14", "2027-02-16"]
  expect schedule.limits["answer"] == Limits { earliest: counting.end, latest: counting.end }
  expect schedule.dates.keys() == ["served"]
}

test "a caller reads which limit is cut off, and the schedule needs attention" {
  case = case_of([("served", "2027-12-20")], method: none)
  schedule = derive(court(), book(), case)
  answer = schedule.deadlines.first_where(each => each.rule.name == "answer") else panic("a rule")
  expect answer.sides == [
    Side {
      working: :needs_delivery("served"),
      from_earliest: :outside_calendar,
      from_latest: :outside_calendar,
      missing_method: "served",
    },
  ]
  expect schedule.needs_attention()
}

test "a firm with no methods has none to suppose, and no limit is cut off" {
  answer = Rule { name: "answer", formula: :single(days(10, :forward, "served", "served")) }
  rules = Rulebook.new(Draft { events: ["served"], rules: [answer] })
  schedule = derive(court(), rules, case_of([("served", "2027-02-01")], method: none))
  waiting = Working.needs_delivery("served")
  expect schedule.deadlines[0].sides == [
    Side {
      working: waiting,
      from_earliest: waiting,
      from_latest: waiting,
      missing_method: "served",
    },
  ]
  expect schedule.limits["answer"] == Limits {} and not schedule.needs_attention()
}

test "next year's holidays aren't guessed" {
  schedule = derive(court(), book(), case_of([("served", "2027-12-20")]))
  expect schedule.workings("answer") == [:outside_calendar]
  expect schedule.dates.keys() == ["served"]
}

test "a case can only name the rules' events and methods" {
  expect derive(court(), book(), case_of([("servd", "2027-02-01")])) fails :unknown_event("servd")
  expect derive(court(), book(), case_of([("answer", "2027-02-01")])) fails :date_for_deadline(
    "answer"
  )
  expect derive(court(), book(), case_of([], method: "fax")) fails :unknown_method("served", "fax")
}

// When an answer is due, or why it's refused, in a court that has just this holiday.
fn answer_with_holiday(day: Str, name: Str) -> Text {
  calendar = Calendar { ..court(), holidays: Map.of_pairs([(date(day), Text(name))]) }
  answer = Rule { name: "answer", formula: :single(days(21, :forward, "served")) }
  rules = Rulebook.new(Draft { events: ["served"], rules: [answer] })
  case = case_of([("served", "2027-03-11")], method: none)
  schedule = derive(calendar, rules, case) catch e { return "{e}" }
  "{schedule.dates["answer"]}"
}

test "a calendar that's built as a record is refused if a holiday is outside it" {
  expect answer_with_holiday("2072-04-01", "Furlough day")
    == "Furlough day is on 2072-04-01, outside 2027-01-01 to 2027-12-31"
}

test "a holiday may be on the calendar's first or last day, and no further out" {
  expect answer_with_holiday(each("2027-01-01", "2027-12-31"), "Edge") == "2027-04-01"
  day = date(each("2026-12-31", "2028-01-01"))
  var calendar = court()
  calendar.holidays[day] = "Beyond"
  expect derive(calendar, book(), Case {}) fails StrayHoliday {
    name: "Beyond",
    date: day,
    first: calendar.first,
    last: calendar.last,
  }
}

test "a holiday that's built as a record may have any name" {
  expect answer_with_holiday("2027-04-01", each("Furlough day", "Furlough day 1")) == "2027-04-02"
}

test "one known side of a choice is a limit, until the other is known" {
  hearing = ("hearing", "2027-03-01")
  limits = derive(court(), book(), case_of([hearing])).deadlines.map(each => each.limits())
  expect limits.filter(each => each != Limits {})
    == [Limits { latest: date("2027-02-19") }, Limits { earliest: date("2027-02-19") }]

  case = each(case_of([]), case_of([hearing, ("served", "2027-02-01")]))
  expect derive(court(), book(), case).deadlines.all(each => each.limits() == Limits {})
}

fn extension(amount: Size, granted: Str) -> Change {
  Change { effect: :extended(Period { amount, unit: :calendar_days }), granted: date(granted) }
}

test "a caller gives extensions in any order, and reads their counting in the order granted" {
  (first, second) = (extension(4, "2027-02-03"), extension(1, "2027-02-09"))
  var case = case_of([("served", "2027-02-01")])
  case.changes["answer"] = each([first, second], [second, first])
  schedule = derive(court(), book(), case)
  answer = schedule.deadlines.first_where(each => each.rule.name == "answer") else panic("a rule")
  expect answer.changes.map(each => each.change) == [first, second]
  expect answer.changes.map(each => stops(each.outcome))
    == ["2027-02-16 2027-02-20 2027-02-22", "2027-02-22 2027-02-23 2027-02-23"]
  expect answer.date == date("2027-02-23") and schedule.dates["reply"] == date("2027-03-01")
}

// The date that an extension starts from, and the one that each step reaches.
fn stops(outcome: Outcome) -> Text {
  :extended(Side { working: :counted(counting), .. }) = outcome else return "not counted"
  "{counting.start} " + counting.steps.map(step => "{step.move.to}").join(" ")
}

test "a case can only change the rules' deadlines" {
  name = each("hearing", "anser")
  case = Case { changes: Map.of_pairs([(name, [extension(1, "2027-02-09")])]) }
  expect derive(court(), book(), case) fails :unknown_deadline(name)
}

test "a caller can tell what's replaced, and what stands vacated" {
  set = Change { effect: :set_to(date("2027-03-01")), granted: date("2027-02-05") }
  var case = case_of([("served", "2027-02-01")])
  case.changes["answer"] = [set, extension(4, "2027-02-03")]
  case.changes["reply"] = [Change { ..set, effect: :vacated }]
  changed = derive(court(), book(), case).deadlines.filter(each => each.is_rule_replaced())
  expect changed.map(each => (each.rule.name, each.is_vacated()))
    == [("answer", false), ("reply", true)]
  expect changed[0].changes.map(each => each.outcome) == [:replaced, :set_to(date("2027-03-01"))]
}
