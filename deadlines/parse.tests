import ./samples { LineEnd, court, date }

test "a calendar is read, whatever its comments, spacing and line ends" {
  expect read_calendar("""
    \u{feff}# The court's own list.
    holiday 2027-02-15   Presidents' Day\r
    covers 2027-01-01 to 2027-12-31

      holiday\t2027-05-31 Memorial Day
    holiday 2027-11-25 Thanksgiving
    holiday 2027-11-26 Day after Thanksgiving
    """)
    == court()
}

test "a comment ends at a carriage return" {
  calendar = read_calendar("{covers}# The state's list.\rholiday 2027-05-31 Memorial Day\r")
  expect calendar.holidays.keys() == [date("2027-05-31")]
  expect read_case("# Smith v. Jones\rserved 2027-05-10\r").dates.keys() == ["served"]
}

test "each statement is read, and each line counted, however the lines end" (ends: [LineEnd; 4]) {
  calendar = read_calendar(with_ends(ends, [
    "holiday 2027-02-15 One",
    "# A note",
    "holiday 2027-05-31 Two",
    "covers 2027-01-01 to 2027-12-31",
  ]))
  expect calendar.holidays.values() == ["One", "Two"]

  expect read_rules(with_ends(ends, ["# A note", "event a", "#", "event b"])).events == ["a", "b"]

  case = with_ends(ends, ["# A note", "a by mail", "#", "b by hand"])
  expect read_case(case).methods.keys() == ["a", "b"]
  expect case_error(case + "a by fax") == "line 5: a is entered twice"
}

fn with_ends(ends: [LineEnd], lines: [Str]) -> Text {
  var text = ""
  for at, line in lines { text.add("{line}{ends[at].chars}") }
  text
}

const covers = "covers 2027-01-01 to 2027-12-31\n"

test "a closed line takes the place of the weekend" {
  expect read_calendar("{covers}closed Friday saturday").closed_weekdays == [:friday, :saturday]
  expect read_calendar("{covers}closed never").closed_weekdays == []
}

type ClosedWord = weekday(Weekday) | no_day

test "a closed line is accepted just when it names weekdays, or says only that there are none" (
  words: List<ClosedWord>,
) {
  var line = "closed", named = List<Weekday>()
  for word in words {
    if word is :weekday(day) {
      line.add(" {day.title}")
      named.push_unique(day)
    } else {
      line.add(" never")
    }
  }

  text = covers + line + each("", " \t", "\r\n")
  if words == [:no_day] or (not named.is_empty() and not words.has(:no_day)) {
    expect read_calendar(text).closed_weekdays == named
  } else {
    expect calendar_error(text).starts_with("line 2: ")
  }
}

test "no file accepts a statement that stops at its first word" {
  word = each("covers", "closed", "holiday", "event", "delivery", "deadline", "order")
  expect read_calendar("{word}\n{covers}") fails SyntaxError { line: some(1), .. }
  expect read_rules(word) fails SyntaxError { line: some(1), .. }
  expect read_case(word) fails SyntaxError { line: some(1), .. }
}

test "two holidays may share a day" {
  calendar = read_calendar("{covers}holiday 2027-01-18 One\nholiday 2027-01-18 Two")
  expect calendar.holidays.values() == ["One, Two"]
}

fn calendar_error(text: Str) -> Text {
  _ = read_calendar(text) catch e { return "{e}" }
  "accepted"
}

test calendar_error {
  ""                                  => `a line "covers DATE to DATE" has to say for which dates the holidays are complete`
  "covers 2027-02-01 to 2027-01-01"   => "line 1: 2027-02-01 is after 2027-01-01"
  "{covers}{covers}"                  => `line 2: there's already a "covers" line`
  "closed never\nclosed"              => `line 2: there's already a "closed" line`
  "closed sat"                        => "line 1: sat isn't a day of the week"
  "\nholiday 2027-02-29 Leap"         => "line 2: 2027-02-29 isn't a real date, written as YYYY-MM-DD"
  "{covers}holiday 2072-07-05 Fourth" => "Fourth is on 2072-07-05, outside 2027-01-01 to 2027-12-31"
  "holiday 2027-07-05"                => `line 1: expected "covers DATE to DATE", "closed WEEKDAY ..." or "holiday DATE NAME"`
}

test "a holiday line that gives several days is refused" {
  line = each(
    "holiday 2027-12-24 to 2027-12-30 Winter recess",
    "holiday 2027-12-24 through 12/30 Winter recess",
    "holiday 2027-12-24 through New Year's Day",
    "holiday 2027-12-24 to",
    "holiday 2027-11-25 2027-11-26 Thanksgiving",
    "holiday 2027-02-15 Presidents' Dayholiday 2027-05-31 Memorial Day",
  )
  expect calendar_error(covers + line).ends_with("give each closed day its own line")
}

test "a holiday's name can't have digits, even if they're no second day" {
  line = each(
    "holiday 2027-07-05 July 4",
    "holiday 2027-12-31 New Year (for 2028-01-01)",
    "holiday 2027-12-24 Recess until 2027-12-30",
  )
  expect calendar_error(covers + line)
    == "line 2: a holiday's name can't have digits: give each closed day its own line"
}

test "a holiday is accepted just when its name has no digit, and isn't the rest of a range" (
  before: Text,
  number: u16?,
  after: Text,
) {
  drawn = before + (number.map(value => "{value}") else "") + after
  name = unicode.split_where(drawn, is_line_break).join(" ").words().list().join(" ")
  text = "{covers}holiday 2027-11-25 {name}"
  if name == ""
      or name.cut(' ').0 is "to" | "through"
      or "0123456789".chars.any(digit => name.contains("{digit}")) {
    expect read_calendar(text) fails SyntaxError { line: some(2), .. }
  } else {
    expect read_calendar(text).holidays == Map.of_pairs([(date("2027-11-25"), name)])
  }
}

test "an event has a date, a method or both" {
  expect read_case("served 2027-02-01 by mail\ntrial 2027-09-13\nnotice by hand\n") == Case {
    dates: Map.of_pairs([("served", date("2027-02-01")), ("trial", date("2027-09-13"))]),
    methods: Map.of_pairs([("served", "mail"), ("notice", "hand")]),
  }
}

test "a change has the day that it was granted, and may have a reason" {
  expect read_case("""
    answer extended 1 month on 2027-02-14 because  stipulation on #12, because
    answer extended 3 court days on 1999-01-01
    """).changes["answer"]
    == [
      Change {
        effect: :extended(Period { amount: 1, unit: :months }),
        granted: date("2027-02-14"),
        reason: "stipulation on #12, because",
      },
      Change {
        effect: :extended(Period { amount: 3, unit: :court_days }),
        granted: date("1999-01-01"),
      },
    ]
}

test "a change that's cut short is refused, unless just its whole reason is lost" {
  effect = each("extended 14 days", "extended 3 court days", "set to 2027-04-02", "vacated")
  words = "answer {effect} on 2027-02-10 because agreed".words().list()
  for kept in 1..=words.size {
    verdict = case_error(words[..kept].join(" "))
    if kept == words.size or kept == words.size - 2 {
      expect verdict == "accepted"
    } else {
      expect verdict.starts_with("line 1: expected ")
    }
  }
}

test "a change is refused if any of it is misspelled" {
  rest = each(
    "extended -3 days on 2027-02-10",
    "extended 2 weeks on 2027-02-10",
    "extended 3 days plus delivery on 2027-02-10",
    "extended 3 days on 2027-02-30",
    "extended 3 days on 2027-02-10 stipulation",
    "set 2027-04-02 on 2027-02-10",
    "set to 2027-04-31 on 2027-02-10",
    "set to on 2027-02-10",
    "vacated 2027-02-10",
  )
  expect case_error("answer {rest}").starts_with("line 1: ")
}

fn case_error(text: Str) -> Text {
  _ = read_case(text) catch e { return "{e}" }
  "accepted"
}

test case_error {
  "trial 2027-09-13\ntrial 2027-09-20" => "line 2: trial is entered twice"
  "served by mail\nserved by hand"     => "line 2: served is entered twice"
  "trial 9/13/27"                      => "line 1: 9/13/27 isn't a real date, written as YYYY-MM-DD"
  "trial"                              => `line 1: expected "EVENT DATE", "EVENT DATE by METHOD" or "EVENT by METHOD"`
}

test "each kind of statement in the rules is read" {
  (ten_days, two_court_days) =
    (Period { amount: 10, unit: :calendar_days }, Period { amount: 2, unit: :court_days })
  answer = Count { period: ten_days, direction: :forward, from: "served", delivery_of: "served" }
  notice = Count {
    period: two_court_days,
    direction: :backward,
    from: "trial",
    delivery_of: "served",
  }

  close = Count { period: Period { amount: 1, unit: :months }, direction: :backward, from: "trial" }
  expect read_rules("""
    event served
    delivery hand adds nothing
    delivery mail adds 10 days after rolling
    delivery courier adds 2 court days
    deadline a = 10 calendar days after served plus delivery
    deadline b = earlier of a and 2 court days before trial plus delivery of served
    deadline c = later of 1 month before trial and b
    order a before b
    order b on or before c
    """)
    == Draft {
      events: ["served"],
      deliveries: [
        Delivery { method: "hand", extra: Period { amount: 0, unit: :calendar_days } },
        Delivery { method: "mail", extra: ten_days, after_rolling: true },
        Delivery { method: "courier", extra: two_court_days },
      ],
      rules: [
        Rule { name: "a", formula: :single(:count(answer)) },
        Rule { name: "b", formula: :choice(:earlier, :deadline("a"), :count(notice)) },
        Rule { name: "c", formula: :choice(:later, :count(close), :deadline("b")) },
      ],
      orders: [
        Order { first: "a", second: "b" },
        Order { first: "b", second: "c", allows_same_day: true },
      ],
    }
}

fn rules_error(text: Str) -> Text {
  _ = read_rules(text) catch e { return e.message }
  "accepted"
}

test "an event can't have a name that a case would take for a comment" {
  expect rules_error("event #2_hearing")
    == "an event's name can't begin with #, since its line in a case would be a comment"
}

test "a deadline can't have a name that a case would take for a comment" {
  expect rules_error("deadline #2_brief = 1 day after served")
    == "a deadline's name can't begin with #, since its changes would be comments"
  expect rules_error("deadline brief_#2 = 1 day after served") == "accepted"
}

test "an event that the rules accept can be entered in a case, whatever its name" {
  name = "{Char(u8(each(33..=126)))}{each("", "2", "_#2")}"
  draft = read_rules("event {name}") catch _ {
    expect name.starts_with("#")
    return
  }

  expect read_case("{name} 2027-05-10").dates.keys() == draft.events
}

test rules_error {
  "deadline a = -5 days after b"                   => "-5 isn't a whole number, 0 or more"
  "deadline a = 99999999999999999999 days after b" => "99999999999999999999 is too large"
  "deadline a = 2 weeks after b"                   => `expected a period, such as "21 calendar days", "5 court days" or "6 months"`
  "deadline a ="                                   => `expected a period, such as "21 calendar days", "5 court days" or "6 months"`
  "deadline a = 2 days from b"                     => `expected "after NAME" or "before NAME"`
  "deadline a = 2 days after b plus mail"          => `expected "plus delivery", "plus delivery of EVENT" or the end of the count`
  "deadline a = later of b and c and d"            => `expected two dates, as in "later of ... and ..."`
  "deadline answer due = b"                        => `expected "deadline NAME = ...", where NAME is one word`
  "event trial date"                               => `expected "event NAME", where NAME is one word`
  "delivery mail 3 days"                           => `expected "delivery METHOD adds ..."`
  "delivery mail adds 3 days later"                => `expected "after rolling" or the end of the line`
  "order a after b"                                => `expected "order NAME before NAME" or "order NAME on or before NAME"`
  "holiday 2027-01-01 New Year"                    => `expected "event", "delivery", "deadline" or "order"`
}
