import ./samples { court, date }

test "a calendar is read, whatever its comments, spacing and line ends" {
  expect read_calendar("""
    \u{feff}# The court's own list.
    holiday 2027-02-15   Presidents' Day\r
    covers 2027-01-01 to 2027-12-31

      holiday\t2027-05-31 Memorial Day
    holiday 2027-11-25 Thanksgiving
    holiday 2027-11-26 Day after Thanksgiving
    """)
    == court()
}

const covers = "covers 2027-01-01 to 2027-12-31\n"

test "a closed line takes the place of the weekend" {
  expect read_calendar("{covers}closed Friday saturday").closed_weekdays == [:friday, :saturday]
  expect read_calendar("{covers}closed").closed_weekdays == []
}

test "two holidays may share a day" {
  calendar = read_calendar("{covers}holiday 2027-01-18 One\nholiday 2027-01-18 Two")
  expect calendar.holidays.values() == ["One, Two"]
}

fn calendar_error(text: Str) -> Text {
  _ = read_calendar(text) catch e { return "{e}" }
  "accepted"
}

test calendar_error {
  ""                                  => `a line "covers DATE to DATE" has to say for which dates the holidays are complete`
  "covers 2027-02-01 to 2027-01-01"   => "line 1: 2027-02-01 is after 2027-01-01"
  "{covers}{covers}"                  => `line 2: there's already a "covers" line`
  "closed\nclosed"                    => `line 2: there's already a "closed" line`
  "closed sat"                        => "line 1: sat isn't a day of the week"
  "\nholiday 2027-02-29 Leap"         => "line 2: 2027-02-29 isn't a real date, written as YYYY-MM-DD"
  "{covers}holiday 2072-07-05 July 4" => "July 4 is on 2072-07-05, outside 2027-01-01 to 2027-12-31"
  "holiday 2027-07-05"                => `line 1: expected "covers DATE to DATE", "closed WEEKDAY ..." or "holiday DATE NAME"`
}

test "an event has a date, a method or both" {
  expect read_case("served 2027-02-01 by mail\ntrial 2027-09-13\nnotice by hand\n") == Case {
    dates: Map.of_pairs([("served", date("2027-02-01")), ("trial", date("2027-09-13"))]),
    methods: Map.of_pairs([("served", "mail"), ("notice", "hand")]),
  }
}

fn case_error(text: Str) -> Text {
  _ = read_case(text) catch e { return "{e}" }
  "accepted"
}

test case_error {
  "trial 2027-09-13\ntrial 2027-09-20" => "line 2: trial is entered twice"
  "served by mail\nserved by hand"     => "line 2: served is entered twice"
  "trial 9/13/27"                      => "line 1: 9/13/27 isn't a real date, written as YYYY-MM-DD"
  "trial"                              => `line 1: expected "EVENT DATE", "EVENT DATE by METHOD" or "EVENT by METHOD"`
}
