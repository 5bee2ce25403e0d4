// Says on which days a court is open.

pub module

import time { Date }

pub table Weekday | title: Str {
  monday          | "Monday"
  tuesday         | "Tuesday"
  wednesday       | "Wednesday"
  thursday        | "Thursday"
  friday          | "Friday"
  saturday        | "Saturday"
  sunday          | "Sunday"
}

// `Calendar.is_open` numbers the weekdays by their places in the table, as a Date numbers them.
claim Weekday.all == [:monday, :tuesday, :wednesday, :thursday, :friday, :saturday, :sunday]

pub fn weekday_of(date: Date) -> Weekday {
  claim Int(result) + 1 == date.weekday()

  Weekday.all[date.weekday() - 1]
}

// The holidays are complete from `first` to `last`, and nothing is known of other days.
pub data Calendar {
  first: Date,
  last: Date,
  closed_weekdays: List<Weekday> = [:saturday, :sunday],
  holidays: Map<Date, Text> = Map(),
}

// A day when the court is closed. If it isn't a holiday, the court closes on that day every week.
pub data ClosedDay { date: Date, holiday: Text? }

pub fn ClosedDay.reason(self) -> Text { @holiday else "closed on {weekday_of(@date).title}s" }

pub type Status = open | closed(ClosedDay) | not_covered

pub fn Calendar.covers(self, date: Date) -> Bool { @first <= date <= @last }

// A holiday that's outside its calendar, which covers `first` to `last`.
pub data StrayHoliday { name: Text, date: Date, first: Date, last: Date }

pub StrayHoliday is Shown {
  fn text(self) -> Text { "{@name} is on {@date}, outside {@first} to {@last}" }
}

// Such a holiday's year may be mistyped, which would leave open the day that was meant.
pub fn Calendar.check_holidays(self) fails StrayHoliday {
  claim succeeds == @covers_its_holidays()
  claim if fails stray {
    @holidays.get(stray.date) == stray.name and not (@first <= stray.date <= @last)
  }

  for date, name in @holidays {
    if not @covers(date) { fail StrayHoliday { name, date, first: @first, last: @last } }
  }
}

pub fn Calendar.status(self, date: Date) -> Status {
  claim (result is :open) == @is_open(date)
  claim (result is :not_covered) == not @covers(date)
  claim if result is :closed(day) { day.date == date and day.holiday == @holidays.get(date) }

  if not @covers(date) { return :not_covered }
  if @holidays.get(date) is some(name) { return :closed(ClosedDay { date, holiday: name }) }
  if @closed_weekdays.has(weekday_of(date)) { return :closed(ClosedDay { date, holiday: none }) }
  :open
}

pub spec fn Calendar.covers_its_holidays(self) -> Bool {
  every date, _ in @holidays { @first <= date <= @last }
}

// What every claim means by an open day.
pub spec fn Calendar.is_open(self, date: Date) -> Bool {
  @first <= date <= @last
    and not @holidays.has(date)
    and every closed in @closed_weekdays { Int(closed) + 1 != date.weekday() }
}

// The day is known to be closed, and for the reason that's given.
pub spec fn Calendar.is_closed(self, day: ClosedDay) -> Bool {
  @first <= day.date <= @last and not @is_open(day.date) and day.holiday == @holidays.get(day.date)
}

// This calendar covers every day that the other does, and agrees with it about those.
pub spec fn Calendar.extends(self, other: Calendar) -> Bool {
  @first <= other.first and other.last <= @last and every date: Date {
    if other.first <= date <= other.last {
      @is_open(date) == other.is_open(date) and @holidays.get(date) == other.holidays.get(date)
    }
  }
}
