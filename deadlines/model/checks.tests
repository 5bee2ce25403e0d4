// Runs the library on a world, and checks its answers.

import ../deadlines
import ../report
import ../samples { date }
import ./expected {
  Outcome, can_keep, in_report_order, marks, valid_changes, verdict_text, work_out,
}
import ./files { Inputs, inputs_of }
import ./world { Small, World, first_day, last_day }

// Expects the report and the schedule to agree with the model, and returns each deadline's outcome.
pub fn check(world: World) -> List<Outcome> {
  Inputs { calendar, book, case } = inputs_of(world, valid_changes(world))
  schedule = deadlines.derive(calendar, book, case)
  sections =
    report.lines(schedule, calendar).split_where(line => line == "").map(lines => notes_in(lines))

  (known, outcomes) = work_out(world, valid_changes(world))
  (_, unchanged) = work_out(world, [])
  for at, outcome in outcomes {
    var heading = "n{at + 2}: {verdict_text(world, outcome)}"
    if unchanged[at].day is some(day) and outcome.day != day {
      heading.add(" (by the rules alone: {world.season.shown(day)})")
    }

    expect sections.filter(notes => notes[0].starts_with("n{at + 2}:"))
      == [[heading] + outcome.notes]
  }

  listed = sections.filter_map(notes => place_of(try notes.first()))
  expect listed == in_report_order(book.rules.filter_map(rule => place_of(rule.name)), outcomes)
  for row, at in listed {
    expect not listed[..row].any(above => outcomes[above].is_sure_to_follow(outcomes[at]))
  }

  is_outside = outcomes.any(outcome => outcome.is_outside)
  is_possible = can_keep(world.orders(), known)
  expect sections.any(notes => notes.any(note => note.starts_with("IMPOSSIBLE"))) == not is_possible
  expect schedule.needs_attention() == (is_outside or not is_possible)
  for at, day in known.days {
    expect schedule.dates.get("n{at}").map(date => "{date}")
      == day.map(number => world.season.written(number))
  }

  outcomes
}

// The place in `shapes` of the deadline whose name or heading this is.
fn place_of(heading: Str) -> Int? {
  (try (try heading.cut(':').0.strip_prefix("n")).to_int()) - 2
}

fn notes_in(section: [Text]) -> List<Text> {
  var notes = List<Text>()
  for indented in section {
    line = indented.trim()
    notes.append(marks(line.starts_with("replaced: ")))
    if line.cut_text(", granted ").1 is some(day) {
      notes.push("granted {day}")
    } else if line.starts_with("waiting")
        or line.starts_with("OUTSIDE")
        or (line.contains(": ") and not line.starts_with("replaced: ")) {
      notes.push(line)
    }
  }

  notes
}

// How many days are added at one end of the calendar, and how far out its new holidays are.
pub type Reach = Int where 0 <= it <= 70
pub data Margin { days: Reach, holidays: List<Small> }

pub fn expect_same_if_longer(world: World, before: Margin, after: Margin) {
  Inputs { calendar, book, case } = inputs_of(world, valid_changes(world))
  now = deadlines.derive(calendar, book, case)
  if now.needs_attention() { return }

  season = world.season
  var longer = copy calendar
  longer.first = date(season.written(first_day - before.days))
  longer.last = date(season.written(last_day + after.days))
  for day in before.holidays.map(gap => first_day - 1 - gap)
      + after.holidays.map(gap => last_day + 1 + gap) {
    holiday = date(season.written(day))
    if longer.covers(holiday) { longer.holidays[holiday] = "Holiday" }
  }

  later = deadlines.derive(longer, book, case)
  expect (later.dates, later.limits, later.conflicts) == (now.dates, now.limits, now.conflicts)
}

pub fn is_refused(world: World) -> Bool {
  Inputs { calendar, book, case } = inputs_of(world, world.edits)
  _ = deadlines.derive(calendar, book, case) catch _ { return true }
  false
}
