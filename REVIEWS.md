# Reviews

## 2027-01-07, at e5b7fa0
**No bug found.**

### What was tried
- 40,000 random cases through the command, against a model written for this review. They mixed short
  calendars, any closed weekdays, up to four methods, chains, choices, changes and orders, and about
  16,000 showed a supposed method. Every heading and exit code agreed, as did whether there was a
  flag, and every printed step and skipped day. So did the limits that are left out at the
  calendar's edges.
- Malformed dates and numbers, the years 0 and 9999, repeated lines, names that are keywords or
  aren't ASCII, a bare carriage return, text that isn't UTF-8, empty files, a pipe, a folder, a full
  disk, and circular rules.
- 5,000 rules waiting on 30 methods, with 180,000 orders and 30,000 holidays, which took 4.4 s.
- README.md's library example, from a new project.

### Known gaps, for the owner to decide
README.md, NOTES.md or the ticket allows each of these, but each could hurt a user. The worst is
first. All exit with 0, and use example/calendar.txt, unless they say otherwise. The rules are:

    event served
    event hearing
    delivery hand adds nothing
    delivery mail adds 5 days
    deadline answer = 21 days after served plus delivery

1. **A holiday's second day is taken as part of its name,** unless it's written as YYYY-MM-DD or
   follows `to` or `through`. Take a 2027 calendar whose only holiday is `holiday 2027-11-25 and 26
   Thanksgiving`. Then `served 2027-11-05 by hand` gives `answer: Fri 2027-11-26`, a day that the firm
   meant to close, and not Monday the 29th. `- 11-26` and `thru 11/26` do the same.
2. **While the method is unknown, nothing says that the calendar is too short.** `served 2026-01-19`,
   a mistyped year, gives just `answer: unknown` and "waiting for the delivery method", though no
   method would give a date. With `by hand`, it says OUTSIDE THE CALENDAR and exits with 1. A broken
   order is hidden too: `order answer before hearing` isn't flagged for `served 2027-12-20` and
   `hearing 2027-06-07`.
3. **Extensions add up along a chain, whenever they were granted.** Add `deadline reply = 14 days
   after answer`, with `served 2027-01-19 by hand`. `reply extended 7 days on 2027-01-25` moves it
   from 23 February to 2 March. If `answer extended 7 days on 2027-02-01` follows, `reply` is Tue
   2027-03-09. That's a week late if counsel agreed on 2 March, and should have entered a `set to`.
4. **Only listed orders are checked.** With no order, `answer set to 2027-01-04 on 2027-02-01` isn't
   flagged, though it's before `served 2027-01-19`. Nor is a motion that's due 16 court days before
   the hearing, on 13 May, when the case was served on 25 May.
5. **An order that every method breaks may not be flagged until the method is entered.** Add
   `deadline reply = 2 days before answer` and `order answer before reply`, with `served 2027-01-19`.
   The two deadlines' limits overlap, so there's no flag.
6. **A mistyped date isn't questioned.** A hearing on Sun 2027-06-06 is counted from as it is. And
   `answer set to 2027-03-01 on 2072-02-01` replaces an extension that was granted on 2027-02-20,
   though the report does mark that one as replaced.

## 2027-01-07, second review, at 5aee3f2
**No bug found.**

### What was tried
- 10,668 random cases through the command, each compared with variants of itself. Shuffling all three
  files' lines changed no heading. Entering the missing events and methods kept every date and limit.
  The sorting, each "by the rules alone", and the wording of 7,231 flags were right. So was each
  supposed method, including 6,872 ties.
- The example's files cut short at every byte, swapped, in UTF-16, reached through links and slow
  pipes, and under odd names. Repeated holidays, a closed output, and the report piped back in.
- The library, with records built by hand: a reversed calendar, huge periods, odd names, and changes
  that were empty or unsorted.
- Large inputs of other shapes: 200,000 events, 200,000 flags, 100,000 interlocking choices, a
  ten-year recess, and a court that never opens. Each took under a second.

### More gaps, for the owner to decide
Each could hurt a user. The worst is first. They use the calendar and the rules of the first review's
gaps, and the command exits with 0 unless they say otherwise.

7. **Near the calendar's start, a backward count shows only its unsafe limit.** Add `event notice` and
   `deadline motion = 16 court days before hearing plus delivery of notice`, with `hearing 2027-01-28`.
   The heading is `motion: unknown, but no later than Tue 2027-01-05`, which supposes delivery by
   hand. By mail it was due on 31 December, and nothing says that mail couldn't be counted. The
   ticket allows this. It's gap 2's cause, but here a date is shown that a paralegal may rely on.
8. **A flag can vanish while the order is still broken.** Add `order answer before hearing`. With
   `served 2027-12-01` and `hearing 2027-12-15`, it's IMPOSSIBLE, with exit 1. Add `answer extended 14
   days on 2027-12-10`, which makes it worse, and there's no flag, with exit 0. The limits have left
   the calendar, and the report says only "no date to extend". Entering a slower method can do the
   same to a count from a limit. README.md allows it.
9. **A file that's cut short is accepted if its last line still reads as one.** The calendar's first
   six lines still cover all of 2027, so `served 2027-01-19 by mail` gives `answer: Mon 2027-02-15`,
   Presidents' Day. A cut after `closed Saturday` opens Sundays, and a rule can lose its `plus
   delivery`. The formats have no mark for their end.
10. **A reason swallows a line that's joined to it,** as when a line is appended to a case that lacks
    its last newline. Take `served 2027-01-19 by hand`, and `answer extended 7 days on 2027-01-25
    because stipulationanswer set to 2027-02-05 on 2027-01-28`. `answer` is 16 February, and not the
    5th that the judge set. NOTES.md allows it, though two holidays joined like that are refused.
11. **Records that a library's caller builds miss two safeguards.** A `Calendar` for 2027 may have a
    holiday on 2072-04-01, and a deadline then lands on 2027-04-01. NOTES.md says that such a holiday
    is refused, but only `read_calendar` does that. And `report.lines` keeps a line break in a
    `Change`'s reason, so the rest of that reason can look like a deadline's heading.
