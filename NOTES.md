# Notes

## Rules that must always hold
1. A deadline never lands on a day when the court is closed.
2. Only a `set to` may shorten anyone's time. A forward count only rolls later, a backward count only
   rolls earlier, and days for delivery only lengthen a period. An extension is a forward count, and
   adding one never makes any date earlier.
3. The counting that I'm shown, with its changes, is the counting that gave the date, and each step
   of it is right.
4. A deadline that stands vacated is unknown. So is one that depends on an unknown date or delivery
   method, even as the earlier or later of two, unless a `set to` has replaced its rule. A method is
   only ever supposed for a limit, and only where the case gives none. Every other deadline gets its
   date, unless its count needs a day outside the calendar, which may be a holiday.
5. Circular rules are refused, and I'm told their names.
6. If my dates and their limits break an order that the firm requires, I'm told. If they don't, I'm
   not.
7. With the same changes, what I've been told stays true as I enter more events and methods. A date
   doesn't change, and a deadline keeps to every limit that I was shown: its "no later than" and its
   "no earlier than". A new change is a correction, and may move them.
8. No limit is looser than the rules for limits in README.md give.
9. A change moves only its own deadline and those that depend on it. A rule or a change that's been
   replaced has no effect on any date, limit or exit code.
10. If the command exits with 0, a longer calendar would give me just the same dates, limits and
    flags. That leaves out the date by the rules alone, which a longer calendar may add to a heading.
11. No deadline is listed below one that's sure to fall later than it, going only by the dates and
    limits that are shown.
12. Nothing that I put in a name or a reason can add a line to the report.

## Other rules
Counting:
- A count of months that reaches a month without that day ends on the month's last day, and then
  rolls.
- Months for delivery are counted after the period's own months. So 1 month after 31 January, plus 1
  for delivery, reaches 28 March and not the 31st.
- A count of 0 days or 0 court days still rolls. So a rule can't use a bare event as one side of
  `earlier of` or `later of`: it has to say `0 days after` or `0 days before` it.
- Of the delivery methods that tie for a limit, the first in the rules is shown.
- In deciding whether a method could pass a limit, any day outside the calendar may be open or
  closed, even at a weekend.

Orders:
- Orders still hold for a vacated deadline, which may be on any day, like an unknown event.
- A flagged deadline keeps its date, and those that depend on it are still counted.
- Orders are followed on past a limit that they break, so one wrong date may give several flags.
- Orders that form a circle are refused by name, even if all of them allow the same day.

The report:
- A count that gives no limit isn't shown. The report says that it's waiting for the date that it
  counts from, or else for the method, or for an extension, that there's no date to extend. Each
  limit that's cut off then has a line of its own.
- A count that lacks both its date and its method says that it's waiting for both, if it has a limit
  or one is cut off.
- A limit is only marked where it's cut off, and not again under what counts from it. It's marked
  even if the other side of an `earlier of` or a `later of` gives the deadline that limit.
- A count that isn't waiting for anything, and leaves the calendar, has lost its date. So its one
  OUTSIDE THE CALENDAR names no limit.
- A replaced rule's counting is still shown under its mark, even if it's waiting for something,
  leaves the calendar or has a limit cut off. A replaced extension isn't counted, so it has none.
- Deadlines that tie in the report's order keep the rulebook's, where each follows those it needs.

The files:
- A line ends at any of Unicode's line breaks, including a bare carriage return and a form feed.
  A carriage return and a line feed together are one break, so the report shows one space for them.
- An event's or a deadline's name can't begin with `#`, since its lines in a case would be comments.
- A change's reason is kept with single spaces between its words.
- Only the first fault in the files is reported, and only one circle.
- A case is refused if it names an event or a method that the rules don't, enters an event twice,
  or gives a plain date for a deadline. The message for that points to `set to`.
