# Notes

## Open questions about the spec
None.

## Rules that must always hold
1. A deadline never lands on a day when the court is closed.
2. Nobody's time is shortened. A forward count only rolls later, a backward count only rolls
   earlier, and days for delivery only lengthen a period.
3. The counting that I'm shown is the counting that gave the date, and each step of it is right.
4. A deadline that depends on something unknown stays unknown, and every other one gets its date.
5. Circular rules are refused, and I'm told their names.
6. If my dates and their limits break an order that the firm requires, I'm told. If they don't, I'm
   not.
7. What I've been told stays true as I enter the rest of a case. A date doesn't change, and a
   deadline keeps to every limit that I was shown: its "no later than" and its "no earlier than".
8. No limit is looser than the rules for limits in README.md give.

## Other rules
- A period rolls once, after its days for delivery, unless its method says `after rolling`.
- Only listed orders are checked. So a motion may fall due before the complaint is served, with no
  flag, if no order relates the two.
- Months for delivery are counted after the period's own months. So 1 month after 31 January, plus 1
  for delivery, reaches 28 March and not the 31st.
- The earlier or later of a known date and an unknown one is unknown.
- A count that needs a day outside the calendar gets no date, since that day may be a holiday.
- A count of months that reaches a month without that day ends on the month's last day, and then
  rolls.
- A count from another deadline starts at that deadline's final, rolled date.
- An event may be on a closed day, or outside the calendar. It's neither moved nor flagged.
- A count of 0 days or 0 court days still rolls. So a rule can't use a bare event as one side of
  `earlier of` or `later of`: it has to say `0 days after` or `0 days before` it.
- If a rule adds days for delivery and the case gives no method, the deadline is unknown.
- A count from a limit that gives no limit isn't shown. The report just says that it's waiting for
  the deadline that it counts from.
- A flagged deadline keeps its date, and those that depend on it are still counted.
- Orders are followed on past a limit that they break, so one wrong date may give several flags.
- Orders that form a circle are refused by name, even if all of them allow the same day.
- A line ends at any of Unicode's line breaks, including a bare carriage return and a form feed.
- An event's name can't begin with `#`, since its line in a case would be a comment.
- Only the first fault in the files is reported, and only one circle.
- A case is refused if it names an event or a method that the rules don't, enters an event twice,
  or gives a date for a deadline.
- A holiday outside the dates that its calendar covers is refused, as its year may be mistyped.
- A holiday is refused if `to` or `through` follows its date. So is one whose name has another
  YYYY-MM-DD, if any day from one date to the other is open. The rest of a name isn't interpreted.
