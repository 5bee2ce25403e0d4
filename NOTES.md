# Notes

## Open questions about the spec
- **Is a period rolled before the days for delivery are added?** Courts differ, and the answers can
  be days apart. By default the extra days lengthen the period, and the total is rolled once, which
  gives the earlier date for a response. A firm whose court rolls first, as under federal Rule 6(d),
  has to mark the method `after rolling`.
- **Which sequences are impossible?** The spec doesn't say, and nothing in a count tells us that a
  reply can't be due before the opposition. So the firm lists the orders that must hold, and only
  those are flagged.
- **Is the earlier of a known date and an unknown one unknown?** We say yes, as the spec's rule has
  no exception. The report still shows the known side, since the deadline can't be later than that.
- **What about a year whose holidays the firm hasn't entered?** A calendar has to say which dates it
  covers. A count that needs a day outside them gets no date, since that day may be a holiday.

## Rules that must always hold
1. A deadline never lands on a day when the court is closed.
2. Nobody's time is shortened. A forward count only rolls later, a backward count only rolls
   earlier, and days for delivery only lengthen a period.
3. The counting that I'm shown is the counting that gave the date, and each step of it is right.
4. A deadline that depends on something unknown stays unknown, and every other one gets its date.
5. Circular rules are refused, and I'm told their names.
6. If my dates break an order that the firm requires, I'm told. If they don't, I'm not.
