#!/bin/sh
# Runs the built program, $PROGRAM, on inputs far larger than any real case.
set -eu

printf 'covers 0000-01-01 to 9999-12-31\n' > calendar
printf 'd0 2027-01-04\n' > case

# A chain of 100,000 rules, written last to first. That many court days are 20,000 weeks.
awk 'BEGIN { for (i = 100000; i > 0; i--) print "deadline d" i " = 1 court day after d" i - 1 }' > chain
{ echo 'event d0'; cat chain; } > rules
"$PROGRAM" --calendar calendar --rules rules case > out
test "$(grep -c '^d[0-9]*: [MTWF]' out)" = 100000
grep -qx 'd100000: Mon 2410-04-26' out

# The same chain, from a deadline that has only limits. Both reach its end.
{
  printf 'event served\nevent trial\nevent hearing\norder d100000 before hearing\n'
  echo 'deadline cap = earlier of 1 day after served and 1 day before trial'
  echo 'deadline d0 = later of cap and 0 days after served'
  cat chain
  awk 'BEGIN { for (i = 100000; i > 0; i--) print "order d" i - 1 " before d" i }'
} > rules
printf 'served 2027-01-04\nhearing 2410-04-26\n' > no_trial
code=0
"$PROGRAM" --calendar calendar --rules rules no_trial > out || code=$?
test "$code" = 1
grep -qx 'd100000: unknown, but no earlier than Mon 2410-04-26 and no later than Tue 2410-04-27' out
test "$(grep '^IMPOSSIBLE' out)" = \
  'IMPOSSIBLE: d100000 (limit: no earlier than Mon 2410-04-26) has to be before hearing (Mon 2410-04-26)'

# The same chain, closed into a circle.
{ echo 'deadline d0 = 1 day after d100000'; cat chain; } > rules
code=0
"$PROGRAM" --calendar calendar --rules rules case > out 2> err || code=$?
test "$code" = 2
grep -q 'circular rules: d0 depends on d100000, which depends on d99999' err
grep -q 'which depends on d1, which depends on d0$' err

# A count that walks to the last date there is.
printf 'event d0\ndeadline far = 9999999999 court days after d0\n' > rules
code=0
"$PROGRAM" --calendar calendar --rules rules case > out || code=$?
test "$code" = 1
grep -q 'OUTSIDE THE CALENDAR' out
