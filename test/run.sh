#!/bin/sh
# Runs the built program, $PROGRAM, on inputs far larger than any real case.
set -eu

printf 'covers 0000-01-01 to 9999-12-31\n' > calendar
printf 'd0 2027-01-04\n' > case

# A chain of 100,000 rules, written last to first. That many court days are 20,000 weeks.
awk 'BEGIN { for (i = 100000; i > 0; i--) print "deadline d" i " = 1 court day after d" i - 1 }' > chain
{ echo 'event d0'; cat chain; } > rules
"$PROGRAM" --calendar calendar --rules rules case > out
test "$(grep -c '^d[0-9]*: [MTWF]' out)" = 100000
grep -qx 'd100000: Mon 2410-04-26' out

# The same chain, closed into a circle.
{ echo 'deadline d0 = 1 day after d100000'; cat chain; } > rules
code=0
"$PROGRAM" --calendar calendar --rules rules case > out 2> err || code=$?
test "$code" = 2
grep -q 'circular rules: d0 depends on d100000, which depends on d99999' err
grep -q 'which depends on d1, which depends on d0$' err

# A count that walks to the last date there is.
printf 'event d0\ndeadline far = 9999999999 court days after d0\n' > rules
code=0
"$PROGRAM" --calendar calendar --rules rules case > out || code=$?
test "$code" = 1
grep -q 'OUTSIDE THE CALENDAR' out
