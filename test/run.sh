#!/bin/sh
# Runs the built program, $PROGRAM, on inputs far larger than any real case.
set -eu

printf 'covers 0000-01-01 to 9999-12-31\n' > calendar
printf 'd0 2027-01-04\n' > case

# A chain of 100,000 rules, written last to first. That many court days are 20,000 weeks.
awk 'BEGIN { for (i = 100000; i > 0; i--) print "deadline d" i " = 1 court day after d" i - 1 }' > chain
{ echo 'event d0'; cat chain; } > rules
"$PROGRAM" --calendar calendar --rules rules case > out
test "$(grep -c '^d[0-9]*: [MTWF]' out)" = 100000
grep -qx 'd100000: Mon 2410-04-26' out

# The same chain, from a deadline that has only limits. Both reach its end.
{
  printf 'event served\nevent trial\nevent hearing\norder d100000 before hearing\n'
  echo 'deadline cap = earlier of 1 day after served and 1 day before trial'
  echo 'deadline d0 = later of cap and 0 days after served'
  cat chain
  awk 'BEGIN { for (i = 100000; i > 0; i--) print "order d" i - 1 " before d" i }'
} > rules
printf 'served 2027-01-04\nhearing 2410-04-26\n' > no_trial
code=0
"$PROGRAM" --calendar calendar --rules rules no_trial > out || code=$?
test "$code" = 1
grep -qx 'd100000: unknown, but no earlier than Mon 2410-04-26 and no later than Tue 2410-04-27' out
test "$(grep '^IMPOSSIBLE' out)" = \
  'IMPOSSIBLE: d100000 (limit: no earlier than Mon 2410-04-26) has to be before hearing (Mon 2410-04-26)'

# The same chain, closed into a circle.
{ echo 'deadline d0 = 1 day after d100000'; cat chain; } > rules
code=0
"$PROGRAM" --calendar calendar --rules rules case > out 2> err || code=$?
test "$code" = 2
grep -q 'circular rules: d0 depends on d100000, which depends on d99999' err
grep -q 'which depends on d1, which depends on d0$' err

# A count that walks to the last date there is.
printf 'event d0\ndeadline far = 9999999999 court days after d0\n' > rules
code=0
"$PROGRAM" --calendar calendar --rules rules case > out || code=$?
test "$code" = 1
grep -q 'OUTSIDE THE CALENDAR' out

# The chain again, with every deadline extended, so each is two court days after the one before.
{ echo 'event d0'; cat chain; } > rules
{
  cat case
  awk 'BEGIN { for (i = 1; i <= 100000; i++) print "d" i " extended 1 court day on 2027-01-04" }'
} > extended
"$PROGRAM" --calendar calendar --rules rules extended > out
test "$(grep -c 'by the rules alone' out)" = 100000
grep -qx 'd100000: Mon 2793-08-16 (by the rules alone: Mon 2410-04-26)' out

# 200,000 changes to one deadline, written last to first. The middle one replaces the first half.
printf 'event d0\ndeadline d1 = 1 court day after d0\n' > rules
{
  cat case
  awk 'BEGIN {
    for (i = 200000; i > 0; i--) {
      effect = i == 100000 ? "set to 2027-01-04" : "extended 1 court day"
      printf "d1 %s on %d-01-%02d\n", effect, 1000 + int(i / 25), 1 + i % 25
    }
  }'
} > changed
"$PROGRAM" --calendar calendar --rules rules changed > out
test "$(head -n 1 out)" = 'd1: Mon 2410-04-26 (by the rules alone: Tue 2027-01-05)'
test "$(grep -c '^  replaced: ' out)" = 100000

# The chain again, with every count waiting for a method that may add a court day.
{
  printf 'event d0\ndelivery overnight adds 1 court day\ndelivery hand adds nothing\n'
  sed 's/$/ plus delivery of d0/' chain
} > rules
"$PROGRAM" --calendar calendar --rules rules case > out
test "$(grep -c '^    limit: .*, supposing d0 is by hand$' out)" = 100000
grep -qx 'd100000: unknown, but no earlier than Mon 2410-04-26 and no later than Mon 2793-08-16' out

# The same, in a calendar that ends part of the way along. Each limit is cut off just once.
printf 'covers 2027-01-01 to 2410-04-25\n' > short
code=0
"$PROGRAM" --calendar short --rules rules case > out || code=$?
test "$code" = 1
test "$(grep -c 'is cut off$' out)" = 2
test "$(tail -n 5 out | head -n 1)" = 'd100000: unknown'

# 200,000 methods for one count, most of which end before the calendar begins.
printf 'covers 2027-01-01 to 2027-12-31\n' > one_year
printf 'd0 1479-06-06\n' > long_ago
{
  printf 'event d0\ndeadline d1 = 0 days after d0 plus delivery\n'
  awk 'BEGIN { for (i = 1; i <= 200000; i++) print "delivery m" i " adds " i " days" }'
} > rules
code=0
"$PROGRAM" --calendar one_year --rules rules long_ago > out || code=$?
test "$code" = 1
grep -q 'OUTSIDE THE CALENDAR.*"no earlier than" is cut off$' out
test "$(head -n 1 out)" = 'd1: unknown, but no later than Mon 2027-01-04'

# 100,000 deadlines that have only limits, written latest first, in a court with 200,000 holidays.
{
  cat calendar
  awk 'BEGIN { for (i = 0; i < 200000; i++) printf "holiday %d-01-%02d Fête\n", 1000 + int(i / 25), 1 + i % 25 }'
} > holidays
{
  printf 'event d0\ndelivery mail adds 5 days\ndelivery hand adds nothing\n'
  awk 'BEGIN { for (i = 100000; i > 0; i--) print "deadline d" i " = " i " days after d0 plus delivery" }'
} > rules
"$PROGRAM" --calendar holidays --rules rules case > out
awk '/^d[0-9]*: unknown, but no earlier than / { print $8 }' out > days
test "$(wc -l < days)" = 100000
sort -c days
