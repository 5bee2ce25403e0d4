#!/bin/sh
# Runs the built program, $PROGRAM, with nowhere to write its report.
set -eu

if [ ! -w /dev/full ]; then
  echo 'there is no /dev/full to stand for a full disk' > "$SKIP_FILE"
  exit 0
fi

printf 'covers 2027-01-01 to 2027-12-31\n' > calendar
printf 'event served\ndeadline answer = 21 days after served\n' > rules
printf 'served 2027-01-19\n' > case
code=0
"$PROGRAM" --calendar calendar --rules rules case > /dev/full 2> err || code=$?
test "$code" = 3
head -n 1 err | grep -q '^deadlines: the output is incomplete:'
