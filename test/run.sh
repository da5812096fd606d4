#!/bin/sh
# Tests the built program, $PROGRAM, on a log that comes through a pipe.
set -eu

printf 'store,region,hours\nAyr,North,24/7\n' > stores.csv
{
  echo time,store,server
  for minute in 0 1 2 3; do echo "2027-01-04T10:0$minute:00Z,Ayr,a"; done
} | "$PROGRAM" - --stores stores.csv --from 2027-01-04T10:00 --until 2027-01-04T10:10 > report
grep -Eq '^Ayr +North +0 +4 +0 +0 +6 +4 +0 +100.00%$' report

"$PROGRAM" --help | grep -q usage
