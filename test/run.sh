#!/bin/sh
# Runs the built program, $PROGRAM, on a real pipe and a missing file.
set -eu

printf 'probe,service,interval\r\nparis,api,1m\r\n' > checks.csv
printf 'time,probe,service,result\r\n2026-12-01T00:00:00Z,paris,api,pass\r\n' |
  "$PROGRAM" checks.csv - --month 2026-12 > out
grep -Eq '^api +0.00003% +100.00000% +1 +0 +2678399$' out

code=0
"$PROGRAM" checks.csv missing.csv --month 2026-12 2> err || code=$?
test "$code" = 2
grep -q 'no such file or folder' err
