#!/bin/sh
# Runs a month through $PROGRAM in which each of 10 services has an outage and a window every minute.
# That's 44,640 of each, so any work for every pair of them would show.
set -eu

awk 'BEGIN {
  print "probe,service,interval" > "checks.csv"
  print "service,target" > "targets.csv"
  print "service,from,to" > "maintenance.csv"
  print "time,probe,service,result"
  for (s = 0; s < 10; s++) {
    printf "p%d,s%d,10s\n", s, s > "checks.csv"
    printf "s%d,80\n", s > "targets.csv"
  }
  for (day = 31; day >= 1; day--) for (m = 0; m < 1440; m++) {
    minute = sprintf("2026-12-%02dT%02d:%02d", day, m / 60, m % 60)
    printf "*,%s:35Z,%s:45Z\n", minute, minute > "maintenance.csv"
    for (s = 0; s < 10; s++) for (t = 0; t < 60; t += 10)
      printf "%s:%02dZ,p%d,s%d,%s\n", minute, t, s, s, (t == 30 || t == 40) ? "fail" : "pass"
  }
}' > results.csv

"$PROGRAM" checks.csv results.csv --month 2026-12 --flap 0s \
  --targets targets.csv --maintenance maintenance.csv > out

# Each minute counts 31 up, 5 down and 14 unknown seconds. The month's last 9 are unknown too.
test "$(grep -Ec '^s[0-9] +undecided .* 1383831 +223200 +624969 +446400 +446400$' out)" = 10
test "$(grep -c 'at least 401769 of its 624969 unknown seconds' out)" = 10
test "$(grep -cx '  and 89276 more' out)" = 10
test "$(grep -cx '    6s of its down time is excused' out)" = 446400

"$PROGRAM" checks.csv results.csv --month 2026-12 --flap 0s --brief 30s \
  --targets targets.csv --maintenance maintenance.csv > folded

# Each outage lasted 11s to 29s, so they're all brief.
test "$(grep -c ' lasted ' folded)" = 0
test "$(grep -cx '  brief outages: 44640, each under 30s, with 136h24m0s counted as down in all' folded)" = 10
test "$(grep -cx '    74h24m0s of that down time is excused' folded)" = 10
test "$(sed '/^Outages/,$d' folded)" = "$(sed '/^Outages/,$d' out)"
