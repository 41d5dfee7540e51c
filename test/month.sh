#!/bin/sh
# Runs a month of checks through the built program, $PROGRAM: 20 services, and 2.9 million results.
# Every service is down for ten minutes on the 10th, and one probe is broken for all of the 20th.
set -eu

awk 'BEGIN {
  split("paris tokyo ohio", probes); split("30 60 300", intervals)
  print "probe,service,interval" > "checks.csv"
  print "time,probe,service,result"
  for (service = 1; service <= 20; service++) for (p = 1; p <= 3; p++) {
    printf "%s,s%d,%ds\n", probes[p], service, intervals[p] > "checks.csv"
    for (day = 1; day <= 31; day++) for (t = 0; t < 86400; t += intervals[p]) {
      failed = (day == 10 && t >= 3600 && t <= 4200) || (day == 20 && p == 1)
      printf "2026-12-%02dT%02d:%02d:%02dZ,%s,s%d,%s\n",
        day, t / 3600, t % 3600 / 60, t % 60, probes[p], service, failed ? "fail" : "pass"
    }
  }
}' > results.csv

"$PROGRAM" checks.csv results.csv --month 2026-12 > out

# 59 seconds are unknown on each side of the outage, and 29 after the last result.
test "$(grep -Ec '^s[0-9]+ +99.97207% +99.97757% +2677652 +601 +147$' out)" = 20
test "$(grep -c '#1 lasted 10m1s to 11m59s' out)" = 20
test "$(grep -c ' lasted ' out)" = 20
test "$(grep 'failed everything' out)" = \
  '  paris failed everything from 2026-12-20 00:00:00 to 2026-12-20 23:59:30'
