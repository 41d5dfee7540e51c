#!/bin/bash
# The time that $PROGRAM takes should follow the number of results, and not how many probes share a
# service. Each run has 120 checks for a week, and is timed against one with a probe per service.
set -eu

# Prints the milliseconds of processor time for SERVICES services with PROBES probes each.
run_time() {
  awk -v services="$1" -v probes="$2" 'BEGIN {
    print "probe,service,interval" > "checks.csv"
    print "time,probe,service,result"
    for (s = 0; s < services; s++) for (p = 0; p < probes; p++) {
      printf "p%d,s%d,1m\n", p, s > "checks.csv"
      for (day = 1; day <= 7; day++) for (t = (p + s) % 60; t < 86400; t += 60) {
        printf "2026-12-%02dT%02d:%02d:%02dZ,p%d,s%d,pass\n",
          day, t / 3600, t % 3600 / 60, t % 60, p, s
      }
    }
  }' > results.csv

  TIMEFORMAT=%3U
  { time "$PROGRAM" checks.csv results.csv --month 2026-12 > out; } 2> seconds || exit
  echo $((10#$(tr -d '.,' < seconds)))
}

base=$(run_time 120 1)
took=$(run_time 1 120)
echo "one service with 120 probes took $took ms, against $base ms"
test "$took" -le $((base * 4))
