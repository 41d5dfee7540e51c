#!/bin/bash
# The time that $PROGRAM takes should mostly follow the number of results, and not how many probes
# share a service or what they report. Each run has 120 checks for a week, and is timed against one
# with a probe per service. The slowest takes about 3.5 times as long, and the limit allows for noise.
set -eu

# Prints the milliseconds of processor time for $1 services with $2 probes each, in the world $3.
run_time() {
  awk -v services="$1" -v probes="$2" -v world="$3" 'BEGIN {
    print "probe,service,interval" > "checks.csv"
    print "time,probe,service,result"
    for (s = 0; s < services; s++) for (p = 0; p < probes; p++) {
      printf "p%d,s%d,1m\n", p, s > "checks.csv"
      for (day = 1; day <= 7; day++) for (t = (p + s) % 60; t < 86400; t += 60) {
        failed = (world == "hourly-outages" && t % 3600 < 600) ||
          (world == "half-broken" && p < probes / 2) || (world == "noisy" && rand() < 0.1)
        printf "2026-12-%02dT%02d:%02d:%02dZ,p%d,s%d,%s\n",
          day, t / 3600, t % 3600 / 60, t % 60, p, s, failed ? "fail" : "pass"
      }
    }
  }' > results.csv

  TIMEFORMAT=%3U
  { time "$PROGRAM" checks.csv results.csv --month 2026-12 > out; } 2> seconds || exit
  echo $((10#$(tr -d '.,' < seconds)))
}

base=$(run_time 120 1 healthy)
code=0
for run in "1 120 healthy" "4 30 healthy" "2 60 hourly-outages" "2 60 half-broken" "2 60 noisy"; do
  took=$(run_time $run)
  echo "$run: $took ms, against $base ms"
  test "$took" -le $((base * 7)) || code=1
done

exit $code
