#!/bin/bash
# The time that $PROGRAM takes should mostly follow the number of results, and not how many probes
# share a service or what they report. Each fleet has 120 checks for a week, and is timed against
# one with a probe per service. The slowest takes about 3.5 times as long, and the limit allows for
# noise.
set -eu
source "$(dirname "$0")/fleets.bash"
days=7
TIMEFORMAT=%3U
code=0

# Times $1 services with $2 probes each, whose results are $3. The probes report a second apart.
time_fleet() {
  write_fleet "$1" "$2" 60 "$3" '(p + s) % 60'
  run_time cat
}

# Times the fleet called $1. The other arguments are time_fleet's.
expect_quick() {
  took=$(time_fleet "${@:2}")
  echo "$1: $took ms, against $base ms"
  test "$took" -le $((base * 7)) || code=1
}

base=$(time_fleet 120 1 '"pass"')
expect_quick "one healthy service" 1 120 '"pass"'
expect_quick "four healthy services" 4 30 '"pass"'
expect_quick "hourly outages" 2 60 't % 3600 < 600 ? "fail" : "pass"'
expect_quick "half broken" 2 60 'p < probes / 2 ? "fail" : "pass"'
expect_quick "noisy" 2 60 'rand() < 0.1 ? "fail" : "pass"'

exit $code
