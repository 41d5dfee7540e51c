#!/bin/bash
# The time that $PROGRAM takes should follow the number of results, whatever fails or falls silent,
# and whatever the order of the checks. Each month is squeezed into $1 days, and is timed against an
# ordinary one. None should take much over twice as long, and the limit allows for noise.
set -eu
days=${1:-2}
code=0

# Writes a month of $1 services with $2 probes each, which check every $3 seconds at scattered
# times. $4 is an awk expression of the service s, the probe p and the day of the month, from 0. It
# gives "pass", "fail", or "" for no result.
write_month() {
  awk -v services="$1" -v probes="$2" -v end=$((days * 86400)) 'BEGIN {
    srand(1)
    print "time,probe,service,result"
    for (s = 0; s < services; s++) for (p = 0; p < probes; p++) {
      every = '"$3"'
      printf "p%d,s%d,%ds\n", p, s, every > "rows.csv"
      for (t = int(rand() * every); t < end; t += every) {
        day = 31 * t / end
        result = '"$4"'
        if (result != "") printf "2026-12-%02dT%02d:%02d:%02dZ,p%d,s%d,%s\n",
          t / 86400 + 1, t / 3600 % 24, t / 60 % 60, t % 60, p, s, result
      }
    }
  }' > results.csv
}

shuffle() { awk 'BEGIN { srand(1) } { print rand(), $0 }' "$1" | sort -n | cut -d' ' -f2; }

reverse() { awk '{ print NR, $0 }' "$1" | sort -rn | cut -d' ' -f2; }

# Prints the milliseconds of processor time, with the checks in the order that the command $1 gives.
run_time() {
  { echo probe,service,interval; "$1" rows.csv; } > checks.csv
  TIMEFORMAT='%3U %3S'
  { time "$PROGRAM" checks.csv results.csv --month 2026-12 > out; } 2> seconds || exit
  read -r user system < <(tr -d '.,' < seconds)
  echo $((10#$user + 10#$system))
}

# Writes the month that the next ones are timed against.
write_ordinary_month() {
  mkdir -p ordinary
  base=$(cd ordinary && write_month "$@" '"pass"' && run_time cat)
}

# Times the month called $1, in each of the orders that follow.
expect_quick() {
  for order in "${@:2}"; do
    took=$(run_time "$order")

    # The machine's speed may have changed since the ordinary month was timed.
    if [ "$took" -gt $((base * 2)) ]; then
      base=$(cd ordinary && run_time cat)
      took=$(run_time "$order")
    fi

    echo "$1, $order: $took ms, against $base ms"
    test "$took" -le $((base * 3)) || code=1
  done
}

write_ordinary_month 100 3 60

write_month 5000 3 3600 's < 2500 ? "fail" : "pass"'
expect_quick "half fail" cat reverse shuffle

write_month 2000 3 900 's < 1000 && day >= 3 ? "" : p == 0 ? "fail" : "pass"'
expect_quick "half shut down, and a probe broken" cat reverse shuffle

write_month 1000 2 600 'p == 0 || day >= 24 ? "fail" : "pass"'
expect_quick "both probes broken" cat reverse shuffle

write_month 100 3 60 'p < 2 || day >= 20 ? "fail" : "pass"'
expect_quick "two broken, and then all down" cat reverse shuffle

# Sets $drawn to one of its arguments. The draws are the same in every run.
seed=1
draw() {
  seed=$(((seed * 1103515245 + 12345) % 2147483648))
  shift $((seed / 65536 % $#))
  drawn=$1
}

# Draws what each half of a fleet reports, which probes break, and how its one quick check behaves.
halves=('"pass"' '"fail"' '""' 'day < 3 ? "pass" : ""' 'day < 20 ? "pass" : "fail"'
  'day < 20 ? "fail" : "pass"' 'rand() < 0.7 ? "pass" : "fail"')
breakages=(0 'p == 0' 'p < 2' 'p == 0 || day >= 24' 'p == int(day) % 3')
quick_checks=('""' '"pass"' 't % 20 < 10 ? "pass" : "fail"' 't % 60 < 10 ? "fail" : ""')
intervals='s == 0 ? 10 : 3600'

write_ordinary_month 3000 3 "$intervals"
for _ in $(seq 24); do
  draw "${halves[@]}"; first=$drawn
  draw "${halves[@]}"; second=$drawn
  draw "${breakages[@]}"; is_broken=$drawn
  draw "${quick_checks[@]}"; quick=$drawn
  slow="(healthy = s < 1500 ? ($first) : ($second)) != \"\" && ($is_broken) ? \"fail\" : healthy"
  write_month 3000 3 "$intervals" "s == 0 ? ($quick) : ($slow)"
  expect_quick "first: $first; second: $second; broken: $is_broken; quick: $quick" cat reverse
done

exit $code
