#!/bin/bash
# The time that $PROGRAM takes should follow the number of results, whatever fails or falls silent,
# and whatever the order of the checks. Each month is squeezed into $1 days, and is timed against an
# ordinary one. None should take much over twice as long, and the limit allows for noise.
set -eu
source "$(dirname "$0")/fleets.bash"
days=${1:-2}
TIMEFORMAT='%3U %3S'
code=0

shuffle() { awk 'BEGIN { srand(1) } { print rand(), $0 }' "$1" | sort -n | cut -d' ' -f2; }

reverse() { awk '{ print NR, $0 }' "$1" | sort -rn | cut -d' ' -f2; }

# Writes the month that the next ones are timed against.
write_ordinary_month() {
  mkdir -p ordinary
  base=$(cd ordinary && write_fleet "$@" '"pass"' && run_time cat)
}

# Times the month called $1, in each of the orders that follow.
expect_quick() {
  for order in "${@:2}"; do
    took=$(run_time "$order")

    # The machine's speed may have changed since the ordinary month was timed.
    if [ "$took" -gt $((base * 2)) ]; then
      base=$(cd ordinary && run_time cat)
      took=$(run_time "$order")
    fi

    echo "$1, $order: $took ms, against $base ms"
    test "$took" -le $((base * 3)) || code=1
  done
}

write_ordinary_month 100 3 60

write_fleet 5000 3 3600 's < 2500 ? "fail" : "pass"'
expect_quick "half fail" cat reverse shuffle

write_fleet 2000 3 900 's < 1000 && day >= 3 ? "" : p == 0 ? "fail" : "pass"'
expect_quick "half shut down, and a probe broken" cat reverse shuffle

write_fleet 1000 2 600 'p == 0 || day >= 24 ? "fail" : "pass"'
expect_quick "both probes broken" cat reverse shuffle

write_fleet 100 3 60 'p < 2 || day >= 20 ? "fail" : "pass"'
expect_quick "two broken, and then all down" cat reverse shuffle

# Sets $drawn to one of its arguments. The draws are the same in every run.
seed=1
draw() {
  seed=$(((seed * 1103515245 + 12345) % 2147483648))
  shift $((seed / 65536 % $#))
  drawn=$1
}

# Draws what each half of a fleet reports, which probes break, and how its one quick check behaves.
halves=('"pass"' '"fail"' '""' 'day < 3 ? "pass" : ""' 'day < 20 ? "pass" : "fail"'
  'day < 20 ? "fail" : "pass"' 'rand() < 0.7 ? "pass" : "fail"')
breakages=(0 'p == 0' 'p < 2' 'p == 0 || day >= 24' 'p == int(day) % 3')
quick_checks=('""' '"pass"' 't % 20 < 10 ? "pass" : "fail"' 't % 60 < 10 ? "fail" : ""')
intervals='s == 0 ? 10 : 3600'

write_ordinary_month 3000 3 "$intervals"
for _ in $(seq 24); do
  draw "${halves[@]}"; first=$drawn
  draw "${halves[@]}"; second=$drawn
  draw "${breakages[@]}"; is_broken=$drawn
  draw "${quick_checks[@]}"; quick=$drawn
  slow="(healthy = s < 1500 ? ($first) : ($second)) != \"\" && ($is_broken) ? \"fail\" : healthy"
  write_fleet 3000 3 "$intervals" "s == 0 ? ($quick) : ($slow)"
  expect_quick "first: $first; second: $second; broken: $is_broken; quick: $quick" cat reverse
done

exit $code
