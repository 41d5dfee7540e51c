# Writes and times made-up fleets, for the scripts that source this. They set $days first.

# Writes $days days of $1 services with $2 probes each. The rest are awk expressions of the service
# s and the probe p:
#   $3  the check's interval, in seconds
#   $4  its result at the second t: "pass", "fail", or "" for none. It can also use `day`, which
#       goes from 0 to 31 however many days there are, as if they were a month.
#   $5  the second of its first result, which is random by default
write_fleet() {
  awk -v services="$1" -v probes="$2" -v end=$((days * 86400)) 'BEGIN {
    srand(1)
    print "time,probe,service,result"
    for (s = 0; s < services; s++) for (p = 0; p < probes; p++) {
      every = '"$3"'
      printf "p%d,s%d,%ds\n", p, s, every > "rows.csv"
      for (t = '"${5:-int(rand() * every)}"'; t < end; t += every) {
        day = 31 * t / end
        result = '"$4"'
        if (result != "") printf "2026-12-%02dT%02d:%02d:%02dZ,p%d,s%d,%s\n",
          t / 86400 + 1, t / 3600 % 24, t / 60 % 60, t % 60, p, s, result
      }
    }
  }' > results.csv
}

# Prints how many milliseconds $PROGRAM takes on the last fleet, with its checks in the order that
# the command $1 gives. It adds up the clocks that the script's $TIMEFORMAT names.
run_time() {
  { echo probe,service,interval; "$1" rows.csv; } > checks.csv
  { time "$PROGRAM" checks.csv results.csv --month 2026-12 > out; } 2> seconds || exit
  local total=0 clock
  for clock in $(tr -d '.,' < seconds); do total=$((total + 10#$clock)); done
  echo $total
}
