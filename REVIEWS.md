# Reviews

## 2027-01-06, at 5239c79
Two bugs. Neither is in `--brief`.

### What I tried
- 4,000 random worlds, against a second-by-second model of README.md's rules that I wrote in Python. They had up to five probes, mixed intervals, silences, broken probes, ties, offsets, shuffled rows, targets, windows and `--brief`. Every report matched word for word, and 1,634 of them had brief outages.
- `--brief` at and just over an outage's length, next to a long silence, on two outages that may be the same, and with bad lengths.
- Odd CSV (a byte order mark, CRs, quotes, a cell that looks like rows, other encodings, spaces), odd names and times, and the years 0 and 9999.
- A file cut short, given twice or reached by a link, the report piped back in, and a full disk.
- Months of up to 13 million results, 20,000 services or 1,000 probes.
- The gaps that README.md and NOTES.md name.

### Bug 1: a space beside the heading `allowance` turns `missed` into `met`
    printf 'service,target,allowance \napi,95,8m\n' > tmp/targets.csv
    tmp/main example/checks.csv example/results.csv --from 2026-12-01T09:00:00Z --to 2026-12-01T09:30:00Z \
      --targets tmp/targets.csv --maintenance example/maintenance.csv

**Right:** `missed`, 86.36363% to 92.27273%, with 480 s excused, as without the space. Refusing the header would do too, as a space beside any required heading does. NOTES.md says that a second is never excused beyond the allowance (rule 11), and that spaces around names don't matter. They don't in any cell, and this one can't be seen in an editor.

**Seen:** `met`, 100.00000%, with 780 s excused against an allowance of 480. It exits 0, with no warning. `service,target, allowance` does the same.

### Bug 2: a month takes minutes if many failing services come first in the checks
This is much the lesser, since it takes a large fleet. Three probes check 5,000 services hourly. The oldest 2,500 were retired, but are still checked, and fail all month.

    awk 'BEGIN {
      print "probe,service,interval" > "checks.csv"; print "time,probe,service,result"
      for (s = 0; s < 5000; s++) for (p = 0; p < 3; p++) {
        printf "p%d,s%d,1h\n", p, s > "checks.csv"; t = int(rand() * 3600)
        for (h = 0; h < 744; h++) printf "2026-12-%02dT%02d:%02d:%02dZ,p%d,s%d,%s\n",
          h / 24 + 1, h % 24, t / 60, t % 60, p, s, (s < 2500) ? "fail" : "pass"
      }
    }' > results.csv
    tmp/main checks.csv results.csv --month 2026-12

**Right:** seconds. These are 11 million results, and README.md gives 6 s for 13 million. With the rows of checks.csv reversed, the same lines are printed in 3.8 s.

**Seen:** 161 s. With one probe, 2,000 services and 15m checks, it's 28 s, against 2 s if the failing half comes last. If just the first 5% of the 5,000 fail, or the first half for one day, it stays under 10 s.

### For the owner to decide
I saw each of these. None breaks a written rule, but each could give a customer a wrong figure. Unless a line says otherwise, probes check api and web every minute, the period is four hours, and api's target is 99.9%.

**Input that's dropped without a word**
1. A column headed `Allowance` or `allowence` is ignored like any other, so there's no limit, and the verdict changes as in bug 1.
2. Of two `--maintenance` options only the last is read, even if the first names no file. Results can be in several files, so a user may expect the same here. In example/, with a target of 95 and no allowance, adding a second file with no windows turns `met` into `missed`.

**Down time that may not have happened.** Each of these makes api `missed`.

3. api's only probe is broken throughout, and another probe sees web down for an hour. api gets an outage with 59m1s down, though only a probe that's listed as broken ever failed it.
4. A broken probe is believed until its 5m witness next passes. An outage that ended at 01:06 is printed as ending from 01:09:01 to 01:10:00.
5. Two probes of three fail api and web for an hour, while the third passes. Their daily check of something else passed earlier, so there's 59m1s down and "Broken probes: none".
6. Two probes of three break for an hour, and then everything is down for 62 minutes. Both hours are down.
7. Two probes break for nine minutes, and a third, at 5m, passes just once in that time. 8m1s is down.
8. A probe that checks only api fails it throughout, and the other two are silent for an hour. 58m51s is down.

**Outages that may be hidden**

9. Two probes of four fail everything for an hour. The worst figure is 100%, and api is `met`. If the other two also fail one round, `--brief 3m` shows one brief outage, with 1s down. The first two are listed as broken.
10. A 1m probe fails api 59 times running, between the passes of two hourly probes. The worst figure is 100%, and nothing in the report shows the failures.
11. An hour is unknown, with "Outages: none", if two probes of three fail everything, if the only witness goes silent, or if api's only probe also fails web while another passes web.

**`--brief`**

12. As the open question in NOTES.md says, `--brief 3m` doesn't fold a stray failure of a 5m check ("1s to 9m59s"). I'd keep that rule: it's also what keeps a failure that's followed by two silent hours in the list.

## 2027-01-07, at 5c913e4
One bug, of speed. I found no answer that breaks a written rule. The code hasn't changed since the review above, so its bugs still stand, and I carry on its numbering.

### What I tried
- 1,500 random worlds, against what really happened in them. They had up to five honest probes, mixed intervals, late and lost results, silences, and outages and recoveries of over ten minutes. The real availability and all 18,844 listed outages were within their bounds, and no probe was called broken.
- The same worlds with the period cut in two, and with the checks shuffled and the times moved across 1970, 2038 or 2106. The totals always agreed.
- 29 ways to write an allowance and 15 to write a time, decimal commas, rows with too few or too many cells, and odd text in an ignored column.
- Empty, repeated and abbreviated options, lengths of 34,000 years, and leap years.
- A month in 44,640 files, standard input that's slow, closed or named twice, and a signal while it reads, which prints no report.
- Broken probes that time out, break partway through a round or witness each other, and how much of the month before is given.
- Large months with a probe broken throughout, or 99% of the time. 10 services with 300 probes each (13 million results) took 26 s, and 50,000 services with a probe each (1.6 million) took 17 s.

### Bug 3: a month takes minutes if a probe is broken while older services are shut down
Like bug 2 it takes a large fleet, but here no service fails. Three probes check 2,000 services every 15 minutes, and p0 is broken all month. The first 1,000 are shut down after three days, and have no more results.

    awk 'BEGIN {
      print "probe,service,interval" > "checks.csv"; print "time,probe,service,result"
      for (s = 0; s < 2000; s++) for (p = 0; p < 3; p++) {
        printf "p%d,s%d,15m\n", p, s > "checks.csv"
        for (t = int(rand() * 900); t < (s < 1000 ? 3 : 31) * 86400; t += 900)
          printf "2026-12-%02dT%02d:%02d:%02dZ,p%d,s%d,%s\n",
            t / 86400 + 1, t / 3600 % 24, t / 60 % 60, t % 60, p, s, (p == 0) ? "fail" : "pass"
      }
    }' > results.csv
    tmp/main checks.csv results.csv --month 2026-12

**Right:** seconds. These are 10 million results, and README.md gives 6 s for 13 million. With the rows of checks.csv reversed, the same lines are printed in 3.9 s. If p0 works, it takes 3.8 s.

**Seen:** 95 s, and 110 s on a second run. If just the first 200 are shut down it's 32 s, and with 100 of 200 services it's 2 s. Another month was slow with nothing shut down: two probes check 1,000 services every 10 minutes, one is broken throughout, and the other breaks for the last week. Its 9 million results took 50 s.

### For the owner to decide
I saw each of these, and each follows README.md's steps. As above, probes check api and web every minute, the period is four hours, and api's target is 99.9%.

**Down time that may not have happened.** Each of these makes api `missed`.

13. **A broken probe that's slowed by its own timeouts is never found.** Two probes of three fail everything for an hour, in rounds that come every 66 s, while the third passes. Both services get an outage of "59m25s to 1h1m28s", with 55s down and "Broken probes: none". With rounds every 60 s, both probes are listed as broken, and there's no outage. A larger `--grace` mends it, but nothing in the report or in README.md's Limits points there. I'd look at this one first, since a broken probe's checks often time out.
14. **"An hour or so" of earlier results can be too little.** One probe of two is broken from 21:00 to 02:00, and the other is silent from 22:00 to 03:00. The period begins at midnight. With the whole day before, there's no outage, and api is `undecided`. With the hour that README.md asks for, there's 1h59m1s down and "Broken probes: none".
15. A broken probe can back up another. a and b check api and web, and b and c check two other services. a is broken throughout, and b for an hour. api gets 59m1s down, all of it while b is listed as broken, and a is listed just before and after.
16. A probe that passes a check of itself is never broken. Two such probes of three fail everything else for an hour, and 59m1s is down.
17. All three probes of api fail at 01:00 and at 02:00. Two are hourly, and the third passes all 59 of its checks between. The whole hour is down, so even the best figure counts it. This is the reverse of 10.
18. For an hour, api's only probe fails each check and passes a retry in the same second. 59m1s is down.

**Outages that are hard to read**

19. All three probes fail api for an hour, in rounds that come every 70 s. The outage is listed as at least 59m31s long, but only 52s is down. So the best figure is 99.6%, against about 75% had the rounds been on time.
20. Every fourth result of api's only probe is 6 s late, and one check fails. That outage lasted "1s to 4h0m0s", the whole period, so no `--brief` folds it.
21. Two probes of three break partway through a round, so that each passes web and fails api in one second, and they stay broken for an hour. Both are listed as broken, but api still gets an outage of "1s to 1h1m59s".

**Input that's dropped without a word**

22. Of two `--targets` options only the last is read, as in 2. In example/, adding a second file that has just web removes api's `missed` from the report.
