# Reviews

## 2027-01-06, at 5239c79
Two bugs. Neither is in `--brief`.

### What I tried
- 4,000 random worlds, against a second-by-second model of README.md's rules that I wrote in Python. They had up to five probes, mixed intervals, silences, broken probes, ties, offsets, shuffled rows, targets, windows and `--brief`. Every report matched word for word, and 1,634 of them had brief outages.
- `--brief` at and just over an outage's length, next to a long silence, on two outages that may be the same, and with bad lengths.
- Odd CSV (a byte order mark, CRs, quotes, a cell that looks like rows, other encodings, spaces), odd names and times, and the years 0 and 9999.
- A file cut short, given twice or reached by a link, the report piped back in, and a full disk.
- Months of up to 13 million results, 20,000 services or 1,000 probes.
- The gaps that README.md and NOTES.md name.

### Bug 1: a space beside the heading `allowance` turns `missed` into `met`
    printf 'service,target,allowance \napi,95,8m\n' > tmp/targets.csv
    tmp/main example/checks.csv example/results.csv --from 2026-12-01T09:00:00Z --to 2026-12-01T09:30:00Z \
      --targets tmp/targets.csv --maintenance example/maintenance.csv

**Right:** `missed`, 86.36363% to 92.27273%, with 480 s excused, as without the space. Refusing the header would do too, as a space beside any required heading does. NOTES.md says that a second is never excused beyond the allowance (rule 11), and that spaces around names don't matter. They don't in any cell, and this one can't be seen in an editor.

**Seen:** `met`, 100.00000%, with 780 s excused against an allowance of 480. It exits 0, with no warning. `service,target, allowance` does the same.

### Bug 2: a month takes minutes if many failing services come first in the checks
This is much the lesser, since it takes a large fleet. Three probes check 5,000 services hourly. The oldest 2,500 were retired, but are still checked, and fail all month.

    awk 'BEGIN {
      print "probe,service,interval" > "checks.csv"; print "time,probe,service,result"
      for (s = 0; s < 5000; s++) for (p = 0; p < 3; p++) {
        printf "p%d,s%d,1h\n", p, s > "checks.csv"; t = int(rand() * 3600)
        for (h = 0; h < 744; h++) printf "2026-12-%02dT%02d:%02d:%02dZ,p%d,s%d,%s\n",
          h / 24 + 1, h % 24, t / 60, t % 60, p, s, (s < 2500) ? "fail" : "pass"
      }
    }' > results.csv
    tmp/main checks.csv results.csv --month 2026-12

**Right:** seconds. These are 11 million results, and README.md gives 6 s for 13 million. With the rows of checks.csv reversed, the same lines are printed in 3.8 s.

**Seen:** 161 s. With one probe, 2,000 services and 15m checks, it's 28 s, against 2 s if the failing half comes last. If just the first 5% of the 5,000 fail, or the first half for one day, it stays under 10 s.

### For the owner to decide
I saw each of these. None breaks a written rule, but each could give a customer a wrong figure. Unless a line says otherwise, probes check api and web every minute, the period is four hours, and api's target is 99.9%.

**Input that's dropped without a word**
1. A column headed `Allowance` or `allowence` is ignored like any other, so there's no limit, and the verdict changes as in bug 1.
2. Of two `--maintenance` options only the last is read, even if the first names no file. Results can be in several files, so a user may expect the same here. In example/, with a target of 95 and no allowance, adding a second file with no windows turns `met` into `missed`.

**Down time that may not have happened.** Each of these makes api `missed`.

3. api's only probe is broken throughout, and another probe sees web down for an hour. api gets an outage with 59m1s down, though only a probe that's listed as broken ever failed it.
4. A broken probe is believed until its 5m witness next passes. An outage that ended at 01:06 is printed as ending from 01:09:01 to 01:10:00.
5. Two probes of three fail api and web for an hour, while the third passes. Their daily check of something else passed earlier, so there's 59m1s down and "Broken probes: none".
6. Two probes of three break for an hour, and then everything is down for 62 minutes. Both hours are down.
7. Two probes break for nine minutes, and a third, at 5m, passes just once in that time. 8m1s is down.
8. A probe that checks only api fails it throughout, and the other two are silent for an hour. 58m51s is down.

**Outages that may be hidden**

9. Two probes of four fail everything for an hour. The worst figure is 100%, and api is `met`. If the other two also fail one round, `--brief 3m` shows one brief outage, with 1s down. The first two are listed as broken.
10. A 1m probe fails api 59 times running, between the passes of two hourly probes. The worst figure is 100%, and nothing in the report shows the failures.
11. An hour is unknown, with "Outages: none", if two probes of three fail everything, if the only witness goes silent, or if api's only probe also fails web while another passes web.

**`--brief`**

12. As the open question in NOTES.md says, `--brief 3m` doesn't fold a stray failure of a 5m check ("1s to 9m59s"). I'd keep that rule: it's also what keeps a failure that's followed by two silent hours in the list.
