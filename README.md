# outages

`outages` is a command for a team that owes its customers a monthly uptime figure. It reads the pass and fail results of probes that check each service from several places. It discounts the probes that were themselves broken, takes a vote among the others, and lists the outages.

Nobody knows what happened between two checks, so it doesn't guess. It gives each outage a shortest and a longest length, and each service the worst and best availability that the evidence allows. It can also judge each service against a target, allowing for planned maintenance.

The way that it decides is [proved](#whats-proved) to follow the rules on this page. Reading the files and most of the report's wording are [only tested](#whats-only-tested).

## A month's figure
You need two CSV files. The checks file says which probe checks which service, and how often. This is example/month/checks.csv, whose checks are six hours apart to keep the example small:

```csv
probe,service,interval
paris,api,6h
tokyo,api,6h
```

The results file has a row for each time that a check was made. It should cover the month and a day on each side. Here are the header and a few rows of example/month/results.csv:

```csv
time,probe,service,result
2026-12-10T00:00:00Z,paris,api,pass
2026-12-10T00:00:00Z,tokyo,api,pass
2026-12-10T06:00:00Z,paris,api,fail
2026-12-10T06:00:00Z,tokyo,api,fail
```

From the top of this project, build the command, and then give it the two files and the month:

    stet build -o tmp/outages
    tmp/outages example/month/checks.csv example/month/results.csv --month 2026-12

```text
Period: 2026-12-01 00:00:00 to 2027-01-01 00:00:00 UTC (2678400 s)

Service      Worst       Best   Up (s)  Down (s)  Unknown (s)
api      97.58068%  99.19352%  2613601     21601        43198

Broken probes: none

Outages of api:
  #1 lasted 6h0m1s to 17h59m59s, with 6h0m1s counted as down
    began 2026-12-10 00:00:01 to 2026-12-10 06:00:00
    ended 2026-12-10 12:00:01 to 2026-12-10 18:00:00
```

So api was available for between 97.58068% and 99.19352% of December. Both probes failed it at 06:00 and at 12:00 on the 10th, so those six hours are down. The six hours on each side lie between a pass and a failure, so they're unknown. More frequent checks would narrow the range.

## Other periods
`--month` means a month in UTC. For another zone, or any other period, give `--from` and `--to` in its place, each with `Z` or an offset. In this half hour, api flaps and the probe in Paris breaks:

    tmp/outages example/checks.csv example/results.csv --from 2026-12-01T09:00:00Z --to 2026-12-01T09:30:00Z

```text
Period: 2026-12-01 09:00:00 to 2026-12-01 09:30:00 UTC (1800 s)

Service      Worst        Best  Up (s)  Down (s)  Unknown (s)
api      65.66666%   86.44445%    1182       244          374
web      73.38888%  100.00000%    1321         0          479

Broken probes:
  paris failed everything from 2026-12-01 09:22:00 to 2026-12-01 09:27:00

Outages of api:
  #1 lasted 8m41s to 10m59s, with 4m4s counted as down
    began 2026-12-01 09:04:01 to 2026-12-01 09:05:40
    ended 2026-12-01 09:14:21 to 2026-12-01 09:15:00
    flapped, and the lengths include its recoveries
```

## Input
All the files are CSV with a header. Columns and rows may be in any order. Spaces around a heading don't matter, but letter case does. Other columns are ignored, except in a targets file with no `allowance` column. There any other, even an unnamed one, is a mistake, since it may be a misspelt `allowance`. To keep it, add an `allowance` column, which may be empty.

| File | Columns | A row |
|-|-|-|
| The checks | `probe,service,interval` | `paris,api,1m` |
| The results: one or more files, or `-` for standard input | `time,probe,service,result` | `2026-12-01T09:00:00Z,paris,api,pass` (or `fail`) |
| `--targets FILE`, optional, and can be repeated | `service,target`, and optionally `allowance` | `api,99.9%,4h` |
| `--maintenance FILE`, likewise, and only with `--targets` | `service,from,to` | `api,2026-12-01T09:00:00Z,2026-12-01T11:00:00Z` |

Every file that's named is read, each with its own header, and the rows of each kind count as if they were in one file. Any other option that's repeated takes its last value.

A length of time, such as an interval, is whole seconds with a unit, as in `30s`, `5m` or `1h30m`.

Include a day of results on each side of the period. Without any, its first and last seconds are unknown, and so is whether an outage near an edge went on beyond it. A probe's run of failures is judged as a whole, so one that goes beyond the given results can be misjudged: if its witness only passed outside them, a broken probe is believed, and can make an outage.

The exit code is 0 for a report, 1 for a mistake in a file, 2 for a wrong option or a file that can't be read, and 3 if the report couldn't be written.

## How it decides
1. **Freshness.** A result is fresh for its check's interval plus `--grace` (5s by default).
2. **Broken probes.** Each probe's failures are judged a whole run at a time.
   - **Runs.** A *run* is a series of one probe's failures, over all its services. A pass ends it, and so does a long silence. The next failure has to come at most twice the interval plus twice the grace after one of the run's failures, going by that earlier failure's check. For a 1m check and the default grace, that's 130 seconds.
   - **Failing everything.** The probe was *failing everything* in a run if it failed at least two services, and had no fresh pass left by the end. In any other run it's believed, so a probe that checks one service is never broken.
   - **Witnesses.** A *witness* is another probe that passed one of those services at least twice, and more often than it failed it. Only its results between this probe's first and last failures of that service count, both included. It speaks only for the services that make it a witness.
   - **Discounting.** If the probe was failing everything and the run has a witness, the probe is *broken* and the run's failures are *discounted*. The exception is a failure that the witnesses back up: in its second, some witness's latest result is a fresh failure, and no witness's is a fresh pass. So the probe is believed while its witnesses fail too, but not while they're silent.

   A discounted failure has no vote. It still replaces the result before it, and it can keep a second from being up.
3. **The vote.** Each second has two votes. One is among the probes' latest fresh results, and the other is among their next results, if those are as near and on time. They give the second its *state*.
   - It's *up* if most pass in both votes.
   - It's *down* if most fail in both. It's also down if a probe fails in that very second, and the latest results of at least two, and of a majority, are failures.
   - Anything else is *unknown*, such as a tie, a silence, or the time between a pass and a failure.
   - A second that would be up is unknown too if, in either vote, failures outnumber passes once the discounted failures are counted. A tie isn't enough for that, so one broken probe of two leaves it up.
4. **Outages.** Down seconds that are at most `--flap` apart (5m by default) are one outage. Its shortest length supposes that every unknown second was up, and its longest that every one was down. Only the part in the period counts. The longest runs to the period's edge if it could have flapped across it: that is, if a second outside, at most `--flap` away, wasn't up.
5. **Availability.** The worst counts only the up seconds, and the best counts the unknown ones too.

## Brief outages
Stray failures can fill a list with blips. With `--brief 3m`, an outage that lasted under three minutes is *brief*, and gets no entry. The service's list ends with one line for them all, as in this part of a report:

```text
Outages of api:
  #2 lasted 4m1s to 5m59s, with 4m1s counted as down
    began 2026-12-01 09:14:01 to 2026-12-01 09:15:00
    ended 2026-12-01 09:19:01 to 2026-12-01 09:20:00
  brief outages: 2, each under 3m0s, with 2s counted as down in all
```

- **The longest length decides,** recoveries included, and it has to be strictly under the limit. One failure between two passes of a 1m check lasted "1s to 1m59s", so to fold those, give at least twice the interval.
- An outage that may have begun before the period, or gone on after it, is never brief.
- The other outages keep the numbers that they have without the option.
- If any of the brief outages' down time is excused, a note below the line says how much.
- Nothing outside the lists changes. Brief outages still count against availability and targets.

The limit is in whole seconds, and is written as `--flap`'s is. The default, `0s`, folds nothing.

## Targets and planned maintenance
To judge services against their targets, add a targets file, and a maintenance file if any work was planned:

    tmp/outages example/checks.csv example/results.csv --from 2026-12-01T09:00:00Z --to 2026-12-01T09:30:00Z \
      --targets example/targets.csv --maintenance example/maintenance.csv

```text
Period: 2026-12-01 09:00:00 to 2026-12-01 09:30:00 UTC (1800 s)

Service      Worst        Best  Up (s)  Down (s)  Unknown (s)
api      65.66666%   86.44445%    1182       244          374
web      73.38888%  100.00000%    1321         0          479

Against targets:
Service    Verdict     Target      Worst        Best  Up (s)  Down (s)  Unknown (s)  Excused (s)  Budget (s)
api         missed  99.90000%  86.36363%   92.27273%    1140       102           78          480           1
web      undecided  95.00000%  71.48809%  100.00000%    1201         0          479          120          84

web is undecided: it's met if at least 395 of its 479 unknown seconds were up
  unknown from 2026-12-01 09:08:51 to 2026-12-01 09:16:50 (7m59s)

Broken probes:
  paris failed everything from 2026-12-01 09:22:00 to 2026-12-01 09:27:00

Outages of api:
  #1 lasted 8m41s to 10m59s, with 4m4s counted as down
    began 2026-12-01 09:04:01 to 2026-12-01 09:05:40
    ended 2026-12-01 09:14:21 to 2026-12-01 09:15:00
    flapped, and the lengths include its recoveries
    2m22s of its down time is excused
```

Here api has an 11-minute window but an allowance of 8 minutes, so the end of its outage still counts. Whether web met its target depends on one unknown stretch.

- **A target** is a plain decimal from 0 to 100, with at most five places and an optional `%`. A service with no target isn't judged, and has nothing excused.
- **An allowance** is written like an interval, or `0s`. If it's empty or absent, there's no limit. Any period, however short or long, has the whole allowance once.
- **A window** includes `from` but not `to`, both rounded down to the second. Windows may overlap, or lie outside the period, and the file may have none. The service `*` always means every service.
- **Excused time.** A service's seconds that lie in the period and in any of its windows are *excused*, whether up, down or unknown, earliest first, until its allowance is spent. The period's other seconds are *counted*.

The verdict uses exact shares of the counted seconds, never the rounded ones that are printed:

| Verdict | When |
|-|-|
| `excused` | No second is counted. Worst and Best then show `-`. |
| `met` | The worst share reaches the target. |
| `missed` | The best share is below it. |
| `undecided` | Otherwise. |

In the second table, Worst, Best, Up, Down and Unknown cover only the counted seconds. Budget is the most whole counted seconds that could be down with the target still reached.

Each undecided service then gets a block, which says how many of its counted unknown seconds must have been up to meet the target. It lists the five longest unbroken stretches of them, longest first and earliest on a tie, and counts the rest. Excused time splits a stretch.

An outage with excused down seconds says so in its last note. Nothing else in the report changes: maintenance alters no vote, broken probe or outage bound.

These are mistakes in a file: a service that the checks don't list, a second target for a service (reported in the later file, if they're in two), a bad target, allowance or time, a window whose rounded `from` isn't before its `to`, and a targets file with no rows, even if another has some.

## Limits
The results can't always tell a broken probe from an outage:
- A real outage that silences the witnesses is only unknown. So is an outage of everything that one location escapes, if most locations fail. If no more than half do, it's up.
- A probe that breaks too briefly for another to pass twice is believed.
- A broken probe's timeouts can make its rounds late. Rounds that are more than twice the interval plus twice the grace apart still end a run, so that probe is believed. And a result that's later than the grace leaves seconds unknown, in a real outage too. So `--grace` should cover the probes' timeouts.
- A broken probe is believed during a real outage that its witnesses see, and can put that outage's printed end later than the real one. It's believed about its other services too, so a healthy one that no other probe checks gets an outage.

The bounds take the trusted probes at their word. They can't allow for an outage, or a recovery, that fits between two checks, and an outage that lies wholly in unknown seconds lowers the worst figure without being listed.

## What's proved
The proofs start from each check's results, and each service's target, allowance and windows, once they've been read. So they can't catch a row or a column that's misread. They suppose that the command finishes, so they don't rule out a crash.

**These things can't happen,** as src/promises.stet proves:
- A second is never up unless some probe's latest result is a fresh pass, and some probe's next result is a pass too.
- A second is never up while more of the probes' latest fresh results are failures than passes, whoever is discounted. The same goes for their next results.
- A second is never down unless more probes are failing than passing, going by their latest fresh results. So one failing probe never outvotes a passing majority, whoever is discounted.
- While every check's latest result is a fresh failure, no new failure is discounted. If two probes report a failure of a service in such a second, or its only probe does, the second is down.
- A failure that a broken probe reports while all its witnesses are silent never counts toward a down second: every down second would be down without those failures' votes.
- One pass never discounts a failure. That takes another probe passing one service twice, while this probe keeps failing it.
- A second is excused only inside one of that service's windows, only once, and never beyond the allowance.
- Excused time never counts as up: it and the counted up, down and unknown seconds add up to the period.
- The down time of a service's brief outages and of its other ones adds up to its Down in the first table.

**These hold whatever happened in the unknown seconds,** and are in src/promises.stet too. They all suppose that the up and down seconds are right, which they may not be (see "Limits"):
- The real availability is between the worst and the best.
- A real outage that overlaps a listed one's shortest span is within its bounds, once it's cut off at the period's edges.
- A real outage that overlaps a brief one's shortest span lasted under `--brief`, and lay wholly inside the period.
- A service called `met` reached its target over the counted seconds, and one called `missed` didn't. It's `undecided` only if either could be true.

**The program follows the steps above:**
- Sorting a check's results makes none up, and keeps one for each second that had any. A failure wins over a pass in the same second.
- The failures that are discounted are exactly those that step 2 describes (src/broken_rule.stet), and no other result is changed. A probe's broken span goes from a failure to a failure, with no pass in it.
- Each second has exactly the state that step 3 gives it, from the latest and the next results.
- A service's up, down and unknown totals count those seconds, from its own results after discounting, and add up to the period.
- Every down second is in exactly one outage, and no two outages' shortest spans are within `--flap` of each other. The shortest and longest spans are exactly those of step 4, at the period's edges too, and an outage has flapped just if its shortest span has an up second.
- The worst and best percentages are the exact shares, rounded outward in the last place. The worst is 100% only if every second was up.
- A service is judged just if it has a target. Its excused seconds, counted totals, shares, verdict and budget are exactly as described above, and so is the number of unknown seconds that an undecided service needs.
- The period and the flap window are those that the options give, and so are the limit for brief outages and the grace. Giving that grace to each check is only tested.
- No report is made until the reader has finished with each file name in the parsed options. That the options hold every name on the command line, and that the reader then counts every row of that file, is only tested.
- Once the report is made, the exit code is 0 only if exactly that report was printed.
- The first table has a row for each service, and the second for each service with a target, in the same order. Each figure is under its own heading.
- A service with outages has a list, with an entry for each one that isn't brief, and then a summary of any that are. What an entry or the summary says is only tested.
- All of that holds whatever `--brief` is, so it changes no figure in either table, and no verdict.

## What's only tested
These are tested by example, and by comparing the whole printed report with a slow model's, on generated files:
- The files and the command line are read correctly. Each result is filed under its check, with that check's interval and the grace, and each target, allowance and window under its service.
- The report is worded correctly. That covers how times and lengths are written, which bound goes where in an outage's lines, and its notes. It also covers the figures in the line and the note for brief outages, the list of broken probes, an undecided service's block and which stretches it lists, and lining up the tables.
- Each outage's own count of down seconds is right, and so is its count of excused ones. Only the sum of the down seconds is proved.
- Every outage that should be brief is, and it then has no entry of its own.

That the up and down seconds are what really happened is tested only in simple made-up worlds. In those, every probe checks the same two services, one of which is always up, and no outage or recovery fits between two checks. No probe goes silent, at least one works, and a broken one is broken throughout. In other worlds, where nothing is down, broken probes whose rounds are late within step 2's limit make no down second.

## Speed
A month of 100 services with three probes each (13 million results) took 6 seconds and 350 MB. As many results from 10 services with 30 probes each took 10 seconds. Months of 9 to 13 million results in which thousands of services fail or shut down, or probes are broken for weeks, took 3 to 8 seconds, in any order of the checks (slow/full_months.sh). Judging 100 services, with a maintenance window in every minute of the month, added about 0.2 seconds.

## Working on it
`stet prove` checks the proofs, and `stet test --scripts` runs the tests and the scripts in test/. NOTES.md has the rules that must always hold, and the finer ones that this page leaves out.

| Subject | Where it is |
|-|-|
| The options and the files | src/main.stet, src/input.stet and src/sheet.stet |
| Step 1, freshness | src/series.stet |
| Step 2, broken probes | src/runs.stet and src/broken.stet |
| Step 3, the vote | src/vote.stet and src/timeline.stet |
| Step 4, outages | src/outages.stet and src/edges.stet |
| Step 5, availability | src/availability.stet |
| Targets and maintenance | src/contracts.stet and src/judgments.stet |
| The report | src/analysis.stet, src/report.stet and src/tables.stet |
| Tests of the whole command | src/main.tests and src/command/, where setup.tests says how to write one |
| The slow model, and the made-up worlds | src/model/ and src/truth.tests |

The spec functions, src/broken_rule.stet and the slow model restate the code on purpose. Keep them separate from it, so that one slip can't change both.
