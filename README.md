# outages

Turns health checks from several locations into outages, each with a shortest and a longest length, and gives the best and worst availability that the evidence allows.

    stet build -o tmp/outages
    tmp/outages example/checks.csv example/results.csv --from 2026-12-01T09:00:00Z --to 2026-12-01T09:30:00Z

```text
Period: 2026-12-01 09:00:00 to 2026-12-01 09:30:00 UTC (1800 s)

Service      Worst        Best  Up (s)  Down (s)  Unknown (s)
api      65.66666%   86.44445%    1182       244          374
web      73.38888%  100.00000%    1321         0          479

Broken probes:
  paris failed everything from 2026-12-01 09:22:00 to 2026-12-01 09:27:00

Outages of api:
  #1 lasted 8m41s to 10m59s, with 4m4s counted as down
    began 2026-12-01 09:04:01 to 2026-12-01 09:05:40
    ended 2026-12-01 09:14:21 to 2026-12-01 09:15:00
    flapped, and the lengths include its recoveries
```

For a monthly figure, write `--month 2026-12` in place of `--from` and `--to`. That's a month in UTC. For another zone, give the two times with their offsets.

## Input
Both files are CSV with a header. Columns and rows may be in any order, and other columns are ignored.

| File | Columns | A row |
|-|-|-|
| The checks | `probe,service,interval` | `paris,api,1m` |
| The results: one or more files, or `-` for standard input | `time,probe,service,result` | `2026-12-01T09:00:00Z,paris,api,pass` (or `fail`) |

Include a few results from just before and after the period, or its first and last seconds will be unknown.

The exit code is 0 for a report, 1 for a mistake in a file, 2 for a wrong option or a file that can't be read, and 3 if the report couldn't be written.

## How it decides
1. **Freshness.** A result is fresh for its check's interval plus `--grace` (5s by default).
2. **Broken probes.** Take a whole run in which a probe passed nothing and was never silent. It was *failing everything* if it failed at least two services and had no fresh pass left by the end. A *witness* is another probe that mostly passed one of those services between the first and last failures of it. A failure in that run is discounted if, in its second, a witness has a fresh pass of that witness's service. So while the witnesses fail too, or are silent, the probe is believed. A discounted failure has no vote, but still ends the result before it.
3. **The vote.** Each second has two votes: among the probes' latest fresh results, and among their next results, if those are as near and on time. The second is *up* if most pass in both, and *down* if most fail in both. It's also down if a probe fails in that very second, and the latest results of at least two, and of a majority, are failures. Anything else is *unknown*: a tie, a silence, or the time between a pass and a failure.
4. **Outages.** Down seconds that are at most `--flap` apart (5m by default) are one outage. Its shortest length supposes that every unknown second was up, and its longest that every one was down.
5. **Availability.** The worst counts only the up seconds, and the best counts the unknown ones too.

The bounds take the trusted probes at their word. They can't allow for an outage, or a recovery, that fits between two checks.

## What's proved
- Up, down and unknown seconds add up to the period, and each second has the state that the vote gives it.
- A second is only down if more of the voting probes are failing than passing, going by their latest fresh results. So one failing probe never outvotes a passing majority.
- A second is only up if a probe has a fresh pass.
- Every down second is in an outage and is counted once, and no two outages' shortest spans are within `--flap` of each other.
- The worst and best percentages are the exact shares, rounded outward in the last place. The worst is 100% only if every second was up.
- Discounting a probe never changes a pass, or a failure outside the spans that it's given. Finding those spans is only tested.

That an outage's longest span contains its shortest is checked on every run.

## What's only tested
- Finding broken probes, and which next results vote. Both are compared with a slow model, second by second.
- That the bounds on an outage's start, end and length are tight and hold the truth, in made-up worlds where the truth is known.
- Reading the files and the options, passing the right values from step to step, and the report's wording.

A month of 100 services with three probes each (14 million results) took 8 seconds and 500 MB. Many probes on one service cost more: a month of 100 probes took 30 seconds.
