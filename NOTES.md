# Notes

## Rules that must always hold
1. Up, down and unknown seconds add up to the reporting period. So do the excused seconds and the counted up, down and unknown ones, so excused time never counts as up.
2. One failing probe never declares an outage while a majority of trusted probes pass.
3. A stretch with no fresh results is never counted as up, so a listed service with no results is unknown for the whole period.
4. A second is never up while more of the probes' latest fresh results are failures than passes, whoever is discounted.
5. A failure is only discounted while its probe fails everything, and one of the probe's witnesses passes or all are silent. One that a broken probe reports while they're all silent never counts toward a down second.
6. While every check's latest result is a fresh failure, no new failure is discounted, and a second in which two probes report a failure of a service, or its only probe does, is down.
7. Every down second is in exactly one outage, so the down time of a service's listed and brief outages adds up to its Down in the first table. Rapid flapping is one outage.
8. Whatever happened in the unknown seconds, each outage's start, end and length in the period, and the availability, lie within the printed bounds.
9. Whatever happened in the unknown seconds, a service called `met` reached its target over the counted seconds, and one called `missed` didn't. It's `undecided` only if either could be true.
10. A second is excused only inside one of that service's windows, only once, and never beyond the allowance.
11. `--brief` changes no figure in either table, and no verdict.
12. An outage is never brief if it may have lasted `--brief` or longer, begun before the period or gone on after it.
13. A misspelt or padded `allowance` heading never lifts the limit. Beside a real `allowance` column, a misspelt one is ignored like any other, and the real one decides.
14. A report never leaves out a file that the command line names.

## Other rules
### Reading the files
- A mistake in any row means that no report is printed. That includes a result for a check that isn't listed, and a bad window that's outside the period or whose service has no target.
- A header can't have two of a column that's used, even if one is padded.
- A space outside the quotes of a quoted heading or cell is a mistake.
- Names are compared exactly, apart from the spaces around them.
- A result's time is rounded down to the second, and repeated rows count once.
- A target has no sign or exponent, and no space before its `%`. A point needs a digit on each side, and a sixth place is a mistake even if it's 0.
- In the targets file `*` is an ordinary name, and a mistake unless the checks list it. A service that's named `*` can have a target, but no window of its own.

### Broken probes and the vote
- A probe is broken from the first failure of its run, even while an earlier pass of another service is still fresh. So if api's only probe fails it for an hour, and has a witness for web in the same run, that hour of api is unknown and lists no outage, unless the witness fails too.
- A probe whose daily check passed this morning isn't broken, however long it fails the rest today, so two such probes of three make an outage.
- If two probes of three break for an hour, and then everything is down for longer than that, they have no witness, so the first hour is down too. After a shorter outage it's unknown.
- A probe that's left alone with a fresh result decides alone, unless its failures are discounted. That includes one that has been outvoted all month.

### The report
- Services are reported in the order that the checks file first names them.
- A broken probe's span is printed whole, if it overlaps the period. A run of failures is printed as several spans if the probe was believed for part of it.
- An outage whose bounds reach an edge of the period says so, and each period that it touches lists its own part.
- Two outages that unknown seconds could join are listed separately, with the same outer bounds and a note. So the longest lengths can add up to more than the worst downtime. If one is brief, so is the other, and they count as two.
- The recoveries inside a flapping outage count toward its length, but not against availability.
