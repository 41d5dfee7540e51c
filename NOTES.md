# Notes

## Open questions about the spec
None.

## Rules that must always hold
1. Up, down and unknown seconds add up to the reporting period.
2. One failing probe never declares an outage while a majority of trusted probes pass.
3. A stretch with no fresh results is never counted as up.
4. Every down second is in exactly one outage, and rapid flapping is one outage.
5. Whatever happened in the unknown seconds, each outage's start, end and length in the period, and the availability, lie within the printed bounds.
6. A probe is only discounted while it fails everything and its witnesses pass or are silent: that is, one of them passes, or all are silent.
7. While every check's latest result is a fresh failure, no new failure is discounted, and a second in which two probes report a failure of a service, or its only probe does, is down.
8. A failure that a broken probe reports while all its witnesses are silent never counts toward a down second.
9. A second is never up while more of the probes' latest fresh results are failures than passes, whoever is discounted.
10. Whatever happened in the unknown seconds, a service called `met` reached its target over the counted seconds, and one called `missed` didn't. It's `undecided` only if either could be true.
11. A second is excused only inside one of that service's windows, only once, and never beyond the allowance.
12. Excused time never counts as up: it and the counted up, down and unknown seconds add up to the period.
13. `--brief` changes no figure in either table, and no verdict.
14. The down time of a service's listed outages and of its brief ones adds up to its Down in the first table.
15. An outage is never brief if it may have lasted `--brief` or longer, begun before the period or gone on after it.
16. A misspelt or padded `allowance` heading never lifts the limit.
17. A report never leaves out a file that the command line names.

## Other rules
- A result's time is rounded down to the second. If a probe both passes and fails a service in one second, the failure counts. Repeated rows count once.
- A header can't have two of a column that's used, even if one is padded. A space outside the quotes of a quoted heading is a mistake in the CSV, as it is in any cell.
- In a targets file that has an `allowance` column, a second one that's misspelt is ignored like any other.
- A mistake in a row stops the run, and no report is printed. That includes a result for a check that isn't listed.
- Names are compared exactly, apart from the spaces around them. Services are reported in the order that the checks file first names them.
- A listed service with no results is unknown for the whole period.
- An outage is cut off at the period's edges, and says so if its bounds reach one. They do if it may have flapped across the edge, so each period that it touches lists its own part.
- A broken probe's span is printed whole, if it overlaps the period. A run of failures is printed as several spans if the probe was believed for part of it.
- Two outages that unknown seconds could join are listed separately, with the same outer bounds and a note. So the longest lengths can add up to more than the worst downtime. If one is brief, so is the other, and they count as two.
- Intervals come from the checks file, and are never guessed from the results.
- A probe that checks one service is never broken. It can only be outvoted.
- A probe is "failing everything" from the first failure of its run, even while an earlier pass of another service is still fresh. So if api's only probe fails it for an hour, and has a witness for web in the same run, that hour of api is unknown and lists no outage, unless the witness fails too.
- A slow check keeps a probe trusted. One whose daily check passed this morning isn't broken, however long it fails the rest today, so two such probes of three make an outage.
- A late failure carries a run on, but the failure before it is fresh for no longer than any other result. A failure from before the probe's last pass carries nothing on.
- A run of failures is judged as a whole. If two probes of three break for an hour, and then everything is down for longer than that, they have no witness, so the first hour is down too. After a shorter outage it's unknown.
- Only fresh results vote, so a probe that's left alone decides alone, unless its failures are discounted. That includes one that has been outvoted all month.
- The recoveries inside a flapping outage count toward its length, but not against availability.
- A target has no sign or exponent, and no space before its `%`. A point needs a digit on each side, and a sixth place is a mistake even if it's 0.
- Every window is checked for mistakes, even one that's outside the period or whose service has no target.
- A targets file that's named twice is a mistake, since its services get second targets. A maintenance file that's named twice changes nothing.
- In the targets file `*` is an ordinary name, and a mistake unless the checks list it. A service that's named `*` can have a target, but no window of its own.
