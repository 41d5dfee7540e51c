# Notes

## Open questions about the spec
- **Where do the intervals come from?** The team lists them in a file. Guessing them from the results would let a probe that rarely reports vouch for long silences.
- **Can a probe that checks one service be "failing everything"?** Here it can't, since that looks just like an outage. It can only be outvoted.
- **Must a broken probe be failing every service in the very second?** Its checks take turns, so no. It's "failing everything" from the first failure of a run in which it passes nothing, even while an earlier pass of another service is still fresh. So if api's only probe fails it for an hour, and in the same run fails two checks of web between which another probe passes it twice, that hour of api is unknown and lists no outage.
- **Should a slow check keep a probe trusted?** It does. A probe whose daily check passed this morning isn't broken, however long it fails the rest today. Two such probes of three make an outage. The alternative is to leave out checks that didn't run during the failures.
- **Is a run of failures judged as a whole?** Yes. If two probes of three break for an hour, and then everything is down for longer than that, their witness mostly failed, so the first hour is down too. After a shorter outage it's up.
- **Is a silent probe part of the majority?** No. Only fresh results vote, so a probe that is left alone decides alone, even one that has been outvoted all month.
- **Are the recoveries inside a flapping episode downtime?** They count toward the episode's length, but not against availability. Some contracts count them.

## Rules that must always hold
1. Up, down and unknown seconds add up to the reporting period.
2. One failing probe never declares an outage while a majority of trusted probes pass.
3. A stretch with no fresh results is never counted as up.
4. Every down second is in exactly one outage, and rapid flapping is one outage.
5. Whatever happened in the unknown seconds, each outage's start, end and length in the period, and the availability, lie within the printed bounds.
6. A probe is only discounted while it fails everything and its witnesses pass or are silent: that is, one of them passes, or all are silent.
7. While every check's latest result is a fresh failure, no new failure is discounted, and a second in which two probes report a failure of a service, or its only probe does, is down.
8. A failure that a broken probe reports while all its witnesses are silent never counts toward a down second.
9. A second is never up while more of the probes' latest fresh results are failures than passes, whoever is discounted.

## Other rules
- A result's time is rounded down to the second. If a probe both passes and fails a service in one second, the failure counts. Repeated rows count once.
- A header can't have two of a column that's used.
- A mistake in a row stops the run, and no report is printed. That includes a result for a check that isn't listed.
- Names are compared exactly, apart from the spaces around them. Services are reported in the order that the checks file first names them.
- A listed service with no results is unknown for the whole period.
- An outage is cut off at the period's edges, and says so if its bounds reach one. They do if it may have flapped across the edge, so each period that it touches lists its own part.
- A broken probe's span is printed whole, if it overlaps the period. A run of failures is printed as several spans if the probe was believed for part of it.
- Two outages that unknown seconds could join are listed separately, with the same outer bounds and a note. So the longest lengths can add up to more than the worst downtime.
