# Notes

## Open questions about the spec
- **Where do the intervals come from?** The team lists them in a file. Guessing them from the results would let a probe that rarely reports vouch for long silences.
- **Can a probe that checks one service be "failing everything"?** Here it can't, since that looks just like an outage. It can only be outvoted.
- **What if most probes fail everything while one passes?** They are discounted, and the one is believed. An outage that only one location escapes therefore shows under broken probes, and not as downtime.
- **Is a silent probe part of the majority?** No. Only fresh results vote, so a probe that is left alone decides alone.
- **Are the recoveries inside a flapping episode downtime?** They count toward the episode's length, but not against availability. Some contracts count them.

## Rules that must always hold
1. Up, down and unknown seconds add up to the reporting period.
2. One failing probe never declares an outage while a majority of trusted probes pass.
3. A stretch with no fresh results is never counted as up.
4. Every down second is in exactly one outage, and rapid flapping is one outage.
5. Whatever happened in the unknown seconds, each outage's start, end and length, and the availability, lie within the printed bounds.
6. A probe is only discounted while it fails everything and another probe passes, so an outage of every service is still an outage.
