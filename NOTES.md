# Notes

## Open questions about the spec
- **May a deadline be longer than its period?** The spec doesn't say, so it may. The window of a job near the end of the cycle then reaches into the next cycle, and the job may use the first frames of the table there.
- **Does "slicing jobs where needed" ask for the fewest slices?** It's taken not to, since that is bin packing. A job is sliced wherever a frame fills up before the job is done, even if another packing would have kept it whole. Switching between jobs takes no time.
- **Which overload is shown when there are several?** One: the frames around the earliest deadline that's missed. The report also says how much work doesn't fit in the whole cycle.

## Rules that must always hold
1. Every job gets exactly its running time in each cycle, no more and no less.
2. A job runs only in frames that lie wholly between its release and its deadline.
3. No frame holds more work than fits in it.
4. A frame length is rejected only when no slicing could work with it, so my table has the longest frames that can work.
5. When I'm told that some jobs overload some frames, those jobs can run nowhere else, and need more time than those frames hold.
6. The checker passes no table that breaks rules 1 to 3, whoever made it. It goes by the table and my duties alone.
