# Notes

## Open questions about the spec
None.

## Rules that must always hold
1. Every job gets exactly its running time in each cycle, no more and no less.
2. A job runs only in frames that lie wholly between its release and its deadline.
3. No frame holds more work than fits in it.
4. A frame length is rejected only when no slicing could work with it, so my table has the longest frames that can work.
5. When I'm told that some jobs overload some frames, those jobs can run nowhere else, and need more time than those frames hold.
6. The checker passes no table that breaks rules 1 to 3, whoever made it. It goes by the table and my duties alone.
7. `plan` never starts work on a cycle of more than 10,000,000 jobs, and what it tells me about that cycle is true.
8. The checker passes no table in which a job runs before the previous job of its duty has finished, as the controller runs it cycle after cycle. It refuses no other table that's valid and has its lines in order.

## Other rules
- Every duty's first job is released at time 0. There are no offsets.
- A deadline may be longer than its period. The window of a job near the end of the cycle then reaches into the next cycle, and the job may use the first frames of the table there.
- The fewest slices aren't promised. A job is sliced wherever a frame fills up before the job is done, even if another packing would have kept it whole. Switching between jobs takes no time.
- A job waits from the first frame that starts at or after its release, until it's done. Among jobs that are waiting, the one that's due first runs first. A tie goes to the duty that's listed first, so the same duties always give the same table.
- One overload is shown when there are several: the frames around the earliest deadline that's missed. The report also says how much work doesn't fit in the whole cycle.
- `--explain` gives one true overload for each longer length. It may be one that was found at another length, and so needn't be the one that `--frame` shows.
- A duty whose running time is longer than its deadline is shown as an overload, and isn't an error in the file.
- A name is one word that can be printed, and no two duties share one. A file with no duties is refused.
- A file of duties has no end marker. One that's cut short, even in the middle of its last running time, is planned and checked as it stands.
- Either file is refused if it has a line break other than LF or CR LF, such as a lone CR, in the middle of a line, since a comment could hide what follows it.
- `plan` refuses a cycle that's longer than 10^18, since its times wouldn't fit. That refusal comes before the one for too many jobs.
- The refusal for too many jobs names no period if all the duties have the same one, since without it there would be no duties and no cycle.
- `check` accepts any common multiple of the periods as a table's cycle, and any frame length that works. It reports the first fault that it finds, and looks at the order of jobs last.
