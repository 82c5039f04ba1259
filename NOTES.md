# Notes

## Open questions about the spec
None.

## Rules that must always hold
1. In every table that `plan` prints or `check` passes, as the controller runs it cycle after cycle:
   - Every job gets exactly its running time in each cycle, no more and no less.
   - A job runs only in frames that lie wholly between its release and its deadline. Its release includes its duty's offset.
   - No frame holds more work than fits in it.
   - No job starts before the previous job of its duty has finished, or before the jobs that it follows have, directly or through others.
2. `check` passes a table exactly when it keeps rule 1 and has its lines in order of their frames, whoever made it. It goes by the table and my duties alone.
3. A frame length is rejected only when no slicing could keep rule 1 with it, so my table has the longest frames that can work.
4. When I'm told that some jobs overload some frames, those jobs can run nowhere else without breaking a deadline or my order, and need more time than those frames hold.
5. `plan` never starts work on a cycle of more than 10,000,000 jobs, and what it tells me about that cycle is true.
6. `--first` only reorders the lines within each frame. I get the same frame length as without it, and every job gets the same time in the same frames.
7. The duty that I name first never starts later in any frame than it does without `--first`, and naming more duties never changes when those named so far start.

## Other rules
- A deadline may be longer than its period. The window of a job near the end of the cycle then reaches into the next cycle, and the job may use the first frames of the table there.
- The fewest slices aren't promised. A job is sliced wherever a frame fills up before the job is done, even if another packing would have kept it whole. Switching between jobs takes no time.
- The same duties and options always give the same table.
- The first name after `--first` that isn't a duty's is refused with exit code 2. That comes after any mistake in the file of duties, and before `plan`'s other refusals, including a cycle that's too long or has too many jobs.
- One overload is shown when there are several: the frames around the missed deadline that comes first within the cycle, going by narrowed windows. The table repeats forever, so a deadline past the end of the cycle counts by where it falls in the next, which is one cycle's length less. With `scan 8 2 3 offset 2` and `trim 8 4 5 offset 6`, trim is due at 10, which counts as 2, so it's shown and not scan, which is due at 4.
- `--explain` gives one true overload for each longer length. It may be one that was found at another length, and so needn't be the one that `--frame` shows.
- A duty whose running time is longer than its window, narrowed or not, is shown as an overload, and isn't an error in the file.
- A name is one word that can be printed, and no two duties share one. A file with no duties is refused.
- A duty may be named `offset` or `after`, and a line may name the same duty in two `after`s.
- Of several mistakes in a file of duties, one that a line shows by itself or a repeated name is reported first, then the first `after` with an unknown name or another period, and then a duty that follows itself.
- A `--frame` that doesn't divide the cycle is a refusal with exit code 2, so it comes before a duty that's due too soon to follow another.
- `/dev/stdin` and `/dev/fd/0` count as `-` when `check` refuses standard input as both files. Any other path is taken for a file of its own.
- A stray line break, such as a lone CR, is refused only in the middle of a line, where a comment could hide what follows it.
- `plan` refuses a cycle that's longer than 10^18, since its times wouldn't fit. That refusal comes before the one for too many jobs.
- The refusal for too many jobs names no period if all the duties have the same one, since without it there would be no duties and no cycle.
- `check` accepts any common multiple of the periods as a table's cycle, and any frame length that works. It reports the first fault that it finds, and looks at the order of a duty's own jobs and then at the `after`s last. The first line that's too early is the highest in the table, whether or not it's carried.
