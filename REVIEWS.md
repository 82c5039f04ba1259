# Reviews

## 2027-01-06, at 080ecdd: no bug found

**What I tried**
- 20,000 random small mills with offsets, `after`s, long deadlines and names such as `after`, `carried` and `--first`, against a separate matching and a controller that runs four cycles. The frame lengths, tables, `--explain` lines, overloads and duties that are due too soon all agreed. So did 28,000 verdicts of `check`, most on altered tables.
- Each of those again with `--first`. The frame length, lines, reports and exit code never changed. The order was the ticket's wherever that keeps the `after`s.
- A byte order mark, CR LF, a lone CR, names that aren't ASCII, times at and beyond 10^18, odd values for the options, each file given twice over, pipes, and a full or closed output. A table cut short at any byte before its last line break is refused.
- 800 mills of 100 to 600 duties, many with tight, staggered windows. The slowest took 8 s, on a cycle near 10^18. A chain of 200,000 duties took 0.5 s. Three mills of about 10 million jobs took 7 to 14 s and up to 2.7 GB, and 4 to 5 s more with `--first`.

**For the owner to decide**
1. `--first` can move the first-named duty down, with no warning. With `read 8 8 1`, `trim 8 8 1 after read` and `log 8 8 4`, the frame runs read, trim, log. With `--first trim --first log` it runs log, read, trim, so trim starts at 5 instead of 1. The planned order already kept both the `after` and the order of naming. README.md allows this, and naming read first avoids it. Should a leader move up with its follower, or should `plan` warn? This is the open question in NOTES.md.
2. A file of duties that's cut short is planned and checked as it stands, which is already settled in NOTES.md. Since then, a cut can also lose an `after`: if `trim 8 4 1 after read` ends before `after`, trim runs ahead of `read 8 8 2`, with exit code 0. Does that change the decision?

## 2027-01-06, at 9ae8fbe: no bug found

A second review of the same code, which looked where the first didn't.

**What I tried**
- Rules 10 and 12, against builds from before offsets (4a051ec) and before `--first` (9dd11c8). 8,000 small mills, half with neither word, got the same tables, reports and exit codes with `--explain` and `--frame`, and altered tables got the same verdicts. Three mills of 3 to 4 million jobs got the same tables, as fast.
- The parts of a report that are only tested, in 6,700 overloads, 114 of which wrap. The frame numbers agreed with the times, and no confined job was left out. With every time scaled up towards 10^18, the verdict stayed the same and the work that doesn't fit scaled with it.
- The gap that a search may need many flows. 25 mills of the spec's size, with 103,680 lengths and windows built to fail each in its own way, took at most 6 s, and one of 10 million jobs took 16 s. 60 mills of 3 to 10 million jobs, with periods of whole milliseconds, took 2 to 17 s. These ran three at a time.
- A reader, a writer and a named pipe that stall for two minutes, pipes that don't block, signals while reading, planning and writing, a limit on the output's size, a link, the two files swapped, and a table of 4.6 GB piped into `check`. No cut output came with exit code 0.
- Names with commas, `=`, quotes, backslashes, and wide, invisible or control characters, in the file and after `--first`. Also UTF-16, numbers beyond 64 bits, and short tables that claim a cycle of 10^18.

**For the owner to decide**
1. NOTES.md says that the overload shown is around "the earliest deadline that's missed". A deadline past the end of the cycle counts by where it falls in the next, which isn't said. With `scan 8 2 3 offset 2` and `trim 8 4 5 offset 6`, both miss. The report shows only trim, due at 10, which is 2 in the next cycle, though scan is due at 4 and a controller would miss it first. The report is true, and its last figure counts both. 302 of the 6,700 overloads were like this. Should NOTES.md say so, or should the report go by the first cycle?

The first review's two questions are still open.
