# Reviews

## 2027-01-06, at 080ecdd: no bug found

**What I tried**
- 20,000 random small mills with offsets, `after`s, long deadlines and names such as `after`, `carried` and `--first`, against a separate matching and a controller that runs four cycles. The frame lengths, tables, `--explain` lines, overloads and duties that are due too soon all agreed. So did 28,000 verdicts of `check`, most on altered tables.
- Each of those again with `--first`. The frame length, lines, reports and exit code never changed. The order was the ticket's wherever that keeps the `after`s.
- A byte order mark, CR LF, a lone CR, names that aren't ASCII, times at and beyond 10^18, odd values for the options, each file given twice over, pipes, and a full or closed output. A table cut short at any byte before its last line break is refused.
- 800 mills of 100 to 600 duties, many with tight, staggered windows. The slowest took 8 s, on a cycle near 10^18. A chain of 200,000 duties took 0.5 s. Three mills of about 10 million jobs took 7 to 14 s and up to 2.7 GB, and 4 to 5 s more with `--first`.

**For the owner to decide**
1. `--first` can move the first-named duty down, with no warning. With `read 8 8 1`, `trim 8 8 1 after read` and `log 8 8 4`, the frame runs read, trim, log. With `--first trim --first log` it runs log, read, trim, so trim starts at 5 instead of 1. The planned order already kept both the `after` and the order of naming. README.md allows this, and naming read first avoids it. Should a leader move up with its follower, or should `plan` warn? This is the open question in NOTES.md.
2. A file of duties that's cut short is planned and checked as it stands, which is already settled in NOTES.md. Since then, a cut can also lose an `after`: if `trim 8 4 1 after read` ends before `after`, trim runs ahead of `read 8 8 2`, with exit code 0. Does that change the decision?
