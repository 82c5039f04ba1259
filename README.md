# Paper mill dispatch table

`mill` fits a controller's periodic duties into fixed frames. It tries each frame length that divides the repeating cycle, longest first, and pours the jobs into the frames by maximum flow, slicing them where a frame fills up. It prints one constant dispatch table, or shows which jobs overload which frames.

    stet build -o tmp/mill
    tmp/mill plan examples/mill.txt > tmp/table.txt
    tmp/mill check examples/mill.txt tmp/table.txt
    tmp/mill plan examples/mill.txt --explain      # also says why each longer length was rejected
    tmp/mill plan examples/mill.txt --frame 2500   # tries just this length, which doesn't work
    tmp/mill plan examples/mill.txt --first wire-speed   # puts that duty at the top of its frames
    tmp/mill plan examples/overloaded.txt
    tmp/mill plan examples/control-loop.txt

A file may be `-`, for standard input. It has to be UTF-8, with lines that end in LF or CR LF. The exit code is 0 for a good table, 1 if there's no table or the checker refuses it, 2 for input that can't be read, a wrong option or a cycle that's too big, 3 if the output couldn't be written, and 102 if it asked for more memory than it could get.

## Duties
Each line has a name, a period, a deadline and a worst-case running time. Times are whole numbers from 1 to 10^18, all in one unit of your choice, and `#` begins a comment.

    tension   4   4  1
    trim      5   7  2
    steam    20  20  5

After its running time, a line may have one `offset TIME` and any number of `after NAME`, in any order. An offset is a whole number from 0, the default, to one less than the period. Job n of a duty is released at offset + n × period, counting from 0, and is due `deadline` later. The cycle is the least common multiple of the periods.

`plan` takes a cycle of up to 10,000,000 jobs, and refuses one with more at once, with exit code 2. `check` has no such limit. The refusal names the period whose removal, with every duty that has it, leaves the shortest cycle, and the first of those duties. If no one period shortens the cycle, the line ends before the semicolon.

    mill: duties.txt: the cycle, 16667000000, has 27683867 jobs, and the most is 10000000; without the period 16667 (mains-sync), the cycle would be 1000000

## Tables
The table for the two duties `trim 6 15 2` and `steam 20 20 13` begins:

    cycle 60
    frame 5
    # frames duty job time
    0 trim 9 1 carried
    0 trim 0 2
    0 steam 0 2
    1-2 steam 0 5
    3 steam 0 1
    3 trim 1 2

Each line gives a frame, counted from 0, and a job that runs in it for that time. A frame's lines run from top to bottom, and the rest of it is idle. A range such as `1-2` gives the job that time in each of those frames. `carried` marks a job that was released in the cycle before, so a controller skips that line in its very first cycle. Each line has the same frames as the one above it, or later ones.

A job has to finish before the next job of its duty starts, and `check` refuses a table where one doesn't as "out of order". That goes by how the controller runs the table, so it holds across the end of the cycle, and for lines that take turns in a range. Different duties may run in any order.

## Control loops
`after` makes a duty's job n start only once NAME's job n has finished. That may be lower in the same frame, or carried into the next cycle, and NAME's later jobs aren't held back. NAME may be listed anywhere, and has to have the same period. No duty may follow itself, directly or through others.

In examples/control-loop.txt, the controller reads the tension, computes, and then trims the speed:

    trim   8  8  1  after pid
    pid    8  8  2  after read
    read   8  4  1  offset 2
    steam  8  8  3

Its table is:

    cycle 8
    frame 2
    # frames duty job time
    0 steam 0 2
    1 read 0 1
    1 pid 0 1
    2 pid 0 1
    2 trim 0 1
    3 steam 0 1

`plan` goes by narrowed windows. A job's runs from the latest release among itself and the jobs it follows, to the earliest deadline among itself and the jobs that follow it. For ties, the duties are ranked by repeatedly taking the first-listed one that follows no duty still untaken.

If a duty is due at or before its narrowed release, no table can work. `plan` then exits with 1, and says only this, of the first such duty:

    mill: trim is due at 4, but follows read, which is released at 6

`check` goes by each duty's own window, and looks at the `after`s last. It names the first line that runs too early, and the first unfinished duty in its `after`s:

    mill: job 0 of trim is too early: it runs in frame 1, before job 0 of read has finished

## Putting a duty first
`--first NAME` moves a duty's lines to the top of each frame where it runs, even above a job that's due sooner. With `--first tension`, the duties `sheet-break 8 4 2` and `tension 4 6 1` get:

    cycle 8
    frame 4
    # frames duty job time
    0 tension 0 1
    0 sheet-break 0 2
    1 tension 1 1

The option may be given several times. The duties then come in the order in which they were named, and naming one again changes nothing. One duty's lines keep their order, and so do those of the duties that aren't named. No line changes its words or its frames. The option works with `--frame` and `--explain`, and changes nothing when there's no table. A name that isn't a duty's is refused with exit code 2. Write `--first=NAME` for one that begins with a dash.

`after` still holds. In a frame that also runs the job that it follows, a named duty's line goes only as high as it can below that job's, and a duty that was named later may pass it. To have a whole control loop at the top, name each of its duties.

## Overloads
If no length works, standard error shows the overload at length 1, where any slicing is allowed:

    frame length 1 is rejected: jobs that need 4250 can run only in frames 0-3999 (from 0 to 4000), with room for 4000
    duty         jobs  from    to  need
    web-tension  0-1      0  4000   600
    sheet-break  0        0  3000   250
    press-speed  0        0  4000   400
    dryer-steam  0        0  4000  3000
    in the whole cycle, 250 of the work doesn't fit
    mill: no frame length works

`from` and `to` are those of the narrowed windows. Below the rows, each end that moved gets a line, which names the duty whose own release or deadline set it, or the first listed if several did:

    pid takes its release from read
    pid takes its deadline from trim

## Speed
A job's frames are consecutive, so the maximum flow takes one or two sweeps in order of deadline (src/flow.stet), however many frames there are. 400 duties with 77,000 jobs take 0.02 s, and a chain of 300 with 60,000 takes 0.04 s. 1.5 million jobs take under a second and 230 MB, and the full 10 million take 5 s and 1.3 GB. That grows with long names and sliced jobs: a table of 20 million lines took 14 s and 2.9 GB. `--first` adds 2 to 5 s to 10 million jobs. A cycle near 10^18 adds 2 s, to find its divisors. It may have 100,000, but most are rejected without a flow, by an overload that was found at another length.

## What's proved, checked and tested
The claims rest on a few short definitions, which are the part to read. src/validity.stet defines a valid table: every job gets exactly its running time, only in frames that lie wholly inside its own window, from its offset on, and no frame holds more than fits. src/urgency.stet defines the order of jobs, the tops of src/narrowing.stet and src/ranking.stet the narrowed windows and the ranks, the top of src/placing.stet what `--first` does, src/formats.stet what the two files say, and the top of src/odd_period.stet which period is named when a cycle is too big.

**Proved, for every input**
- **What `plan` prints** is the text of a valid table for the duties that the file lists, which keeps their `after`s. Its cycle is the least common multiple of the periods, and no such table for that cycle has longer frames. With `--frame`, it has the length that was asked for.
- **The order.** Without `--first`, no job in that table runs while one that's due sooner is waiting, going by narrowed windows, and a tie goes to the duty that's ranked first. With it or without, a job finishes before the next job of its duty starts. Both hold across the end of the cycle too.
- **`--first`.** The printed table has the cycle, the frame length and just the lines of the one that was planned, and `check` would pass it. In each frame the named duties come first, in the order of naming, except where a line has to wait for a job that it follows. One duty's lines keep their order, and so do those of the duties that aren't named. A table is printed only if every name is a duty's.
- **Control loops.** In a table that `plan` prints or `check` passes, no job starts before those that it follows have finished, directly or through others. The narrowed windows, the duties that set them and the ranks are as described above.
- **A duty that's due too soon** is found whenever there is one. It's the first listed, the duty that it takes its release from is the right one, and no valid table of any cycle keeps the `after`s.
- **The flow always gives an answer.** For any duties within the limits, the search ends, without a panic, in a table or a true overload. That includes windows that wrap into the next cycle.
- **The limit on jobs.** Planning never starts on a cycle of more than 10,000,000 jobs, and a cycle within the limits isn't refused for its size. The refusal's words have the true cycle and number of jobs, the right period and duty, and the true cycle without them. They name no period only if none shortens the cycle.
- **A rejection is right.** A length is rejected only if no valid table that keeps the `after`s has it, however the jobs are sliced. An overload is shown in place of a table only if that's so of every length that divides the cycle, or of the one that was asked for.
- **An overload's report.** Each job that it lists is listed once, and can run nowhere but in the overloaded frames, in any valid table that keeps the `after`s. Each row has its jobs' narrowed release and deadline, and their need. The needs add up to the figure in the first line, which is more than the room that it gives.
- **The checker** passes a table exactly when it's valid, its lines are in order, and no job runs before an earlier job of its duty, or one that its `after`s name, has finished. It sees only the table and the duties, and `check` reports a pass only if that's so of what the two files say.
- **The table's text.** The writer and the reader are each proved against the format, and not against each other. The reader accepts every text in that format, and no other.

**Where the proofs stop**
- They start from a file's text, and end at the text that's handed over to be printed. For a report's rows, they end at the cells.
- They take Stet's library on trust, such as its sort, its heap and its splitting of lines, and assume that memory doesn't run out.
- That nothing panics is proved of ranking the duties, narrowing their windows, building the network and searching it, and not of reading the files, of `--first`, of `check` or of writing the output.

**Also checked on every run**

Each table goes through the checker, each rejection through a test of its overload, and a table's text is read back before it's printed. A table that `--first` has reordered goes through the checker again. A failed check would end the program with a panic. It's proved that none of them fails.

**Only tested**
- That the definitions say what's meant. On small mills, the tables are run a tick at a time, and a controller with a reader of its own has to agree with `plan` and with the checker.
- That a file with a lone CR or another stray line break is refused, so that no comment hides a line.
- That a good file of duties is accepted, and which message and exit code a bad file, a bad table or a cycle that's too big gets. That includes which duty is said to follow itself, and the words for one that's due too soon.
- That the jobs and the frame in an "out of order" or "too early" message are the right ones, which is compared with the tests' controller.
- That `--first` has no effect on which table is planned, or on a report. Which unknown name is given, and when, is only tested too.
- In a report: the frame numbers and times in its first line, the layout of its columns, the lines that say what narrowed a duty, and the total work that doesn't fit, which is compared with a general maximum flow on the full network.
- That a report leaves out no job that may use some of the overloaded frames and no others.
- The command line, reading and writing files, and the speed. Nothing proves that a search needs only a few flows.
