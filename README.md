# Paper mill dispatch table

`mill` fits a controller's periodic duties into fixed frames. It tries each frame length that divides the repeating cycle, longest first, and pours the jobs into the frames by maximum flow, slicing them where a frame fills up. It prints one constant dispatch table, or shows which jobs overload which frames.

    stet build -o tmp/mill
    tmp/mill plan examples/mill.txt > tmp/table.txt
    tmp/mill check examples/mill.txt tmp/table.txt
    tmp/mill plan examples/mill.txt --explain      # also says why each longer length was rejected
    tmp/mill plan examples/mill.txt --frame 2500   # tries just this length, which doesn't work
    tmp/mill plan examples/mill.txt --first wire-speed   # puts that duty at the top of its frames
    tmp/mill plan examples/overloaded.txt
    tmp/mill plan examples/control-loop.txt

A file may be `-`, for standard input, but `check` refuses that for both of its files, before it reads either. A file has to be UTF-8, with lines that end in LF or CR LF. The exit code is 0 for a good table, 1 if there's no table or the checker refuses it, 2 for input that can't be read, a wrong option or a cycle that's too big, 3 if the output couldn't be written, and 102 if it asked for more memory than it could get.

## Duties
Each line has a name, a period, a deadline and a worst-case running time. Times are whole numbers from 1 to 10^18, all in one unit of your choice, and `#` begins a comment.

    tension   4   4  1
    trim      5   7  2
    steam    20  20  5

After its running time, a line may have one `offset TIME` and any number of `after NAME`, in any order. An offset is a whole number from 0, the default, to one less than the period. Job n of a duty is released at offset + n × period, counting from 0, and is due `deadline` later. The cycle is the least common multiple of the periods.

The file has no end marker, so one that's cut short is taken as it stands, by both `plan` and `check`. That's so even if the cut loses an `after`, or part of the last running time.

`plan` takes a cycle of up to 10,000,000 jobs, and refuses one with more at once, with exit code 2. `check` has no such limit. The refusal names the period whose removal, with every duty that has it, leaves the shortest cycle, and the first of those duties. If no one period shortens the cycle, the line ends before the semicolon.

    mill: duties.txt: the cycle, 16667000000, has 27683867 jobs, and the most is 10000000; without the period 16667 (mains-sync), the cycle would be 1000000

## Tables
The table for the two duties `trim 6 15 2` and `steam 20 20 13` begins:

    cycle 60
    frame 5
    # frames duty job time
    0 trim 9 1 carried
    0 trim 0 2
    0 steam 0 2
    1-2 steam 0 5
    3 steam 0 1
    3 trim 1 2

Each line gives a frame, counted from 0, and a job that runs in it for that time. A frame's lines run from top to bottom, and the rest of it is idle. A range such as `1-2` gives the job that time in each of those frames. `carried` marks a job that was released in the cycle before, so a controller skips that line in its very first cycle. Each line has the same frames as the one above it, or later ones.

A job has to finish before the next job of its duty starts, and `check` refuses a table where one doesn't as "out of order". That goes by how the controller runs the table, so it holds across the end of the cycle, and for lines that take turns in a range. Different duties may run in any order.

## Control loops
`after` makes a duty's job n start only once NAME's job n has finished. That may be lower in the same frame, or carried into the next cycle, and NAME's later jobs aren't held back. NAME may be listed anywhere, and has to have the same period. No duty may follow itself, directly or through others.

In examples/control-loop.txt, the controller reads the tension, computes, and then trims the speed:

    trim   8  8  1  after pid
    pid    8  8  2  after read
    read   8  4  1  offset 2
    steam  8  8  3

Its table is:

    cycle 8
    frame 2
    # frames duty job time
    0 steam 0 2
    1 read 0 1
    1 pid 0 1
    2 pid 0 1
    2 trim 0 1
    3 steam 0 1

`plan` goes by narrowed windows. A job's runs from the latest release among itself and the jobs it follows, to the earliest deadline among itself and the jobs that follow it. For ties, the duties are ranked by repeatedly taking the first-listed one that follows no duty still untaken.

If a duty is due at or before its narrowed release, no table can work. `plan` then exits with 1, and says only this, of the first such duty:

    mill: trim is due at 4, but follows read, which is released at 6

`check` goes by each duty's own window, and looks at the `after`s last. It names the first line that runs too early, and the first unfinished duty in its `after`s:

    mill: job 0 of trim is too early: it runs in frame 1, before job 0 of read has finished

## Putting a duty first
`--first NAME` moves a duty's lines to the top of each frame where it runs, even above a job that's due sooner. With `--first tension`, the duties `sheet-break 8 4 2` and `tension 4 6 1` get:

    cycle 8
    frame 4
    # frames duty job time
    0 tension 0 1
    0 sheet-break 0 2
    1 tension 1 1

The option may be given several times. The duties then come in the order in which they were named, and naming one again changes nothing. No line changes its words or its frames. The option works with `--frame` and `--explain`, and changes nothing when there's no table. A name that isn't a duty's is refused with exit code 2. Write `--first=NAME` for one that begins with a dash.

`after` still holds, so a named duty takes up with it what it has to wait for, with no refusal or warning:
- In a frame, a line has to wait for the lines above it that are of its own duty, or of a job that its job follows, and for whatever those have to wait for.
- A frame's lines are taken in the order that was asked for: the named duties' in the order of first naming, then the rest, and otherwise as planned. Before a line is placed, any that it has to wait for and that aren't placed yet are placed, in that same order and by this same rule.
- So a line of a duty that isn't named moves up only in a frame where a named line has to wait for it. The other unnamed lines keep their order among themselves.

The duties `log 8 8 4`, `read 8 8 1` and `trim 8 8 1 after read` are planned in that order, and `--first trim` makes it read, trim, log. The duty that's named first never starts later in any frame than it does without `--first`, and naming more duties never changes when those named so far start.

## Overloads
If no length works, standard error shows the overload at length 1, where any slicing is allowed:

    frame length 1 is rejected: jobs that need 4250 can run only in frames 0-3999 (from 0 to 4000), with room for 4000
    duty         jobs  from    to  need
    web-tension  0-1      0  4000   600
    sheet-break  0        0  3000   250
    press-speed  0        0  4000   400
    dryer-steam  0        0  4000  3000
    in the whole cycle, 250 of the work doesn't fit
    mill: no frame length works

`from` and `to` are those of the narrowed windows. Below the rows, each end that moved gets a line, which names the duty whose own release or deadline set it, or the first listed if several did:

    pid takes its release from read
    pid takes its deadline from trim

## Speed
A job's frames are consecutive, so the maximum flow takes one or two sweeps in order of deadline (src/flow.stet), however many frames there are. 400 duties with 77,000 jobs take 0.02 s, and a chain of 300 with 60,000 takes 0.04 s. 1.5 million jobs take under a second and 230 MB, and the full 10 million take 5 s and 1.3 GB. That grows with long names and sliced jobs: a table of 20 million lines took 14 s and 2.9 GB. `--first` adds 2 to 5 s to 10 million jobs. A cycle near 10^18 adds 2 s, to find its divisors. It may have 100,000, but most are rejected without a flow, by an overload that was found at another length.

## What's proved, checked and tested
A table is *valid* if every job gets exactly its running time, only in frames that lie wholly between its own release and deadline, and no frame holds more than fits.

The claims rest on a few short definitions, which are the part to read:
- src/validity.stet: a valid table
- src/urgency.stet: the order of jobs
- src/formats.stet: what the two files say
- the tops of src/narrowing.stet and src/ranking.stet: the narrowed windows and the ranks
- the top of src/placing.stet: what `--first` does
- the top of src/odd_period.stet: which period is named when a cycle has too many jobs

**Proved, for every input**
- **What `plan` prints** is a valid table for the duties in the file, and keeps their `after`s. Its cycle is the least common multiple of the periods. Its frames are the longest that can work with that cycle, or with `--frame`, the length that was asked for.
- **The order.** In that table, a job finishes before the next job of its duty starts. Without `--first`, no job runs while one that's due sooner is waiting, and a tie goes to the duty that's ranked first. That goes by narrowed windows, and a job that's released partway through a frame counts as waiting only from the next. All this holds across the end of the cycle too.
- **`--first`.** It only reorders the lines within each frame of the planned table, and `check` would pass the result. A line stays below those that it has to wait for. It's above one that was asked for sooner only if that one, or a line between them, has to wait for it. An unnamed duty's line passes another only if a named line has to wait for it. A table is printed only if every name is a duty's.
- **When named duties start.** No line of the duty that's named first starts later than it does in the planned table, and naming more duties never changes when the lines of those named so far start.
- **Control loops.** In a table that `plan` prints or `check` passes, no job starts before those that it follows have finished, directly or through others. The narrowed windows, the duties that set them and the ranks are as described above.
- **A duty that's due too soon** is found whenever there is one. `plan` picks the first such duty, and the one that sets its release. No valid table of any cycle could then keep the `after`s.
- **The flow always gives an answer.** For any duties within the limits, the search ends, without a panic, in a table or a true overload. That includes windows that wrap into the next cycle.
- **The limit on jobs.** Planning never starts on a cycle of more than 10,000,000 jobs. A cycle is refused for its size only if it has more than that, or is longer than 10^18. The refusal for too many jobs gives the true figures, and names the right period and duty whenever removing one period would shorten the cycle.
- **A rejection is right.** A length is rejected only if no valid table that keeps the `after`s has it, however the jobs are sliced. An overload is shown in place of a table only if that's so of every length that divides the cycle, or of the one that was asked for.
- **An overload's report.** No job is listed twice, and none of them could run outside the overloaded frames without leaving its window or breaking an `after`. Each row has its jobs' narrowed release and deadline, and their need. The needs add up to the figure in the first line, which is more than the room that it gives.
- **The checker** passes a table exactly when it's valid, its lines are in order of their frames, and no job runs before an earlier job of its duty, or one that its `after`s name, has finished. It sees only the table and the duties. `check` reports a pass only if the table in the file meets all of that.
- **Standard input.** `-` is never read for a second file.
- **The table's text.** The writer and the reader are each proved against the format, and not against each other. The reader accepts every text in that format, and no other.

**Where the proofs stop**
- They start from a file's text, and end at the text that's handed over to be printed. For a report's rows, they end at the cells.
- They take Stet's library on trust, such as its sort, its heap and its splitting of lines, and assume that memory doesn't run out.
- Ranking the duties, narrowing their windows, building the network and searching it are proved never to panic. Reading the files, `--first`, `check` and writing the output aren't.

**Also checked on every run**

Each table goes through the checker, each rejection through a test of its overload, and a table's text is read back before it's printed. A table that `--first` has reordered goes through the checker again. A failed check would end the program with a panic. It's proved that none of them fails.

**Only tested**
- That the definitions say what's meant. On small mills, the tables are run a tick at a time, and a controller with a reader of its own has to agree with `plan` and with the checker.
- That a file with a lone CR or another stray line break is refused, so that no comment hides a line.
- That a good file of duties is accepted, and which message and exit code a bad file, a bad table or a cycle that's too big gets. That includes which duty is said to follow itself, and the words for one that's due too soon.
- That the jobs and the frame in an "out of order" or "too early" message are the right ones, which is compared with the tests' controller.
- That the order that's proved of `--first` is the one that the rule in "Putting a duty first" gives, which is compared with a slow model of that rule.
- That `--first` has no effect on which table is planned or on a report, and which unknown name it refuses, and when.
- That `--explain` gives a line for every longer length. What's proved is that each overload it shows is a true one.
- In a report: the frame numbers and times in its first line, the layout of its columns, the lines that say what narrowed a duty, and the total work that doesn't fit, which is compared with a general maximum flow on the full network.
- That a report leaves out no job that may use some of the overloaded frames and no others.
- The command line, reading and writing files, and the speed. Nothing proves that a search needs only a few flows.
