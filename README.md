# Paper mill dispatch table

A paper mill's controller has duties that come round on a fixed rhythm, such as checking the web's tension and adjusting the dryer's steam. It can do only one at a time, and each has a deadline. `mill` is for the engineer who sets it up. From a list of the duties, it works out a *dispatch table*, which is a timetable that the controller can repeat forever without missing a deadline. If no table can work, it shows why.

## A first example
The file examples/two-duties.txt lists two duties, with times in milliseconds:

    # name  period  deadline  running time
    tension      4         4     1
    steam        8         8     5

So the tension check comes round every 4 ms, has to be done within 4 ms, and takes at most 1 ms. Build the program with `stet build -o tmp/mill`, and then plan a table and check it:

    $ tmp/mill plan examples/two-duties.txt > tmp/table.txt
    $ cat tmp/table.txt
    cycle 8
    frame 4
    # frames duty job time
    0 tension 0 1
    0 steam 0 3
    1 tension 1 1
    1 steam 0 2
    $ tmp/mill check examples/two-duties.txt tmp/table.txt
    every deadline is met: 3 jobs in 2 frames of length 4

The table repeats every 8 ms, which is its *cycle*. The cycle is cut into equal *frames*, here two of 4 ms. Each time that a duty comes round is a *job*, so this cycle has two jobs of tension and one of steam. Frames and jobs are counted from 0. In frame 0, the controller runs tension's job 0 for 1 ms and then steam's job 0 for 3 ms. That fills the frame, so steam's job is *sliced*, and gets its last 2 ms in frame 1.

A job's *window* runs from its *release*, when it may start, to its deadline. The job runs only in frames that lie wholly inside that window. `plan` tries each frame length that divides the cycle, longest first, and prints a table for the first that works. `check` judges any table against the duties, including one that you wrote by hand.

## Commands
| Command | What it does |
|-|-|
| `mill plan DUTIES` | It prints the table with the longest frames that can work. |
| `mill plan DUTIES --explain` | It also says why each longer length was rejected. |
| `mill plan DUTIES --frame LENGTH` | It tries just that length. |
| `mill plan DUTIES --first NAME` | It puts that duty at the top of its frames. |
| `mill check DUTIES TABLE` | It passes the table, or names a fault in it. |

A file may be `-`, for standard input, but `check` refuses that for both of its files, before it reads either. A file has to be UTF-8, with lines that end in LF or CR LF.

| Exit code | Meaning |
|-|-|
| 0 | The table is good. |
| 1 | There's no table, or `check` refuses it. |
| 2 | The input can't be read, an option is wrong or the cycle is too big. |
| 3 | The output couldn't be written. |
| 102 | The program asked for more memory than it could get. |

## Duties
Each line has a name, a period, a deadline and a worst-case running time. Times are whole numbers from 1 to 10^18, all in one unit of your choice, and `#` begins a comment. There's a fuller list in examples/mill.txt.

After its running time, a line may have one `offset TIME` and any number of `after NAME`, in any order. An offset is a whole number from 0, the default, to one less than the period. Job n of a duty is released at offset + n × period, and is due `deadline` later. The cycle is the least common multiple of the periods.

The file has no end marker, so one that's cut short is taken as it stands, by both `plan` and `check`. That's so even if the cut loses an `after`, or part of the last running time.

`plan` takes a cycle of up to 10,000,000 jobs, and refuses one with more at once, with exit code 2. `check` has no such limit. The refusal names the period whose removal, with every duty that has it, leaves the shortest cycle, and the first of those duties. If no one period shortens the cycle, the line ends before the semicolon. The duties `tension 1 1 1` and `report 10000000 10000000 1` get this:

    mill: duties.txt: the cycle, 10000000, has 10000001 jobs, and the most is 10000000; without the period 10000000 (report), the cycle would be 1

## Tables
This is the table for the two duties `alarm 8 2 1 offset 2` and `steam 8 8 5 offset 4`:

    cycle 8
    frame 2
    # frames duty job time
    0 steam 0 1 carried
    1 alarm 0 1
    2-3 steam 0 2

Each line gives a frame, a job that runs in it, and for how long. A frame's lines run from top to bottom, and the rest of it is idle. A range such as `2-3` gives the job that time in each of those frames. `carried` marks a job that was released in the cycle before, so a controller skips that line in its very first cycle. Each line has the same frames as the one above it, or later ones.

A job has to finish before the next job of its duty starts, and `check` refuses a table where one doesn't as "out of order". That goes by how the controller runs the table, so it holds across the end of the cycle, and for lines that take turns in a range. Between different duties, `check` asks only for the order that their `after`s give.

## Control loops
`after` makes a duty's job n start only once NAME's job n has finished. That may be lower in the same frame, or carried into the next cycle, and NAME's later jobs aren't held back. NAME may be listed anywhere, and has to have the same period. No duty may follow itself, directly or through others.

In examples/control-loop.txt, the controller reads the tension, computes, and then trims the speed:

    trim   8  8  1  after pid
    pid    8  8  2  after read
    read   8  4  1  offset 2
    steam  8  8  3

Its table is:

    cycle 8
    frame 2
    # frames duty job time
    0 steam 0 2
    1 read 0 1
    1 pid 0 1
    2 pid 0 1
    2 trim 0 1
    3 steam 0 1

`plan` goes by *narrowed windows*. A job's narrowed window runs from the latest release among itself and the jobs it follows, to the earliest deadline among itself and the jobs that follow it. A job waits from the first frame that starts at or after its narrowed release, until it's done. Among jobs that are waiting, the one whose narrowed deadline is first runs first, and a tie goes to the duty that's ranked first. The duties are ranked by repeatedly taking the first-listed one that follows no duty still untaken.

If a duty is due at or before its narrowed release, no table can work. `plan` then exits with 1, and says only this, of the first such duty:

    mill: trim is due at 4, but follows read, which is released at 6

`check` goes by each duty's own window, and looks at the `after`s last. It names the first line that runs too early, and the first unfinished duty in its `after`s:

    mill: job 0 of trim is too early: it runs in frame 1, before job 0 of read has finished

## Putting a duty first
`--first NAME` moves a duty's lines to the top of each frame where it runs, even above a job that's due sooner. With `--first tension`, the duties `sheet-break 8 4 2` and `tension 4 6 1` get:

    cycle 8
    frame 4
    # frames duty job time
    0 tension 0 1
    0 sheet-break 0 2
    1 tension 1 1

The option may be given several times. The duties then come in the order in which they were named, and naming one again changes nothing. No line changes its words or its frames. The option works with `--frame` and `--explain`, and changes nothing when there's no table. A name that isn't a duty's is refused with exit code 2. Write `--first=NAME` for one that begins with a dash.

`after` still holds, so a named duty takes up with it what it has to wait for, with no refusal or warning:
- In a frame, a line has to wait for the lines above it that are of its own duty, or of a job that its job follows, and for whatever those have to wait for.
- A frame's lines are taken in the order that was asked for: the named duties' in the order of first naming, then the rest, and otherwise as planned. Before a line is placed, any that it has to wait for and that aren't placed yet are placed, in that same order and by this same rule.
- So a line of a duty that isn't named moves up only in a frame where a named line has to wait for it. The other unnamed lines keep their order among themselves.

The duties `log 8 8 4`, `read 8 8 1` and `trim 8 8 1 after read` are planned in that order, and `--first trim` makes it read, trim, log. The duty that's named first never starts later in any frame than it does without `--first`, and naming more duties never changes when those named so far start.

## Overloads
If no length works, standard error shows the overload at length 1, where any slicing is allowed. The duties in examples/overloaded.txt have too much due in their first 4000 microseconds:

    # name            period  deadline  running time
    web-tension         2000      2000     300
    sheet-break         4000      3000     250
    press-speed         5000      4000     400
    dryer-steam        20000      4000    3000
    moisture-scan      20000     30000    2600

    $ tmp/mill plan examples/overloaded.txt
    frame length 1 is rejected: jobs that need 4250 can run only in frames 0-3999 (from 0 to 4000), with room for 4000
    duty         jobs  from    to  need
    web-tension  0-1      0  4000   600
    sheet-break  0        0  3000   250
    press-speed  0        0  4000   400
    dryer-steam  0        0  4000  3000
    in the whole cycle, 250 of the work doesn't fit
    mill: no frame length works

`from` and `to` are those of the narrowed windows. Below the rows, each end that moved gets a line, which names the duty whose own release or deadline set it, or the first listed if several did:

    pid takes its release from read
    pid takes its deadline from trim

## Speed
A few hundred duties with tens of thousands of jobs usually take well under a second. At the limit of 10 million jobs, expect 5 to 20 seconds and 1 to 3 GB of memory. A cycle near 10^18 adds a few seconds, since it may have 100,000 frame lengths to try.

For each length, fitting the jobs into the frames is a *maximum flow* problem, which asks how much work can be poured from the jobs into the frames that they may use. A job's frames are consecutive, so that takes only one or two sweeps over the jobs, however many frames there are.

## What's proved, and what's only tested
A table is *valid* if every job gets exactly its running time, only in frames that lie wholly inside its own window, and no frame holds more than fits.

**Stet's compiler proves these for every input:**
- **The checker is right.** It passes a table exactly when it's valid, its lines are in order of their frames, and no job starts before the earlier jobs of its duty, and those that it follows, have finished. `check` reports a pass only if the table in the file meets all of that.
- **What `plan` prints would pass `check`.** Its cycle is the least common multiple of the periods. Its frames are the longest that can work with that cycle, or have the length that `--frame` asked for. Without `--first`, waiting jobs run in the order that "Control loops" gives.
- **A rejection is right.** A length is rejected only if no valid table with that cycle and length keeps the `after`s, however the jobs are sliced. An overload is shown in place of a table only if that's so of every length, or of the one that was asked for. Planning finds the first duty that's due too soon whenever there is one, and no table could then work.
- **An overload's rows are true.** No job is listed twice, and none could run outside the overloaded frames without leaving its window or breaking an `after`. Their needs add up to the figure in the first line, which is more than the room that it gives.
- **The search always ends** in a table or a true overload. It never starts on more than 10,000,000 jobs. A cycle is refused for its size only if it has more than that or is longer than 10^18, and the refusal for too many jobs has the right figures and period.
- **`--first` only reorders the lines within each frame.** The duty that's named first never starts later, and naming more duties never changes when those named so far start. An unnamed duty's line passes another only if a named line has to wait for it.

The proofs start from a file's text, and end at the text that's handed over to be printed, or at the cells of a report's rows. They take Stet's library on trust, and assume that memory doesn't run out. They don't rule out a crash in reading the files, in `--first`, in `check` or in writing the output.

Every run also puts its table through the checker and reads its text back before printing it, and tests each overload against the duties. It's proved that none of those checks fails.

**These are only tested:**
- The definitions that the proofs use say what's meant. On small mills, `plan` and `check` have to agree with a slow scheduler and a simulated controller.
- A good file of duties is accepted, and a file with a stray line break is refused. Each refusal has the right message and exit code, and names the right duty, job and frame.
- `--first` gives exactly the order in "Putting a duty first", and has no effect on which table is planned or on a report.
- `--explain` gives a line for every longer length.
- A report leaves out no job that may use some of the overloaded frames and no others. Its frame numbers and their times, its layout, its lines about narrowing and its total of the work that doesn't fit are right.
- The command line works, files are read and written correctly, and the program is fast enough.

To see exactly what's proved, read the definitions that the claims use:

| Where | What it defines |
|-|-|
| src/validity.stet | a valid table, and one that `check` passes |
| src/urgency.stet | the order of jobs |
| src/formats.stet | what the two files say |
| src/first_rule.stet | what `--first` does |
| the tops of src/narrowing.stet and src/ranking.stet | the narrowed windows and the ranks |
| the top of src/odd_period.stet | the period that's named when a cycle has too many jobs |

`stet prove --thorough` runs the proofs, and `stet test --thorough --scripts` runs the tests.
