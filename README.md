# Two Threads, One Core

`smt` emulates a core that two hardware threads share. It measures how fetch policies and queue
limits let a background job slow an urgent one.

    stet build -o tmp/smt

    tmp/smt compare jobs/requests.s jobs/scan.s
    tmp/smt run jobs/requests.s jobs/scan.s --policy fewest-waiting --reserve-urgent 8
    tmp/smt timeline jobs/requests.s jobs/scan.s --reserve-urgent 8 --from 300000
    tmp/smt serve jobs/handler.s jobs/scan.s jobs/arrivals.txt --target 100
    tmp/smt assemble jobs/transcode.s -o tmp/transcode.smt
    tmp/smt compare jobs/requests.s tmp/transcode.smt

`compare` charts each job's slowdown against running alone, `run` reports on one setting in detail,
`timeline` draws the issue slots and the queue, cycle by cycle, and `serve` measures the latency of
requests. Each takes the urgent job first, as a byte program or as assembly, and has a `--help`.
`assemble` takes only assembly. The exit code is 1 if a job faulted, and 2 for a bad file or option.

Here are some rows of the first chart:

    policy          reserved     cycles  urgent                  background
    turns                  0  2,324,743  10.90x  ##############       1.01x
    turns                  8  1,810,249   1.44x  ##                   1.30x  ##
    fewest-waiting         0  2,368,519   1.89x  ####                 1.23x  #
    priority               0  2,355,514   1.88x  ####                 1.24x  #
    priority              28  1,257,466   1.00x                       4.69x  #########

The scan's cache misses fill the queue with instructions that can't issue. Priority at fetch can't
take those entries back, but a reservation keeps some free. The transcoder teaches the opposite
lesson. It hardly waits, so reservations do little, and fewest-waiting favors it over the urgent job.

A row's slowdowns cover only its `cycles`, in which both jobs ran. If neither had finished by the end
of cycle `--cycles`, that reads like `over 10,000`, and a line below the chart says so. A job as short
as jobs/handler.s belongs in `serve`. It ends after 215 cycles, before the scan has clogged the queue,
so `compare` shows 1.00x for it in every row.

## Serving requests
`serve` runs the urgent program once for each request in a file, which has an arrival cycle on each
line, in order. Requests run one at a time, and a latency counts every cycle from arrival to finish.
The background job starts again whenever it halts. Both keep their registers, memory and cache from
run to run, so a program has to reset whatever it needs to start at 0.

It serves the requests alone, and then under each of `compare`'s settings, unless `--policy` or
`--reserve-urgent` narrows them. With `--target`, it names the setting that slows the background job
least, among those that served every request, had no fault and kept the p99 within the target.

The sample's 1,000 requests come in bursts. Here are some of its rows beside the scan, for a target
of 100 cycles:

    policy          reserved  served  median  p99  worst  background      answer
    alone                  -   1,000      15   51    226           -  1602573824
    turns                  0   1,000     149  482    620       1.00x  1602573824
    turns                  4   1,000      15   59    226       1.12x  1602573824
    turns                 28   1,000      15   51    226       4.11x  1602573824
    fewest-waiting         0   1,000      50  239    286       1.00x  1602573824
    priority               0   1,000      50  239    286       1.00x  1602573824

    Best: turns, reserved 4

With nothing reserved, a request finds the queue full of the scan, and the rest of its burst waits
behind it. Priority brings the median within the target, but not the p99. Four entries are enough,
and more mostly costs the scan, since they stay reserved between requests. A request that was cut off
by `--cycles` or a fault ranks last, and a figure that falls on one shows `-`.

A row may have remarks after its answer, joined by commas in this order. They change no exit code.

| Remark | What it means |
|-|-|
| `background faulted` | Later requests had no neighbor, so the latencies may look too good. Other rows may only have slowed the job too much to reach its fault, so `--target` prints `Best: unknown`. |
| `cut off by --cycles` | The trial reached that limit before the last request, or one that faults, finished. It doesn't qualify for `--target`, so `Best: none` may only mean that the limit is too low. |
| `too short to measure` | A warm-up left too few cycles for a slowdown, as the next section says. |

### Leaving out a warm-up
That `worst` of 226 comes from the first requests, which find the cache cold. `--warmup N` runs the
same trials, but ranks only the requests that arrive after cycle N, and measures the background job's
slowdown from cycle N + 1 on. `served`, `answer`, faults and `--cycles` still cover the whole trial.

    tmp/smt serve jobs/handler.s jobs/scan.s jobs/arrivals.txt --target 100 --warmup 5000

Here are the same rows:

    Warm-up: through cycle 5,000. Requests after it: 984

    policy          reserved  served  median  p99  worst  background      answer
    alone                  -   1,000      15   49     56           -  1602573824
    turns                  0   1,000     149  484    620       1.00x  1602573824
    turns                  4   1,000      15   55     65       1.12x  1602573824
    turns                 28   1,000      15   49     56       4.24x  1602573824
    fewest-waiting         0   1,000      50  232    259       1.00x  1602573824
    priority               0   1,000      50  232    259       1.00x  1602573824

    Best: turns, reserved 4

It matters more in a short file, whose p99 is its worst. With only the first 99 arrivals, no setting
meets the target. With this warm-up, four reserved entries do.

A slowdown needs enough cycles after the warm-up: ten times the miss penalty, plus 200, which is 2,200
by default. A row whose slowdown covers fewer shows `-` for `background`, and has the remark `too short
to measure`. If such a setting qualifies for `--target`, the report ends with `Best: unknown`. There's
no such limit without a warm-up.

## The core
The threads share a queue of 32 entries and 4 issue slots. In each cycle:

1. **Issue.** The oldest instructions whose inputs are ready leave the queue, one for each slot,
   whichever thread they belong to.
2. **Fetch.** One eligible thread adds up to 4 instructions to the queue, and stops after one that
   jumps or is mispredicted. A thread is eligible if it hasn't halted, isn't recovering from a
   misprediction, and has a free entry that isn't reserved for the other.

| `--policy` | If both threads are eligible, fetch goes to |
|-|-|
| `turns` | the one that didn't fetch last |
| `fewest-waiting` | the one with fewer instructions in the queue, and ties alternate |
| `priority` | the urgent one |

Each thread has its own 16 registers, 65,536 words of memory, and direct-mapped cache of 128 lines of
8 words. A miss adds 200 cycles, and an access waits for the last miss or store in its cache slot. A
branch is predicted to be taken unless it leads forward. If that's wrong, its thread can't fetch
until 4 cycles after the branch issues. Options change the queue, both widths and the miss penalty.

Results are computed in program order at fetch, and the rest only decides timing. Wrong paths,
in-order retirement and shared caches aren't emulated.

## Programs
Words are unsigned, have 32 bits and wrap. Everything starts at 0, and r0 stays 0. A line of assembly
is `label: mnemonic operands ; comment`. A number N is decimal, or hexadecimal after `0x`. The byte
format is at the top of src/bytecode.stet.

| Instruction | What it does | Cycles |
|-|-|-|
| `set rD, N` | rD = N | 1 |
| `add`, `sub`, `and`, `or`, `xor`, `shl` or `shr` `rD, rA, rB or N` | shifts are modulo 32 | 1 |
| `mul` or `div` `rD, rA, rB or N` | | 3 or 20 |
| `load rD, rA, N` | rD = memory[rA + N] | 3 |
| `store rB, rA, N` | memory[rA + N] = rB | 1 |
| `beq`, `bne` or `blt` `rA, rB, LABEL` | jumps if equal, unequal or less | 1 |
| `jump LABEL` | | 1 |
| `halt rA` | ends the job, with rA as its answer | 1 |

A job faults if it divides by zero, uses an address outside its memory or runs past its program's end.

## How it's fast
`timeline` and `serve` run the *Core* (src/core.stet), which emulates 10 to 60 million cycles a
second. `run` and `compare` get the same answers by *replay*:

1. Each program is executed once, whatever the number of trials, into a trace of its branches and
   cache misses (src/tracer.stet). A hot loop runs 256 passes at a time, in vectors (src/kernel.stet).
2. The core's timing is a function from one state to the next, up to 16 cycles later
   (src/pipeline.stet). A state holds no absolute times, so loops keep coming back to the same ones.
3. Each step is worked out once, and after that it's looked up (src/replay.stet).
4. The tracers and the trials share the processors (src/survey.stet).

Some jobs seldom repeat a state, such as those that miss the cache at random. A replay then gives
up, and its trial runs on the Core (src/direct.stet). That only changes how long it takes.

These are for 2 million requests beside 150 passes of the scan, or 5 million blocks of the
transcoder, on four shared cores (test/load.sh):

| | scan | transcoder |
|-|-|-|
| `run` | 0.09 s, 11 MB | 0.04 s, 7 MB |
| `compare` | 0.65 s, 42 MB | 0.12 s, 16 MB |
| `serve`, for 10,000 requests over 5 million cycles (test/serve.sh) | 0.6 s, 13 MB | 1.5 s, 13 MB |

`serve` emulates every cycle of every row, so a lull between requests takes its time too.

## What's proved
These rules are about what the emulator works out. Reading the options, and turning its results into
the printed reports, are only tested. So is most of a replay's timing, as the next section says.

**Answers,** for every command:

- A program that stops has the same answer, registers and memory, alone or beside another, under any
  policy and limits. If it's restarted, so does each of its later runs.
- A replay's one execution ends with the same answer as the Core's, even where a hot loop runs in
  vectors. A replay prints that as both "answer together" and "answer alone", so those two rows
  aren't a check on each other.
- Executing an instruction can't panic, on the Core or in a replay. Nor can decoding any bytes.

A hot loop's vector plan is checked at run time, and so are its counters in each batch. The proof
rests on those checks, and a loop that fails one is interpreted.

**Each cycle,** on the Core and wherever a replay works one out:

- If any thread is eligible, exactly one fetches, and it's the one that the table of policies names.
  So under fewest-waiting the shorter backlog wins, and ties alternate.
- A thread never holds queue entries that are reserved for the other, it always has room to fill its
  own reservation, and the queue has room for all that's fetched.
- No cycle issues more instructions than there are slots.
- These rules also hold from one step of a replay to the next, since a saved state keeps the
  backlogs, the next turn or tie, and any fetch that's under way. A step is only reused for the same
  state, the same piece of trace and the same returning misses.

**Only on the Core,** which runs `timeline`, `serve` and any trial whose replay gave up:

- No instruction issues before the last write to each register that it reads is done, or before any
  earlier miss or store in its cache slot is done. It holds its queue entry until it issues.
- A cycle can't panic, however long the queue's instructions wait.
- A slowdown compares the same work. The job alone runs the same instructions in the same order, on
  the same hardware with the whole queue. Its time alone is how long it takes to issue as many as it
  did while both ran. If it then stalls, that counts too, but only up to the time that both ran. In
  `run` and `compare`, taking that count and that time from the right trial is only tested.

**Serving requests:**

- A request is counted once, in order, in the cycle in which it finishes by halting. Its latency is
  every cycle from its arrival to that one.
- Nothing of a request is executed before it arrives, or before the cycle after the one ahead
  finished. That it's held no longer than that is only tested.
- A served request has the same answer under every setting as it has alone. A row's answer is that of
  the last request that it served.
- A warm-up never changes when a request starts or finishes, or its answer. Each row reports on the
  trial that runs without one.
- Every row ranks just the requests that arrive after the warm-up. Its median, p99 and worst are the
  least latencies that 50%, 99% and all of those were served within, or `-` if too few were served.
- A row's slowdown counts just the background job's cycles and instructions after the warm-up. Its
  time alone is that for the whole trial's work less that for the warm-up's. If it issued anything,
  that's at least one cycle, which is checked at run time.
- The best setting served every request, had no fault and has a p99 within the target. No other such
  setting slows the background job less, ties go as NOTES.md says, and it's "none" only if none
  qualifies.
- The best is "unknown" just when the background job faulted in some row's trial, or a qualifying
  setting is too short to measure.

Nothing is proved of how near a row's slowdown is to the job's usual one. Its time alone can gain or
lose a whole stall, so a figure that covers few cycles is rough, even if it isn't too short to show.

**Files:** the program writes a file only after it has assembled some text, and `assemble` writes
none when it refuses its source. Which bytes it writes is only tested, and that a failed save leaves
the old file is up to Stet's library.

"Can't panic" leaves out counts that no run could reach: 2^54 cycles, 2^61 misses and stores, a
counter of 2^63, and a program of 2^32 instructions. Those are checked at run time.

## What's only tested, or checked at run time
**That a replay's timing is the Core's is only tested,** and most reports come from a replay. The
proofs above stop at these, in a replay:

- The tokens, which say which branches were taken and which accesses missed. They're checked one by
  one against the proved machine, on loops of any shape (src/plain_trace.tests).
- Which instructions are waiting, and when their inputs are ready. It's proved that one is booked
  after the inputs that it has recorded, but not that those are the right ones, or survive saving.
  The same goes for whether a thread has halted or is recovering from a misprediction.
- Following the steps that are looked up, adding up their cycles and counters, and where it stops.
  It's proved that a job alone has the whole queue, and is given its trial's count of instructions to
  issue, but not that the time found is right.
- Giving each tracer its own program, and passing its answer on to the report.

Whole reports are compared with the Core's on random programs and cores, up to the limit of every
option (src/experiment.tests), with the turns ending in any order (src/survey.tests), and on large
jobs (test/). Each way of giving up is tested with a small limit. A full memo is also tested at its
real size, and so is 128 MB of trace, by slow/long_trace.sh, which the gate doesn't run.

What each instruction computes, which accesses miss, which branches are mispredicted, and that an
instruction issues as early as it may, are tested by hand-worked cases. They're also compared, cycle
by cycle on random programs, with a plain core that searches its queue (src/plain_core.tests). The
assembler, the cutoff, the exit codes and the reports' arithmetic and text are tested by examples.

`serve`'s rows are compared with those of a plain service on that plain core, on random programs,
arrivals, cores and warm-ups (src/service.tests, src/workload.tests). That covers when each job starts
again, what carries over, when a trial ends and the background job's counts. Reading the arrivals,
choosing the settings to try and refusing a bad `--warmup` are tested by examples. `serve`'s own sums
and indexes are checked at run time.

That just the right rows have each remark, hide their slowdown or are marked `over` is only tested, by
reading back the reports of random jobs (src/serve_report.tests, src/compare_report.tests).

The sums and indexes of the rest of the replay are checked at run time, as is that it takes no more
from the queue than is there. So are those of the code that plans a hot loop. That a whole run ends
is only tested.
