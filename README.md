# Two Threads, One Core

`smt` shows how much bulk work slows urgent work when the two share one processor core, and what the
core can do about it. It emulates an invented core with two hardware threads, and runs a small program
on each. The threads take their instructions into one shared queue, so either can crowd the other out.

- The **urgent job** is the program whose speed matters, such as one that handles requests.
- The **background job** is the bulk work that runs beside it, such as a scan of a log.
- A **policy** chooses which job may fetch instructions into the queue in each cycle.
- A **reservation** sets some of the queue's entries aside for one job. The other can't use them, even
  while they're empty. A **setting** is a policy together with the reservations.
- A job's **slowdown** is the cycles that its work took beside the other job, divided by the cycles
  that the same work takes with the whole core to itself. So 2.00x is half speed.

## Comparing the settings
Build the program in this folder with `stet build -o tmp/smt`. Then give `compare` an urgent job and a
background job, in that order, and it charts both slowdowns under each setting.

```console
$ tmp/smt compare jobs/requests.s jobs/scan.s
Core: fetch width 4, issue width 4, queue 32, miss penalty 200
Slowdown while both ran, by the queue entries reserved for the urgent job
(#### is a doubling)

policy          reserved     cycles  urgent                  background

turns                  0  2,324,743  10.90x  ##############       1.01x
turns                  4  2,622,579   2.25x  #####                1.14x  #
turns                  8  1,810,249   1.44x  ##                   1.30x  ##
turns                 16  1,439,968   1.15x  #                    1.81x  ###
turns                 24  1,329,519   1.06x                       2.98x  ######
turns                 28  1,301,239   1.04x                       4.41x  #########

fewest-waiting         0  2,368,519   1.89x  ####                 1.23x  #
fewest-waiting         4  1,971,604   1.57x  ###                  1.27x  #
fewest-waiting         8  1,609,217   1.28x  #                    1.39x  ##
fewest-waiting        16  1,387,026   1.10x  #                    1.83x  ###
fewest-waiting        24  1,340,824   1.07x                       2.97x  ######
fewest-waiting        28  1,317,395   1.05x                       4.37x  #########

priority               0  2,355,514   1.88x  ####                 1.24x  #
priority               4  1,955,296   1.56x  ###                  1.28x  #
priority               8  1,584,234   1.26x  #                    1.42x  ##
priority              16  1,336,874   1.06x                       1.93x  ####
priority              24  1,265,947   1.01x                       3.17x  #######
priority              28  1,257,466   1.00x                       4.69x  #########
```

The scan's cache misses fill the queue with instructions that have to wait, so in the first row the
urgent job takes nearly 11 times as long. Priority at fetch helps, but it can't take those entries
back. A reservation keeps some free, at the scan's expense. For the opposite lesson, put
jobs/transcode.s in the background. It hardly waits, so reservations do little, and fewest-waiting
favors it over the urgent job.

A row's slowdowns cover only its `cycles`, in which both jobs ran. A job as short as jobs/handler.s
ends after 215 cycles, before the scan has clogged the queue, so it shows 1.00x in every row. Measure
such a job with `serve`. Jobs are cut off after `--cycles`, which is 100 million by default. If neither
had finished by then, the row's cycles read like `over 10,000`, and a line below the chart says so.

## The other commands
Use `run` to see why one setting behaves as it does. It reports how much of the queue each job held,
how often it couldn't fetch, and its slowdown and its answer over the whole job.

    tmp/smt run jobs/requests.s jobs/scan.s --policy fewest-waiting --reserve-urgent 8

Use `timeline` to watch the core, with a line for each cycle.

    tmp/smt timeline jobs/requests.s jobs/scan.s --reserve-urgent 8 --from 300000

Use `assemble` to save assembly as a byte program. The other commands take a job in either form.

    tmp/smt assemble jobs/transcode.s -o tmp/transcode.smt

Use `serve` when the urgent work is many short requests, as the next section shows. Each command has a
`--help`. The exit code is 1 if a job faulted, and 2 for a bad file or option.

## Serving requests
`serve` runs the urgent program once for each request in a file, which has an arrival cycle on each
line, in order. Requests run one at a time, and a latency counts every cycle from arrival to finish.
The background job starts again whenever it halts. Both keep their registers, memory and cache from
run to run, so a program has to reset whatever it needs to start at 0.

It serves the requests alone, and then in a trial of each of `compare`'s settings, unless `--policy` or
`--reserve-urgent` narrows them. A setting qualifies for `--target` if it served every request, had no
fault and kept the p99 latency within that many cycles. The best one slows the background job least.

```console
$ tmp/smt serve jobs/handler.s jobs/scan.s jobs/arrivals.txt --policy turns --target 100
Core: fetch width 4, issue width 4, queue 32, miss penalty 200
Requests: 1,000. Reserved for the background job: 0

policy  reserved  served  median  p99  worst  background      answer
alone          -   1,000      15   51    226           -  1602573824
turns          0   1,000     149  482    620       1.00x  1602573824
turns          4   1,000      15   59    226       1.12x  1602573824
turns          8   1,000      15   51    226       1.28x  1602573824
turns         16   1,000      15   51    226       1.76x  1602573824
turns         24   1,000      15   51    226       2.84x  1602573824
turns         28   1,000      15   51    226       4.11x  1602573824

Best: turns, reserved 4
```

With nothing reserved, a request finds the queue full of the scan, and the rest of its burst waits
behind it. Four entries are enough, and more mostly costs the scan. A request that wasn't served,
because of `--cycles` or a fault, ranks last, and a figure that falls on one shows `-`.

That `worst` of 226 comes from the first requests, which find the cache cold, and `--warmup 5000` brings
it down to 65 in the best row. `--warmup N` runs the same trials, but ranks only the requests that
arrive after cycle N, and measures the background job's slowdown from cycle N + 1 on. `served`,
`answer`, faults and `--cycles` still cover the whole trial.

A row may have these remarks after its answer, joined by commas in this order.

| Remark | What it means |
|-|-|
| `background faulted` | Later requests had no neighbor, so the latencies may look too good. Other rows may only have slowed the job too much to reach its fault, so `--target` prints `Best: unknown`. |
| `cut off by --cycles` | The trial reached that limit before the last request, or one that faults, finished. It doesn't qualify, so `Best: none` may only mean that the limit is too low. |
| `too short to measure` | The slowdown covers too few cycles after a warm-up, and shows `-`. It needs ten times the miss penalty, plus 200, which is 2,200 by default. If such a setting qualifies, `--target` prints `Best: unknown`. There's no such limit without a warm-up. |

A time alone can gain or lose a whole stall, so a slowdown that covers few cycles is rough, even if it
isn't too short to show.

## The core
The threads share a queue of 32 entries and 4 issue slots. In each cycle:

1. **Issue.** The oldest instructions whose inputs are ready leave the queue, one for each slot,
   whichever thread they belong to.
2. **Fetch.** One eligible thread adds up to 4 instructions to the queue, and stops after one that
   jumps or is mispredicted. A thread is eligible if it hasn't halted, isn't recovering from a
   misprediction, and has a free entry that isn't reserved for the other.

| `--policy` | If both threads are eligible, fetch goes to |
|-|-|
| `turns` | the one that didn't fetch last |
| `fewest-waiting` | the one with fewer instructions in the queue, and ties alternate |
| `priority` | the urgent one |

Each thread has its own 16 registers, 65,536 words of memory, and direct-mapped cache of 128 lines of
8 words. A miss adds 200 cycles, and an access waits for the last miss or store in its cache slot. A
branch is predicted to be taken unless it leads forward. If that's wrong, its thread can't fetch
until 4 cycles after the branch issues. Options change the queue, both widths and the miss penalty.

Results are computed in program order at fetch, and the rest only decides timing. Wrong paths,
in-order retirement and shared caches aren't emulated.

## Programs
Words are unsigned, have 32 bits and wrap. Everything starts at 0, and r0 stays 0. A line of assembly
is `label: mnemonic operands ; comment`. A number N is decimal, or hexadecimal after `0x`. The byte
format is at the top of src/bytecode.stet.

| Instruction | What it does | Cycles |
|-|-|-|
| `set rD, N` | rD = N | 1 |
| `add`, `sub`, `and`, `or`, `xor`, `shl` or `shr` `rD, rA, rB or N` | shifts are modulo 32 | 1 |
| `mul` or `div` `rD, rA, rB or N` | | 3 or 20 |
| `load rD, rA, N` | rD = memory[rA + N] | 3 |
| `store rB, rA, N` | memory[rA + N] = rB | 1 |
| `beq`, `bne` or `blt` `rA, rB, LABEL` | jumps if equal, unequal or less | 1 |
| `jump LABEL` | | 1 |
| `halt rA` | ends the job, with rA as its answer | 1 |

A job faults if it divides by zero, uses an address outside its memory or runs past its program's end.

## What's proved
`timeline` and `serve` emulate every cycle, at 10 to 60 million a second. `run` and `compare` usually
take a faster way, a **replay**, which works out each stretch of timing once and reuses it. They only
emulate every cycle for jobs that repeat too little. Less is proved of a replay, and
[src/REPLAY.md](src/REPLAY.md) has the details.

The proofs are about what the emulator works out, and not about the text that it prints.

**These hold for every command:**

- A program that stops has the same answer, registers and memory, alone or beside another, under any
  setting. If it's restarted, so does each of its later runs.
- Executing an instruction can't crash the emulator, and nor can decoding a damaged byte program.
- In each cycle that's worked out, exactly one thread fetches if any is eligible, and it's the one that
  the table of policies names. So under fewest-waiting the shorter backlog wins, and ties alternate.
- In each such cycle, no more instructions issue than there are slots, and the queue doesn't overflow.
  A thread never holds entries that are reserved for the other, and has room to fill its own.
- A file is written only after some text has been assembled, and never if `assemble` refuses its source.

**These hold when every cycle is emulated:**

- No instruction issues before the last write to each register that it reads is done, or before any
  earlier miss or store in its cache slot is done. It holds its queue entry until it issues.
- A cycle can't crash the emulator, however long the queue's instructions wait.
- A slowdown compares the same work. The job alone runs the same program on the same core, with the
  whole queue, until it has issued as many instructions as it did while both ran. If it then stalls,
  that counts too, but only up to the time that both ran.

**These hold for `serve`:**

- A request is counted once, in order, and its latency is every cycle from its arrival to its finish.
  None of it is executed before it arrives, or before the cycle after the one ahead finished.
- A served request has the same answer under every setting as it has alone, and a row's answer is that
  of the last request that it served.
- A warm-up never changes when a request starts or finishes, or its answer.
- A row's median, p99 and worst are the least latencies within which 50%, 99% and all of the requests
  after the warm-up were served, or are missing if too few were.
- A row's slowdown counts just the background job's cycles and instructions after the warm-up.
- The best setting qualifies, no other that qualifies slows the background job less, and ties go as
  NOTES.md says. It's "none" only if none qualifies. It's "unknown" just when the background job
  faulted in some row, or a qualifying setting is too short to measure.

"Can't crash" leaves out counts that no run could reach, such as 2^54 cycles or a program of 2^32
instructions. Those are checked at run time.

## What's only tested
- **A replay's timing is only tested, and most reports of `run` and `compare` come from a replay.** That
  includes when its instructions are ready, whether a thread has halted or is recovering, and adding up
  the cycles. Whole reports are compared with those from emulating every cycle, on random programs and
  cores up to the limit of every option, and on large jobs.
- In `run` and `compare`, it's only tested that each figure and answer is taken from the right job and
  setting. A replay executes each program once, and prints that result as both "answer together" and
  "answer alone", so those two rows aren't a check on each other.
- What each instruction computes, which accesses miss, which branches are mispredicted, and that an
  instruction issues as early as it may, are tested by hand-worked cases. They're also compared, cycle
  by cycle, with a slow and obvious core.
- `serve`'s rows are compared with those of a slow and obvious service, on random programs, arrivals
  and warm-ups. That covers when each job starts again, that a request is held no longer than it has to
  be, what carries over and when a trial ends.
- The options, the arrivals file, the choice of settings, the cutoff, the exit codes, the assembler
  and the bytes that it saves, and the reports' arithmetic and text are tested by examples. Which rows
  have each remark, hide their slowdown or are marked `over` is tested on random jobs.
- That a whole run ends is only tested.

The sums and indexes of `serve` and of most of a replay are checked at run time, as is that a time
alone in `serve` is at least one cycle if the job issued anything. That a failed save leaves the old
file is up to Stet's library. Nothing is proved of how near a row's slowdown is to the job's usual one.
