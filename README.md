# Two Threads, One Core

`smt` emulates a core that two hardware threads share. It measures how fetch policies and queue
limits let a background job slow an urgent one.

    stet build -o tmp/smt

    tmp/smt compare jobs/requests.s jobs/scan.s
    tmp/smt run jobs/requests.s jobs/scan.s --policy fewest-waiting --reserve-urgent 8
    tmp/smt timeline jobs/requests.s jobs/scan.s --reserve-urgent 8 --from 300000
    tmp/smt assemble jobs/transcode.s -o tmp/transcode.smt
    tmp/smt compare jobs/requests.s tmp/transcode.smt

`compare` charts each job's slowdown against running alone, `run` reports on one setting in detail,
and `timeline` draws the issue slots and the queue, cycle by cycle. Each takes the urgent job first,
as a byte program or as assembly, and has a `--help`. The exit code is 1 if a job faulted, and 2 for
a bad file or option.

Here are some rows of the first chart:

    policy          reserved  urgent                  background
    turns                  0  10.90x  ##############       1.01x
    turns                  8   1.44x  ##                   1.30x  ##
    fewest-waiting         0   1.89x  ####                 1.23x  #
    priority               0   1.88x  ####                 1.24x  #
    priority              28   1.00x                       4.69x  #########

The scan's cache misses fill the queue with instructions that can't issue. Priority at fetch can't
take those entries back, but a reservation keeps some free. The transcoder teaches the opposite
lesson. It hardly waits, so reservations do little, and fewest-waiting favors it over the urgent job.

## The core
The threads share a queue of 32 entries and 4 issue slots. In each cycle:

1. **Issue.** The oldest instructions whose inputs are ready leave the queue, one for each slot,
   whichever thread they belong to.
2. **Fetch.** One eligible thread adds up to 4 instructions to the queue, and stops after one that
   jumps or is mispredicted. A thread is eligible if it hasn't halted, isn't recovering from a
   misprediction, and has a free entry that isn't reserved for the other.

| `--policy` | If both threads are eligible, fetch goes to |
|-|-|
| `turns` | the one that didn't fetch last |
| `fewest-waiting` | the one with fewer instructions in the queue, and ties alternate |
| `priority` | the urgent one |

Each thread has its own 16 registers, 65,536 words of memory, and direct-mapped cache of 128 lines of
8 words. A miss adds 200 cycles, and an access waits for the last miss or store in its cache slot. A
branch is predicted to be taken unless it leads forward. If that's wrong, its thread can't fetch
until 4 cycles after the branch issues. Options change the queue, both widths and the miss penalty.

Results are computed in program order at fetch, and the rest only decides timing. Wrong paths,
in-order retirement and shared caches aren't emulated.

## Programs
Words are unsigned, have 32 bits and wrap. Everything starts at 0, and r0 stays 0. A line of assembly
is `label: mnemonic operands ; comment`. A number N is decimal, or hexadecimal after `0x`. The byte
format is at the top of src/bytecode.stet.

| Instruction | What it does | Cycles |
|-|-|-|
| `set rD, N` | rD = N | 1 |
| `add`, `sub`, `and`, `or`, `xor`, `shl` or `shr` `rD, rA, rB or N` | shifts are modulo 32 | 1 |
| `mul` or `div` `rD, rA, rB or N` | | 3 or 20 |
| `load rD, rA, N` | rD = memory[rA + N] | 3 |
| `store rB, rA, N` | memory[rA + N] = rB | 1 |
| `beq`, `bne` or `blt` `rA, rB, LABEL` | jumps if equal, unequal or less | 1 |
| `jump LABEL` | | 1 |
| `halt rA` | ends the job, with rA as its answer | 1 |

A job faults if it divides by zero, uses an address outside its memory or runs past its program's end.

## How it's fast
`timeline` runs the *Core* (src/core.stet), which emulates 10 to 60 million cycles a second. `run`
and `compare` get the same answers by *replay*:

1. Each program is executed once, whatever the number of trials, into a trace of its branches and
   cache misses (src/tracer.stet). A hot loop runs 256 passes at a time, in vectors (src/kernel.stet).
2. The core's timing is a function from one state to the next, up to 16 cycles later
   (src/pipeline.stet). A state holds no absolute times, so loops keep coming back to the same ones.
3. Each step is worked out once, and after that it's looked up (src/replay.stet).
4. The tracers and the trials share the processors (src/survey.stet).

Some jobs seldom repeat a state, such as those that miss the cache at random. A replay then gives
up, and its trial runs on the Core (src/direct.stet). That only changes how long it takes.

These are for 2 million requests beside 150 passes of the scan, or 5 million blocks of the
transcoder, on four shared cores (test/load.sh):

| | scan | transcoder |
|-|-|-|
| `run` | 0.09 s, 11 MB | 0.04 s, 7 MB |
| `compare` | 0.65 s, 42 MB | 0.12 s, 16 MB |

## What's proved
These are proved of the Core:

- Any two runs of a program that stop have the same answer, registers and memory, whether it ran
  alone or beside another, under any policy and limits.
- If any thread is eligible, exactly one eligible thread fetches. Under fewest-waiting it never has a
  longer backlog than an eligible rival.
- No cycle issues more instructions than there are slots.
- Computing any instruction's result can't panic.

These are proved of parts that the Core and the replay share:

- A thread never holds queue entries that are reserved for the other, it always has room to fill its
  own reservation, and the queue never overflows.
- The arbiter follows the table of policies above, including that ties alternate.
- Decoding any bytes can't panic.

## What's only tested, or checked at run time
**That a replay gives the Core's answers is only tested,** and most reports come from a replay. That
includes executing the program, and saving and restoring the queue and the arbiter. It's compared
with the Core on random programs and cores (src/plain_experiment.tests), and on the large jobs above.
A replay executes a program once, so its "answer together" and "answer alone" can only differ if one
is unfinished.

What each instruction computes, when it issues, and that the Core follows the arbiter on turns,
priority and ties, are tested by hand-worked cases. They're also compared, cycle by cycle on random
programs, with a plain core that searches its queue (src/plain_core.tests). The assembler, the
slowdown figures, the cutoff and the reports are tested by examples.

The Core books each instruction's issue slot in a calendar as it's fetched. That a booking fits in
the calendar is checked at run time. So are the sums and indexes of the timing code and the replay,
and that the queue has room for what a replay puts in it.
