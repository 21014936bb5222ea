# Notes

## Open questions
None.

## Rules that must always hold
1. A program computes the same answer beside another as it does alone.
2. A thread never takes queue entries that are reserved for the other, and the queue never overflows.
3. Under the fewest-waiting policy, fetch goes to the eligible thread with the shorter backlog, and
   ties alternate.
4. Under every policy, fetch goes to a thread that can use it, if there is one.
5. No cycle issues more instructions than there are slots, and none issues before its inputs are ready.
6. A slowdown compares the same work: the same instructions, on a core that the job has to itself.
7. No program, however damaged, crashes the emulator or keeps it running forever.
8. A report is the same whether it came from a replay or from the Core, on any number of threads.
9. Every request counts exactly once, and its latency includes all its waiting. None starts before it
   arrives, or before the one ahead has finished.
10. The best setting meets the target, and no qualifying setting slows the background job less.
11. A served request has the same answer under every setting as it has alone.
12. A warm-up never changes when a request starts or finishes, or its answer.
13. Every row ranks the same requests: just those that arrive after the warm-up.
14. `assemble` changes no file when it refuses.
15. A best setting is never named from a slowdown that's too short to measure, or beside a
    background job that faulted in any row.
16. Every row of `compare` or `serve` that `--cycles` cut off says so, and no other does.

## Other rules
- A job finishes in the cycle in which the last of its instructions issues.
- Alone, a job has the same core and the whole queue, so its slowdown includes what a reservation
  costs it.
- A slowdown covers only the cycles in which both jobs ran. `run` also shows the whole job's.
- A job's time alone is the cycles that it needs to issue as many instructions as it did while both
  ran, even if they aren't the very same ones. If it then stalls even alone, none of that stall is
  blamed on the other job, however late it got there.
- Ties alternate with the last tie, whatever was fetched in between. The first goes to the urgent
  thread.
- The programs share no data. Each thread has its own memory and cache.
- A job that issued nothing while both ran has no slowdown figure, and shows "-".
- `run` and `compare` cut a job off after `--cycles`, which is 100 million unless it's given. That
  isn't an error, since bulk work may loop forever. The job's answer is "unfinished". Only its
  time alone for the overlap's work is measured past the cutoff.
- A slowdown can be below 1, since the other job may shake a loop out of a poor rhythm of fetch.
- A fault ends only the job that caused it, and the report is still printed. `run` also reports one
  that a job only gets to alone. `compare` reports only faults that finish a job while both ran.
- Reservations have to fit in the queue together, and leave each thread at least one entry to use.
- `compare` reserves 0, 1, 2, 4, 6 and 7 eighths of the queue for the urgent job, rounded down.
- The queue has 1 to 256 entries, each width is 1 to 16, and a miss adds 0 to 1,000 cycles.
- In assembly, a decimal number may be negative, down to -2^31, and wraps.
- In a byte program, an arithmetic instruction may have both rB and N. Its operand is their sum.
- `assemble` refuses to overwrite its source. It also refuses a source that's already a byte program,
  even a damaged one. It replaces any other output without asking.
- A message about a mistake in assembly quotes at most 60 bytes of the word.

## Other rules of `serve`
- An arrival is a cycle from 1 to 10^18 in decimal digits, with no sign, and is never less than the
  one before. Blank lines and ASCII whitespace around a number are ignored. Anything else is refused
  by its file and line, and so is a file with no requests.
- A request is one run of the urgent program, and is served if it halts. It may be fetched from its
  arrival on, but not before the cycle after the one ahead finished. Until then its thread keeps its
  reservation. Its latency counts both the cycle of its arrival and that of its finish.
- The background job starts in cycle 1, and may be fetched again in the cycle after each time that it
  finishes by halting.
- Registers, memory, the cache, results on their way, turns and ties carry over from run to run.
- A trial ends when the last request, or one that faults, finishes, or after `--cycles`.
- A fault ends its job for good, and is reported from any row. As in `compare`, it only counts once
  the job has finished, so a trial that ends before then has no fault, and no remark about one.
- The row `alone` has the whole core, whatever is reserved. The settings are `compare`'s, narrowed by
  `--policy` and `--reserve-urgent`. Those whose reservations don't fit are left out, and the command
  is refused if none is left.
- With `--warmup N`, cycles 1 to N are the warm-up, and a request is measured if it arrives after
  them. N is 0 by default. It's refused if it's negative, isn't less than `--cycles` or leaves no
  request to measure. If it's above 0, a third line of the heading gives it and the number measured.
- The median, p99 and worst have the ranks n/2, 99n/100 and n, rounded up, among the n measured
  requests. Unserved requests rank last, and show "-". The answer is the last served request's.
- `served`, the answer, faults, the exit code and `--cycles` cover the warm-up too.
- The background job's slowdown covers the trial from cycle N + 1 on, until its end or until the job
  finishes by a fault. It's "-" if the job issued nothing in those cycles. Alone it repeats too, and
  waiting to start again is a stall.
- After a warm-up, its time alone is that for the whole trial's work, less that for the warm-up's. A
  stall at the warm-up's end goes to the warm-up, as one at a trial's end goes to the trial. If the
  job issued something and the difference is 0, it counts as 1.
- Whether a row is too short goes by the cycles that its own slowdown covers, so a fault or `--cycles`
  can make it so, and so can covering none. The row `alone` is never too short.
- A setting qualifies for `--target` if it served every request in the file, neither job faulted, and
  its p99 is at most the target. The best has the least exact slowdown, with "-" as the greatest, then
  the lower p99, then the earlier row. "Best: none" and "Best: unknown" aren't errors.
- Counts of requests have commas, as in "Requests: 10,000".
