# Notes

## Rules that must always hold
1. A program, and each request that it serves, has the same answer under every setting as it has alone.
2. A thread never takes queue entries that are reserved for the other, and the queue never overflows.
3. Fetch goes to an eligible thread, if there is one. Under the fewest-waiting policy, it goes to the
   one with the shorter backlog, and ties alternate.
4. No cycle issues more instructions than there are slots, and none issues before its inputs are ready.
5. A slowdown compares the same work: the same program, on the same core, which the job has to itself.
6. No program, however damaged, crashes the emulator or keeps it running forever.
7. A report is the same whether it came from a replay or from the Core, on any number of threads.
8. Every request counts exactly once, and its latency includes all its waiting. None starts before it
   arrives, or before the one ahead has finished.
9. A warm-up never changes when a request starts or finishes, or its answer. Every row ranks just the
   requests that arrive after it.
10. The best setting meets the target, and no qualifying setting slows the background job less. None
    is named from a slowdown that's too short to measure, or if the background job faulted in any row.
11. Every row of `compare` or `serve` that `--cycles` cut off says so, and no other does.
12. `assemble` changes no file when it refuses.

## Other rules
### Timing and slowdowns
- A job finishes in the cycle in which the last of its instructions issues.
- Ties alternate with the last tie, whatever was fetched in between. The first goes to the urgent
  thread.
- A job's time alone is the cycles that it needs, with the whole queue, to issue as many instructions
  as it did while both ran, even if they aren't the very same ones. A stall that follows even alone
  counts too, up to the time that both ran. In `serve`, the background job repeats alone as well, and
  waiting to start again is a stall. After a warm-up, its time alone is that for the whole trial's
  work less that for the warm-up's, and is at least 1 if it issued anything.
- A job that issued nothing in the cycles that its slowdown covers shows "-".
- A slowdown can be below 1, since the other job may shake a loop out of a poor rhythm of fetch.

### Cutoffs and faults
- A cutoff by `--cycles` isn't an error, and the job's answer is "unfinished". Only a job's time alone
  for the work that it did while both ran is measured past the cutoff.
- A fault ends only the job that caused it, for good, and the report is still printed. It counts once
  that job has finished. `compare` reports a fault that finishes a job while both ran, and `serve` one
  that does so before any row's trial has ended. `run` also reports one that a job only gets to alone.

### Options and files
- The queue has 1 to 256 entries, each width is 1 to 16, and a miss adds 0 to 1,000 cycles.
- Reservations have to fit in the queue together, and leave each thread at least one entry to use.
- `compare` and `serve` reserve 0, 1, 2, 4, 6 and 7 eighths of the queue for the urgent job, rounded
  down. `serve` leaves out the settings that don't fit, and is refused if none is left.
- In assembly, a decimal number may be negative, down to -2^31, and wraps.
- In a byte program, an arithmetic instruction may have both rB and N. Its operand is their sum.
- `assemble` refuses to overwrite its source, but replaces any other output without asking. It refuses
  a source that's already a byte program, even a damaged one.
- A message about a mistake in assembly quotes at most 60 bytes of the word.
- An arrival is a cycle from 1 to 10^18 in decimal digits, with no sign, and is never less than the
  one before. Blank lines and ASCII whitespace around a number are ignored. Anything else is refused
  by its file and line, and so is a file with no requests.
- `--warmup` is refused if it's negative, isn't less than `--cycles` or leaves no request to measure.

### Serving requests
- A request is served if it halts. It may be fetched from its arrival on, but not before the cycle
  after the one ahead finished. Until then its thread keeps its reservation. Its latency counts both
  the cycle of its arrival and that of its finish.
- The background job starts in cycle 1, and may be fetched again in the cycle after each time that it
  finishes by halting. Results on their way, turns and ties carry over from run to run.
- A trial ends when the last request, or one that faults, finishes, or after `--cycles`.
- The row `alone` has the whole core, whatever is reserved. A row's answer is its last served request's.
- The median, p99 and worst have the ranks n/2, 99n/100 and n, rounded up, among the n measured
  requests.
- The background job's slowdown covers the cycles after the warm-up, until the trial ends or the job
  finishes by a fault. Whether a row is too short to measure goes by those cycles, even if there are
  none. The row `alone` is never too short.
- The best setting has the least exact slowdown, with "-" as the greatest, then the lower p99, then
  the earlier row. "Best: none" and "Best: unknown" aren't errors.
- A warm-up above 0 adds a third line to the heading, which gives it and the number of requests
  measured. Counts of requests have commas, as in "Requests: 10,000".
