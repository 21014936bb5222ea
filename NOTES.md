# Notes

## Open questions
- **How much of a stall should be forgiven at the overlap's end?** Now it's all of it, even if the
  job only got there in the last cycle. So a job of one missing load, shut out of fetch for 120 of
  127 cycles, shows 1.00x. It could be forgiven only as much as it had sat through, which a replay
  doesn't record. The difference is about one miss at most, so it matters in short runs, or to a
  starved job.
- **What is a job's slowdown when the other job ends first?** The rest of its run would hide the
  harm. So the main figure covers only the cycles in which both jobs ran, and `run` also shows the
  figure for the whole job.
- **Do ties alternate with the last tie, or with the last fetch?** With the last tie, whatever was
  fetched in between. The first goes to the urgent thread.
- **Is "the same work" the same instructions, or as many?** Instructions issue out of order, so when
  the overlap ends, a few of those that have issued may not be the ones that issue first alone. The
  job alone runs the same instructions, and is timed until as many have issued. Timing the very same
  ones made a cycle's difference to the sample jobs, but can make thousands behind a chain of
  misses.
- **May the programs share data?** No. The spec shares only issue slots and the queue, so each thread
  has its own memory and cache.

## Rules that must always hold
1. A program computes the same answer beside another as it does alone.
2. A thread never takes queue entries that are reserved for the other, and the queue never overflows.
3. Under the fewest-waiting policy, fetch goes to the eligible thread with the shorter backlog, and
   ties alternate.
4. Under every policy, fetch goes to a thread that can use it, if there is one.
5. No cycle issues more instructions than there are slots, and none issues before its inputs are ready.
6. A slowdown compares the same work: the same instructions, on a core that the job has to itself.
7. No program, however damaged, crashes the emulator or keeps it running forever.
8. A report is the same whether it came from a replay or from the Core, on any number of threads.

## Other rules
- A job finishes in the cycle in which the last of its instructions issues.
- Alone, a job has the same core and the whole queue, so its slowdown includes what a reservation
  costs it.
- A job's time alone is the cycles that it needs to issue as many instructions as it did while both
  ran. If it then stalls even alone, that stall isn't blamed on the other job.
- A job that issued nothing while both ran has no slowdown figure, and shows "-".
- `run` and `compare` cut a job off after `--cycles`, which is 100 million unless it's given. That
  isn't an error, since bulk work may loop forever. The job's answer is "unfinished". Only its
  time alone for the overlap's work is measured past the cutoff.
- A slowdown can be below 1, since the other job may shake a loop out of a poor rhythm of fetch.
- A fault ends only the job that caused it, and the report is still printed. `run` also reports one
  that a job only gets to alone.
- Reservations have to fit in the queue together, and leave each thread at least one entry to use.
- `compare` reserves 0, 1, 2, 4, 6 and 7 eighths of the queue for the urgent job, rounded down.
- The queue has 1 to 256 entries, each width is 1 to 16, and a miss adds 0 to 1,000 cycles.
- In assembly, a decimal number may be negative, down to -2^31, and wraps.
- In a byte program, an arithmetic instruction may have both rB and N. Its operand is their sum.
- `assemble` refuses to overwrite its source.
- A message about a mistake in assembly quotes at most 60 bytes of the word.
