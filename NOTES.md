# Notes

## Open questions
- **What is a job's slowdown when the other job ends first?** The rest of its run would hide the
  harm. So the main figure covers only the cycles in which both jobs ran, and `run` also shows the
  figure for the whole job.
- **Do ties alternate with the last tie, or with the last fetch?** With the last tie, whatever was
  fetched in between. The first goes to the urgent thread.
- **May the programs share data?** No. The spec shares only issue slots and the queue, so each thread
  has its own memory and cache.

## Rules that must always hold
1. A program computes the same answer beside another as it does alone.
2. A thread never takes queue entries that are reserved for the other, and the queue never overflows.
3. Under the fewest-waiting policy, fetch goes to the eligible thread with the shorter backlog, and
   ties alternate.
4. Under every policy, fetch goes to a thread that can use it, if there is one.
5. No cycle issues more instructions than there are slots, and none issues before its inputs are ready.
6. A slowdown compares the same work: the same instructions, on a core that the job has to itself.
7. No program, however damaged, crashes the emulator or keeps it running forever.
