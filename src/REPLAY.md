# How a replay works

`timeline` and `serve` run the *Core* (core.stet), which emulates every cycle, even in a lull between
requests. `run` and `compare` get the same answers by *replay*:

1. Each program is executed once, whatever the number of trials, into a trace of its branches and
   cache misses (tracer.stet). The trace is made of *tokens*, which each hold a few of those
   (token.stet). A hot loop runs 256 passes at a time, in vectors (kernel.stet).
2. The core's timing is a function from one state to the next, up to 16 cycles later (pipeline.stet).
   A state holds no absolute times, so loops keep coming back to the same ones.
3. Each such step is worked out once, and after that it's looked up in a *memo* (replay.stet).
4. The tracers and the trials share the processors (survey.stet).

Some jobs seldom repeat a state, such as those that miss the cache at random. A replay then gives up,
and its trial runs on the Core (direct.stet). That only changes how long it takes.

These are for 2 million requests beside 150 passes of the scan, or 5 million blocks of the
transcoder, on four shared cores (test/load.sh):

| | scan | transcoder |
|-|-|-|
| `run` | 0.09 s, 11 MB | 0.04 s, 7 MB |
| `compare` | 0.65 s, 42 MB | 0.12 s, 16 MB |
| `serve`, for 10,000 requests over 5 million cycles (test/serve.sh) | 0.6 s, 13 MB | 1.5 s, 13 MB |

## Where its proofs stop
README.md says what's proved and what's only tested. For a replay, these are the details behind that.

A tracer's one execution is proved to end with the same answer as the Core's, even where a hot loop
runs in vectors. That rests on checks at run time, of the loop's plan (plan_check.stet) and of its
counters in each batch. A loop that fails one is interpreted. Executing an instruction is proved not to
panic, short of 2^61 misses and stores or a counter of 2^63.

The rules of fetch, of the queue and of the issue slots are proved of each cycle that a replay works
out. They also hold from one step to the next, since a saved state keeps the backlogs, the next turn or
tie, and any fetch that's under way. A step is only reused for the same state, the same piece of trace
and the same returning misses.

That a replay's timing is the Core's is only tested. The proofs stop at these:

- The tokens, which say which branches were taken and which accesses missed. They're checked one by
  one against the proved machine, on loops of any shape (plain_trace.tests).
- Which instructions are waiting, and when their inputs are ready. It's proved that one is booked
  after the inputs that it has recorded, but not that those are the right ones, or survive saving.
  The same goes for whether a thread has halted or is recovering from a misprediction.
- Following the steps that are looked up, adding up their cycles and counters, and where it stops.
  It's proved that a job alone has the whole queue, and is given its trial's count of instructions to
  issue, but not that the time found is right.
- Giving each tracer its own program, and passing its answer on to the report.

Whole reports are compared with the Core's on random programs and cores, up to the limit of every
option (experiment.tests), with the turns ending in any order (survey.tests), and on large
jobs (test/). Each way of giving up is tested with a small limit. A full memo is also tested at its
real size, and so is 128 MB of trace, by slow/long_trace.sh, which the gate doesn't run.

The sums and indexes of the rest of the replay are checked at run time, as is that it takes no more
from the queue than is there. So are those of the code that plans a hot loop.
