# Reviews

## 2027-01-07, of 08dffd5
**No bug found.**

### What I tried
- I wrote a separate model in C and Python, of the rules in README.md and NOTES.md, and compared the
  built program's figures and exit codes with it on about 52,000 random cases. All matched. They
  covered `run`, `compare`, `timeline` and `serve`, nested loops and tangled jumps, faults, queues of
  1 to 256, both widths, penalties of 0 to 1,000, cutoffs, 1 to 8 threads, tied arrivals, targets, and
  warm-ups that end at or just before an arrival. Four runs of up to 20 million cycles matched too.
- Odd files and options: CRLF, a byte order mark, empty and cut-short programs, numbers and registers
  that overflow, pipes, a full disk, options at 2^63 - 1, and each bad `--warmup`. `assemble` wouldn't
  overwrite its source through a symbolic link, a hard link or /dev/stdin.
- Jobs meant to defeat a replay, for 100 million cycles: random misses and branches, 2,000 different
  loops, and a program of 2 million instructions. None panicked. The slowest `run` took 16 s, and the
  slowest `compare` 50 s, on the largest core.

### For the owner to decide
Each of these follows NOTES.md, but could mislead a user. The likeliest to do so is first.

1. **After a late warm-up, `background` can be far from the truth, and `Best` goes by it.** This is
   the open question in NOTES.md.

       smt serve jobs/handler.s jobs/scan.s jobs/arrivals.txt --target 100 --warmup 472372

   This measures the last 2 requests. Under fewest-waiting, 8 reserved entries show 0.19x, as if the
   scan ran five times faster for sharing the core, and 16 show 6.80x. Over the last 20 requests,
   those are 1.28x and 1.82x. It names 8 as the best, with no warning, though 4 meet the target and
   cost the scan less over those 20. `--warmup 472391` shows 0.09x. With 5 requests over 5,000 cycles,
   the figures are sensible again. Should so short a measurement be flagged, or show `-`?
2. **A row doesn't show that its background job faulted, so its latencies can look too good.** In
   jobs/scan.s, make the 12 passes 1, and the `halt` a `div r1, r1, r0`, and serve the sample with
   `--target 100`. `turns 0` shows a median of 23 rather than 149, since its later requests have no
   neighbor. `turns 4` shows a p99 of 56 at 1.12x, yet the best is `turns, reserved 24` at 2.84x,
   which slowed the scan too much for it to reach its fault. The fault is reported, with exit code 1,
   but not which rows it was in. Should those rows be marked?
3. **Arrivals after `--cycles` are accepted without a word.** With the arrivals `1` and
   `1700000000000`, as from a log's timestamps, `serve` emulates 100 million cycles in each row, for
   9 s beside the scan and 35 s beside the transcoder, and exits with 0. Only `served` and the dashes
   show it, and `Best: none` reads as if no setting were good enough. Should it name `--cycles`?
4. **`compare` says nothing of a fault that comes after the other job's end.** Make the scan's `halt`
   a `div r1, r1, r0`. Beside jobs/handler.s, `run` reports the fault and exits with 1, and `compare`
   exits with 0. Is that wanted?

## 2027-01-07, of d7d1c1d
**No bug found.** The code is the same as in the review above, so I looked where that one didn't.

### What I tried
- Long replays, of which it had only four. I built a copy that runs every trial on the Core, and
  compared whole reports and exit codes of `run` and `compare` with it, on 1 to 8 threads. All
  matched. That checks a replay against the Core, and not the Core against the rules.
  - 8,400 random pairs of jobs, cut off after 15,000 to 60 million cycles. They had several phases,
    nested loops whose counts straddle a replay's groups and batches, early exits, rare branches,
    pointer chasing and bursts of up to 270 accesses.
  - 20,000 pairs of byte programs, with jumps up to 2^32 - 1, both rB and N, and flipped bits.
  - One `run` of 4.4 billion cycles, whose counts pass 2^32.
- Whether a replay can be much slower than the Core. The four worst of those pairs took at most 0.7 s
  longer, at 1, 4 and 16 million cycles.
- `serve` with 10 million requests, spread out or all in cycle 1. That took 8 to 14 s, and up to 1 GB.
  On the sample, trying reservations between the usual ones saved the scan at most 0.02x.
- `assemble` onto its source by `..`, a trailing slash or /dev/stdout, and onto a folder or a dangling
  link. One pipe as both jobs, `-`, a closed output, a file name that isn't UTF-8, files in the wrong
  order, lone CRs, odd numbers in assembly and options, and a `timeline` at its jobs' last cycle.
- The README's tables for `compare` and `serve` match what the program prints.

### For the owner to decide
Both follow NOTES.md. The four questions above are still open.

1. **`compare` doesn't say how little of the jobs its chart covers.** It prints neither the cycles in
   which both ran, nor that `--cycles` cut them off. `run` shows both.

       smt compare jobs/handler.s jobs/scan.s

   The handler ends after 215 cycles, so every row shows 1.00x for it, as if the scan were harmless.
   Under `turns 0`, `serve` shows the same pair's median going from 15 to 149. Likewise
   `smt compare jobs/requests.s jobs/scan.s --cycles 10000` only sees the scan fill its log. It shows
   1.44x in each `turns` row, where the whole chart goes from 10.90x to 1.04x, and exits with 0.
   Should the chart give those cycles, or flag a cutoff?
2. **`assemble` with its two files swapped destroys the assembly.** After
   `smt assemble scan.s -o scan.smt`, the slip `smt assemble scan.smt -o scan.s` replaces scan.s with
   the bytes, prints nothing and exits with 0. No command turns them back into text. Its help calls
   SOURCE "the assembly text". Should it refuse a source that's already a byte program?
