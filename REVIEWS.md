# Reviews

## 2027-01-07, of 08dffd5
**No bug found.**

### What I tried
- I wrote a separate model in C and Python, of the rules in README.md and NOTES.md, and compared the
  built program's figures and exit codes with it on about 52,000 random cases. All matched. They
  covered `run`, `compare`, `timeline` and `serve`, nested loops and tangled jumps, faults, queues of
  1 to 256, both widths, penalties of 0 to 1,000, cutoffs, 1 to 8 threads, tied arrivals, targets, and
  warm-ups that end at or just before an arrival. Four runs of up to 20 million cycles matched too.
- Odd files and options: CRLF, a byte order mark, empty and cut-short programs, numbers and registers
  that overflow, pipes, a full disk, options at 2^63 - 1, and each bad `--warmup`. `assemble` wouldn't
  overwrite its source through a symbolic link, a hard link or /dev/stdin.
- Jobs meant to defeat a replay, for 100 million cycles: random misses and branches, 2,000 different
  loops, and a program of 2 million instructions. None panicked. The slowest `run` took 16 s, and the
  slowest `compare` 50 s, on the largest core.

### For the owner to decide
Each of these follows NOTES.md, but could mislead a user. The likeliest to do so is first.

1. **After a late warm-up, `background` can be far from the truth, and `Best` goes by it.** This is
   the open question in NOTES.md.

       smt serve jobs/handler.s jobs/scan.s jobs/arrivals.txt --target 100 --warmup 472372

   This measures the last 2 requests. Under fewest-waiting, 8 reserved entries show 0.19x, as if the
   scan ran five times faster for sharing the core, and 16 show 6.80x. Over the last 20 requests,
   those are 1.28x and 1.82x. It names 8 as the best, with no warning, though 4 meet the target and
   cost the scan less over those 20. `--warmup 472391` shows 0.09x. With 5 requests over 5,000 cycles,
   the figures are sensible again. Should so short a measurement be flagged, or show `-`?
2. **A row doesn't show that its background job faulted, so its latencies can look too good.** In
   jobs/scan.s, make the 12 passes 1, and the `halt` a `div r1, r1, r0`, and serve the sample with
   `--target 100`. `turns 0` shows a median of 23 rather than 149, since its later requests have no
   neighbor. `turns 4` shows a p99 of 56 at 1.12x, yet the best is `turns, reserved 24` at 2.84x,
   which slowed the scan too much for it to reach its fault. The fault is reported, with exit code 1,
   but not which rows it was in. Should those rows be marked?
3. **Arrivals after `--cycles` are accepted without a word.** With the arrivals `1` and
   `1700000000000`, as from a log's timestamps, `serve` emulates 100 million cycles in each row, for
   9 s beside the scan and 35 s beside the transcoder, and exits with 0. Only `served` and the dashes
   show it, and `Best: none` reads as if no setting were good enough. Should it name `--cycles`?
4. **`compare` says nothing of a fault that comes after the other job's end.** Make the scan's `halt`
   a `div r1, r1, r0`. Beside jobs/handler.s, `run` reports the fault and exits with 1, and `compare`
   exits with 0. Is that wanted?
