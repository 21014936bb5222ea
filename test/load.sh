#!/bin/sh
set -e
# Runs the built program on jobs of tens of millions of cycles. load.expected was printed by a
# version that ran every cycle of every trial on the Core.
here=$(dirname "$0")
sed 's/r1, 200000 /r1, 2000000 /' "$here/../jobs/requests.s" > requests.s
sed 's/r3, 12 /r3, 150 /' "$here/../jobs/scan.s" > scan.s
sed 's/r1, 500000 /r1, 5000000 /' "$here/../jobs/transcode.s" > transcode.s

# The tracers and the replays take their turns in a different order on each number of threads.
for threads in 1 2 8; do
  for background in scan.s transcode.s; do
    STET_CORES=$threads "$PROGRAM" run requests.s $background
    STET_CORES=$threads "$PROGRAM" compare requests.s $background
  done > out
  diff "$here/load.expected" out
done
