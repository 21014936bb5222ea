#!/bin/sh
set -e
# Runs the built program on the largest cores, and on jobs that make a replay give up at its real
# limits. limits.expected was printed by a version that ran every cycle on the Core.
here=$(dirname "$0")
jobs=$here/../jobs
sed 's/r1, 200000 /r1, 200000000 /' "$jobs/requests.s" > requests.s

# One load in $1 + 1 is from another 1,024 words, and misses the cache.
stray() {
  printf '%s\n' 'top: mul r2, r2, 1664525' 'add r2, r2, 1013904223' 'shr r3, r2, 22' \
    'shr r6, r2, 5' "and r6, r6, $1" 'bne r6, r0, hit' 'add r3, r3, 1024' \
    'hit: load r4, r3, 0' 'add r5, r5, r4' 'jump top' > stray.s
}

{
  # This learns slowly enough to go on until its memo is full.
  stray 127
  "$PROGRAM" run requests.s stray.s --cycles 60000000

  # This is soon learning too much to beat the Core.
  stray 1
  "$PROGRAM" compare requests.s stray.s --cycles 1000000

  largest='--queue 256 --fetch-width 16 --issue-width 16 --miss-penalty 1000'
  for background in scan.s transcode.s; do
    "$PROGRAM" run "$jobs/requests.s" "$jobs/$background" $largest --policy fewest-waiting
    "$PROGRAM" compare "$jobs/requests.s" "$jobs/$background" $largest
  done
} > out
diff "$here/limits.expected" out
