#!/bin/sh
set -e
# Runs the built program on the sample requests, and on ten thousand over five million cycles.
here=$(dirname "$0")
jobs=$here/../jobs

# README.md shows rows of this report.
"$PROGRAM" serve "$jobs/handler.s" "$jobs/scan.s" "$jobs/arrivals.txt" --target 100 > out
sed -n '/^    policy .* served/,/^    Best/s/^    //p' "$here/../README.md" > shown
grep -q '^Best' shown
if grep -vxFf out shown; then echo "README.md has those rows wrong"; exit 1; fi

for lap in 0 1 2 3 4 5 6 7 8 9; do
  awk -v lap=$lap '{ print $1 + lap * 500000 }' "$jobs/arrivals.txt"
done > arrivals

# This was worked out without the emulator. Both background jobs halt and start again on the way.
answer=2136976167
for background in scan.s transcode.s; do
  "$PROGRAM" serve "$jobs/handler.s" "$jobs/$background" arrivals > out
  [ "$(grep -cE " 10,000 .* $answer\$" out)" = 19 ] || { cat out; exit 1; }
done

STET_CORES=1 "$PROGRAM" serve "$jobs/handler.s" "$jobs/transcode.s" arrivals | diff out -
