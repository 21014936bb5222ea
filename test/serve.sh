#!/bin/sh
set -e
# Runs the built program on the sample requests, and on ten thousand over five million cycles.
here=$(dirname "$0")
jobs=$here/../jobs

# Takes serve's options, and reads some of the lines that it has to print for the sample.
expect_lines() {
  "$PROGRAM" serve "$jobs/handler.s" "$jobs/scan.s" "$jobs/arrivals.txt" "$@" > out < /dev/null
  if grep -vxFf out; then echo "serve $* didn't print those lines"; exit 1; fi
}

expect_lines --target 100 <<'END'
policy          reserved  served  median  p99  worst  background      answer
alone                  -   1,000      15   51    226           -  1602573824
turns                  0   1,000     149  482    620       1.00x  1602573824
turns                  4   1,000      15   59    226       1.12x  1602573824
turns                 28   1,000      15   51    226       4.11x  1602573824
fewest-waiting         0   1,000      50  239    286       1.00x  1602573824
priority               0   1,000      50  239    286       1.00x  1602573824

Best: turns, reserved 4
END

expect_lines --target 100 --warmup 5000 <<'END'
Warm-up: through cycle 5,000. Requests after it: 984

policy          reserved  served  median  p99  worst  background      answer
alone                  -   1,000      15   49     56           -  1602573824
turns                  0   1,000     149  484    620       1.00x  1602573824
turns                  4   1,000      15   55     65       1.12x  1602573824
turns                 28   1,000      15   49     56       4.24x  1602573824
fewest-waiting         0   1,000      50  232    259       1.00x  1602573824
priority               0   1,000      50  232    259       1.00x  1602573824

Best: turns, reserved 4
END

# The p99 of a short file is its worst, so only a warm-up lets a setting meet the target.
head -n 99 "$jobs/arrivals.txt" > arrivals
"$PROGRAM" serve "$jobs/handler.s" "$jobs/scan.s" arrivals --target 100 > out
grep -qx 'Best: none' out
"$PROGRAM" serve "$jobs/handler.s" "$jobs/scan.s" arrivals --target 100 --warmup 5000 > out
grep -qx 'Best: fewest-waiting, reserved 4' out

# The last two requests are over too soon to give a slowdown.
"$PROGRAM" serve "$jobs/handler.s" "$jobs/scan.s" "$jobs/arrivals.txt" --target 100 \
  --warmup 472372 > out
[ "$(grep -cE ' - +[0-9]+  too short to measure$' out)" = 18 ] || { cat out; exit 1; }
grep -qx 'Best: unknown' out

# A scan of one pass that ends in a fault only gets there in some rows.
sed 's/r3, 12 /r3, 1 /; s/halt  r15/div r1, r1, r0/' "$jobs/scan.s" > faulty.s
code=0
"$PROGRAM" serve "$jobs/handler.s" faulty.s "$jobs/arrivals.txt" --target 100 > out 2> err || code=$?
[ $code = 1 ]
grep -qE '^turns +0 .*  background faulted$' out
grep -qE '^turns +24 .*[0-9]$' out
grep -qx 'Best: unknown' out

for lap in 0 1 2 3 4 5 6 7 8 9; do
  awk -v lap=$lap '{ print $1 + lap * 500000 }' "$jobs/arrivals.txt"
done > arrivals

# This was worked out without the emulator. Both background jobs halt and start again on the way.
answer=2136976167
for background in scan.s transcode.s; do
  "$PROGRAM" serve "$jobs/handler.s" "$jobs/$background" arrivals > out
  [ "$(grep -cE " 10,000 .* $answer\$" out)" = 19 ] || { cat out; exit 1; }
done

STET_CORES=1 "$PROGRAM" serve "$jobs/handler.s" "$jobs/transcode.s" arrivals | diff out -

# Half of them in a warm-up are served all the same.
"$PROGRAM" serve "$jobs/handler.s" "$jobs/scan.s" arrivals --warmup 2500000 > out
grep -qx 'Warm-up: through cycle 2,500,000. Requests after it: 5,000' out
[ "$(grep -cE " 10,000 .* $answer\$" out)" = 19 ] || { cat out; exit 1; }
