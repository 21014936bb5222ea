#!/bin/sh
set -e
# Runs the built program, $PROGRAM, on the sample jobs, for millions of cycles.
jobs=$(dirname "$0")/../jobs

# These were worked out without the emulator.
requests=856124825
scan=1803599872
transcode=3733278784

# Takes the two answers, and then the arguments of `run`.
expect_answers() {
  pattern="answer (together|alone) +$1 +$2\$"
  shift 2
  "$PROGRAM" run "$@" > out
  [ "$(grep -cE "$pattern" out)" = 2 ] || { echo "wrong answers from run $*"; cat out; exit 1; }
}

for policy in turns fewest-waiting priority; do
  expect_answers $requests $scan "$jobs/requests.s" "$jobs/scan.s" --policy $policy
  expect_answers $requests $transcode "$jobs/requests.s" "$jobs/transcode.s" --policy $policy \
    --reserve-urgent 24 --reserve-background 8
done

"$PROGRAM" assemble "$jobs/scan.s" -o scan.smt
expect_answers $scan $scan scan.smt scan.smt

# The smallest core, and the largest.
expect_answers $requests $scan "$jobs/requests.s" "$jobs/scan.s" \
  --queue 1 --fetch-width 1 --issue-width 1 --miss-penalty 0
expect_answers $scan $transcode "$jobs/scan.s" "$jobs/transcode.s" \
  --queue 256 --fetch-width 16 --issue-width 16 --miss-penalty 1000

# Two jobs that never stop keep the largest queue full, in front of one issue slot.
printf 'top: set r1, 1\nset r2, 2\nset r3, 3\njump top\n' > spin.s
expect_answers unfinished unfinished spin.s spin.s --queue 256 --issue-width 1 --cycles 20000000
grep -qE 'slowdown +2.00x +2.00x$' out
