#!/bin/sh
set -e
# Takes minutes, so the gate doesn't run it. From an empty folder: PROGRAM=path/to/smt sh this.
#
# The trials drift so far apart that the survey gives up at 128 MB of trace. long_trace.expected was
# printed by a version that ran every cycle on the Core.
here=$(dirname "$0")
sed 's/r1, 200000 /r1, 200000000 /' "$here/../jobs/requests.s" > requests.s
"$PROGRAM" compare requests.s requests.s --cycles 400000000 > out
diff "$here/long_trace.expected" out
