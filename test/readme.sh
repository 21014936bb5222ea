#!/bin/sh
set -e
# Runs each command in README.md as it's shown, and compares what it prints with what's shown.
top=$(dirname "$0")/..
mkdir tmp jobs
ln -s "$PROGRAM" tmp/smt
cp "$top"/jobs/* jobs

sed -n '/^```console$/,/^```$/p' "$top/README.md" | grep -v '^```' > shown
grep -q '^\$ tmp/smt compare' shown
sed -n 's/^\$ //p' shown | while read -r command; do
  echo "\$ $command"
  $command
done > out
diff shown out

# These are shown without their output.
sed -n 's/^    \(tmp\/smt .*\)/\1/p' "$top/README.md" > commands
[ -s commands ]
sh -e commands > out
