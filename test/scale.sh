#!/bin/sh
# Runs the built program, $PROGRAM, on large jobs that lose their collectors.
set -eu

# Runs one sample of a narrow tree, which has as many collectors as processes.
sample_within() {
  seconds=$1
  shift
  timeout "$seconds" "$PROGRAM" --fanout 2 --samples 1 "$@" > out ||
    { echo "'$*' failed, or took over $seconds seconds"; exit 1; }
}

sample_within 45 -n 500000 --loss 100
grep -q '^Sample 1: 0 reported, 500,000 missing' out || { cat out; exit 1; }

# However the collectors are lost, adopting costs little beside a calm run on the same machine.
started=$(date +%s)
sample_within 300 -n 250000
limit=$((3 * ($(date +%s) - started + 1)))
for trouble in '--loss 100' '--delay 1h' '--crashes 250000' '--crashes 250000 --delay 0ms'; do
  sample_within "$limit" -n 250000 $trouble
  grep -q '^Adopted the children of 250,00. collectors' out || { cat out; exit 1; }
done
