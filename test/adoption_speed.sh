#!/bin/sh
# Runs the built program, $PROGRAM, on large jobs that lose their collectors.
set -eu
. "$(dirname "$0")/helpers.sh"

# One sample of a narrow tree, which has as many collectors as processes.
narrow='--fanout 2 --samples 1'

run_within 45 $narrow -n 500000 --loss 100
expect_match '^Sample 1: 0 reported, 500,000 missing'

# However the collectors are lost, adopting costs little beside a calm run on the same machine.
started=$(date +%s)
run_within 300 $narrow -n 250000
limit=$((3 * ($(date +%s) - started + 1)))
for trouble in '--loss 100' '--delay 1h' '--crashes 250000' '--crashes 250000 --delay 0ms'; do
  run_within "$limit" $narrow -n 250000 $trouble
  expect_match '^Adopted the children of 250,00. collectors'
done
