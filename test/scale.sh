#!/bin/sh
# A large job in trouble takes seconds, and not minutes. It starts in an empty folder.
set -eu

# The front end adopts the children of every collector. That should take about 3 seconds.
timeout 45 "$PROGRAM" -n 500000 --fanout 2 --samples 1 --loss 100 > out ||
  { echo "adopting from 500,000 collectors failed, or took over 45 seconds"; exit 1; }
grep -q '^Sample 1: 0 reported, 500,000 missing' out || { cat out; exit 1; }
