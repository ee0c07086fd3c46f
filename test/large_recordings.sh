#!/bin/sh
# Runs the built program, $PROGRAM, on large recordings.
set -eu
. "$(dirname "$0")/helpers.sh"

# Writes five samples with a line for each of $1 processes, out of order. $2 is an awk expression
# for the stack of process p in sample s, which may use `deep`, a run of 999 calls.
record() {
  awk -v n="$1" 'BEGIN {
    deep = "main"
    for (i = 1; i < 999; i++) deep = deep ";f"
    print "processes " n
    for (s = 1; s <= 5; s++) {
      print "sample"
      for (i = 0; i < n; i++) { p = (i * 7919 + s) % n; print p " " '"$2"' }
    }
  }' > stacks
}

# The deepest stacks are merged, saved and read back.
record 1000 'deep ";g" p'
run_within 60 --stacks stacks --save saved
expect_line 'Across the samples: 0 moved, 1,000 never moved.'
run_within 60 --stacks - --save - < saved
cmp out saved

# Folding them leaves a line for each group in the tree and the list, and no call inside the first f.
run_within 60 --stacks stacks --fold f --groups 1000
expect_line '  1000  main > f > …  [0-999]'
expect_line '  0: stuck in main > f > …'
[ "$(grep -c '─ …  .*← stuck$' out)" = 1000 ] && [ "$(grep -c ']  main > f > …$' out)" = 1000 ] ||
  fail_expecting '1,000 folded groups'

# No two stacks are the same, and every other process moves, so no two of a kind make a range.
record 100000 '"main;f" p "_" (p % 2 * s)'
run_within 60 --stacks stacks --groups 100000 --save saved
expect_line 'Across the samples: 50,000 moved, 50,000 never moved.'
LC_ALL=C sort stacks > expected
LC_ALL=C sort saved | cmp expected -
