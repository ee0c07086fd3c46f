#!/bin/sh
# Runs the built program, $PROGRAM, at full size. It starts in an empty folder.
set -eu

expect_line() {
  grep -qxF -- "$1" out || { echo "expected the line '$1', but got:"; cat out; exit 1; }
}

"$PROGRAM" > out
expect_line 'Sample 5: 4,096 reported, 0 missing'
expect_line 'Across the samples: 4,094 moved, 2 never moved.'
expect_line '  2879: stuck in pack_buffer > pthread_mutex_lock'

# The same seed gives the same run.
"$PROGRAM" | diff out -

"$PROGRAM" --processes 100000 --job storage > out
expect_line 'Across the samples: 99,984 moved, 16 never moved.'

"$PROGRAM" --crashes 100 --loss 10 --silent 3 > out
expect_line 'Across the samples: 4,091 moved, 2 never moved, 3 not heard from twice.'

# Output that can't be written is an error.
if [ -w /dev/full ]; then
  status=0
  "$PROGRAM" > /dev/full 2> out || status=$?
  [ "$status" = 1 ] && grep -q '^stuck: the output is incomplete' out ||
    { echo "expected exit code 1 for a full disk, but got $status:"; cat out; exit 1; }
fi
