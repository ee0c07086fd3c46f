#!/bin/sh
# Runs the built program, $PROGRAM, on made-up jobs at full size.
set -eu
. "$(dirname "$0")/helpers.sh"

"$PROGRAM" > out
expect_line 'Sample 5: 4,096 reported, 0 missing'
expect_line 'Across the samples: 4,094 moved, 2 never moved.'
expect_line '  2879: stuck in pack_buffer > pthread_mutex_lock'

# The same seed gives the same run.
"$PROGRAM" | diff out -

"$PROGRAM" --processes 100000 --job storage > out
expect_line 'Across the samples: 99,984 moved, 16 never moved.'

"$PROGRAM" --crashes 100 --loss 10 --silent 3 > out
expect_line 'Across the samples: 4,091 moved, 2 never moved, 3 not heard from twice.'

# Output that can't be written is an error.
if [ -w /dev/full ]; then
  status=0
  "$PROGRAM" > /dev/full 2> out || status=$?
  [ "$status" = 1 ] && grep -q '^stuck: the output is incomplete' out ||
    fail_expecting "exit code 1 and a complaint for a full disk (the code was $status)"
fi
