#!/bin/sh
# Runs the built program, $PROGRAM, on a large job whose stacks are deep and mostly the same.
set -eu
. "$(dirname "$0")/helpers.sh"

# Prints a stack of $1 calls.
recursion() {
  awk -v depth="$1" 'BEGIN { printf "main"; for (i = 1; i < depth; i++) printf ";rec" }'
}

{
  echo 'processes 100000'
  for sample in 1 2 3 4 5; do printf 'sample\n0-99999 %s\n' "$(recursion 1000)"; done
} > stacks
run_within 60 --stacks stacks --save saved
expect_line '  0: waiting in rec > rec (one of 100,000)'
cmp stacks saved

# Ten processes leave the crowd at different depths, and the crowd's innermost call keeps changing.
{
  echo 'processes 100000'
  for sample in 1 2 3 4 5; do
    echo sample
    crowd=0-9
    for n in 0 1 2 3 4 5 6 7 8 9; do
      echo "$((n * 9999 + 10)) $(recursion $((n * 110 + 1)));lock_$n"
      crowd="$crowd,$((n * 9999 + 11))-$((n == 9 ? 99999 : n * 9999 + 10008))"
    done
    echo "$crowd $(recursion 999);step_$sample"
  done
} > stacks

# The depth costs little however many collectors there are, and whoever ends up asking whom.
for options in '' '--fanout 2' '--fanout 100000' '--crashes 3000 --loss 5'; do
  run_within 60 --stacks stacks $options
  expect_line 'Across the samples: 99,990 moved, 10 never moved.'
  expect_line '  10: stuck in main > lock_0'
done
