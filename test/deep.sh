#!/bin/sh
# Runs the built program, $PROGRAM, on a large job whose stacks are deep and mostly the same.
set -eu

# Prints a stack of $1 calls.
recursion() {
  awk -v depth="$1" 'BEGIN { printf "main"; for (i = 1; i < depth; i++) printf ";rec" }'
}

examine() {
  timeout 60 "$PROGRAM" --stacks stacks "$@" > out ||
    { echo "'--stacks stacks $*' failed, or took over a minute"; exit 1; }
}

expect_line() {
  grep -qxF -- "$1" out || { echo "expected the line '$1', but got:"; head -c 4000 out; exit 1; }
}

{
  echo 'processes 100000'
  for sample in 1 2 3 4 5; do printf 'sample\n0-99999 %s\n' "$(recursion 1000)"; done
} > stacks
examine --save saved
expect_line '  0: waiting in rec > rec (one of 100,000)'
cmp stacks saved
