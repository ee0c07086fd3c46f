# The scripts beside this file share these helpers. Each script starts in an empty folder, with the
# built program's path in $PROGRAM. This file has no #! line, so that it isn't run as one of them.

# Runs the program for at most $1 seconds with the other arguments, and keeps its output in `out`.
run_within() {
  seconds=$1
  shift
  timeout "$seconds" "$PROGRAM" "$@" > out ||
    { echo "'$*' failed, or took over $seconds seconds"; exit 1; }
}

# Ends the script, saying that $1 was expected and showing the start of `out`.
fail_expecting() {
  echo "expected $1, but got:"
  head -c 4000 out
  exit 1
}

expect_line() {
  grep -qxF -- "$1" out || fail_expecting "the line '$1'"
}

expect_match() {
  grep -q -- "$1" out || fail_expecting "a line that matches '$1'"
}
