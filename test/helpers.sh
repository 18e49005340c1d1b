# What the scripts in this folder share. Each runs in an empty folder, with the built program's path
# in $PROGRAM. This file has no #! line, so that it isn't run as a test.

project="$(dirname "$0")/.."

# Most commands take about a second, and work that grew with the square of the network's size would
# take a minute or more. This limit is on CPU time, so that a busy machine doesn't trip it.
cpu_seconds=15

# expect_exit CODE ARGUMENT...
# Runs the program, and leaves what it printed in the files `out` and `err`.
expect_exit() {
  expected=$1
  shift
  code=0
  (ulimit -t "$cpu_seconds" && exec timeout 120 "$PROGRAM" "$@" > out 2> err) || code=$?
  [ "$code" = "$expected" ] && return
  echo "$*: exit code $code, not $expected"
  tail -n 40 out err
  exit 1
}

# expect_line FILE PATTERN
expect_line() {
  grep -qE -- "$2" "$1" || { echo "expected '$2' in:"; head -n 100 "$1"; exit 1; }
}

# expect_delivered COUNT
expect_delivered() {
  expect_line out "^  delivered +$1\$"
  expect_line out '^Every message reached its destination exactly once'
}

# expect_round_trip FILE
# Adding the printed tree lines changes neither the report nor the plan, which is left in `out`.
expect_round_trip() {
  expect_exit 1 check "$1" --all
  mv out report
  expect_exit 0 plan "$1"
  mv out plan
  grep '^tree ' plan | cat "$1" - > with_trees
  expect_exit 1 check with_trees --all
  cmp out report
  expect_exit 0 plan with_trees
  cmp out plan
}

# long_ring SIZE
# Prints a ring in which each node sends two hops on, which makes one cycle of all its links.
long_ring() {
  awk -v n="$1" 'BEGIN {
    for (i = 0; i < n; i++) print "link", i, (i + 1) % n
    for (i = 0; i < n; i++) print "route", i, (i + 1) % n, (i + 2) % n
  }'
}

# torus SIDE
torus() {
  awk -v side="$1" -v wrap=1 -f "$project/examples/grid.awk"
}
