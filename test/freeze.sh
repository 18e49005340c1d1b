#!/bin/sh
# Without lanes, $PROGRAM has to report a freeze soon, however many messages are left to send.
set -eu
failures=0

# Runs the file `network` with a load that it could never finish.
expect_gridlock() {
  name=$1 seconds=$2 stuck=$3
  for threads in 1 2 3 256; do
    code=0
    timeout "$seconds" "$PROGRAM" run network --no-escape --messages 1000000000 \
      --threads "$threads" > out 2> err || code=$?
    [ "$code" = 1 ] && grep -q "^GRIDLOCK: $stuck messages are stuck" out && continue
    echo "$name, --threads $threads: exit code $code. Expected 1 in $seconds s, with $stuck stuck."
    tail -n 5 out err
    failures=$((failures + 1))
    return
  done
}

printf 'link a b\nlink b c\nlink c a\nroute a b c\nroute b c a\nroute c a b\nroute b a\n' > network
expect_gridlock "a triangle" 2 3

[ "$failures" = 0 ]
