#!/bin/sh
# Without lanes, $PROGRAM has to report a freeze soon, however many messages are left to send.
set -eu
. "$(dirname "$0")/helpers.sh"
failures=0

# Whether the report accounts for every message, and has from $1 to $2 of them stuck.
has_stuck() {
  tr -d , < out | awk -v least="$1" -v most="$2" '
    $1 == "accepted" || $1 == "delivered" || $1 == "GRIDLOCK:" { count[$1] = $2 }
    END {
      stuck = count["GRIDLOCK:"]
      exit !(least <= stuck && stuck <= most && count["accepted"] == count["delivered"] + stuck)
    }'
}

# Runs the file `network` with a load that it could never finish. The circle has `slots` in all, and
# the `approach` to it may not have filled when the routes stop sending.
expect_gridlock() {
  name=$1 seconds=$2 slots=$3 approach=${4:-0}
  for threads in 1 2 3 256; do
    code=0
    timeout "$seconds" "$PROGRAM" run network --no-escape --messages 1000000000 \
      --threads "$threads" > out 2> err || code=$?
    [ "$code" = 1 ] && has_stuck "$slots" $((slots + approach)) && continue
    echo "$name, --threads $threads: exit code $code. Expected 1 in $seconds s, with $slots stuck."
    tail -n 1 out; cat err
    failures=$((failures + 1))
    return
  done
}

printf 'link a b\nlink b c\nlink c a\nroute a b c\nroute b c a\nroute c a b\nroute b a\n' > network
expect_gridlock "a triangle" 2 3

# Prints a ring of `size` buffers with `slots` each, which is sure to freeze: a route comes to it
# along `approach` links, and goes round until it's full. A route that shares its nodes runs freely.
trap_ring() {
  awk -v size="$1" -v slots="$2" -v approach="$3" 'BEGIN {
    for (i = 0; i < size; i++) print "link", i, (i + 1) % size, slots
    for (i = approach; i > 0; i--) print "link", -i, 1 - i
    print "link 0 exit"
    printf "route"
    for (i = -approach; i <= 100 * size; i++) printf " %d", i < 0 ? i : i % size
    print " exit"
    print "route 2 1 0 exit"
  }' > network
  expect_gridlock "size $1, slots $2, approach $3" 20 $(($1 * $2)) "$3"
}

#         size  slots  approach
trap_ring 3     20000  0
trap_ring 200   2      0
trap_ring 5     7      300

# A very long circle, beside a route that shares nothing with it. This takes about 2 s, so a look
# whose time grew with the square of the circle would miss the limit.
{ long_ring 400000; echo 'link x y'; echo 'route x y'; } > network
expect_gridlock "a long ring" 20 400000

# A circle that's crowded but can't freeze, since one of its buffers has room for every message.
printf 'link a b\nlink b c\nlink c a 1000000\nroute a b c\nroute b c a\nroute c a b\n' > network
for threads in 1 3; do
  "$PROGRAM" run network --no-escape --messages 50000 --threads "$threads" > out
  grep -qE '^  delivered +150,000$' out
  tail -n 1 out | grep -q '^The network still has a dangerous cycle'
done

[ "$failures" = 0 ]
