#!/bin/sh
# Runs the built program, $PROGRAM, on real threads and on large networks.
set -eu
. "$(dirname "$0")/helpers.sh"

# Hundreds of threads on a few cores use much CPU time, so these runs keep the shell's own limit.
cpu_seconds=$(ulimit -t)

expect_exit 1 check "$project/examples/ring.net"
expect_exit 1 run "$project/examples/ring.net" --no-escape --messages 9223372036854775807
expect_line out '^GRIDLOCK: 4 messages are stuck'
expect_exit 0 run "$project/examples/ring.net"
expect_delivered 100,000

awk -v side=8 -f "$project/examples/grid.awk" > mesh
expect_exit 0 run mesh --messages 10
expect_line out '^Escape lanes: none needed'
expect_delivered 40,320

torus 16 > torus
expect_exit 0 run torus --messages 1
expect_line out '256 nodes on 256 threads'
expect_delivered 65,280
expect_exit 1 run torus --no-escape --messages 1000000

# Random networks of 50 routes, on real threads. Each has a ring of routes, so each needs its lanes.
for seed in $(seq 1 30); do
  awk -v seed="$seed" 'BEGIN {
    srand(seed)
    n = 7 + int(rand() * 14)
    for (i = 0; i < n; i++) print "link", i, (i + 1) % n, 1 + int(rand() * 1.3)
    for (i = 0; i < n; i++) print "link", i, (i + 3) % n
    for (i = 0; i < n; i++) print "route", i, (i + 1) % n, (i + 2) % n
    for (i = n; i < 50; i++) {
      at = int(rand() * n)
      route = "route " at
      for (left = 1 + int(rand() * (n - 1)); left > 0; left -= stride) {
        stride = left >= 3 && rand() < 0.5 ? 3 : 1
        at = (at + stride) % n
        route = route " " at
      }
      print route
    }
  }' > "random$seed"
  expect_exit 0 run "random$seed" --messages 100 --threads $((2 + seed % 5 * 5))
  expect_delivered 5,000
done

# One very long cycle, which makes a very deep tree.
long_ring 100000 > ring
expect_exit 0 run ring
expect_line out 'A cycle of 100,000'
expect_delivered 100,000

# Thousands of senders wait for one buffer, which would take minutes if the hub polled them.
awk -v n=50000 'BEGIN {
  for (i = 0; i <= n; i++) print "link hub", i
  for (i = 1; i <= n; i++) print "route", i, "hub 0"
}' > hub
expect_exit 0 run hub
expect_delivered 100,000

# A buffer only takes memory for the messages that it holds.
printf 'link a b 4294967295\nroute a b\n' > wide
expect_exit 0 run wide
expect_delivered 100,000

if [ -w /dev/full ]; then
  code=0
  "$PROGRAM" check mesh > /dev/full 2> err || code=$?
  [ "$code" = 3 ] || { echo "lost output: exit code $code, not 3"; exit 1; }
  code=0
  "$PROGRAM" plan torus > /dev/full 2> err || code=$?
  [ "$code" = 3 ] || { echo "lost plan: exit code $code, not 3"; exit 1; }
fi
