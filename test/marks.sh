#!/bin/sh
# Runs $PROGRAM on marked links, on a torus and among 200,000 nodes.
set -eu
. "$(dirname "$0")/helpers.sh"
n=200000

# The last plan has no lane or tree edge on a link that this file marks.
expect_off_marks() {
  awk 'NR == FNR { if ($1 == "nolane") is_marked[$2, $3] = is_marked[$3, $2] = 1; next }
    ($1 == "tree" || $1 == "lane") && ($2, $3) in is_marked { print "marked:", $0; exit 1 }' "$1" out
}

# Marks on all the links that wrap leave the torus a mesh, which is rooted in its middle.
torus 16 > torus
awk 'BEGIN { for (i = 0; i < 16; i++) { print "nolane 0," i, "15," i; print "nolane", i ",15", i ",0" } }' |
  cat torus - > marked
expect_round_trip marked
expect_off_marks marked
expect_line out '^node [78],[78] 0$'
expect_exit 0 run marked --messages 1 --threads 4
expect_delivered 65,280

# Every link of the ring is marked, so it's refused until there are other links.
long_ring $n > ring
awk -v n=$n 'BEGIN { for (i = 0; i < n; i++) print "nolane", i, (i + 1) % n }' | cat ring - > gaps
expect_exit 2 check gaps
expect_line err "line $((n + 1)): .* marked link 1->2"

# The ways round all meet at a hub, or are each as long as can be on a chain that lies beside it.
awk -v n=$n 'BEGIN { for (i = 0; i < n; i++) print "link hub", i }' | cat gaps - > marked
expect_round_trip marked
expect_off_marks marked
expect_line out '^node hub 0$'

awk -v n=$n 'BEGIN {
  for (i = 0; i < n; i++) {
    print "link", i, "x" (i % 2 * n + i - i % 2) / 2
    if (i > 0) print "link x" i - 1, "x" i
  }
}' | cat gaps - > marked
expect_exit 0 plan marked
expect_off_marks marked
expect_line out "^node x($((n / 2 - 1))|$((n / 2))) 0\$"

# Many small groups, each with a way round of its own, keep a tree each though all are linked.
awk -v n=$n 'BEGIN {
  for (i = 0; i < n; i += 4) {
    a = i; b = i + 1; x = i + 2; y = i + 3
    print "link", a, b; print "nolane", a, b; print "route", a, b, a; print "route", b, a, b
    print "link", a, x; print "link", x, b; print "link", x, y
    if (i > 0) print "link", y, y - 4
  }
}' > marked
expect_exit 1 check marked
expect_line out 'Escape lanes: 200,000, on 50,000 spanning trees'
