#!/bin/sh
# Runs $PROGRAM on chosen trees and marked links among 200,000 nodes, and takes its plans away and
# brings them back.
set -eu
. "$(dirname "$0")/helpers.sh"
n=200000

# Adding the printed tree lines changes neither the report nor the plan.
expect_round_trip() {
  expect_exit 1 check "$1" --all
  mv out report
  expect_exit 0 plan "$1"
  mv out plan
  grep '^tree ' plan | cat "$1" - > with_trees
  expect_exit 1 check with_trees --all
  cmp out report
  expect_exit 0 plan with_trees
  cmp out plan
}

torus 16 > torus
expect_round_trip torus

long_ring $n > ring
expect_round_trip ring

# The ring as one path, rooted at its first node or its last, with its lines in several orders.
for root in first last; do
  awk -v n=$n -v root=$root 'BEGIN {
    for (i = 1; i < n; i++) if (root == "first") print "tree", i - 1, i; else print "tree", n - i, n - i - 1
  }' > path
  for order in 'NR' '-NR' 'rand()' 'NR % 2'; do
    awk "{ print $order, \$0 }" path | LC_ALL=C sort -s -g -k 1,1 | cut -d ' ' -f 2- | cat ring - > deep
    expect_exit 0 plan deep
    grep '^tree ' out | cmp - path
    expect_line out "^lane [0-9]+ [0-9]+ down 1 $((n - 1))\$"
    [ "$(wc -l < out)" -eq $((5 * n - 3)) ] || { echo "$root, $order: lines are missing"; exit 1; }
  done

  expect_exit 1 check deep
  expect_line out 'The worst adds 199,998 hops'

  # The link that's left closes the longest loop that there can be.
  if [ $root = first ]; then echo "tree $((n - 1)) 0"; else echo "tree 0 $((n - 1))"; fi >> deep
  expect_exit 2 plan deep
  expect_line err "line $((3 * n)): .* loop"
done

# A hub that's on no route, with every node as its child.
awk -v n=$n 'BEGIN { for (i = n - 1; i >= 0; i--) { print "link hub", i; print "tree hub", i } }' |
  cat ring - > star
expect_exit 0 plan star
expect_line out "^lane hub $((n - 1)) down $n $n\$"

# A ladder whose tree is one long U, so that a rung's escape goes down one rail and up the other.
awk -v n=$((n / 2)) 'BEGIN {
  for (i = 0; i < n; i++) {
    a = "a" i; b = "b" i
    print "link", a, b; print "route", a, b, a; print "route", b, a, b
    if (i == 0) { print "tree", a, b; continue }
    print "link a" i - 1, a; print "tree", a, "a" i - 1
    print "link b" i - 1, b; print "tree b" i - 1, b
  }
}' > ladder
expect_exit 1 check ladder
expect_line out 'The worst adds 199,998 hops'
expect_exit 0 plan ladder
expect_line out "^node b$((n / 2 - 1)) $((n - 1))\$"

# Many small trees, of which every second one has no lane.
awk -v n=$n 'BEGIN {
  for (i = 0; i < n; i += 2) {
    print "link", i, i + 1; print "tree", i + 1, i; print "route", i, i + 1, i
    if (i % 4 == 0) print "route", i + 1, i, i + 1
  }
}' > pairs
expect_exit 1 check pairs
expect_line out 'on 50,000 spanning trees'
expect_exit 0 plan pairs
expect_line out "^node $((n - 4)) $((n / 2 - 1))\$"

# Real threads drain the torus through a tree that snakes along its rows.
awk -v side=16 'function name(i,    x, y) {
  y = int(i / side); x = y % 2 ? side - 1 - i % side : i % side
  return x "," y
}
BEGIN { for (i = 1; i < side * side; i++) print "tree", name(i - 1), name(i) }' | cat torus - > snake
expect_exit 0 run snake --messages 1 --threads 4
expect_delivered 65,280

# The last plan has no lane or tree edge on a link that this file marks.
expect_off_marks() {
  awk 'NR == FNR { if ($1 == "nolane") is_marked[$2, $3] = is_marked[$3, $2] = 1; next }
    ($1 == "tree" || $1 == "lane") && ($2, $3) in is_marked { print "marked:", $0; exit 1 }' "$1" out
}

# Marks on all the links that wrap leave the torus a mesh, which is rooted in its middle.
awk 'BEGIN { for (i = 0; i < 16; i++) { print "nolane 0," i, "15," i; print "nolane", i ",15", i ",0" } }' |
  cat torus - > marked
expect_round_trip marked
expect_off_marks marked
expect_line out '^node [78],[78] 0$'
expect_exit 0 run marked --messages 1 --threads 4
expect_delivered 65,280

# Every link of the ring is marked, so it's refused until there are other links.
awk -v n=$n 'BEGIN { for (i = 0; i < n; i++) print "nolane", i, (i + 1) % n }' | cat ring - > gaps
expect_exit 2 check gaps
expect_line err "line $((n + 1)): .* marked link 1->2"

# The ways round all meet at a hub, or are each as long as can be on a chain that lies beside it.
awk -v n=$n 'BEGIN { for (i = 0; i < n; i++) print "link hub", i }' | cat gaps - > marked
expect_round_trip marked
expect_off_marks marked
expect_line out '^node hub 0$'

awk -v n=$n 'BEGIN {
  for (i = 0; i < n; i++) {
    print "link", i, "x" (i % 2 * n + i - i % 2) / 2
    if (i > 0) print "link x" i - 1, "x" i
  }
}' | cat gaps - > marked
expect_exit 0 plan marked
expect_off_marks marked
expect_line out "^node x($((n / 2 - 1))|$((n / 2))) 0\$"

# Many small groups, each with a way round of its own, keep a tree each though all are linked.
awk -v n=$n 'BEGIN {
  for (i = 0; i < n; i += 4) {
    a = i; b = i + 1; x = i + 2; y = i + 3
    print "link", a, b; print "nolane", a, b; print "route", a, b, a; print "route", b, a, b
    print "link", a, x; print "link", x, b; print "link", x, y
    if (i > 0) print "link", y, y - 4
  }
}' > marked
expect_exit 1 check marked
expect_line out 'Escape lanes: 200,000, on 50,000 spanning trees'
