#!/bin/sh
# Runs $PROGRAM on chosen trees among 200,000 nodes, and takes its plans away and brings them back.
set -eu
. "$(dirname "$0")/helpers.sh"
n=200000

torus 16 > torus
expect_round_trip torus

long_ring $n > ring
expect_round_trip ring

# The ring as one path, rooted at its first node or its last, with its lines in several orders.
for root in first last; do
  awk -v n=$n -v root=$root 'BEGIN {
    for (i = 1; i < n; i++) if (root == "first") print "tree", i - 1, i; else print "tree", n - i, n - i - 1
  }' > path
  for order in 'NR' '-NR' 'rand()' 'NR % 2'; do
    awk "{ print $order, \$0 }" path | LC_ALL=C sort -s -g -k 1,1 | cut -d ' ' -f 2- | cat ring - > deep
    expect_exit 0 plan deep
    grep '^tree ' out | cmp - path
    expect_line out "^lane [0-9]+ [0-9]+ down 1 $((n - 1))\$"
    [ "$(wc -l < out)" -eq $((5 * n - 3)) ] || { echo "$root, $order: lines are missing"; exit 1; }
  done

  expect_exit 1 check deep
  expect_line out 'The worst adds 199,998 hops'

  # The link that's left closes the longest loop that there can be.
  if [ $root = first ]; then echo "tree $((n - 1)) 0"; else echo "tree 0 $((n - 1))"; fi >> deep
  expect_exit 2 plan deep
  expect_line err "line $((3 * n)): .* loop"
done

# A hub that's on no route, with every node as its child.
awk -v n=$n 'BEGIN { for (i = n - 1; i >= 0; i--) { print "link hub", i; print "tree hub", i } }' |
  cat ring - > star
expect_exit 0 plan star
expect_line out "^lane hub $((n - 1)) down $n $n\$"

# A ladder whose tree is one long U, so that a rung's escape goes down one rail and up the other.
awk -v n=$((n / 2)) 'BEGIN {
  for (i = 0; i < n; i++) {
    a = "a" i; b = "b" i
    print "link", a, b; print "route", a, b, a; print "route", b, a, b
    if (i == 0) { print "tree", a, b; continue }
    print "link a" i - 1, a; print "tree", a, "a" i - 1
    print "link b" i - 1, b; print "tree b" i - 1, b
  }
}' > ladder
expect_exit 1 check ladder
expect_line out 'The worst adds 199,998 hops'
expect_exit 0 plan ladder
expect_line out "^node b$((n / 2 - 1)) $((n - 1))\$"

# Many small trees, of which every second one has no lane.
awk -v n=$n 'BEGIN {
  for (i = 0; i < n; i += 2) {
    print "link", i, i + 1; print "tree", i + 1, i; print "route", i, i + 1, i
    if (i % 4 == 0) print "route", i + 1, i, i + 1
  }
}' > pairs
expect_exit 1 check pairs
expect_line out 'on 50,000 spanning trees'
expect_exit 0 plan pairs
expect_line out "^node $((n - 4)) $((n / 2 - 1))\$"

# Real threads drain the torus through a tree that snakes along its rows.
awk -v side=16 'function name(i,    x, y) {
  y = int(i / side); x = y % 2 ? side - 1 - i % side : i % side
  return x "," y
}
BEGIN { for (i = 1; i < side * side; i++) print "tree", name(i - 1), name(i) }' | cat torus - > snake
expect_exit 0 run snake --messages 1 --threads 4
expect_delivered 65,280
