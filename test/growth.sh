#!/bin/sh
# The time that $PROGRAM takes to check a network has to stay in proportion to the network's file.
set -eu
. "$(dirname "$0")/helpers.sh"

# expect_quick_check NAME
# Gives the file `network` this name, for any failure to show, and checks it within the limit.
expect_quick_check() {
  mv network "$1"
  expect_exit 1 check "$1" --all
  rm "$1"
}

# A ladder, with a circle of routes round each square. Its tree leaves out most of the rungs.
awk -v n=100000 'BEGIN {
  for (i = 0; i < n; i++) print "link a" i, "b" i
  for (i = 1; i < n; i++) {
    w = "a" i - 1; x = "a" i; y = "b" i; z = "b" i - 1
    print "link", w, x; print "link", y, z
    print "route", w, x, y; print "route", x, y, z; print "route", y, z, w; print "route", z, w, x
  }
}' > network
expect_quick_check ladder

# Splits 200,000 nodes into pieces of `size`, and links each node to `degree` that are drawn from the
# `reach` before it. Both ends of each link send a message there and back, so every link is in a
# cycle, whether the tree takes it or not. With `rails`, a node's first link is to the one that many
# before it, which makes long branches that lie side by side.
draw() {
  awk -v n=200000 -v size="$1" -v degree="$2" -v reach="$3" -v rails="$4" 'BEGIN {
    srand(size + degree + reach + rails)
    for (a = 0; a < n; a++) {
      before = a % size
      split("", is_linked)
      for (i = 0; i < degree && before > 0; i++) {
        b = a - 1 - int(rand() * (reach < before ? reach : before))
        if (i == 0 && rails > 0) b = a - (rails < before ? rails : before)
        if (b in is_linked) continue
        is_linked[b] = 1
        print "link", a, b; print "route", a, b, a; print "route", b, a, b
      }
    }
  }' > network
  expect_quick_check "size $1, degree $2, reach $3, rails $4"
}

#    size    degree  reach   rails
draw 4       2       3       0       # many small trees
draw 200000  1       1       0       # one path
draw 200000  2       200000  0       # a shallow tangle
draw 200000  2       200000  200000  # a hub
draw 200000  2       4       0       # a deep tangle
for rails in 2 3 5; do
  draw 200000 2 $((rails - 1)) "$rails"
done
