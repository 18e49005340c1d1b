#!/bin/sh
# The time that $PROGRAM takes to check a network has to stay in proportion to the network's file.
set -eu

# Each of these networks takes about a second. Work that grew with the square of its size would take
# a minute or more. The limit is on CPU time, so that a busy machine doesn't trip it.
expect_quick_check() {
  code=0
  (ulimit -t 15 && exec "$PROGRAM" check network --all > out 2> err) || code=$?
  [ "$code" = 1 ] || { echo "$1: exit code $code, not 1. Was it out of time?"; cat err; exit 1; }
}

# A ladder, with a circle of routes round each square. Its tree leaves out most of the rungs.
awk -v n=100000 'BEGIN {
  for (i = 0; i < n; i++) print "link a" i, "b" i
  for (i = 1; i < n; i++) {
    w = "a" i - 1; x = "a" i; y = "b" i; z = "b" i - 1
    print "link", w, x; print "link", y, z
    print "route", w, x, y; print "route", x, y, z; print "route", y, z, w; print "route", z, w, x
  }
}' > network
expect_quick_check ladder
