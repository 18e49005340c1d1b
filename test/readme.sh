#!/bin/sh
# Runs README.md's own commands with $PROGRAM, on a network whose file has no final line feed.
set -eu
project="$(dirname "$0")/.."
mkdir examples tmp
ln -s "$PROGRAM" tmp/gridlock

printf '%s\n# end' "$(cat "$project/examples/ring.net")" > examples/ring.net
grep '^    .*nolane north east.*tmp/gridlock plan' "$project/README.md" > commands
sh commands > out
grep -q '^lane ' out
if grep -E '^lane (north east|east north) ' out; then echo "the mark was lost"; exit 1; fi
