#!/bin/sh
# Runs README.md's own commands with $PROGRAM. What they print can't depend on how the network's
# file ends, or a line that one of them adds could be joined to the file's last line.
set -eu
project="$(dirname "$0")/.."
failures=0
mkdir examples tmp
ln -s "$PROGRAM" tmp/gridlock

# This makes the edit that README.md asks for.
cat > edit <<'END'
sed 's/^tree east south$/tree west south/' "$1" > edited && mv edited "$1"
END

# A run's figures depend on timing, so those commands are left out.
grep -E '^    .*(examples/ring\.net|tmp/ring\.tree)' "$project/README.md" |
  grep -v 'gridlock run' > commands

# Runs them all on examples/ring.net, with $1 in place of its final line feed.
run_commands() {
  printf '%s%b' "$(cat "$project/examples/ring.net")" "$1" > examples/ring.net
  while IFS= read -r command; do
    echo "$command"
    EDITOR='sh edit' sh -c "$command" < /dev/null 2>&1 || echo "exit code $?"
  done < commands
}

run_commands '\n' > expected
if grep -E '^exit code ([^1]|1.)' expected; then cat expected; exit 1; fi

# The edited tree and the mark both take effect.
sed -n '/EDITOR/,/nolane/p' expected | grep -q '^  west->south  *down$'
sed -n '/nolane north east/,$p' expected > marked
grep -q '^lane ' marked
if grep -E '^lane (north east|east north) ' marked; then echo "the mark was lost"; exit 1; fi

for ending in '' ' ' '\r' '\r\n' ' # end' '\n# end' '\n# end\r' '\n# end\f' '\n# \0351' '\n# end\n'
do
  run_commands "$ending" > out
  cmp -s expected out && continue
  printf "The output changes if the file ends in '%s':\n" "$ending"
  diff expected out | head -n 5
  failures=$((failures + 1))
done

[ "$failures" = 0 ]
