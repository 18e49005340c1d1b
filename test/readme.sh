#!/bin/sh
# Runs README.md's own commands with $PROGRAM. They have to print what it shows. Nor can that depend
# on how the network's file ends, or a line that one of them adds could be joined to its last line.
set -eu
. "$(dirname "$0")/helpers.sh"
failures=0
mkdir blocks tmp
cp -R "$project/examples" .
ln -s "$PROGRAM" tmp/gridlock

# This makes the edit that README.md asks for.
cat > edit <<'END'
sed 's/^tree east south$/tree west south/' "$1" > edited && mv edited "$1"
END

# Each `sh` block becomes a script. A `text` block is the output of the script before it.
awk '
  /^```sh$/ { file = sprintf("blocks/%02d.sh", ++count); next }
  /^```text$/ { file = sprintf("blocks/%02d.shown", count); next }
  /^```$/ { file = ""; next }
  file != "" { print > file }
' "$project/README.md"

# The program is built already.
rm "$(grep -lx 'stet build -o tmp/gridlock' blocks/*.sh)"

run_block() {
  EDITOR='sh edit' sh "$1" < /dev/null || echo "exit code $?" >&2
}

# No command may complain, though it may exit with 1 for a cycle or a gridlock.
for block in blocks/*.sh; do
  run_block "$block" > out 2> err
  if grep -vx 'exit code 1' err; then cat "$block"; exit 1; fi

  shown="${block%.sh}.shown"
  [ -f "$shown" ] || continue
  pattern=$(sed 's/\.\.\./*/' "$shown")
  case $(cat out) in
    $pattern) ;;
    *) cat "$block"; echo "printed this, and not what README.md shows:"; cat out; exit 1 ;;
  esac
done

# The example writes the network that the later sections take from examples/.
cmp tmp/ring.net examples/ring.net

# Runs the blocks that check or plan that network, with $1 in place of its final line feed. A run's
# figures depend on timing, so those are left out.
run_with_ending() {
  printf '%s%b' "$(cat "$project/examples/ring.net")" "$1" | tee tmp/ring.net > examples/ring.net
  for block in $(grep -lE 'gridlock (check|plan)' blocks/*.sh); do
    cat "$block"
    run_block "$block" 2>&1
  done
}

run_with_ending '\n' > expected

# The edited tree and the mark both take effect.
sed -n '/EDITOR/,/nolane/p' expected | grep -q '^  west->south  *down$'
sed -n '/nolane north east/,$p' expected > marked
grep -q '^lane ' marked
if grep -E '^lane (north east|east north) ' marked; then echo "the mark was lost"; exit 1; fi

for ending in '' ' ' '\r' '\r\n' ' # end' '\n# end' '\n# end\r' '\n# end\f' '\n# \0351' '\n# end\n'
do
  run_with_ending "$ending" > out
  cmp -s expected out && continue
  printf "The output changes if the file ends in '%s':\n" "$ending"
  diff expected out | head -n 5
  failures=$((failures + 1))
done

[ "$failures" = 0 ]
