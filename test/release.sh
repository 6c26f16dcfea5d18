#!/bin/sh
# Adds the package to a new program, and releases that from an empty cache, as a user would. The
# program makes the calls that are named as arguments, or else all six, and prints each order.

set -eu
package=$(cd "$(dirname "$0")/.." && pwd)
work=$(mktemp -d)
trap 'rm -rf "$work"' EXIT
export STET_CACHE="$work/cache"

if [ $# -eq 0 ]; then
  set -- orient orient_with orient_by_size find_orderings find_orderings_with find_orderings_by_size
fi

cd "$work"
stet new app tool empty > /dev/null
cd app
stet add "$package" local/hiddenorder > /dev/null

cat > src/main.stet << 'END'
import local/hiddenorder { Graph }

fn main() {
  folders = Graph.new(5, [(0, 1), (0, 2), (0, 3), (0, 4), (1, 3), (1, 4)])
END

for call in "$@"; do
  order='[0->1, 0->2, 0->3, 0->4, 1->3, 1->4]'
  case $call in
    *_with) rest=', []' certainty=', _' ;;
    *_by_size)
      rest=', [], [90, 50, 30, 20, 10]' certainty=', _'
      order='[1->0, 2->0, 3->0, 3->1, 4->0, 4->1]'
      ;;
    *) rest='' certainty='' ;;
  esac

  case $call in
    orient*) pattern=":transitive(order$certainty)" ;;
    *) pattern=":two_orderings(order$certainty, _)" ;;
  esac

  cat >> src/main.stet << END
  if hiddenorder.$call(folders$rest) is $pattern {
    Console.print("{order.arcs()}")
  }
END
  echo "$order" >> "$work/expected"
done

echo '}' >> src/main.stet

stet release
out/main | diff "$work/expected" -

# Stet saves a proof that took a long search. Such a proof only just passes, so it can fail in
# another program, whatever it did in this one. Give it a step or a lemma.
if [ -d proofs/found ]; then
  echo "These proofs took a long search:" proofs/found/*
  exit 1
fi
