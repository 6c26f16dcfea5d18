#!/bin/sh
# Releases six programs that each make one call, each from its own empty cache.

status=0
for call in orient orient_with orient_by_size find_orderings find_orderings_with \
  find_orderings_by_size; do
  if "$(dirname "$0")/../test/release.sh" $call; then
    echo "ok: $call"
  else
    echo "FAILED: $call"
    status=1
  fi
done

exit $status
