#!/bin/sh
# Runs each example in README.md in a new program, as a user would, and checks that it prints what
# its comments say. An example that has no main only has to build.

set -eu
package=$(cd "$(dirname "$0")/.." && pwd)
work=$(mktemp -d)
trap 'rm -rf "$work"' EXIT

cd "$work"
awk '/^```/ { file = $0 == "```stet" ? "example" ++count : ""; next } file { print > file }' \
  "$package/README.md"
stet new app tool empty > /dev/null
cd app
stet add "$package" local/hiddenorder > /dev/null

for example in ../example*; do
  cp "$example" src/main.stet
  grep -q '^fn main' src/main.stet || printf '\nfn main() {}\n' >> src/main.stet
  sed -n 's|.*Console.print(.*)  // ||p' "$example" > ../expected
  stet run > ../printed
  diff ../expected ../printed
done
