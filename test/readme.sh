#!/bin/sh
# Runs each of README.md's examples in a new project, and compares what it prints with the text
# that's shown after it.

set -e
package=$PWD
project=$(mktemp -d)
trap 'rm -rf "$project"' EXIT
cd "$project"

fail() {
  echo "$1"
  cat log
  exit 1
}

stet new . tool empty > log 2>&1 || fail "couldn't make a project"
stet add "$package" stage/follow > log 2>&1 || fail "couldn't add the package"
rm -f src/*.tests

awk '
  /^```stet$/ { file = "example" ++count ".code"; next }
  /^```text$/ { file = "example" count ".shown"; next }
  /^```$/ { file = "" }
  file { print > file }
' "$package/README.md"

for code in example*.code; do
  example=${code%.code}
  cp "$code" src/main.stet
  stet run src/main.stet > printed 2> log || fail "$example didn't run"
  diff "$example.shown" printed > log 2>&1 || fail "$example didn't print what README.md shows"
done
