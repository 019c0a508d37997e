#!/bin/sh
# Runs each of README.md's programs in a new project that has added this package, and compares what
# it prints with the text that follows it.
set -e
package=$PWD
scratch=$(mktemp -d)
trap 'rm -rf "$scratch"' EXIT
cd "$scratch"

awk '
  /^```stet$/ { file = "example" ++count ".stet"; next }
  /^```text$/ { file = "example" count ".out"; next }
  /^```$/ { file = "" }
  file { print > file }
' "$package/README.md"

stet new user tool empty
cd user
stet add "$package" kernel/spinsleep
for example in ../example*.stet; do
  cp "$example" src/main.stet
  stet run src/main.stet > printed
  diff "${example%.stet}.out" printed
done
