#!/bin/sh
# Runs the benchmark's loads at their full size. The checksums are of what the plain mutex and the
# plain simulator in tests/ give for those loads, once their searches have been sped up.
set -e
stet build bench/main.stet -o tmp/full_size

check() {
  tmp/full_size "$1" > "tmp/full_size.$1"
  if [ "$(cksum < "tmp/full_size.$1")" != "$2" ]; then
    echo "the answers to the $1 load have changed:"
    cat "tmp/full_size.$1"
    exit 1
  fi
}

check small "4082297019 8508"
check large "1356311530 8574"
check kernel "1315908301 143"
