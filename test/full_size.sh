#!/bin/sh
# Runs the benchmark's loads at their full size. The checksums are of what the package printed
# before it was tuned, when it simulated every step of every task.
set -e
stet build bench/main.stet -o tmp/full_size

check() {
  tmp/full_size "$1" > "tmp/full_size.$1"
  if [ "$(cksum < "tmp/full_size.$1")" != "$2" ]; then
    echo "the answers to the $1 load have changed:"
    cat "tmp/full_size.$1"
    exit 1
  fi
}

check small "3400127485 6948"
check large "2659058432 6951"
check kernel "1673856153 143"
