#!/bin/sh
# Runs the benchmark's loads at their full size. The checksums are of what the package prints as it
# was before it was tuned (be0c77e), when it simulated every step of every task, given today's
# `average_with`, and a forecast and an order of waking that search the queue as NOTES.md describes.
# That package had no columns after `overtaken`, so they're cut off first.
set -e
stet build bench/main.stet -o tmp/full_size

check() {
  tmp/full_size "$1" > "tmp/full_size.$1"
  if [ "$(sed -E '/^lock /s/.{25}$//' "tmp/full_size.$1" | cksum)" != "$2" ]; then
    echo "the answers to the $1 load have changed:"
    cat "tmp/full_size.$1"
    exit 1
  fi
}

check small "3897437011 6883"
check large "509641428 6951"
check kernel "3948378360 143"
