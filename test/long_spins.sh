#!/bin/sh
# Simulates long spins at their full size, which takes seconds.
# Taking each poll would take many minutes.
set -e
stet build bench/long_spins.stet -o tmp/long_spins
timeout 120 tmp/long_spins > tmp/long_spins.out
diff - tmp/long_spins.out <<END
elapsed 1000000001670, timeouts 1
elapsed 800001126790, timeouts 0
elapsed 1600001594050, timeouts 0
END
