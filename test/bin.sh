#!/bin/sh
# Bins millions of spike times with the built program, $PROGRAM. It runs in an empty folder.
set -eu

. "$(dirname "$0")/peaks.sh"

"$PROGRAM" simulate -o cells --cells 300 --seconds 60
"$PROGRAM" simulate -o times --cells 300 --seconds 60 --times
"$PROGRAM" bin times -o binned --seconds 60
cmp cells binned

# The shorter input already fills a batch.
expect_binned 300 12000
short=$bin_peak
expect_binned 300 20000
expect_level "binning mixed cells" "$short" "$bin_peak" 32

# The most cells, with the longest names.
seq -f '%0255g,0' 10000 > times
short=$(peak bin times -o binned --seconds 1)
for _ in $(seq 20); do cat times; done > repeated
long=$(peak bin repeated -o merged --seconds 1 --merge)
cmp binned merged
test "$(grep -c ': merged 19 of 20 spikes$' report)" = 10000
expect_level "binning the most cells" "$short" "$long" 32
