#!/bin/sh
# Bins twenty million spikes, from 300 mixed cells and from two, in no more memory than a fifth of
# them take. Run it in an empty folder, with the built program's path in PROGRAM.
set -eu

. "$(dirname "$0")/../test/peaks.sh"

expect_binned 300 13400
short=$bin_peak
expect_binned 300 67000
expect_level "binning mixed cells" "$short" "$bin_peak" 32
expect_binned 2 10000000 99
expect_level "binning cells that are too large to hold" "$short" "$bin_peak" 32
