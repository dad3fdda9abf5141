#!/bin/sh
# Checks that a longer recording doesn't make the built program, $PROGRAM, take more memory. It runs
# in an empty folder.
set -eu

. "$(dirname "$0")/peaks.sh"

# Prints a cell of $1 blocks. Each has a spike in its last bin, so it takes the most room in a batch.
late_spikes() {
  awk -v blocks="$1" 'BEGIN {
    printf "cell late %d\n", blocks * 262144
    for (block = 1; block <= blocks; block++) printf "%d\n", block * 262144 - 1
  }'
}

# The cap depends on the number of cores. A batch is 256 blocks.
export STET_CORES=2

late_spikes 270 > short
late_spikes 600 > long
expect_capped "one long cell" 24 0

"$PROGRAM" simulate -o short --cells 150 --seconds 260
"$PROGRAM" simulate -o long --cells 450 --seconds 260
expect_capped "many cells" 24 16

noise 30000 5 > short
noise 150000 5 > long
expect_capped "very many short cells" 24 32

# On one core, so that it doesn't matter whether two trees are at their largest together.
export STET_CORES=1

noise 1 1500000 > short
noise 1 3000000 > long
expect_capped "a cell that fills its tree" 128 64

# A tree takes about 5 MiB, and has to be freed when its cell ends.
noise 1 40000 > cell
for _ in $(seq 130); do cat cell; done > short
cat short short short > long
expect_capped "many noisy cells" 24 64
