#!/bin/sh
# Checks that a longer recording doesn't make the built program, $PROGRAM, take more memory. It runs
# in an empty folder.
set -eu

. "$(dirname "$0")/noise.sh"
. "$(dirname "$0")/peaks.sh"

# Prints a cell of $1 blocks. Each has a spike in its last bin, so it takes the most room in a batch.
late_spikes() {
  awk -v blocks="$1" 'BEGIN {
    printf "cell late %d\n", blocks * 262144
    for (block = 1; block <= blocks; block++) printf "%d\n", block * 262144 - 1
  }'
}

# The cap depends on the number of cores. A batch is 256 blocks, and `short` has to fill one.
export STET_CORES=2

late_spikes 270 > short
late_spikes 600 > long
expect_capped "one long cell" 24 0

"$PROGRAM" simulate -o short --cells 150 --seconds 260
"$PROGRAM" simulate -o long --cells 450 --seconds 260
expect_capped "many cells" 24 16

# A recording only grows by its lines, so each kind is repeated until even a few bytes that were
# kept for each would show. The longest names make the widest report.
repeat() { yes "$2" | head -n "$1"; }

repeat 30000 "cell empty 0" > short
repeat 1000000 "cell empty 0" > long
expect_capped "cells with no bins" 24 32

repeat 30000 "cell $(printf %0255d 0) 1" > short
repeat 100000 "cell $(printf %0255d 0) 1" > long
expect_capped "cells with the longest names" 24 32
short=$(peak compress short -o short.spk --csv csv)
long=$(peak compress long -o long.spk --csv csv)
expect_level "saving their CSV" "$short" "$long" 24

for _ in $(seq 130); do echo "cell busy 15000"; seq 0 14999; done > short
cat short short short > long
expect_capped "a spike in every bin" 24 0

repeat 30000 "# a comment, and a blank line
" > short
repeat 2000000 "# a comment, and a blank line
" > long
short=$(peak compress short -o short.spk)
long=$(peak compress long -o long.spk)
expect_level "compressing skipped lines" "$short" "$long" 24

short=$(peak simulate -o /dev/null)
long=$(peak simulate -o /dev/null --cells 200000 --seconds 1)
expect_level "simulating more cells" "$short" "$long" 24
long=$(peak simulate -o /dev/null --seconds 20000)
expect_level "simulating more time" "$short" "$long" 24

noise 30000 5 > short
noise 150000 5 > long
expect_capped "very many short cells" 24 32

# On one core, so that it doesn't matter whether two trees are at their largest together.
export STET_CORES=1

noise 1 1500000 > short
noise 1 3000000 > long
expect_capped "a cell that fills its tree" 128 64

# A tree takes about 5 MiB, and has to be freed when its cell ends.
noise 1 40000 > cell
for _ in $(seq 130); do cat cell; done > short
cat short short short > long
expect_capped "many noisy cells" 24 64
