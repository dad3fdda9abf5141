#!/bin/sh
# Checks that memory levels off when many large trees are made and freed in turn. The peak rises by
# about 1 MiB for each of the first 50, so both recordings are longer than that. Run it in an empty
# folder, with the built program's path in PROGRAM.
set -eu

. "$(dirname "$0")/../test/noise.sh"
. "$(dirname "$0")/../test/peaks.sh"

export STET_CORES=1
noise 1 200000 > cell
for _ in $(seq 90); do cat cell; done > short
cat short short short > long
expect_capped "cells with large trees" 128 64
