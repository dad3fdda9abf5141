#!/bin/sh
# Runs millions of bins through the built program, $PROGRAM. It runs in an empty folder.
set -eu

. "$(dirname "$0")/noise.sh"

round_trip() {
  "$PROGRAM" compress "$1" -o packed --depth "$2" > report
  "$PROGRAM" decompress packed -o restored
  cmp "$1" restored
}

# Follows a round trip of cells at 1 ms. The CSV has to be what you'd scrape from the report, and
# change nothing else.
expect_csv() {
  "$PROGRAM" compress "$1" -o again --depth "$2" --csv csv | cmp - report
  cmp again packed
  awk -v depth="$2" -v OFS=, '
    BEGIN { print "cell,bins,width_ms,depth,spikes,hz,rate_only,actual,saved_percent,tree_full" }
    NR == FNR { if (/^The tree for/) full[$4] = 1; next }
    NF == 7 {
      gsub(/[,%]/, "")
      for (at = 4; at <= 7; at++) if ($at == "-") $at = ""
      print $1, $2, 1, depth, $3, $4, $5, $6, $7, full[$1] + 0
    }' report report | cmp - csv
}

expect_saving() {
  awk -v cell="$1" -v low="$2" -v high="$3" \
    '$1 == cell && $7 + 0 >= low && $7 + 0 <= high { found = 1 } END { exit !found }' report ||
    { echo "expected $1 to save $2% to $3%"; cat report; exit 1; }
}

# Five million bins. History has to help the cells that have a memory, and not the control.
"$PROGRAM" simulate -o cells --seconds 1000
round_trip cells 32
expect_saving sustained-1 10 13
expect_saving transient-1 44 48
expect_saving sluggish-1 13 16
expect_saving rhythmic-1 34 37
expect_saving memoryless-1 -0.2 0.2

# These are enough coin flips to fill the tree.
noise 1 2000000 > noise
round_trip noise 64
grep -q 'The tree for noise filled up' report
expect_saving noise -0.1 0.1
expect_csv noise 64

# The predictions are part of the format. If this changes, so must the version in src/frames.stet.
test "$(cksum < packed)" = "2006197155 250134"

# These sums are of files that were written by the plain tree alone, on one core.
expect_plain_file() {
  round_trip "$1" "$2"
  test "$(cksum < packed)" = "$3" || { echo "$1 at depth $2 gave $(cksum < packed)"; exit 1; }
}

expect_plain_file cells 32 "1832720171 88299"
(export STET_CORES=1; expect_plain_file cells 64 "143066199 88297")

# A million runs, with room to spare.
expect_plain_file noise 12 "4177550329 250133"

# One cell, whose bands have a core each.
"$PROGRAM" simulate -o deep --cells 1 --seconds 7200
expect_plain_file deep 64 "642935204 197791"

# More than one batch.
"$PROGRAM" simulate -o many --cells 100 --seconds 300
expect_plain_file many 21 "2230507387 535906"
expect_csv many 21

# More than one table.
"$PROGRAM" simulate -o crowd --cells 20001 --seconds 1
round_trip crowd 2
expect_csv crowd 2
test "$(wc -l < csv)" -eq 20002
