#!/bin/sh
# Checks that spikes come back after a silence so long that the tree has had to halve its counts.
# Run it in an empty folder, with the built program's path in PROGRAM.
set -eu

printf 'cell asleep 4300000000\n1073741823\n4299999998\n4299999999\n' > in
"$PROGRAM" compress in -o packed --depth 1
"$PROGRAM" decompress packed -o out
cmp in out

# The longest cell that the quick tree takes. The sum is of the file that the plain tree writes.
printf 'cell dozing 1073741823\n0\n1073741800\n1073741822\n' > in
"$PROGRAM" compress in -o packed --depth 2
"$PROGRAM" decompress packed -o out
cmp in out
test "$(cksum < packed)" = "3939255957 49199"
