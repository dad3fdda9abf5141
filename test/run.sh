#!/bin/sh
# Tries the built program, $PROGRAM, on real files and a real pipe. It runs in an empty folder.
set -eu

printf 'cell a 1000000\n0\n3\n999999\ncell b 7\n' > in
"$PROGRAM" compress in -o packed
cat packed | "$PROGRAM" decompress /dev/stdin -o out
cmp in out

code=0
head -c 50 packed | "$PROGRAM" decompress /dev/stdin -o cut 2> err || code=$?
test "$code" = 1
grep -q 'cut short' err
test "$(ls -A | tr '\n' ' ')" = "err in out packed "

# Times are read more than once, so a pipe would lose them.
printf 'a,0.5\na,0.5\n' > times
test "$("$PROGRAM" bin times -o /dev/null --seconds 1 --merge)" = "a: merged 1 of 2 spikes"
code=0
cat times | "$PROGRAM" bin /dev/stdin -o binned --seconds 1 --merge 2> err || code=$?
test "$code" = 2
grep -q 'have to be in a file' err
test ! -e binned

# A report that can't be written is a failure, so the old output has to stay.
if [ -c /dev/full ]; then
  echo "keep me" | tee old > old.csv
  for command in "compress in" "compress in --csv old.csv" "bin times --seconds 1 --merge"; do
    code=0
    "$PROGRAM" $command -o old > /dev/full 2> err || code=$?
    test "$code" = 2
    grep -q 'the disk is full' err
    echo "keep me" | cmp - old
    cmp old old.csv
  done
fi

# A link doesn't make the CSV another file, even if it leads to one that's yet to be made.
ln -s in to_in
ln -s new to_new
for outputs in "-o new --csv to_in" "-o new --csv to_new" "-o to_new --csv new"; do
  code=0
  "$PROGRAM" compress in $outputs 2> err || code=$?
  test "$code" = 2
  grep -q -e 'overwrite the input' -e 'different names' err
  test ! -e new
done
cmp in out

"$PROGRAM" compress in -o to_new --csv csv
cmp packed new
