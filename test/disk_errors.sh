#!/bin/sh
# Makes each sync of the built program, $PROGRAM, fail in turn. It runs in an empty folder.
set -eu

if ! strace -o /dev/null -e inject=fsync:error=EIO true 2> /dev/null; then
  echo "it needs strace, to inject errors" > "$SKIP_FILE"
  exit 0
fi

"$PROGRAM" simulate -o cells --seconds 1
"$PROGRAM" simulate -o times --seconds 1 --times
"$PROGRAM" compress cells -o packed > /dev/null
ln -s out to_out

# Takes the number of syncs that a command makes, and the command. Only the last comes after the
# output has been replaced.
expect_syncs() {
  last=$1
  shift
  "$PROGRAM" "$@" -o new > /dev/null
  for output in out to_out; do
    for sync in $(seq "$last"); do
      echo "keep me" > out
      code=0
      strace -o /dev/null -e "inject=fsync:error=EIO:when=$sync" "$PROGRAM" "$@" -o "$output" \
        > /dev/null 2> err || code=$?
      if [ "$sync" = "$last" ]; then
        test "$code" = 0
        grep -q 'the disk reported an error, and the file may not survive a power cut' err
        cmp new out
      else
        test "$code" = 2
        echo "keep me" | cmp - out
      fi
    done
  done
}

expect_syncs 2 simulate --seconds 1
expect_syncs 2 bin times --seconds 1
expect_syncs 2 compress cells
expect_syncs 5 compress cells --csv csv
expect_syncs 2 decompress packed

# A warning that can't be written is too late to be a failure too.
if [ -c /dev/full ]; then
  strace -o /dev/null -e inject=fsync:error=EIO:when=2 "$PROGRAM" decompress packed -o out \
    2> /dev/full
fi
