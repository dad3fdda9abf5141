# Helpers for the scripts that measure memory.

if ! env time -f %M -o peak true 2> /dev/null; then
  echo "it needs GNU time, to measure memory" > "$SKIP_FILE"
  exit 0
fi

# Prints a command's peak memory in KiB.
peak() { env time -f %M -o peak "$PROGRAM" "$@" > report && cat peak; }

compare() {
  echo "$1: $2 KiB, and $3 KiB for the longer one"
  test "$3" -le $(($2 + 4096))
  test "$3" -le $(($4 * 1024))
}

# The recording `long` may take 4 MiB more than `short`, and $2 MiB in all, at depth $3.
expect_capped() {
  short=$(peak compress short -o short.spk --depth "$3")
  long=$(peak compress long -o long.spk --depth "$3")
  compare "compressing $1" "$short" "$long" "$2"
  short=$(peak decompress short.spk -o restored)
  long=$(peak decompress long.spk -o restored)
  compare "decompressing $1" "$short" "$long" "$2"
  cmp long restored
}

# Prints $1 cells of $2 coin flips.
noise() {
  awk -v cells="$1" -v bins="$2" 'BEGIN {
    state = 1
    for (cell = 0; cell < cells; cell++) {
      print "cell noise", bins
      for (bin = 0; bin < bins; bin++) {
        state = state * 16807 % 2147483647
        if (state < 1073741824) print bin
      }
    }
  }'
}

# Bins $1 mixed cells that each have $2 spikes, checks the whole recording, and leaves the peak in
# $bin_peak. The spikes are $3 seconds apart, or 3,000, which takes five bytes to hold. Each is just
# short of its bin's end.
expect_binned() {
  awk -v cells="$1" -v spikes="$2" -v gap="${3:-3000}" 'BEGIN {
    for (spike = 1; spike <= spikes; spike++)
      for (cell = 0; cell < cells; cell++) printf "%d,%d.%05d99\n", cell, spike * gap, cell
  }' > times
  bin_peak=$(peak bin times -o binned --seconds 1000000000 --width 0.01)
  awk -v cells="$1" -v spikes="$2" -v gap="${3:-3000}" 'BEGIN {
    for (cell = 0; cell < cells; cell++) {
      print "cell", cell, "100000000000000 0.01ms"
      for (spike = 1; spike <= spikes; spike++) printf "%d%05d\n", spike * gap, cell
    }
  }' | cmp - binned
}
