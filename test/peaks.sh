# Helpers for the scripts that measure memory.

if ! env time -f %M -o peak true 2> /dev/null; then
  echo "it needs GNU time, to measure memory" > "$SKIP_FILE"
  exit 0
fi

# Prints a command's peak memory in KiB.
peak() { env time -f %M -o peak "$PROGRAM" "$@" > report && cat peak; }

# Checks the peaks of one job on a shorter input and on a longer one. The longer may take 4 MiB more,
# and may not pass the cap.
expect_level() {
  job=$1 short_kib=$2 long_kib=$3 cap_mib=$4
  echo "$job: $short_kib KiB, and $long_kib KiB for the longer one"
  test "$long_kib" -le $((short_kib + 4096))
  test "$long_kib" -le $((cap_mib * 1024))
}

# Does the same for compressing and decompressing the recordings in the files `short` and `long`.
expect_capped() {
  subject=$1 cap_mib=$2 depth=$3
  short=$(peak compress short -o short.spk --depth "$depth")
  long=$(peak compress long -o long.spk --depth "$depth")
  expect_level "compressing $subject" "$short" "$long" "$cap_mib"
  short=$(peak decompress short.spk -o restored)
  long=$(peak decompress long.spk -o restored)
  expect_level "decompressing $subject" "$short" "$long" "$cap_mib"
  cmp long restored
}

# Bins $1 mixed cells that each have $2 spikes, checks the whole recording, and leaves the peak in
# $bin_peak. The spikes are $3 seconds apart, or 3,000, which takes five bytes to hold. Each is just
# short of its bin's end.
expect_binned() {
  awk -v cells="$1" -v spikes="$2" -v gap="${3:-3000}" 'BEGIN {
    for (spike = 1; spike <= spikes; spike++)
      for (cell = 0; cell < cells; cell++) printf "%d,%d.%05d99\n", cell, spike * gap, cell
  }' > times
  bin_peak=$(peak bin times -o binned --seconds 1000000000 --width 0.01)
  awk -v cells="$1" -v spikes="$2" -v gap="${3:-3000}" 'BEGIN {
    for (cell = 0; cell < cells; cell++) {
      print "cell", cell, "100000000000000 0.01ms"
      for (spike = 1; spike <= spikes; spike++) printf "%d%05d\n", spike * gap, cell
    }
  }' | cmp - binned
}
