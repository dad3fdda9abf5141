# A helper for the scripts that need large trees. It's apart from peaks.sh, which skips any script
# that uses it if there's no GNU time.

# Prints $1 cells of $2 coin flips, which make a new context in almost every bin. The generator is
# written out so that every awk gives the same ones.
noise() {
  awk -v cells="$1" -v bins="$2" 'BEGIN {
    state = 1
    for (cell = 0; cell < cells; cell++) {
      print "cell noise", bins
      for (bin = 0; bin < bins; bin++) {
        state = state * 16807 % 2147483647
        if (state < 1073741824) print bin
      }
    }
  }'
}
