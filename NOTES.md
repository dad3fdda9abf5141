# Notes

## Open questions
- What should happen if a save fails at its very end, and the disk then won't even show what's under
  `-o`'s name? An exit code of 0 could pass off the old file as the new one. So we exit with 2, and
  say that we can't tell whether it was replaced. That's the one case where rule 7 may not hold.

## Rules that must always hold
1. Decompressing gives me back every spike in its exact bin, and no spike that wasn't there.
2. A spike is never impossible, however long the silence before it, and nor is a silence.
3. A file that's cut short or fails a checksum is refused, and I get no half-restored output.
4. A longer recording doesn't take more memory, and a bin's work is proportional to the depth. The
   cap covers the whole run, with a tree for each core.
5. The predictions really are context-tree weighting, over every depth up to the one that I chose.
6. The bits per spike in the report are the bits that the coder really wrote, and no others.
7. A command never overwrites its own input, and one that exits with 1 or 2 hasn't replaced my old
   file at `-o`.
8. Every time lands in exactly the bin that contains it, in its own cell.
9. No spike vanishes silently: for each cell, the spikes read equal those written plus those
   reported as merged.
10. Decompressing gives me back each cell's width, as well as its spikes.
11. The CSV has every cell exactly once, with the same figures as the printed report.
12. Asking for a CSV changes neither the compressed file nor the printed report.
13. How my lines end never changes the result.
14. Every line that reads as a spike is kept in its own cell, reported as merged, or refused.

## Other rules
- A recording compresses to the same bytes on every processor, and on any number of cores.
- Each cell gets a new tree, and the bins before its first count as silent.
- In a recording, blank lines and lines that start with # are skipped. Decompression restores names,
  lengths, widths and spikes, but not comments, spacing or needless zeros.
- In a recording, two spikes in one bin, spikes out of order and a spike past the last bin are
  refused, and never merged, sorted or dropped.
- A cell's name is one word of up to 255 bytes of UTF-8, with no control characters. Names may repeat.
- A recording may have no cells, and a cell no bins or no spikes. A figure that would divide by zero
  is shown as a dash, and a loss that rounds to zero as 0.0%.
- A file with anything after its end is refused, so two compressed files can't be joined.
- A file with several faults is refused for the earliest.
- An existing output is replaced without asking. It has to be a file or /dev/null, since a pipe
  couldn't take back half of a refused file. An input may be a pipe, except for `bin`'s.
- The report starts a new table, with its own headings, after every 10,000 cells.
- The report is printed before the file is saved, so it only stands if the exit code is 0. If it
  can't be written, nothing is saved. But its reader may leave early, as `head` does. The same goes
  for what `bin --merge` prints.
- The CSV is an output too. It can't be the input or the compressed file, which exits with 2, though
  it and the compressed file may both be /dev/null. If either can't be written, neither is saved.
- A kill or a disk fault between the two saves may leave the new CSV beside the old compressed file.
  A disk error at the very end of the CSV's save is such a fault, and exits with 2.
- A name such as `=1+1` goes into the CSV as it's written, though a spreadsheet may run it.
- On a disk that ignores case, two new names for those that differ only in case are found out late.
  The exit code is 2, and the CSV is left under that name.
- Several byte-order marks at the start of a line are all ignored, and don't count toward its
  64 KiB. One anywhere else, even after a space, is an ordinary character.
- A name that starts with a byte-order mark is quoted in the CSV too, so that no reader drops it.
- The same seed gives the same spikes, and asking for more cells or more time only adds to them.
- A heading for `bin` may spell `time` in any mix of capitals.
- `simulate --times` may write more cells than `bin` takes.
- A time may have a sign or a capital E, and may start or end with its point. `-0.0` is zero, and
  isn't negative, but `-1e-99` is.
- A width and `bin`'s seconds are just digits and at most one point, with no sign or exponent. Zeros
  count as decimals, so `4.0000` isn't a width.
- With `--merge`, a cell's times within one bin may come in any order.
- Times with no spikes give an empty recording.
- `bin` exits with 2 if it finds that its input changed while it was being read.
- A program from before widths refuses a compressed cell that isn't at 1 ms, as damaged.
