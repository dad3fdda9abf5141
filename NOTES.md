# Notes

## Rules that must always hold
1. Decompressing gives me back every spike in its exact bin, no spike that wasn't there, and each
   cell's width.
2. A spike is never impossible, however long the silence before it, and nor is a silence.
3. A file that's cut short or fails a checksum is refused, and I get no half-restored output.
4. A longer recording doesn't take more memory, and a bin's work is proportional to the depth. The
   cap covers the whole run, with a tree for each core.
5. The predictions really are context-tree weighting, over every depth up to the one that I chose.
6. The bits per spike in the report are the bits that the coder really wrote, and no others.
7. A command never overwrites its own input, and one that exits with 1 or 2 hasn't replaced my old
   file at `-o`. There's one exception: if a save fails at its very end, and the disk won't show
   whether my file was replaced, the command exits with 2 and says that it can't tell.
8. Every time lands in exactly the bin that contains it, in its own cell.
9. No spike vanishes silently. Every line that reads as a spike is kept in its own cell, reported as
   merged, or refused. So for each cell, the spikes read equal those written plus those reported as
   merged.
10. The CSV has every cell exactly once, with the same figures as the printed report. Asking for it
    changes neither that report nor the compressed file.
11. How my lines end never changes the result.

## Other rules
### Recordings
- Blank lines and lines that start with # are skipped. Decompression doesn't restore comments,
  spacing or needless zeros.
- Two spikes in one bin, spikes out of order and a spike past the last bin are refused, and never
  merged, sorted or dropped.
- A cell's name is one word of up to 255 bytes of UTF-8, with no control characters. Names may repeat.
- A recording may have no cells, and a cell no bins or no spikes.
- Several byte-order marks at the start of a line, here or in times, are all ignored, and don't count
  toward its 64 KiB. One anywhere else, even after a space, is an ordinary character.

### Simulating and binning
- The same seed gives the same spikes, and asking for more cells or more time only adds to them.
- `simulate --times` may write more cells than `bin` takes.
- A time may have a sign or a capital E, and may start or end with its point. `-0.0` is zero, and
  isn't negative, but `-1e-99` is.
- A width and `bin`'s seconds are just digits and at most one point, with no sign or exponent. Zeros
  count as decimals, so `4.0000` isn't a width.
- With `--merge`, a cell's times within one bin may come in any order.
- Times with no spikes give an empty recording.
- `bin` exits with 2 if it finds that its input changed while it was being read.

### Compressed files
- A recording compresses to the same bytes on every processor.
- Each cell gets a new tree, and the bins before its first count as silent.
- A file with anything after its end is refused, so two compressed files can't be joined.
- A file with several faults is refused for the earliest.
- A program from before widths refuses a cell that isn't at 1 ms, as damaged.

### The report and the CSV
- A figure that would divide by zero is shown as a dash, and a loss that rounds to zero as 0.0%.
- The report starts a new table, with its own headings, after every 10,000 cells.
- A name goes into the CSV as it's written, even one such as `=1+1` that a spreadsheet may run. One
  that starts with a byte-order mark is quoted, so that no reader drops it.

### Saving
- An existing output is replaced without asking. It has to be a file or /dev/null, since a pipe
  couldn't take back half of a refused file. The CSV and the compressed file may both be /dev/null.
- The report is printed before the file is saved, so it only stands if the exit code is 0. If it
  can't be written, nothing is saved. But its reader may leave early, as `head` does. The same goes
  for what `bin --merge` prints.
- A disk error at the very end of the CSV's save exits with 2, and may leave the new CSV beside the
  old compressed file.
- On a disk that ignores case, two new names for those that differ only in case are found out late.
  The exit code is 2, and the CSV is left under that name.
