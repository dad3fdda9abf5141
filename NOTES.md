# Notes

## Rules that must always hold
1. Decompressing gives me back every spike in its exact bin, no spike that wasn't there, and each
   cell's width.
2. A spike is never impossible, however long the silence before it, and nor is a silence.
3. A file that's cut short or fails a checksum is refused, and I get no half-restored output.
4. A longer recording doesn't take more memory, and a bin's work is proportional to the depth. The
   cap covers the whole run, with a tree for each core.
5. The predictions really are context-tree weighting, over every depth up to the one that I chose.
6. The bits per spike in the report are the bits that the coder really wrote, and no others.
7. A command never overwrites its own input, and one that exits with 1 or 2 hasn't replaced my old
   file at `-o`. There's one exception: if a save fails at its very end, and the disk won't show
   whether my file was replaced, the command exits with 2 and says that it can't tell.
8. Every time lands in exactly the bin that contains it, in its own cell.
9. No spike vanishes silently. Every line that reads as a spike is kept in its own cell, reported as
   merged, or refused. So for each cell, the spikes read equal those written plus those reported as
   merged.
10. The CSV has every cell exactly once, with the same figures as the printed report. Asking for it
    changes neither that report nor the compressed file.
11. How my lines end never changes the result.

## Other rules
### Lines, in a recording or in times
- LF, CR LF and a lone CR each end one line, in any mix, and line numbers go by those lines. Output
  always uses LF.
- A line may have 64 KiB besides its ending. A longer one exits with 2.
- Byte-order marks at the start of any line are ignored, and don't count toward its 64 KiB. One
  anywhere else, even after a space, is an ordinary character.
- A cell's name is one word of up to 255 bytes of UTF-8, with no control characters.

### Recordings
- Blank lines and lines that start with # are skipped. Decompression doesn't restore comments,
  spacing or needless zeros.
- Two spikes in one bin, spikes out of order and a spike past the last bin are refused, and never
  merged, sorted or dropped.
- Names may repeat, and cells may differ in width.
- A recording may have no cells, and a cell no bins or no spikes.

### Simulating and binning
- The same seed gives the same spikes, and asking for more cells or more time only adds to them.
- `simulate --times` may write more cells than `bin` takes.
- `bin` takes up to 10,000 cells, and lists them in order of first appearance.
- A line of times that starts with # is a comment, unless it's one word, a comma and a number, with
  or without spaces around the comma. That one is refused, as `#1,0.1` is.
- The first line that isn't blank or a comment is a heading if its second field contains `time`, in
  any mix of capitals, and doesn't start with a digit, a sign or a point.
- A name with a semicolon is refused in times, since `a;0,125` most likely has a decimal comma. A
  recording's names may have one.
- Every time has to be less than `--seconds`.
- A time may have a sign or an exponent with e or E, and may start or end with its point. `-0.0` is
  zero, and isn't negative, but `-1e-99` is.
- A width is from 0.01 to 1000 ms, with at most three decimals. Zeros count, so `4.0000` isn't one.
  A width and `bin`'s seconds are just digits and at most one point, with no sign or exponent.
- With `--merge`, a cell's times within one bin may come in any order.
- Times with no spikes give an empty recording.
- `bin` exits with 2 if its input is a pipe, or if it finds that the input changed while it was
  being read. The other commands can read a pipe.

### Compressed files
- A recording compresses to the same bytes on every processor, and on any number of cores.
- Each cell gets a new tree, and the bins before its first count as silent.
- The predictions are in 31-bit fixed point, and a node's counts are halved when they reach 2^30. A
  full tree goes on learning in the contexts that it has.
- A file with anything after its end is refused, so two compressed files can't be joined.
- A file with several faults is refused for the earliest.

### The report and the CSV
- A figure that would divide by zero is shown as a dash, and a loss that rounds to zero as 0.0%.
- The report starts a new table, with its own headings, after every 10,000 cells. A table has a
  column of widths only if one of its cells isn't at 1 ms.
- The CSV has one heading,
  `cell,bins,width_ms,depth,spikes,hz,rate_only,actual,saved_percent,tree_full`, and then a line for
  each cell, in the recording's order. Its figures have the report's digits, without commas or
  units, and a dash is an empty field. `tree_full` is 1 if the cell's tree filled.
- A name goes into the CSV as it's written, even one such as `=1+1` that a spreadsheet may run. It's
  put in double quotes, with its own doubled, if it has a comma or a double quote, or starts with a
  byte-order mark.

### Saving
- An existing output or CSV is replaced without asking. It has to be a file or /dev/null, since a
  pipe couldn't take back half of a refused file.
- After Ctrl-C or a kill, what had been written is left in a hidden `.NAME.….saving~` beside the
  output. You can delete it, and the next save of that output does.
- A CSV that would overwrite the input or the compressed file exits with 2, though it and the
  compressed file may both be /dev/null.
- The report is printed before the file is saved, so it only stands if the exit code is 0. If it
  can't be written, nothing is saved. But its reader may leave early, as `head` does. The same goes
  for what `bin --merge` prints.
- Both files are written in full before either is replaced, so a bad recording or a full disk leaves
  both as they were. The CSV is replaced first, so a kill or a disk fault just then may leave it
  beside the old compressed file. An error at the very end of its save is such a fault, and exits
  with 2.
- On a disk that ignores case, two new names for those files that differ only in case are found out
  late. The exit code is 2, and the CSV is left under that name.
