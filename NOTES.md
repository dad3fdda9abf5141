# Notes

## Open questions
- Does "actual bits per spike" include the file's names and checksums? We count only the bytes that
  the arithmetic coder wrote for the cell, since the rest says nothing about the neuron. It matters
  for a very sparse cell: at 0.01 Hz, the report says 19 bits a spike and the file takes 57.
- Should Ctrl-C clean up? A command that's killed leaves the old output alone, but what it had
  written stays in a hidden `.NAME.….saving~` beside it, until that output is next saved. Catching
  the signal would remove it, but Ctrl-C would then wait for the batch that's being coded.
- Does "capped memory" cover just the tree, or the whole run? We take it to mean the whole run, so
  no command holds more than a fixed batch of a spike train, a file or the report in memory. The
  cap depends on the machine, since each core may hold a tree.

## Rules that must always hold
1. Decompressing gives me back every spike in its exact bin, and no spike that wasn't there.
2. A spike is never impossible, however long the silence before it, and nor is a silence.
3. A file that's cut short or fails a checksum is refused, and I get no half-restored output.
4. A longer recording doesn't take more memory, and a bin's work is proportional to the depth.
5. The predictions really are context-tree weighting, over every depth up to the one that I chose.
6. The bits per spike in the report are the bits that were really written.
7. A command never overwrites its own input, and one that fails leaves my old output as it was.

## Other rules
- A recording compresses to the same bytes on every processor, and on any number of cores.
- Each cell gets a new tree, and the bins before its first count as silent.
- Blank lines and lines that start with # are skipped. Decompression restores names, lengths and
  spikes, but not comments, spacing or leading zeros.
- Two spikes in one bin, spikes out of order and a spike past the last bin are refused, and never
  merged, sorted or dropped.
- A cell's name is one word of up to 255 bytes of UTF-8, with no control characters. Names may repeat.
- A recording may have no cells, and a cell no bins or no spikes. A figure that would divide by zero
  is shown as a dash.
- A file with anything after its end is refused, so two compressed files can't be joined.
- A file with several faults is refused for the earliest.
- An existing output is replaced without asking. It has to be a file or /dev/null, since a pipe
  couldn't take back half of a refused file. An input may be a pipe.
- The report starts a new table, with its own headings, after every 10,000 cells.
- The report is printed before the file is saved, so it only stands if the exit code is 0. If it
  can't be written, nothing is saved. But its reader may leave early, as `head` does.
- The same seed gives the same spikes, and asking for more cells or more time only adds to them.
