# Notes

## Open questions
- Does "actual bits per spike" include the file's names and checksums? We count only the bytes that
  the arithmetic coder wrote for the cell, since the rest says nothing about the neuron.
- Does "capped memory" cover just the tree, or the whole run? We take it to mean the whole run, so
  no command holds a whole spike train or a whole file in memory.

## Rules that must always hold
1. Decompressing gives me back every spike in its exact bin, and no spike that wasn't there.
2. A spike is never impossible, however long the silence before it, and nor is a silence.
3. A file that's cut short or fails a checksum is refused, and I get no half-restored output.
4. A longer recording doesn't take more memory, and a bin's work is proportional to the depth.
5. The predictions really are context-tree weighting, over every depth up to the one that I chose.
6. The bits per spike in the report are the bits that were really written.
7. A command never overwrites its own input, and one that fails leaves my old output as it was.
