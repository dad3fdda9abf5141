# Reviews

## 2027-01-07, at 7b4e892

### Bugs
**1. `bin` silently loses every spike of a file whose lines end in a lone CR,** as in Excel's
"CSV (Macintosh)", if it starts with a heading or a comment.

    printf 'unit,time\ra,0.1\ra,0.2\rb,0.3\r' > times.csv
    spikes bin times.csv -o cells.txt --seconds 1

- *Right answer:* `a` with spikes in bins 100 and 200, and `b` with one in bin 300. A refusal that
  leaves cells.txt alone would do too. Rule 9 in NOTES.md says that no spike vanishes silently.
- *What it did:* it printed nothing, exited with 0, and replaced cells.txt with an empty file. A
  file of 1,397 simulated spikes went the same way. Without the heading, or over 64 KiB, such a file
  is refused.
- `compress` does the same with `# my cells\rcell a 100\r3\r7\r`. It exits with 0, reports no cells,
  and saves a file that decompresses to nothing, against rule 1.

### For the owner to decide
The first four are described in README.md or NOTES.md, and all of them could hurt a user.
- **Lines that look like a comment or a heading lose their spikes without a word.** The times
  `#1,0.1`, `#2,0.2` and `b,0.3` give only `b`, though `#1` is a good name in a recording. A first
  line of `a,0.1 # first time` is skipped as a heading, while `a,0.1 # first` is refused.
- **A cell that changes its firing can cost much less than textbook CTW would.** README.md gives the
  limit on weights, but not how much it matters. At depth 32, a cell of 200,000 bins that fires in
  every 25th for the first half and every 50th after that costs 2.455 bits a spike, against the
  textbook's 2.819. One generated cell cost a third of the textbook's figure. The five simulated
  cells agree with it to within 0.01%, before the coder rounds to bytes.
- **A cell of 2^30 bins is about nine times slower than one just under.** That's three hours at
  0.01 ms. On a busy machine, the same spikes took 46 s to compress with `--seconds 10700`, and
  407 s with `--seconds 10800`. Both came back exactly.
- **A cell named `=1+1` goes into the CSV as it is,** so a spreadsheet may run it.
- **An input that comes through a pipe can be saved over.** `cat x | spikes compress /dev/stdin -o x`
  replaces x with its compressed file. README.md now says so.
- **Joining two files of times can split a cell in two.** If the second starts with a byte-order
  mark and has no heading, its first spike goes to a new cell whose name looks the same.

### What else was tried, with no fault found
- 3,210 generated cells, at depths 0 to 64, on one to four cores and with spikes at the edges of
  blocks. In 45 the tree filled. Each came back exactly, and its code, `actual` and `tree_full`
  matched a separate model in C. Very sparse cells of 60 million bins came back too.
- 3,000 generated files of times, against exact fractions, at and beside the edges of bins. Also
  60,000 digits, huge exponents, CR LF, UTF-16, quotes and odd names.
- Every cut and every flipped bit of a small file, and the file twice over. All were refused, and
  the old output stayed.
- Some forty choices of `-o` and `--csv`, with links, folders, pipes, devices and long names. Also
  a closed stdout, `head`, 30,000 cells, a limit on file size, kills, two runs at once, and an input
  that was added to, emptied or replaced while it was read.

## 2027-01-07, a second review, at 204ec77

The code hasn't changed since the review above, and its bug with a lone CR is still there.

### Bugs
**1. A disk error at the very end of a save makes a command fail with its old output already
replaced.** This is a small one. It was only seen with an injected error, and the new file is whole.

    echo old > cells.txt
    strace -o /dev/null -e inject=fsync:error=EIO:when=2 spikes simulate -o cells.txt

- *Right answer:* an exit code of 2 with the old cells.txt, or of 0 with the new one. Rule 7 in
  NOTES.md says that a command that fails leaves the old output as it was. README.md lists as proved
  that nothing fails once the output has been saved, and that the exit code is then 0.
- *What it did:* it printed `"cells.txt": the system reported an error` and exited with 2, but
  cells.txt held the new recording. `bin`, `compress` and `decompress` do the same, and so does
  `error=ENOSPC`. With `--csv` and `when=5`, it exits with 2 and both files are new. That isn't the
  gap that NOTES.md allows, of a new CSV beside the old compressed file.

### For the owner to decide
- **Without AVX2, the program is some fifty times slower,** and README.md doesn't say so. That means
  an old or cheap processor, or a virtual machine that hides it. README.md's two-hour cell at depth
  64 took 26 s to compress and 95 s to decompress, against 0.5 s and 1.5 s. The plain tree alone
  takes 7 s for each. The bytes were the same. No such machine was at hand, so this was seen in a
  copy of the built program that was patched to find only SSE4.2.
- **Times that were printed from floats can change the result without a word.** In NumPy's default
  format, `%.18e`, a time on a bin's edge often comes out just under it, and so goes in the bin
  before. That follows README.md's rule. But with the default simulation's bins written as times in
  that way, the transient cell saves 39.5% in place of 45.9%. Only the memoryless cell had spikes to
  merge. The shortest digits, as in `0.043`, give back the recording exactly.
- **At a fine width, `saved` is too low for a slow cell, even in a long recording.** README.md says
  that it can be negative for a very sparse recording, but not by how much. An hour of random spikes
  at 0.01 ms shows -6.4% at 0.5 Hz and -2.6% at 2 Hz, where textbook CTW gives 0.0% for both.
- **A full tree can hide what a greater depth would gain.** A cell that's random for 1.5 million
  bins, and then fires about every 45th for 4.5 million, costs 3.280 bits a spike at depths 48 and
  64, against the textbook's 2.790. The report does say that the tree filled up.
- **Some wrong inputs are taken as good ones.** A recording that's cut short at the end of a line
  reads as a cell that fell silent, and one went from 11.6% saved to 31.2%. Times under the heading
  `unit,time_ms` are read as seconds, if they're all under `--seconds`. With a semicolon, a decimal
  comma and no heading, `a;0,125` is a spike at 125 s for a cell named `a;0`.

### What else was tried, with no fault found
- 631 generated cells through the ordinary, release and `--no-avx512` builds, and 911 through the
  patched one. Each came back exactly, with the same bytes and figures as f74dde4 gives, which has
  only the plain tree. So did 40,648 cells in a scratch copy with a small tree and short blocks, in
  2,928 of which the tree filled. Two programs from before widths refuse a cell that has one.
- Cells of 2^30 - 1 bins, with 44 million spikes, or with the first spike in the last bin.
- 3,000 altered files whose frames' checksums were made good. None caused a panic or took a second,
  and each refusal left the old output.
- 665 injected errors, one at a time, in reading, writing, syncing, renaming and starting threads.
  None gave a wrong or partial file. Also SIGINT, SIGTERM and SIGHUP, a folder removed during a
  save, a pipe fed a byte at a time, `/dev/stdout` as the CSV, and odd file names and options.
- Time and memory for five million bins at many densities, a tree just short of its handover, 1,500
  cells with trees of mixed sizes, and 32 runs at once. The slowest five million bins took 7 s, or
  16 s with only AVX2. `bin` took 50 s and 21 MiB for 61 million spikes from 500 cells.
- Cells that drift or follow a flash, against textbook CTW, and 41 seeds, none of which repeats
  another's cells.
