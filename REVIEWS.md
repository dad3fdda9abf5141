# Reviews

## 2027-01-07, at 7b4e892

### Bugs
**1. `bin` silently loses every spike of a file whose lines end in a lone CR,** as in Excel's
"CSV (Macintosh)", if it starts with a heading or a comment.

    printf 'unit,time\ra,0.1\ra,0.2\rb,0.3\r' > times.csv
    spikes bin times.csv -o cells.txt --seconds 1

- *Right answer:* `a` with spikes in bins 100 and 200, and `b` with one in bin 300. A refusal that
  leaves cells.txt alone would do too. Rule 9 in NOTES.md says that no spike vanishes silently.
- *What it did:* it printed nothing, exited with 0, and replaced cells.txt with an empty file. A
  file of 1,397 simulated spikes went the same way. Without the heading, or over 64 KiB, such a file
  is refused.
- `compress` does the same with `# my cells\rcell a 100\r3\r7\r`. It exits with 0, reports no cells,
  and saves a file that decompresses to nothing, against rule 1.

### For the owner to decide
The first four are described in README.md or NOTES.md, and all of them could hurt a user.
- **Lines that look like a comment or a heading lose their spikes without a word.** The times
  `#1,0.1`, `#2,0.2` and `b,0.3` give only `b`, though `#1` is a good name in a recording. A first
  line of `a,0.1 # first time` is skipped as a heading, while `a,0.1 # first` is refused.
- **A cell that changes its firing can cost much less than textbook CTW would.** README.md gives the
  limit on weights, but not how much it matters. At depth 32, a cell of 200,000 bins that fires in
  every 25th for the first half and every 50th after that costs 2.455 bits a spike, against the
  textbook's 2.819. One generated cell cost a third of the textbook's figure. The five simulated
  cells agree with it to within 0.01%, before the coder rounds to bytes.
- **A cell of 2^30 bins is about nine times slower than one just under.** That's three hours at
  0.01 ms. On a busy machine, the same spikes took 46 s to compress with `--seconds 10700`, and
  407 s with `--seconds 10800`. Both came back exactly.
- **A cell named `=1+1` goes into the CSV as it is,** so a spreadsheet may run it.
- **An input that comes through a pipe can be saved over.** `cat x | spikes compress /dev/stdin -o x`
  replaces x with its compressed file. README.md now says so.
- **Joining two files of times can split a cell in two.** If the second starts with a byte-order
  mark and has no heading, its first spike goes to a new cell whose name looks the same.

### What else was tried, with no fault found
- 3,210 generated cells, at depths 0 to 64, on one to four cores and with spikes at the edges of
  blocks. In 45 the tree filled. Each came back exactly, and its code, `actual` and `tree_full`
  matched a separate model in C. Very sparse cells of 60 million bins came back too.
- 3,000 generated files of times, against exact fractions, at and beside the edges of bins. Also
  60,000 digits, huge exponents, CR LF, UTF-16, quotes and odd names.
- Every cut and every flipped bit of a small file, and the file twice over. All were refused, and
  the old output stayed.
- Some forty choices of `-o` and `--csv`, with links, folders, pipes, devices and long names. Also
  a closed stdout, `head`, 30,000 cells, a limit on file size, kills, two runs at once, and an input
  that was added to, emptied or replaced while it was read.
