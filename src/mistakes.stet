// What can be wrong with a line of a recording or of times. Whatever reads a line fails with a
// Mistake, and `lines.Splitter`, which alone counts the lines, makes that an InvalidLine.

pub data InvalidLine { number: Size, mistake: Mistake }

pub table Mistake    | message: Str {
  // In a recording.
  not_spike_or_cell  | "expected a spike's bin, or `cell NAME BINS`"
  bad_cell_name      | "a cell's name is up to 255 bytes of UTF-8, with no control characters"
  bad_width          | "a cell's width is from 0.01ms to 1000ms, with at most three decimals"
  no_cell            | "a spike comes before the first `cell NAME BINS` line"
  spike_out_of_order | "each spike has to be in a later bin than the one before"
  spike_past_the_end | "the spike is past the cell's last bin (bins count from 0)"

  // In times.
  not_name_and_time  | "expected `NAME,TIME`, with the time in seconds"
  bad_name           | "a cell's name is one word of up to 255 bytes of UTF-8, with no control characters"
  leading_hash       | "a cell's name can't start with # (rename the cell, or put a space after the # for a comment)"
  semicolon          | "a cell's name can't have a semicolon (the form is `NAME,TIME`, with a decimal point)"
  negative_time      | "the time is negative"
  time_past_the_end  | "the time is at or past the end of the recording (see --seconds)"
  time_out_of_order  | "the time is in an earlier bin than this cell's last spike"
  same_bin           | "this cell already has a spike in that bin (try a smaller --width, or --merge)"
  too_many_cells     | "there are more than 10,000 cells"
}
