part of run_tree

proof fn run_adds_few_rows(bands: [Band], older: u64, depth: Int) {
  require are_within(bands, depth)
  claim most_rows_with(bands, older) <= row_count(bands) + depth * bands.size

  if bands.size > 0 { run_adds_few_rows(bands[..bands.size - 1], older, depth) }
}

proof fn one_more_band(runs: [Run], index: Int, depth: Int) {
  require index >= 0

  spec visits = runs.count(run => run.silent_bins >= band.lanes * index)
  claim depth * visit_count(runs, index + 1) == depth * visit_count(runs, index) + depth * visits

  prove visit_count(runs, index + 1) == visit_count(runs, index) + visits
}
