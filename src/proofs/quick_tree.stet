part of quick_tree

proof fn one_more_band(runs: [Run], index: Int, depth: Int) {
  require index >= 0

  spec visits = runs.count(run => run.silent_bins >= band.lanes * index)
  claim depth * visit_count(runs, index + 1) == depth * visit_count(runs, index) + depth * visits
}
