part of band

proof fn path_rises(path: [u32; 64], last: Int) {
  require 0 <= last < 64, every level in 0..last { path[level] < path[level + 1] }
  decreases last
  claim every lower in 0..=last {
    every upper in 0..lower { path[upper] < path[lower] }
  }

  if last > 0 { path_rises(path, last - 1) }
}

// Whether a walk that has filled in this many levels, and has come to `next`, is on the history's
// path as far as `last`.
spec fn is_walk(
  history: u64,
  path: [u32; 64],
  levels: Int,
  next: u32,
  last: Int,
  children: [[u32; 2]],
) -> Bool {
  opaque

  0 <= levels <= 64
    and 0 <= last < 64
    and next < children.size
    and if levels == 0 {
      next == root
    } else {
      leads_through(history, path, min(last, levels - 1), children)
        and if last >= levels {
          next != no_child and next == children[path[levels - 1]][side_at(history, levels - 1)]
        }
    }
}

proof fn leaf_only_counts(before: Row, after: Row, visit: Visit, silent_lanes: Int) {
  require visit.is_of(before, 0, [1; lanes]), after.weights == before.weights
  require every k in 0..=lanes {
    after.divisors[k] == before.divisors[k] + Int(k <= silent_lanes)
  }

  claim after.follows(before, visit, silent_lanes)
}

proof fn counts_are_kept(rows: [Row], band: Band, silent_lanes: Int) {
  require has_learned(rows, band, silent_lanes, band.last + 1), silent_lanes >= 0
  require band.rows[root].divisors[0] < count_limit
  claim rows.size == band.rows.size
  claim every row in rows {
    row.has_counts() and row.divisors[0] <= rows[root].divisors[0]
  }
}
