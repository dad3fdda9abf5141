part of band

proof fn path_rises(path: [u32; 64], last: Int) {
  require 0 <= last < 64, every level in 0..last { path[level] < path[level + 1] }
  decreases last
  claim every lower in 0..=last {
    every upper in 0..lower { path[upper] < path[lower] }
  }

  if last > 0 { path_rises(path, last - 1) }
}

proof fn shifts_add_up(history: u64, level: Int) {
  require 0 <= level < 64
  claim level == 63 or (history >> level) >> 1 == history >> (level + 1)
}

// Whether a walk that has filled in this many levels, and has come to `next`, is on the history's
// path as far as `last`.
spec fn is_walk(
  history: u64,
  path: [u32; 64],
  levels: Int,
  next: u32,
  last: Int,
  children: [[u32; 2]],
) -> Bool {
  opaque

  0 <= levels <= 64
    and 0 <= last < 64
    and next < children.size
    and if levels == 0 {
      next == root
    } else {
      leads_through(history, path, min(last, levels - 1), children)
        and if last >= levels {
          next != no_child and next == children[path[levels - 1]][side_at(history, levels - 1)]
        }
    }
}

proof fn walk_goes_on(
  history: u64,
  before: [u32; 64],
  path: [u32; 64],
  level: Int,
  last: Int,
  children: [[u32; 2]],
) {
  require 0 <= level < 64, are_after_parents(children)
  require is_walk(history, before, level, path[level], last, children)
  require every earlier in 0..level { path[earlier] == before[earlier] }
  claim path[level] < children.size

  spec next = children[path[level]][side_at(history, level)]
  claim is_walk(
    history,
    path,
    level + 1,
    next,
    if next == no_child { min(last, level) } else { last },
    children,
  )
  claim leads_through(history, path, min(last, level), children)

  unfold is_walk(history, before, level, path[level], last, children)
  prove leads_through(history, path, min(last, level), children)
}

proof fn lesson_is_learned(
  before: Row,
  after: Row,
  lesson: Lesson,
  visit: Visit,
  silent_lanes: Int,
) {
  require lesson.is_of(visit, silent_lanes)
  require every k in 0..=lanes {
    after.divisors[k] == before.divisors[k] + Int(k <= silent_lanes)
  }

  require every k in 0..lanes {
    if lesson.own[k] <= one and lane.is_reciprocal(lesson.per_share[k], lesson.mixed[k]) {
      after.weights[k] == formula.reweigh(before.weights[k], lesson.own[k], lesson.mixed[k])
    }
  }

  claim after.follows(before, visit, silent_lanes)
}

proof fn leaf_only_counts(before: Row, after: Row, visit: Visit, silent_lanes: Int) {
  require visit.is_of(before, 0, [1; lanes]), after.weights == before.weights
  require every k in 0..=lanes {
    after.divisors[k] == before.divisors[k] + Int(k <= silent_lanes)
  }

  claim after.follows(before, visit, silent_lanes)

  unfold visit.is_of(before, 0, [1; lanes])
}

proof fn learns_one_more(before: [Row], after: [Row], band: Band, silent_lanes: Int, level: Int) {
  require 0 <= level <= band.last, has_learned(before, band, silent_lanes, level)

  spec at = band.path[level]

  require after.size == before.size, at < before.size
  require every other in 0..after.size { other == at or after[other] == before[other] }
  require after[at].follows(before[at], band.visits[level], silent_lanes)

  claim has_learned(after, band, silent_lanes, level + 1)

  unfold has_learned(before, band, silent_lanes, level)
  path_rises(band.path, band.last)
  prove before[at] == band.rows[at]
}

proof fn row_keeps_counts(before: Row, after: Row, visit: Visit, silent_lanes: Int) {
  require after.follows(before, visit, silent_lanes), silent_lanes >= 0
  require before.has_counts(), before.divisors[0] < count_limit
  claim after.has_counts() and after.divisors[0] == before.divisors[0] + 1

  unfold after.follows(before, visit, silent_lanes)
}

proof fn counts_are_kept(rows: [Row], band: Band, silent_lanes: Int) {
  require has_learned(rows, band, silent_lanes, band.last + 1), silent_lanes >= 0
  require band.rows[root].divisors[0] < count_limit
  claim rows.size == band.rows.size
  claim every row in rows {
    row.has_counts() and row.divisors[0] <= rows[root].divisors[0]
  }

  unfold has_learned(rows, band, silent_lanes, band.last + 1)
  prove every level in 0..=band.last {
    rows[band.path[level]].has_counts()
      and rows[band.path[level]].divisors[0] == band.rows[band.path[level]].divisors[0] + 1
  } by {
    row_keeps_counts(
      band.rows[band.path[level]],
      rows[band.path[level]],
      band.visits[level],
      silent_lanes,
    )
  }

  prove rows[root].divisors[0] == band.rows[root].divisors[0] + 1
}
