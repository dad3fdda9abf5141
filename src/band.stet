// The contexts whose latest spike is a certain number of bins back, for eight such numbers in a
// row.
//
// Every bin of a run looks back over the same older history, beyond the run's opening spike. So a
// band is a tree over that history alone, and each of its rows holds eight nodes of the context
// tree, one in each lane. One walk down it predicts eight bins, and no two lanes share a node.
//
// As in the plain tree, nothing is stored below a row that only one history has reached.
part proofs/band

import ./evidence { Evidence, Weight, count_limit }
import ./formula { is_probability }
import ./lane { Fraction }
import ./plain_tree { PlainTree }
import ./probability { one }

pub const lanes = 8

// How many bins of older history the first lane may use. Each later lane has room for one less.
pub type Reach = Int where 0 <= it < 64

// `divisors[k]` is one more than lane k's count of bins. A run that gets to one lane and not the
// next had a spike there, so there's no need to count spikes too.
type Row {
  weights: [Weight; lanes] = [one / 2; lanes],
  divisors: [i32; lanes + 1] = [1; lanes + 1],
}

// The root is nobody's child, so its index can stand for a missing one.
const root: u32 = 0
const no_child = root

type Fractions = [Fraction; lanes]
type Visit { own: Fractions = [1; lanes], mixed: Fractions = [1; lanes] }

// `children` is apart from `rows` so that a walk stays in the cache. The first history to reach a
// row is its only one while it has no children. `path[..=last]` has rows that `history` leads
// through, and `visits` what they predicted.
pub type Band {
  pub readonly reach: Reach,
  rows: List<Row> = [Row {}],
  first_histories: List<u64> = [0],
  children: List<[u32; 2]> = [[no_child; 2]],
  history: u64 = 0,
  last: Reach = 0,
  path: [u32; 64] = [root; 64],
  visits: [Visit; 64] = [Visit {}; 64],
}
  claim 1 <= @rows.size and @first_histories.size == @rows.size and @children.size == @rows.size
  claim every row in @rows {
    row.has_counts() and row.divisors[0] <= @rows[root].divisors[0]
  }
  claim are_after_parents(@children)
  // The path is the history's, whatever hint it was started from, and no longer than the reach.
  claim @last <= @reach and leads_through(@history, @path, @last, @children)

spec fn Row.has_counts(self) -> Bool {
  every k in 0..lanes { 1 <= @divisors[k + 1] <= @divisors[k] <= count_limit }
}

spec fn are_after_parents(children: [[u32; 2]]) -> Bool {
  every parent in 0..children.size {
    every side in 0..2 {
      children[parent][side] == no_child or parent < children[parent][side] < children.size
    }
  }
}

spec fn leads_through(history: u64, path: [u32; 64], last: Int, children: [[u32; 2]]) -> Bool {
  0 <= last < 64
    and path[0] == root
    and (every level in 0..=last { path[level] < children.size })
    and every level in 0..last {
      path[level] < path[level + 1]
        and path[level + 1] == children[path[level]][side_at(history, level)]
    }
}

spec fn side_at(history: u64, level: Int) -> Int {
  opaque

  claim 0 <= result <= 1

  if 0 <= level < 64 { Int((history >> level) & 1) } else { 0 }
}

// Whether the path is all of this history's, so that it needs no more rows.
pub spec fn Band.has_path(self, older: u64) -> Bool {
  end = @path[@last]
  @history == latest(older, @reach)
    and (@last == @reach or (@children[end] == [no_child; 2] and @first_histories[end] == @history))
}

// The most rows that it can have once it has found this history's path.
pub spec fn Band.most_rows_with(self, older: u64) -> Int {
  opaque

  claim @row_count() <= result <= @row_count() + @reach + 1

  @rows.size + if @has_path(older) { 0 } else { @reach + 1 }
}

spec fn Row.has_estimates(self, own: Fractions) -> Bool {
  every k in 0..lanes {
    own[k] == formula.estimate(@divisors[k] - @divisors[k + 1], @divisors[k]) and own[k] > 0
  }
}

// Whether a visit has what the row's nodes predict, given the predictions of those below them.
spec fn Visit.is_of(self, row: Row, lanes_with_deeper: Int, deeper: Fractions) -> Bool {
  opaque

  row.has_estimates(@own) and every k in 0..lanes {
    @mixed[k] > 0
      and @mixed[k]
        == if k < lanes_with_deeper {
          formula.mix(row.weights[k], @own[k], deeper[k])
        } else {
          Int(@own[k])
        }
  }
}

spec fn Band.has_visits_from(self, first: Int) -> Bool {
  every level in 0..=@last {
    if level >= first {
      if level == @last {
        @visits[level].is_of(@rows[@path[level]], 0, [1; lanes])
      } else {
        @visits[level].is_of(@rows[@path[level]], @reach - level, @visits[level + 1].mixed)
      }
    }
  }
}

// Whether it has predicted a run, and has yet to learn from it.
pub spec fn Band.has_predicted(self) -> Bool {
  opaque

  @has_visits_from(0)
}

pub fn Band.new(reach: Reach) -> Band { Band { reach } }

pub fn Band.row_count(self) -> Size { @rows.size }

// Returns the probability of a spike in each lane's bin, if the run gets that far. `older` has the
// bins before the run's opening spike, with the latest in its lowest bit.
pub simd fn Band.predict(edit self, older: u64) -> [u32; lanes] {
  claim @has_path(older) and @has_predicted() and @reach == old @reach
  claim every k in 0..lanes {
    result[k] == @visits[0].mixed[k] and is_probability(result[k])
  }

  // A run adds at most a row for each level, however often it's predicted.
  claim @row_count() == @most_rows_with(older) <= (old self).most_rows_with(older)

  @find_path(older)

  // Each mix waits for the one before, so the estimates are started a pair of levels ahead.
  var mixed: Fractions = [1; lanes], level = @last, own = @estimates(@last)
  while level >= 2 {
    invariant 0 <= level <= @last and @has_visits_from(level + 1)
    invariant mixed == if level == @last { [1; lanes] } else { @visits[level + 1].mixed }
    invariant every k in 0..lanes { mixed[k] > 0 }

    ahead = @estimates(level - 2)
    @mix(level, own[0], edit mixed)
    @mix(level - 1, own[1], edit mixed)
    own = ahead
    level -= 2
  }

  @mix(level, own[0], edit mixed)
  if level == 1 { @mix(0, own[1], edit mixed) }

  var predictions = [u32(0); lanes]
  for k in 0..lanes { predictions[k] = u32(mixed[k]) }
  predictions
}

// Returns the estimates at this level and the one above, which share a division.
inline fn Band.estimates(self, level: Reach) -> [Fractions; 2] {
  proved require level <= @last
  claim @rows[@path[level]].has_estimates(result[0])
  claim @rows[@path[max(level - 1, 0)]].has_estimates(result[1])

  lower = @rows[@path[level]]
  upper = @rows[@path[max(level - 1, 0)]]
  var per_bin = [[1.0; lanes]; 2], own: [Fractions; 2] = [[1; lanes]; 2]
  for k in 0..lanes {
    (per_bin[0][k], per_bin[1][k]) = lane.per_bins(lower.divisors[k], upper.divisors[k])
  }

  if lower.has_few_spikes() and upper.has_few_spikes() {
    for k in 0..lanes {
      own[0][k] = lane.estimate_of_few(lower.spikes(k), lower.divisors[k], per_bin[0][k])
      own[1][k] = lane.estimate_of_few(upper.spikes(k), upper.divisors[k], per_bin[1][k])
    }
  } else {
    for k in 0..lanes {
      own[0][k] = lane.estimate(lower.spikes(k), lower.divisors[k], per_bin[0][k])
      own[1][k] = lane.estimate(upper.spikes(k), upper.divisors[k], per_bin[1][k])
    }
  }

  own
}

inline fn Row.spikes(self, k: Int) -> i32 { @divisors[k] -% @divisors[k + 1] }

inline fn Row.has_few_spikes(self) -> Bool {
  @divisors[0] -% @divisors[lanes] < lane.max_few_spikes
}

// A lane with nothing deeper predicts by its own estimate, so its weight never moves.
inline fn Band.mix(edit self, level: Reach, own: Fractions, edit mixed: Fractions) {
  proved require level <= @last and @rows[@path[level]].has_estimates(own)
  proved require every k in 0..lanes { mixed[k] > 0 }
  claim @visits[level].is_of(
    @rows[@path[level]],
    if level == @last { 0 } else { @reach - level },
    old mixed,
  )
  claim mixed == @visits[level].mixed and every k in 0..lanes { mixed[k] > 0 }
  claim every other in 0..64 { other == level or @visits[other] == (old @visits)[other] }

  row = @rows[@path[level]]
  lanes_with_deeper = if level == @last { 0 } else { @reach - level }
  for k in 0..lanes {
    mixed[k] = if k < lanes_with_deeper {
      lane.mix(row.weights[k], own[k], mixed[k])
    } else {
      own[k]
    }
  }

  for k in 0..lanes { @visits[level].own[k] = own[k] }
  for k in 0..lanes { @visits[level].mixed[k] = mixed[k] }
}

// Learns that, after the last prediction, this many lanes were silent and the next had a spike. If
// that's all of them, the spike came in a later band.
//
// Meanwhile it starts on the path for `next_older`, so that those rows have time to reach the
// cache. That's only a hint.
pub simd fn Band.learn(edit self, silent_lanes: Size, next_older: u64) {
  proved require @has_predicted()
  claim @reach == old @reach and @row_count() == (old self).row_count()

  // Each row on the path learns once, and no other row changes, whatever the hint.
  claim has_learned(@rows, old self, silent_lanes, old @last + 1)

  if @rows[root].divisors[0] >= count_limit { panic("a band can't halve its counts") }

  spec before = self
  proof path_rises(@path, @last)
  @history = latest(next_older, @reach)
  var next_row = root, next_last: Int = @last, next_bins = @history, level = 0
  while level < @last {
    lessons = lessons_of(@visits[level], @visits[level + 1], silent_lanes)
    for n in 0..2 {
      invariant level + n == 64 or next_bins == @history >> (level + n)
      invariant has_learned(@rows, before, silent_lanes, level + n)
      invariant every later in level + n..64 { @path[later] == before.path[later] }
      invariant next_last <= @last
        and is_walk(@history, @path, level + n, next_row, next_last, @children)

      edit row = @rows[@path[level + n]]
      reweigh(edit row.weights, lessons[n])
      count(edit row.divisors, silent_lanes)

      // Past a missing child, this wanders on from the root, which costs less than a branch.
      @path[level + n] = next_row
      next_row = @children[next_row][next_bins & 1]
      next_bins >>= 1
      next_last = min(next_last, if next_row == no_child { level + n } else { @last })
      @rows.prefetch(next_row)
    }

    level += 2
  }

  if level == @last {
    spec (rows, path) = (@rows, @path)
    count(edit @rows[@path[level]].divisors, silent_lanes)
    proof leaf_only_counts(rows[@path[level]], @rows[@path[level]], @visits[level], silent_lanes)
    @path[level] = next_row
  }

  proof counts_are_kept(@rows, before, silent_lanes)
  @last = next_last
}

// Whether a row is what `before` becomes, once a run has passed through.
spec fn Row.follows(self, before: Row, visit: Visit, silent_lanes: Int) -> Bool {
  opaque

  (every k in 0..=lanes { @divisors[k] == before.divisors[k] + Int(k <= silent_lanes) })
    and every k in 0..lanes {
      @weights[k]
        == if k < silent_lanes {
          formula.reweigh(before.weights[k], one - visit.own[k], one - visit.mixed[k])
        } else if k == silent_lanes {
          formula.reweigh(before.weights[k], visit.own[k], visit.mixed[k])
        } else {
          Int(before.weights[k])
        }
    }
}

// Whether the rows are the band's, once this many levels of its path have learned.
spec fn has_learned(rows: [Row], band: Band, silent_lanes: Int, levels: Int) -> Bool {
  opaque

  rows.size == band.rows.size
    and 0 <= levels <= band.last + 1
    and (every level in 0..levels {
      rows[band.path[level]].follows(band.rows[band.path[level]], band.visits[level], silent_lanes)
    })
    and every at in 0..rows.size {
      rows[at] == band.rows[at] or any level in 0..levels { band.path[level] == at }
    }
}

// The shares that a row's nodes gave to what happened.
type Lesson {
  own: [u64; lanes] = [1; lanes],
  mixed: [u64; lanes] = [1; lanes],
  per_share: [F64; lanes] = [1.0; lanes],
}

spec fn Lesson.is_of(self, visit: Visit, silent_lanes: Int) -> Bool {
  every k in 0..lanes {
    lane.is_reciprocal(@per_share[k], @mixed[k])
      and @mixed[k] == share(visit.mixed[k], k < silent_lanes)
      and @own[k]
        == if k <= silent_lanes { share(visit.own[k], k < silent_lanes) } else { @mixed[k] }
  }
}

// Two levels share a division.
inline fn lessons_of(upper: Visit, lower: Visit, silent_lanes: Size) -> [Lesson; 2] {
  proved require every k in 0..lanes { upper.mixed[k] > 0 and lower.mixed[k] > 0 }
  claim result[0].is_of(upper, silent_lanes) and result[1].is_of(lower, silent_lanes)

  var lessons = [Lesson {}; 2]
  for k in 0..lanes {
    (lessons[0].own[k], lessons[0].mixed[k]) = upper.shares(k, silent_lanes)
  }

  for k in 0..lanes {
    (lessons[1].own[k], lessons[1].mixed[k]) = lower.shares(k, silent_lanes)
  }

  for k in 0..lanes {
    (lessons[0].per_share[k], lessons[1].per_share[k]) =
      lane.per_shares(lessons[0].mixed[k], lessons[1].mixed[k])
  }

  lessons
}

// The shares are equal in a lane that the run didn't get to, which leaves its weight as it is.
inline fn Visit.shares(self, k: Int, silent_lanes: Size) -> (u64, u64) {
  own = if k <= silent_lanes { @own[k] } else { @mixed[k] }
  (share(own, k < silent_lanes), share(@mixed[k], k < silent_lanes))
}

inline fn share(spike: Fraction, is_silent: Bool) -> u64 {
  if is_silent { one - spike } else { spike }
}

// As methods of Row, this and `count` would copy the whole row.
inline fn reweigh(edit weights: [Weight; lanes], lesson: Lesson) {
  claim every k in 0..lanes {
    if lesson.own[k] <= one and lane.is_reciprocal(lesson.per_share[k], lesson.mixed[k]) {
      weights[k] == formula.reweigh((old weights)[k], lesson.own[k], lesson.mixed[k])
    }
  }

  for k in 0..lanes {
    weights[k] = lane.reweigh(weights[k], lesson.own[k], lesson.mixed[k], lesson.per_share[k])
  }
}

// No count is larger than the root's first, which `learn` has checked, so these never wrap.
inline fn count(edit divisors: [i32; lanes + 1], silent_lanes: Size) {
  proved require every k in 0..=lanes { 1 <= divisors[k] <= count_limit }
  claim every k in 0..=lanes { divisors[k] == (old divisors)[k] + Int(k <= silent_lanes) }

  divisors[lanes] +%= i32(lanes <= silent_lanes)
  for k in 0..lanes { divisors[k] +%= i32(k <= silent_lanes) }
}

// Starts from where the last path and this one part.
inline fn Band.find_path(edit self, older: u64) {
  claim @has_path(older)
  claim @rows.size <= old @rows.size + if (old self).has_path(older) { 0 } else { @reach + 1 }

  history = latest(older, @reach)
  @last = min(@last, (history ^ @history).trailing_zeros())
  prove every level in 0..@last { side_at(history, level) == side_at(@history, level) }

  @history = history
  var level = @last, row = @path[level]
  while level < @reach {
    invariant level == @last and row == @path[level] and @history == history
    invariant @rows.size <= old @rows.size + level + Int(@has_path(older))
    invariant if (old self).has_path(older) { @has_path(older) and @rows.size == old @rows.size }

    child = @children[row][bin_at(history, level)]
    row = if child != no_child { child } else { @grow(row, level) else break }
    level += 1
    (@path[level], @last) = (row, level)
    @rows.prefetch(row)
  }
}

// Gives the path's last row the child that the history leads to. Returns none if there's no need
// for one.
fn Band.grow(edit self, parent: u32, level: Reach) -> u32? {
  proved require level == @last and parent == @path[level]
  proved require @children[parent][side_at(@history, level)] == no_child
  claim (result is none)
    == ((old @children)[parent] == [no_child; 2] and (old @first_histories)[parent] == @history)
  claim if result is some(child) {
    child != no_child
      and child == @children[parent][side_at(@history, level)]
      and @rows.size
        <= old @rows.size
          + 1
          + Int(@children[child] == [no_child; 2] and @first_histories[child] == @history)
  } else {
    self == old self
  }

  if @children[parent] == [no_child; 2] {
    only_history = @first_histories[parent]
    if only_history == @history { return none }
    heir = @attach(parent, level, only_history, @rows[parent])
    if bin_at(only_history, level) == bin_at(@history, level) { return heir }
  }

  @attach(parent, level, @history, Row {})
}

fn Band.attach(edit self, parent: u32, level: Reach, history: u64, take row: Row) -> u32 {
  proved require parent < @rows.size and @children[parent][side_at(history, level)] == no_child
  proved require row.has_counts() and row.divisors[0] <= @rows[root].divisors[0]

  index = u32(@rows.size)
  @children[parent][bin_at(history, level)] = index
  @children.push([no_child; 2])
  @first_histories.push(history)
  @rows.push(row)
  index
}

// Copies into a plain tree the contexts whose latest spike has `age` silent bins after it. Silence
// goes first, so that the usual path through the copy runs straight through memory.
pub fn Band.copy_lane(
  self,
  age: Reach,
  edit tree: PlainTree,
  parent: u32,
  from: u32 = root,
  level: Int = 0,
) {
  (row, k) = (@rows[from], age % lanes)
  if row.divisors[k] == 1 { return }
  (bins, spikes) = (u32(row.divisors[k] - 1), u32(row.divisors[k] - row.divisors[k + 1]))
  history = (2 * latest(@first_histories[from], @reach - k) + 1) << age
  node = tree.add_child(parent, age + level, Evidence.of(bins, spikes, row.weights[k]), history)
  for child in @children[from] {
    if child != no_child and level < @reach - k {
      @copy_lane(age, edit tree, node, child, level + 1)
    }
  }

  tree.end_node(node)
}

fn latest(history: u64, bins: Reach) -> u64 { history & ((u64(1) << bins) - 1) }

fn bin_at(history: u64, level: Reach) -> Int {
  claim result == side_at(history, level)

  Int((history >> level) & 1)
}
