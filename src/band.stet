// The contexts whose latest spike is a certain number of bins back, for eight such numbers in a
// row.
//
// Every bin of a run looks back over the same older history, beyond the run's opening spike. So a
// band is a tree over that history alone, and each of its rows holds eight nodes of the context
// tree, one in each lane. One walk down it predicts eight bins, and no two lanes share a node.
//
// As in src/context_tree.stet, nothing is stored below a row that only one history has reached.
import ./context_tree { Tree }
import ./evidence { Evidence, Weight, count_limit }
import ./lane { Fraction }
import ./probability { one }

pub const lanes = 8

// How many bins of older history the first lane may use. Each later lane has room for one less.
pub type Reach = Int where 0 <= it < 64

// `divisors[k]` is one more than lane k's count of bins. A run that gets to one lane and not the
// next had a spike there, so there's no need to count spikes too.
type Row {
  weights: [Weight; lanes] = [one / 2; lanes],
  divisors: [i32; lanes + 1] = [1; lanes + 1],
}

// The root is nobody's child, so its index can stand for a missing one.
const root: u32 = 0
const no_child = root

type Fractions = [Fraction; lanes]
type Visit { own: Fractions = [1; lanes], mixed: Fractions = [1; lanes] }

// `children` is apart from `rows` so that a walk stays in the cache. The first history to reach a
// row is its only one while it has no children. `path[..=last]` has rows that `history` leads
// through, and `visits` what they predicted.
pub type Band {
  reach: Reach,
  rows: List<Row> = [Row {}],
  first_histories: List<u64> = [0],
  children: List<[u32; 2]> = [[no_child; 2]],
  history: u64 = 0,
  last: Reach = 0,
  path: [u32; 64] = [root; 64],
  visits: [Visit; 64] = [Visit {}; 64],
}

pub fn Band.new(reach: Reach) -> Band { Band { reach } }

pub fn Band.row_count(self) -> Size { @rows.size }

// Returns the probability of a spike in each lane's bin, if the run gets that far. `older` has the
// bins before the run's opening spike, with the latest in its lowest bit.
pub simd fn Band.predict(edit self, older: u64) -> [u32; lanes] {
  @find_path(latest(older, @reach))

  // Each mix waits for the one before, so the estimates are started a pair of levels ahead.
  var mixed: Fractions = [1; lanes], level = @last, own = @estimates(@last)
  while level >= 2 {
    ahead = @estimates(level - 2)
    @mix(level, own[0], edit mixed)
    @mix(level - 1, own[1], edit mixed)
    own = ahead
    level -= 2
  }

  @mix(level, own[0], edit mixed)
  if level == 1 { @mix(0, own[1], edit mixed) }

  var predictions = [u32(0); lanes]
  for k in 0..lanes { predictions[k] = u32(mixed[k]) }
  predictions
}

// Returns the estimates at this level and the one above, which share a division.
inline fn Band.estimates(self, level: Reach) -> [Fractions; 2] {
  lower = @rows[@path[level]]
  upper = @rows[@path[max(level - 1, 0)]]
  var per_bin = [[1.0; lanes]; 2], own: [Fractions; 2] = [[1; lanes]; 2]
  for k in 0..lanes {
    (per_bin[0][k], per_bin[1][k]) = lane.per_bins(lower.divisors[k], upper.divisors[k])
  }

  if lower.has_few_spikes() and upper.has_few_spikes() {
    for k in 0..lanes {
      own[0][k] = lane.estimate_of_few(lower.spikes(k), lower.divisors[k], per_bin[0][k])
      own[1][k] = lane.estimate_of_few(upper.spikes(k), upper.divisors[k], per_bin[1][k])
    }
  } else {
    for k in 0..lanes {
      own[0][k] = lane.estimate(lower.spikes(k), lower.divisors[k], per_bin[0][k])
      own[1][k] = lane.estimate(upper.spikes(k), upper.divisors[k], per_bin[1][k])
    }
  }

  own
}

inline fn Row.spikes(self, k: Int) -> i32 { @divisors[k] -% @divisors[k + 1] }

inline fn Row.has_few_spikes(self) -> Bool {
  @divisors[0] -% @divisors[lanes] < lane.max_few_spikes
}

// A lane with nothing deeper predicts by its own estimate, so its weight never moves.
inline fn Band.mix(edit self, level: Reach, own: Fractions, edit mixed: Fractions) {
  row = @rows[@path[level]]
  lanes_with_deeper = if level == @last { 0 } else { @reach - level }
  for k in 0..lanes {
    mixed[k] = if k < lanes_with_deeper {
      lane.mix(row.weights[k], own[k], mixed[k])
    } else {
      own[k]
    }
  }

  for k in 0..lanes { @visits[level].own[k] = own[k] }
  for k in 0..lanes { @visits[level].mixed[k] = mixed[k] }
}

// Learns that, after the last prediction, this many lanes were silent and the next had a spike. If
// that's all of them, the spike came in a later band.
//
// Meanwhile it starts on the path for `next_older`, so that those rows have time to reach the
// cache. That's only a hint.
pub simd fn Band.learn(edit self, silent_lanes: Size, next_older: u64) {
  if @rows[root].divisors[0] >= count_limit { panic("a band can't halve its counts") }

  @history = latest(next_older, @reach)
  var next_row = root, next_last: Int = @last, next_bins = @history
  for level in 0..@last by 2 {
    // The shares are equal in a lane that the run didn't get to, which leaves its weight as it is.
    var own = [[u64(1); lanes]; 2], mixed = [[u64(1); lanes]; 2], per_share = [[1.0; lanes]; 2]
    for n in 0..2 {
      visit = @visits[level + n]
      for k in 0..lanes {
        mixed[n][k] = share(visit.mixed[k], k < silent_lanes)
        own[n][k] =
          share(if k <= silent_lanes { visit.own[k] } else { visit.mixed[k] }, k < silent_lanes)
      }
    }

    for k in 0..lanes {
      (per_share[0][k], per_share[1][k]) = lane.per_shares(mixed[0][k], mixed[1][k])
    }

    for n in 0..2 {
      edit row = @rows[@path[level + n]]
      for k in 0..lanes {
        row.weights[k] = lane.reweigh(row.weights[k], own[n][k], mixed[n][k], per_share[n][k])
      }

      count(edit row.divisors, silent_lanes)

      // Past a missing child, this wanders on from the root, which costs less than a branch.
      @path[level + n] = next_row
      next_row = @children[next_row][next_bins & 1]
      next_bins >>= 1
      next_last = min(next_last, if next_row == no_child { level + n } else { @last })
      @rows.prefetch(next_row)
    }
  }

  if @last % 2 == 0 {
    count(edit @rows[@path[@last]].divisors, silent_lanes)
    @path[@last] = next_row
  }

  @last = next_last
}

inline fn share(spike: Fraction, is_silent: Bool) -> u64 {
  if is_silent { one - spike } else { spike }
}

// No count is larger than the root's first, which `learn` has checked. As a method of Row, this
// would copy the whole row.
inline fn count(edit divisors: [i32; lanes + 1], silent_lanes: Size) {
  divisors[lanes] +%= i32(lanes <= silent_lanes)
  for k in 0..lanes { divisors[k] +%= i32(k <= silent_lanes) }
}

// Starts from where the last path and this one part.
inline fn Band.find_path(edit self, history: u64) {
  var level: Reach = min(@last, (history ^ @history).trailing_zeros()), row = @path[level]
  @history = history
  while level < @reach {
    child = @children[row][bin_at(history, level)]
    row = if child != no_child { child } else { @grow(row, level) else break }
    level += 1
    @path[level] = row
    @rows.prefetch(row)
  }

  @last = level
}

// Gives a row the child that the history leads to. Returns none if there's no need for one.
fn Band.grow(edit self, parent: u32, level: Reach) -> u32? {
  if @children[parent] == [no_child; 2] {
    only_history = @first_histories[parent]
    if only_history == @history { return none }
    heir = @attach(parent, level, only_history, @rows[parent])
    if bin_at(only_history, level) == bin_at(@history, level) { return heir }
  }

  @attach(parent, level, @history, Row {})
}

fn Band.attach(edit self, parent: u32, level: Reach, history: u64, take row: Row) -> u32 {
  index = u32(@rows.size)
  @children[parent][bin_at(history, level)] = index
  @children.push([no_child; 2])
  @first_histories.push(history)
  @rows.push(row)
  index
}

// Copies into a plain tree the contexts whose latest spike has `age` silent bins after it. Silence
// goes first, so that the usual path through the copy runs straight through memory.
pub fn Band.copy_lane(
  self,
  age: Reach,
  edit tree: Tree,
  parent: u32,
  from: u32 = root,
  level: Int = 0,
) {
  (row, k) = (@rows[from], age % lanes)
  if row.divisors[k] == 1 { return }
  (bins, spikes) = (u32(row.divisors[k] - 1), u32(row.divisors[k] - row.divisors[k + 1]))
  history = (2 * latest(@first_histories[from], @reach - k) + 1) << age
  node = tree.add_child(parent, age + level, Evidence.of(bins, spikes, row.weights[k]), history)
  for child in @children[from] {
    if child != no_child and level < @reach - k {
      @copy_lane(age, edit tree, node, child, level + 1)
    }
  }

  tree.end_node(node)
}

fn latest(history: u64, bins: Reach) -> u64 { history & ((u64(1) << bins) - 1) }

fn bin_at(history: u64, level: Reach) -> Int { Int((history >> level) & 1) }
