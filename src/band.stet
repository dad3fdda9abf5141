// The contexts whose latest spike is a certain number of bins back, for eight such numbers in a
// row.
//
// Every bin of a run looks back over the same older history, beyond the run's opening spike. So a
// band is a tree over that history alone, and each of its rows holds eight nodes of the context
// tree, one in each lane. One walk down it predicts eight bins, and no two lanes share a node.
//
// As in src/context_tree.stet, nothing is stored below a row that only one history has reached.
import ./context_tree { Node, Tree }
import ./evidence { Evidence, Weight, count_limit }
import ./lane { Fraction }
import ./probability { one }

pub const lanes = 8

// How many bins of older history the first lane may use. Each later lane has room for one less.
pub type Reach = Int where 0 <= it < 64

// `divisors[k]` is one more than lane k's count of bins. A run that gets to one lane and not the
// next had a spike there, so there's no need to count spikes too. `first_history` is the first to
// have reached the row, and the only one if it has no children.
type Row {
  weights: [Weight; lanes] = [one / 2; lanes],
  divisors: [i32; lanes + 1] = [1; lanes + 1],
  first_history: u64,
}

// The root is nobody's child, so its index can stand for a missing one.
const root: u32 = 0
const no_child = root

type Visit { own: [Fraction; lanes] = [1; lanes], mixed: [Fraction; lanes] = [1; lanes] }

// `children` is apart from `rows` so that a walk stays in the cache. `path[..=last]` has the rows
// that `history` last led through, and `visits` what they predicted.
pub type Band {
  reach: Reach,
  rows: List<Row> = [Row { first_history: 0 }],
  children: List<[u32; 2]> = [[no_child; 2]],
  history: u64 = 0,
  last: Reach = 0,
  path: [u32; 64] = [root; 64],
  visits: [Visit; 64] = [Visit {}; 64],
}

pub fn Band.new(reach: Reach) -> Band { Band { reach } }

pub fn Band.row_count(self) -> Size { @rows.size }

// Returns the probability of a spike in each lane's bin, if the run gets that far. `older` has the
// bins before the run's opening spike, with the latest in its lowest bit.
pub simd fn Band.predict(edit self, older: u64) -> [u32; lanes] {
  @find_path(latest(older, @reach))

  // Levels go in pairs, to share a division. One that's left over is paired with itself.
  var mixed: [Fraction; lanes] = [1; lanes], level = @last
  loop {
    above = max(level - 1, 0)
    var own: [[Fraction; lanes]; 2] = [[1; lanes]; 2]
    lower = @rows[@path[level]]
    upper = @rows[@path[above]]
    for k in 0..lanes {
      (per_lower, per_upper) = lane.reciprocals(F64(lower.divisors[k]), F64(upper.divisors[k]))
      own[0][k] = lower.estimate(k, per_lower)
      own[1][k] = upper.estimate(k, per_upper)
    }

    @mix(level, lower.weights, own[0], edit mixed)
    if level == 0 { break }
    @mix(above, upper.weights, own[1], edit mixed)
    if above == 0 { break }
    level -= 2
  }

  var predictions = [u32(0); lanes]
  for k in 0..lanes { predictions[k] = u32(mixed[k]) }
  predictions
}

inline fn Row.estimate(self, k: Int, reciprocal: F64) -> Fraction {
  require 0 <= k < lanes

  lane.estimate(F64(@divisors[k]) - F64(@divisors[k + 1]), F64(@divisors[k]), reciprocal)
}

// A lane with nothing deeper predicts by its own estimate, so its weight never moves.
inline fn Band.mix(
  edit self,
  level: Reach,
  weights: [Weight; lanes],
  own: [Fraction; lanes],
  edit mixed: [Fraction; lanes],
) {
  lanes_with_deeper = if level == @last { 0 } else { @reach - level }
  for k in 0..lanes {
    mixed[k] = if k < lanes_with_deeper { lane.mix(weights[k], own[k], mixed[k]) } else { own[k] }
  }

  for k in 0..lanes { @visits[level].own[k] = own[k] }
  for k in 0..lanes { @visits[level].mixed[k] = mixed[k] }
}

// Learns that, after the last prediction, this many lanes were silent and the next had a spike. If
// that's all of them, the spike came in a later band.
pub simd fn Band.learn(edit self, silent_lanes: Size) {
  if @rows[root].divisors[0] >= count_limit { panic("a band can't halve its counts") }

  for level in 0..@last by 2 {
    // The shares are equal in a lane that the run didn't get to, which leaves its weight as it is.
    var own = [[u64(1); lanes]; 2], mixed = [[u64(1); lanes]; 2], per_share = [[1.0; lanes]; 2]
    for n in 0..2 {
      visit = @visits[level + n]
      for k in 0..lanes {
        mixed[n][k] = share(visit.mixed[k], k < silent_lanes)
        own[n][k] =
          share(if k <= silent_lanes { visit.own[k] } else { visit.mixed[k] }, k < silent_lanes)
      }
    }

    for k in 0..lanes {
      (per_share[0][k], per_share[1][k]) = lane.reciprocals(F64(mixed[0][k]), F64(mixed[1][k]))
    }

    for n in 0..2 {
      edit row = @rows[@path[level + n]]
      for k in 0..lanes {
        row.weights[k] = lane.reweigh(row.weights[k], own[n][k], mixed[n][k], per_share[n][k])
      }

      count(edit row.divisors, silent_lanes)
    }
  }

  if @last % 2 == 0 { count(edit @rows[@path[@last]].divisors, silent_lanes) }
}

inline fn share(spike: Fraction, is_silent: Bool) -> u64 {
  if is_silent { one - spike } else { spike }
}

// No count is larger than the root's first, which `learn` has checked. As a method of Row, this
// would copy the whole row.
inline fn count(edit divisors: [i32; lanes + 1], silent_lanes: Size) {
  divisors[lanes] +%= i32(lanes <= silent_lanes)
  for k in 0..lanes { divisors[k] +%= i32(k <= silent_lanes) }
}

// Starts from where the last path and this one part.
inline fn Band.find_path(edit self, history: u64) {
  var level: Reach = min(@last, (history ^ @history).trailing_zeros()), row = @path[level]
  @history = history
  while level < @reach {
    child = @children[row][bin_at(history, level)]
    row = if child != no_child { child } else { @grow(row, level) else break }
    level += 1
    @path[level] = row
    @rows.prefetch(row)
  }

  @last = level
}

// Gives a row the child that the history leads to. Returns none if there's no need for one.
fn Band.grow(edit self, parent: u32, level: Reach) -> u32? {
  if @children[parent] == [no_child; 2] {
    first_history = @rows[parent].first_history
    if first_history == @history { return none }
    heir = @attach(parent, level, @rows[parent])
    if bin_at(first_history, level) == bin_at(@history, level) { return heir }
  }

  @attach(parent, level, Row { first_history: @history })
}

fn Band.attach(edit self, parent: u32, level: Reach, take child: Row) -> u32 {
  index = u32(@rows.size)
  @children[parent][bin_at(child.first_history, level)] = index
  @children.push([no_child; 2])
  @rows.push(child)
  index
}

// Copies into a plain tree the contexts whose latest spike has `age` silent bins after it. Returns
// the top one, or none if no run has been that long.
pub fn Band.copy_lane(
  self,
  age: Reach,
  edit tree: Tree,
  from: u32 = root,
  level: Int = 0,
) -> Node? {
  (row, k) = (@rows[from], age % lanes)
  if row.divisors[k] == 1 { return none }
  evidence = Evidence.of(
    u32(row.divisors[k] - 1),
    u32(row.divisors[k] - row.divisors[k + 1]),
    row.weights[k],
  )
  if level == @reach - k or @children[from] == [no_child; 2] {
    return context_tree.leaf(evidence, (2 * latest(row.first_history, @reach - k) + 1) << age)
  }

  var children: [Node?; 2] = [none; 2]
  for side, child in @children[from] {
    if child != no_child {
      children[side] = @copy_lane(age, edit tree, child, level + 1)
    }
  }

  tree.branch(evidence, children)
}

fn latest(history: u64, bins: Reach) -> u64 { history & ((u64(1) << bins) - 1) }

fn bin_at(history: u64, level: Reach) -> Int { Int((history >> level) & 1) }
