// The contexts that hold nothing but silence: one for each level of the context tree, from the root
// down.
//
// Bin k of a run passes through levels 0 to k, and then leaves the spine for a band. Each level
// needs its own weight from the bin before, and the next level's prediction for the same bin. So
// the levels move together as a wave: at step s, level j works on bin s + j, and takes it to be
// silent. When the root meets the spike, each level goes back along a trail to the step at which it
// had that bin.
//
// A lane that's past the depth or the horizon holds nonsense, which is why the wave's arithmetic
// wraps. It only passes that on to other such lanes.
import ./band { lanes }
import ./evidence { Evidence, Weight, count_limit, min_weight }
import ./lane
import ./narrow_lane
import ./probability { Probability, fraction_bits, one }

const max_levels = 64
const width = 16

// With room for the leaf, rounded up to a whole vector.
const node_slots = max_levels + lanes

pub type Depth = Int where 1 <= it <= max_levels

type Levels = [u32; max_levels]

// `remainders` are what the divisions that made `own` left over.
type Wave {
  weights: [Weight; max_levels] = [one / 2; max_levels],
  own: Levels = [1; max_levels],
  remainders: Levels = [0; max_levels],
  deeper: Levels = [1; max_levels],
}

type Step {
  weights: [Weight; max_levels] = [one / 2; max_levels],
  own: Levels = [1; max_levels],
  mixed: Levels = [1; max_levels],
}

// The first four arrays are the nodes as they were after the last spike. A divisor is one more than
// a count of bins.
pub type Spine {
  weights: [Weight; node_slots] = [one / 2; node_slots],
  divisors: [i32; node_slots],
  spikes: [i32; node_slots] = [1; node_slots],
  own: [u32; node_slots],
  wave: Wave = Wave {},
  trail: [Step; max_levels] = [Step {}; max_levels],
  depth: Depth,
  pub readonly horizon: Size = 0,
  pub readonly silent_bins: Size = 0,
}
  claim @silent_bins <= @horizon

// The spine just after a cell's first spike. Until then, every level has seen every bin.
pub fn Spine.new(depth: Depth, bins: i32) -> Spine {
  require 1 <= bins < count_limit

  Spine {
    depth,
    divisors: [bins + 1; node_slots],
    own: [u32(dividend(1) / u64(bins + 1)); node_slots],
  }
}

// An estimate is this over the divisor.
inline fn dividend(spikes: i32) -> u64 { (2 * u64(spikes) + 1) * (one / 2) }

pub fn Spine.evidence(self, level: Int) -> Evidence {
  Evidence.of(u32(@divisors[level] - 1), u32(@spikes[level]), @weights[level])
}

// Takes a band's predictions, for the next `start`.
pub inline fn Spine.enter(edit self, band_index: Int, predictions: [u32; lanes]) {
  for k in 0..lanes { @wave.deeper[lanes * band_index + k] = predictions[k] }
}

// Goes to the first bin after the last spike, ready to predict up to `horizon` bins. A nearer
// horizon saves work. Each band with a bin before the horizon has to be entered first.
pub simd fn Spine.start(edit self, horizon: Size) {
  claim @horizon == horizon and @silent_bins == 0

  (@horizon, @silent_bins) = (horizon, 0)
  for first in 0..@live_levels() by width {
    var remainders = [u32(0); width]
    for k in 0..width {
      remainders[k] = remainder(@spikes[first + k], @divisors[first + k], @own[first + k])
    }

    for k in 0..width { @wave.remainders[first + k] = remainders[k] }
    for k in 0..width { @wave.weights[first + k] = @weights[first + k] }
    for k in 0..width { @wave.own[first + k] = @own[first + k] }
  }
}

// A remainder is less than its divisor, so the low 32 bits of each term are enough.
inline fn remainder(spikes: i32, divisor: i32, own: u32) -> u32 {
  ((u32.wrap(spikes) <<% fraction_bits) | (one / 2)) -% own *% u32.wrap(divisor)
}

// How many levels are still working on a bin before the horizon.
inline fn Spine.live_levels(self) -> Int { min(@horizon - @silent_bins, @depth) }

// Passes each bin's probability of a spike to `observe`, until that says that it had one, or the
// run has `end` silent bins. Returns whether there was a spike.
pub inline fn Spine.advance(edit self, end: Size, observe: fn(Probability) -> Bool) -> Bool {
  require end <= @horizon
  claim @horizon == old @horizon
  claim if result { @silent_bins < end } else { @silent_bins == max(end, old @silent_bins) }

  while @silent_bins < end {
    invariant @silent_bins == old @silent_bins or (old @silent_bins < end and @silent_bins <= end)

    levels = @live_levels()
    vectors = levels.ceil_div(width)
    is_young = @divisors[levels - 1] + @silent_bins < narrow_lane.min_divisor
    stop = if is_young { @silent_bins + 1 } else { min(end, @horizon - width * (vectors - 1)) }
    outcome = match vectors {
      1 => @sweep<1>(stop, observe)
      2 => @sweep<2>(stop, observe)
      3 => @sweep<3>(stop, observe)
      else => @sweep<4>(stop, observe)
    }

    if outcome is :spike { return true }
    if outcome is :unsure or is_young { @redo_step() }
  }

  false
}

type Outcome = spike | silence | unsure

// Takes steps with the wave in `n` registers of narrow lanes, and stops after one that it can't be
// sure of.
simd fn Spine.sweep<n>(edit self, stop: Size, observe: fn(Probability) -> Bool) -> Outcome {
  proved require stop <= @horizon
  claim if result is :spike {
    @silent_bins < stop
  } else {
    @silent_bins <= max(stop, old @silent_bins)
  }

  var wave = @load<n>(), step = @silent_bins, outcome = Outcome.silence
  (depth, horizon, trail_mask) = (@depth, @horizon, @trail_mask())
  (leaf_dividend, leaf_divisor) = (dividend(@spikes[depth]), u32(@divisors[depth]))
  while step < stop and outcome is :silence {
    leaf = u32(leaf_dividend / u64(leaf_divisor + step))
    live_levels = min(horizon - step - 1, depth)
    (spike, is_sure) = wave.take_step(edit @trail[step & trail_mask], leaf, depth, live_levels)
    if observe(spike) {
      @silent_bins = step
      return :spike
    }

    if not is_sure { outcome = :unsure }
    step += 1
  }

  wave.store(edit @wave)
  @silent_bins = step
  outcome
}

// The wave's first `n` vectors.
type Registers<n> {
  weights: [[Weight; width]; n] = [[one / 2; width]; n],
  own: [[u32; width]; n] = [[0; width]; n],
  remainders: [[u32; width]; n] = [[0; width]; n],
  deeper: [[u32; width]; n] = [[0; width]; n],
  divisors: [[u32; width]; n] = [[0; width]; n],
  per_bin: [[F32; width]; n] = [[0.0; width]; n],
}

inline fn Spine.load<n>(self) -> Registers<n> {
  var wave = Registers<n> {}
  for v in 0..n {
    for k in 0..width { wave.weights[v][k] = @wave.weights[width * v + k] }
    for k in 0..width { wave.own[v][k] = @wave.own[width * v + k] }
    for k in 0..width { wave.remainders[v][k] = @wave.remainders[width * v + k] }
    for k in 0..width { wave.deeper[v][k] = @wave.deeper[width * v + k] }
    for k in 0..width {
      wave.divisors[v][k] = u32.wrap(@divisors[width * v + k]) +% u32.wrap(@silent_bins)
      wave.per_bin[v][k] = narrow_lane.reciprocal(wave.divisors[v][k])
    }
  }

  wave
}

inline fn Registers.store(self, edit wave: Wave) {
  for v in 0..n {
    for k in 0..width { wave.weights[width * v + k] = @weights[v][k] }
    for k in 0..width { wave.own[width * v + k] = @own[v][k] }
    for k in 0..width { wave.remainders[width * v + k] = @remainders[v][k] }
    for k in 0..width { wave.deeper[width * v + k] = @deeper[v][k] }
  }
}

// Returns the root's prediction, and whether it's sure of the levels that will still be live. The
// slowest chain goes through the weights, so it starts on those first.
inline fn Registers.take_step(
  edit self,
  edit passed: Step,
  leaf: u32,
  depth: Depth,
  live_levels: Int,
) -> (u32, Bool) {
  mixed = @mix()
  (low, high) = @change_bounds(mixed)
  @record(mixed, edit passed)
  own = copy @own
  @count_silence()
  is_sure = reweigh<n>(edit @weights, own, mixed, low, high, live_levels)
  @deeper = toward_root<n>(mixed, leaf, depth)
  (mixed[0][0], is_sure)
}

inline fn Registers.mix(self) -> [[u32; width]; n] {
  var mixed = [[u32(0); width]; n]
  for v in 0..n {
    for k in 0..width {
      mixed[v][k] = narrow_lane.mix(@weights[v][k], @own[v][k], @deeper[v][k])
    }
  }

  mixed
}

inline fn Registers.change_bounds(
  self,
  mixed: [[u32; width]; n],
) -> ([[F32; width]; n], [[F32; width]; n]) {
  var low = [[F32(0); width]; n], high = [[F32(0); width]; n]
  for v in 0..n {
    for k in 0..width {
      (low[v][k], high[v][k]) = narrow_lane.change_bounds(@weights[v][k], @own[v][k], mixed[v][k])
    }
  }

  (low, high)
}

inline fn Registers.record(self, mixed: [[u32; width]; n], edit passed: Step) {
  for v in 0..n {
    for k in 0..width { passed.weights[width * v + k] = @weights[v][k] }
    for k in 0..width { passed.own[width * v + k] = @own[v][k] }
    for k in 0..width { passed.mixed[width * v + k] = mixed[v][k] }
  }
}

inline fn Registers.count_silence(edit self) {
  for v in 0..n {
    for k in 0..width {
      @divisors[v][k] +%= 1
      @per_bin[v][k] = narrow_lane.next_reciprocal(@per_bin[v][k], @divisors[v][k])
      (@own[v][k], @remainders[v][k]) =
        narrow_lane.next_estimate(@own[v][k], @remainders[v][k], @divisors[v][k], @per_bin[v][k])
    }
  }
}

// Returns whether it's sure of the live levels' new weights.
inline fn reweigh<n>(
  edit weights: [[Weight; width]; n],
  own: [[u32; width]; n],
  mixed: [[u32; width]; n],
  low: [[F32; width]; n],
  high: [[F32; width]; n],
  live_levels: Int,
) -> Bool {
  var posteriors = [[u32(0); width]; n], is_sure = true
  for v in 0..n {
    for k in 0..width {
      posteriors[v][k] =
        narrow_lane.posterior(weights[v][k], own[v][k], mixed[v][k], low[v][k], high[v][k])
    }
  }

  if first_level<n>((v, k) => low[v][k] != high[v][k]) < live_levels {
    is_sure = first_level<n>((v, k) => high[v][k] - low[v][k] > 1.0) >= live_levels
    for v in 0..n {
      for k in 0..width {
        posteriors[v][k] =
          narrow_lane.settle_posterior(weights[v][k], own[v][k], mixed[v][k], low[v][k], high[v][k])
      }
    }
  }

  for v in 0..n {
    for k in 0..width {
      weights[v][k] = posteriors[v][k].clamp(min_weight, one - min_weight)
    }
  }

  is_sure
}

// Returns 64 if there's none.
inline fn first_level<n>(is_wanted: fn(Int, Int) -> Bool) -> Int {
  var levels = u64(0)
  for v in 0..n {
    var wanted = u16(0)
    for k in 0..width {
      wanted |= if is_wanted(v, k) { u16(1) << k } else { 0 }
    }

    levels |= u64(wanted) << (width * v)
  }

  levels.trailing_zeros()
}

// Hands each level's prediction to the level above, and the leaf's to the last that has a weight.
inline fn toward_root<n>(mixed: [[u32; width]; n], leaf: u32, depth: Depth) -> [[u32; width]; n] {
  var deeper = [[u32(0); width]; n]
  for v in 0..n {
    for k in 0..width {
      deeper[v][k] = if k + 1 < width {
        mixed[v][k + 1]
      } else if v + 1 < n {
        mixed[v + 1][0]
      } else {
        leaf
      }
    }
  }

  for k in 0..width {
    is_above_leaf = i32(width * (n - 1) + k + 1) >= i32(depth)
    deeper[n - 1][k] = if is_above_leaf { leaf } else { deeper[n - 1][k] }
  }

  deeper
}

// The trail is a ring with a step for each level. Using no more of it than that keeps it in the
// cache.
inline fn Spine.trail_mask(self) -> Int {
  if @depth <= max_levels / 2 { max_levels / 2 - 1 } else { max_levels - 1 }
}

// Works out what the last step learned again, in lanes that are wide enough for any counts and
// weights.
simd fn Spine.redo_step(edit self) {
  passed = @trail[(@silent_bins - 1) & @trail_mask()]
  step = i32(@silent_bins)
  for first in 0..@live_levels() by lanes {
    var own = [u64(0); lanes], mixed = [u64(0); lanes], divisors = [i32(0); lanes]
    var per_bin = [0.0; lanes], per_share = [0.0; lanes]
    for k in 0..lanes {
      own[k] = u64(u32(one) -% passed.own[first + k])
      mixed[k] = u64(u32(one) -% passed.mixed[first + k])
      divisors[k] = @divisors[first + k] + step
      (per_bin[k], per_share[k]) = lane.per_bin_and_share(divisors[k], mixed[k])
    }

    for k in 0..lanes {
      @wave.weights[first + k] =
        lane.reweigh(passed.weights[first + k], own[k], mixed[k], per_share[k])
    }

    for k in 0..lanes {
      @wave.own[first + k] = u32(lane.estimate(@spikes[first + k], divisors[k], per_bin[k]))
    }

    for k in 0..lanes {
      @wave.remainders[first + k] = remainder(@spikes[first + k], divisors[k], @wave.own[first + k])
    }
  }
}

// Learns from the run that `advance` has found the end of. The next run needs a `start`.
pub simd fn Spine.learn(edit self) {
  claim @horizon == 0 and @silent_bins == 0

  (silent_bins, trail_mask) = (i32(@silent_bins), @trail_mask())

  // Equal shares leave the other levels' weights as they are.
  var own = [u64(1); node_slots], mixed = [u64(1); node_slots]
  for level in 0..min(silent_bins + 1, @depth) {
    passed = @trail[(silent_bins - level) & trail_mask]
    (@weights[level], own[level], mixed[level]) =
      (passed.weights[level], passed.own[level], passed.mixed[level])
  }

  for first in 0..=min(silent_bins, @depth) by lanes {
    // Without a row of u64s, such as `shares`, this function gets no version for AVX-512.
    var divisors = [i32(0); lanes], spikes = [i32(0); lanes], shares = [u64(0); lanes]
    var per_bin = [0.0; lanes], per_share = [0.0; lanes]
    for k in 0..lanes {
      bins = max(silent_bins + 1 - i32(first + k), 0)
      divisors[k] = @divisors[first + k] + bins
      spikes[k] = @spikes[first + k] + min(bins, 1)
    }

    for k in 0..lanes { @divisors[first + k] = divisors[k] }
    for k in 0..lanes { @spikes[first + k] = spikes[k] }
    for k in 0..lanes { shares[k] = mixed[first + k] }
    for k in 0..lanes {
      (per_bin[k], per_share[k]) = lane.per_bin_and_share(divisors[k], shares[k])
    }

    for k in 0..lanes {
      @weights[first + k] =
        lane.reweigh(@weights[first + k], own[first + k], shares[k], per_share[k])
    }

    for k in 0..lanes {
      @own[first + k] = u32(lane.estimate(spikes[k], divisors[k], per_bin[k]))
    }
  }

  (@horizon, @silent_bins) = (0, 0)
}
