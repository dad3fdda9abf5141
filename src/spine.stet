// The contexts that hold nothing but silence: one for each level of the context tree, from the root
// down.
//
// Bin k of a run passes through levels 0 to k, and then leaves the spine for a band. Each level
// needs its own weight from the bin before, and the next level's prediction for the same bin. So
// the levels move together as a wave: at step s, level j works on bin s + j, and takes it to be
// silent. When the root meets the spike, each level goes back along a trail to the step at which it
// had that bin.
//
// A lane that's past the depth or the horizon holds nonsense, which is why the wave's arithmetic
// wraps. It only passes that on to other such lanes.
part proofs/spine

import cpu/simd512
import ./band { lanes }
import ./evidence { Evidence, Weight, count_limit, min_weight }
import ./formula { is_probability }
import ./lane
import ./narrow_lane
import ./probability { Probability, fraction_bits, one }
import ./spine_model { Nodes, Model }

const max_levels = 64

// How many of src/narrow_lane.stet's lanes fit in a vector. Of the wider ones, it holds `lanes`.
const narrow_lanes = 16

// With room for the leaf, rounded up to a whole vector.
const node_slots = max_levels + lanes

// The context tree's depths, but for 0, where the wave would have no level to work on.
pub type NonzeroDepth = Int where 1 <= it <= max_levels

type Levels = [u32; max_levels]

// `remainders` are what the divisions that made `own` left over.
type Wave {
  weights: [Weight; max_levels] = [one / 2; max_levels],
  own: Levels = [1; max_levels],
  remainders: Levels = [0; max_levels],
  deeper: Levels = [1; max_levels],
}

type Step {
  weights: [Weight; max_levels] = [one / 2; max_levels],
  own: Levels = [1; max_levels],
  mixed: Levels = [1; max_levels],
}

// The nodes as they were after the last spike. A divisor is one more than a count of bins.
type Stored {
  weights: [Weight; node_slots] = [one / 2; node_slots],
  divisors: [i32; node_slots],
  spikes: [i32; node_slots] = [1; node_slots],
  own: [u32; node_slots],
}

pub type Spine {
  stored: Stored,
  wave: Wave = Wave {},
  trail: [Step; max_levels] = [Step {}; max_levels],
  pub readonly depth: NonzeroDepth,
  pub readonly horizon: Size = 0,
  pub readonly silent_bins: Size = 0,
  from_bands: ProofOnly<Levels> = proof_only([1; max_levels]),
}
  claim @silent_bins <= @horizon
  // No count is so large that an estimate could round to 0 or 1.
  claim @stored.nodes(@depth).have_counts()
  claim @stored.has_estimates(@depth)

pub spec fn Spine.nodes(self) -> Nodes { @stored.nodes(@depth) }

// The run that was last started.
pub spec fn Spine.model(self) -> Model { Model { nodes: @nodes(), from_bands: @from_bands } }

spec fn Spine.place(self) -> Place {
  Place { run: @model(), horizon: @horizon, step: @silent_bins }
}

// Whether the wave is where the model has it, after the silent bins so far.
pub spec fn Spine.can_advance(self) -> Bool {
  @horizon == 0 or (@wave.has_nodes(@place()) and @has_moved())
}

spec fn Spine.has_moved(self) -> Bool {
  are_deeper(@wave.deeper, @place()) and leads_to(@trail, @place())
}

pub spec fn Spine.has_met_spike(self) -> Bool {
  @silent_bins < @horizon and @place().can_count() and leads_to(@trail, @place().next())
}

pub spec fn Spine.entered(self) -> [u32; max_levels] { @wave.deeper }

pub spec fn Spine.has_entered(self, bins: Int) -> Bool {
  every bin in 0..min(bins, @depth) { is_probability(@entered()[bin]) }
}

// The spine just after a cell's first spike. Until then, every level has seen every bin.
pub fn Spine.new(depth: NonzeroDepth, bins: i32) -> Spine {
  require 1 <= bins < count_limit

  Spine {
    depth,
    stored: Stored { divisors: [bins + 1; node_slots], own: [estimate(1, bins + 1); node_slots] },
  }
}

inline fn estimate(spikes: i32, divisor: Int) -> u32 {
  claim result == formula.estimate(spikes, divisor)

  u32((2 * u64(spikes) + 1) * (one / 2) / u64(divisor))
}

pub fn Spine.evidence(self, level: Int) -> Evidence {
  Evidence.of(u32(@stored.divisors[level] - 1), u32(@stored.spikes[level]), @stored.weights[level])
}

// Takes a band's predictions, for the next `start`.
pub inline fn Spine.enter(edit self, band_index: Int, predictions: [u32; lanes]) {
  claim @nodes() == (old self).nodes()
  claim every bin in 0..max_levels {
    @entered()[bin]
      == if bin / lanes == band_index {
        predictions[bin % lanes]
      } else {
        (old self).entered()[bin]
      }
  }

  for k in 0..lanes { @wave.deeper[lanes * band_index + k] = predictions[k] }
}

// Goes to the first bin after the last spike, ready to predict up to `horizon` bins. A nearer
// horizon saves work. Each band with a bin before the horizon has to be entered first.
pub simd fn Spine.start(edit self, horizon: Size) {
  proved require @has_entered(horizon)
  claim @horizon == horizon and @silent_bins == 0 and @can_advance()
  claim @model() == Model { nodes: (old self).nodes(), from_bands: (old self).entered() }

  (@horizon, @silent_bins) = (horizon, 0)
  @from_bands = proof_only(@wave.deeper)
  for vector in 0..@live_levels().ceil_div(narrow_lanes) {
    first = narrow_lanes * vector
    var remainders = [u32(0); narrow_lanes]
    for k in 0..narrow_lanes {
      remainders[k] =
        remainder(@stored.spikes[first + k], @stored.divisors[first + k], @stored.own[first + k])
    }

    for k in 0..narrow_lanes { @wave.remainders[first + k] = remainders[k] }
    for k in 0..narrow_lanes { @wave.weights[first + k] = @stored.weights[first + k] }
    for k in 0..narrow_lanes { @wave.own[first + k] = @stored.own[first + k] }
  }

  spec at = @place()
  prove every level in 0..at.levels() {
    at.has_node(level, @wave.weights[level], @wave.own[level], @wave.remainders[level])
      and at.has_deeper(level, @wave.deeper[level])
  } by {
    level_starts(at, level)
  }
}

// A remainder is less than its divisor, so the low 32 bits of each term are enough.
inline fn remainder(spikes: i32, divisor: i32, own: u32) -> u32 {
  claim if formula.are_counts(spikes, divisor) and own == formula.estimate(spikes, divisor) {
    result == formula.remainder(spikes, divisor)
  }

  (u32.wrap(spikes) <<% fraction_bits) +% one / 2 -% own *% u32.wrap(divisor)
}

// How many levels are still working on a bin before the horizon.
inline fn Spine.live_levels(self) -> Int { min(@horizon - @silent_bins, @depth) }

// Passes each bin's probability of a spike to `observe`, until that says that it had one, or the
// run has `end` silent bins. Returns whether there was a spike.
pub inline fn Spine.advance(edit self, end: Size, observe: fn(Probability) -> Bool) -> Bool {
  require end <= @horizon
  proved require @can_advance()
  claim @model() == (old self).model() and if result { @has_met_spike() } else { @can_advance() }
  claim @horizon == old @horizon
  claim if result { @silent_bins < end } else { @silent_bins == max(end, old @silent_bins) }

  if end > count_limit - Int(@stored.divisors[0]) { panic("a spine can't halve its counts") }

  while @silent_bins < end {
    invariant @can_advance() and @model() == (old self).model() and @horizon == old @horizon
    invariant @silent_bins == old @silent_bins or (old @silent_bins < end and @silent_bins <= end)

    levels = @live_levels()
    vectors = levels.ceil_div(narrow_lanes)
    is_young = @stored.divisors[levels - 1] + @silent_bins < narrow_lane.min_divisor
    stop = if is_young {
      @silent_bins + 1
    } else {
      min(end, @horizon - narrow_lanes * (vectors - 1))
    }

    proof level_has_counts(@nodes(), levels - 1)
    outcome = match vectors {
      1 => @sweep<1>(stop, observe)
      2 => @sweep<2>(stop, observe)
      3 => @sweep<3>(stop, observe)
      else => @sweep<4>(stop, observe)
    }

    if outcome is :spike { return true }
    if outcome is :unsure or is_young { @redo_step() }
  }

  false
}

type Outcome = spike | silence | unsure

// Takes steps with the wave in `n` registers of narrow lanes, and stops after one that it can't be
// sure of.
simd fn Spine.sweep<n>(edit self, stop: Size, observe: fn(Probability) -> Bool) -> Outcome {
  proved require @silent_bins < stop <= @horizon and @stored.divisors[0] + stop <= count_limit
  proved require @can_advance() and n == @live_levels().ceil_div(narrow_lanes)
  proved require @place().is_old() or stop == @silent_bins + 1
  spec is_old = (old self).place().is_old()
  claim @model() == (old self).model() and @horizon == old @horizon
  claim if result is :spike { @has_met_spike() } else { @has_moved() and @silent_bins > 0 }
  claim if result is :silence and is_old { @can_advance() }
  claim if result is :spike {
    @silent_bins < stop
  } else {
    @silent_bins <= max(stop, old @silent_bins)
  }

  var wave = @load<n>(), step = @silent_bins, outcome = Outcome.silence
  proof lanes_are_loaded<n>(wave, @wave, @place())
  (depth, horizon, trail_mask) = (@depth, @horizon, @trail_mask())
  (leaf_spikes, leaf_divisor) = (@stored.spikes[depth], u32(@stored.divisors[depth]))
  while step < stop and outcome is :silence {
    spec at = Place { ..(old self).place(), step }

    invariant old @silent_bins <= step <= stop and outcome is not :spike
    invariant wave.has_deeper(at) and leads_to(@trail, at)
    invariant if step == old @silent_bins { outcome is :silence }
    invariant if outcome is :silence and (is_old or step == old @silent_bins) {
      wave.has_nodes(at, is_old)
    }

    spec trail = @trail
    proof {
      leaf_estimates(at)
      mask_gives_slot(step, depth)
    }

    leaf = estimate(leaf_spikes, leaf_divisor + step)
    live_levels = min(horizon - step - 1, depth)
    (spike, is_sure) = wave.take_step(
      edit @trail[step & trail_mask],
      leaf,
      depth,
      live_levels,
      proof_only(at),
      proof_only(is_old),
    )
    proof trail_grows(trail, @trail, at)
    if observe(as_prediction(spike, proof_only(at))) {
      @silent_bins = step
      return :spike
    }

    if not is_sure { outcome = :unsure }
    step += 1
  }

  wave.store(edit @wave)
  proof lanes_are_stored<n>(wave, @wave, Place { ..(old self).place(), step }, is_old)
  @silent_bins = step
  outcome
}

// All that the spine passes on is the model's prediction, and leaves both outcomes possible.
inline fn as_prediction(spike: u32, at: ProofOnly<Place>) -> Probability {
  proved require spike == at.run.prediction(at.step) and is_probability(spike)

  spike
}

// The wave's first `n` vectors.
type Registers<n> {
  weights: [[Weight; narrow_lanes]; n] = [[one / 2; narrow_lanes]; n],
  own: [[u32; narrow_lanes]; n] = [[0; narrow_lanes]; n],
  remainders: [[u32; narrow_lanes]; n] = [[0; narrow_lanes]; n],
  deeper: [[u32; narrow_lanes]; n] = [[0; narrow_lanes]; n],
  divisors: [[u32; narrow_lanes]; n] = [[0; narrow_lanes]; n],
  per_bin: [[F32; narrow_lanes]; n] = [[0.0; narrow_lanes]; n],
}

inline fn Spine.load<n>(self) -> Registers<n> {
  claim result.are_lanes_of(@wave)
  claim every u in 0..n {
    every j in 0..narrow_lanes {
      result.divisors[u][j] == u32.wrap(@stored.divisors[narrow_lanes * u + j] + @silent_bins)
        and if narrow_lane.min_divisor <= result.divisors[u][j] <= count_limit {
          narrow_lane.is_reciprocal(result.per_bin[u][j], result.divisors[u][j])
        }
    }
  }

  var wave = Registers<n> {}
  for v in 0..n {
    for k in 0..narrow_lanes { wave.weights[v][k] = @wave.weights[narrow_lanes * v + k] }
    for k in 0..narrow_lanes { wave.own[v][k] = @wave.own[narrow_lanes * v + k] }
    for k in 0..narrow_lanes {
      wave.remainders[v][k] = @wave.remainders[narrow_lanes * v + k]
    }

    for k in 0..narrow_lanes { wave.deeper[v][k] = @wave.deeper[narrow_lanes * v + k] }
    for k in 0..narrow_lanes {
      wave.divisors[v][k] =
        u32.wrap(@stored.divisors[narrow_lanes * v + k]) +% u32.wrap(@silent_bins)
      wave.per_bin[v][k] = narrow_lane.reciprocal(wave.divisors[v][k])
    }
  }

  wave
}

inline fn Registers.store(self, edit wave: Wave) {
  claim @are_lanes_of(wave)

  for v in 0..n {
    for k in 0..narrow_lanes { wave.weights[narrow_lanes * v + k] = @weights[v][k] }
    for k in 0..narrow_lanes { wave.own[narrow_lanes * v + k] = @own[v][k] }
    for k in 0..narrow_lanes { wave.remainders[narrow_lanes * v + k] = @remainders[v][k] }
    for k in 0..narrow_lanes { wave.deeper[narrow_lanes * v + k] = @deeper[v][k] }
  }
}

// Returns the root's prediction, and whether it's sure of the levels that will still be live. The
// slowest chain goes through the weights, so it starts on those first.
inline fn Registers.take_step(
  edit self,
  edit passed: Step,
  leaf: u32,
  depth: NonzeroDepth,
  live_levels: Int,
  at: ProofOnly<Place>,
  is_old: ProofOnly<Bool>,
) -> (u32, Bool) {
  proved require at.can_count() and @has_nodes(at, is_old) and @has_deeper(at)
  proved require depth == at.run.nodes.depth and narrow_lanes * (n - 1) < depth
  proved require 1 <= at.levels() <= narrow_lanes * n and live_levels == at.next().levels()
  proved require leaf == at.visit(depth).mixed and is_probability(leaf)
  claim result.0 == at.visit(0).mixed and is_probability(result.0)
  claim passed.has_visits(at) and @has_deeper(at.next())
  claim if result.1 and is_old { @has_nodes(at.next(), is_old) }

  spec before = self
  mixed = @mix()
  proof lanes_mix<n>(before, mixed, at, is_old)
  (low, high) = @change_bounds(mixed)
  @record(mixed, edit passed)
  proof lanes_are_recorded<n>(before, mixed, passed, at)
  own = copy @own
  @count_silence()
  is_sure = reweigh<n>(edit @weights, own, mixed, low, high, live_levels)
  @deeper = toward_root<n>(mixed, leaf, depth)
  proof lanes_pass_up<n>(before, self, mixed, leaf, at)
  proof if is_sure and is_old { lanes_learn<n>(before, self, mixed, at) }
  (mixed[0][0], is_sure)
}

inline fn Registers.mix(self) -> [[u32; narrow_lanes]; n] {
  claim every u in 0..n {
    every j in 0..narrow_lanes {
      result[u][j] == formula.mix(@weights[u][j], @own[u][j], @deeper[u][j])
    }
  }

  var mixed = [[u32(0); narrow_lanes]; n]
  for v in 0..n {
    for k in 0..narrow_lanes {
      mixed[v][k] = narrow_lane.mix(@weights[v][k], @own[v][k], @deeper[v][k])
    }
  }

  mixed
}

inline fn Registers.change_bounds(
  self,
  mixed: [[u32; narrow_lanes]; n],
) -> ([[F32; narrow_lanes]; n], [[F32; narrow_lanes]; n]) {
  claim every u in 0..n {
    every j in 0..narrow_lanes {
      if is_probability(@own[u][j]) and is_probability(mixed[u][j]) {
        narrow_lane.are_bounds(
          @weights[u][j],
          @own[u][j],
          mixed[u][j],
          result.0[u][j],
          result.1[u][j],
        )
      }
    }
  }

  var low = [[F32(0); narrow_lanes]; n], high = [[F32(0); narrow_lanes]; n]
  for v in 0..n {
    for k in 0..narrow_lanes {
      (low[v][k], high[v][k]) = narrow_lane.change_bounds(@weights[v][k], @own[v][k], mixed[v][k])
    }
  }

  (low, high)
}

inline fn Registers.record(self, mixed: [[u32; narrow_lanes]; n], edit passed: Step) {
  claim @are_recorded(mixed, passed)

  for v in 0..n {
    for k in 0..narrow_lanes { passed.weights[narrow_lanes * v + k] = @weights[v][k] }
    for k in 0..narrow_lanes { passed.own[narrow_lanes * v + k] = @own[v][k] }
    for k in 0..narrow_lanes { passed.mixed[narrow_lanes * v + k] = mixed[v][k] }
  }
}

inline fn Registers.count_silence(edit self) {
  claim @have_counted(old self, n) and @weights == old @weights

  before = copy self
  for v in 0..n {
    var own = [u32(0); narrow_lanes]
    var remainders = [u32(0); narrow_lanes]
    var divisors = [u32(0); narrow_lanes]
    var per_bin = [F32(0); narrow_lanes]
    for k in 0..narrow_lanes {
      invariant every j in 0..k {
        before.count_to(v, j, own[j], remainders[j], divisors[j], per_bin[j])
      }

      divisors[k] = before.divisors[v][k] +% 1
      per_bin[k] = narrow_lane.next_reciprocal(before.per_bin[v][k], divisors[k])
      (own[k], remainders[k]) = narrow_lane.next_estimate(
        before.own[v][k],
        before.remainders[v][k],
        divisors[k],
        per_bin[k],
      )
    }

    (@own[v], @remainders[v], @divisors[v], @per_bin[v]) = (own, remainders, divisors, per_bin)
  }
}

// Returns whether it's sure of the live levels' new weights.
inline fn reweigh<n>(
  edit weights: [[Weight; narrow_lanes]; n],
  own: [[u32; narrow_lanes]; n],
  mixed: [[u32; narrow_lanes]; n],
  low: [[F32; narrow_lanes]; n],
  high: [[F32; narrow_lanes]; n],
  live_levels: Int,
) -> Bool {
  claim every u in 0..n {
    every j in 0..narrow_lanes {
      if result
          and narrow_lanes * u + j < live_levels
          and narrow_lane.are_bounds(
            (old weights)[u][j],
            own[u][j],
            mixed[u][j],
            low[u][j],
            high[u][j],
          ) {
        weights[u][j] == formula.reweigh((old weights)[u][j], one - own[u][j], one - mixed[u][j])
      }
    }
  }

  var posteriors = [[u32(0); narrow_lanes]; n], is_sure = true
  for v in 0..n {
    for k in 0..narrow_lanes {
      posteriors[v][k] =
        narrow_lane.posterior(weights[v][k], own[v][k], mixed[v][k], low[v][k], high[v][k])
    }
  }

  prove every u in 0..n {
    every j in 0..narrow_lanes {
      if narrow_lane.are_bounds(weights[u][j], own[u][j], mixed[u][j], low[u][j], high[u][j])
          and low[u][j] == high[u][j] {
        posteriors[u][j] == formula.posterior(weights[u][j], one - own[u][j], one - mixed[u][j])
      }
    }
  }

  if first_level<n>((v, k) => low[v][k] != high[v][k]) < live_levels {
    is_sure = first_level<n>((v, k) => high[v][k] - low[v][k] > 1.0) >= live_levels
    for v in 0..n {
      for k in 0..narrow_lanes {
        posteriors[v][k] =
          narrow_lane.settle_posterior(weights[v][k], own[v][k], mixed[v][k], low[v][k], high[v][k])
      }
    }

    prove every u in 0..n {
      every j in 0..narrow_lanes {
        if narrow_lane.are_bounds(weights[u][j], own[u][j], mixed[u][j], low[u][j], high[u][j])
            and not high[u][j] - low[u][j] > 1.0 {
          posteriors[u][j] == formula.posterior(weights[u][j], one - own[u][j], one - mixed[u][j])
        }
      }
    }
  }

  clamp_weights<n>(edit weights, posteriors)
  is_sure
}

inline fn clamp_weights<n>(
  edit weights: [[Weight; narrow_lanes]; n],
  posteriors: [[u32; narrow_lanes]; n],
) {
  claim every u in 0..n {
    every j in 0..narrow_lanes {
      weights[u][j] == posteriors[u][j].clamp(min_weight, one - min_weight)
    }
  }

  for v in 0..n {
    for k in 0..narrow_lanes {
      weights[v][k] = posteriors[v][k].clamp(min_weight, one - min_weight)
    }
  }
}

// Returns 64 if there's none.
inline fn first_level<n>(is_wanted: fn(Int, Int) -> Bool) -> Int {
  claim every u in 0..n {
    every j in 0..narrow_lanes {
      if is_wanted(u, j) { result <= narrow_lanes * u + j }
    }
  }

  var levels = u64(0)
  for v in 0..n {
    var wanted = u16(0)
    for k in 0..narrow_lanes {
      wanted |= if is_wanted(v, k) { u16(1) << k } else { 0 }
    }

    levels |= u64(wanted) << (narrow_lanes * v)
  }

  levels.trailing_zeros()
}

// Hands each level's prediction to the level above, and the leaf's to the last that has a weight.
inline fn toward_root<n>(
  mixed: [[u32; narrow_lanes]; n],
  leaf: u32,
  depth: NonzeroDepth,
) -> [[u32; narrow_lanes]; n] {
  claim if narrow_lanes * (n - 1) < depth { are_passed_up<n>(mixed, result, leaf, depth) }

  var deeper = [[u32(0); narrow_lanes]; n]
  for v in 0..n {
    for k in 0..narrow_lanes {
      deeper[v][k] = if k + 1 < narrow_lanes {
        mixed[v][k + 1]
      } else if v + 1 < n {
        mixed[v + 1][0]
      } else {
        leaf
      }
    }
  }

  for k in 0..narrow_lanes {
    is_above_leaf = i32(narrow_lanes * (n - 1) + k + 1) >= i32(depth)
    deeper[n - 1][k] = if is_above_leaf { leaf } else { deeper[n - 1][k] }
  }

  deeper
}

// The trail is a ring with a step for each level. Using no more of it than that keeps it in the
// cache.
inline fn Spine.trail_mask(self) -> Int {
  if @depth <= max_levels / 2 { max_levels / 2 - 1 } else { max_levels - 1 }
}

// Works out what the last step learned again, in lanes that are wide enough for any counts and
// weights.
simd fn Spine.redo_step(edit self) {
  proved require @has_moved()
    and @silent_bins > 0
    and @stored.divisors[0] + @silent_bins <= count_limit
  claim @can_advance() and @place() == (old self).place()

  simd512.enable()
  spec at = Place { ..@place(), step: @silent_bins - 1 }
  proof mask_gives_slot(at.step, @depth)
  passed = @trail[(@silent_bins - 1) & @trail_mask()]
  step = i32(@silent_bins)
  for vector in 0..@live_levels().ceil_div(lanes) {
    first = lanes * vector
    var row = Row {}
    for k in 0..lanes {
      row.weights[k] = passed.weights[first + k]
      row.own_shares[k] = u64(u32(one) -% passed.own[first + k])
      row.mixed_shares[k] = u64(u32(one) -% passed.mixed[first + k])
      row.spikes[k] = @stored.spikes[first + k]
      row.divisors[k] = @stored.divisors[first + k] + step
    }

    (weights, own) = row.learn()
    var remainders = [u32(0); lanes]
    for k in 0..lanes {
      remainders[k] = remainder(row.spikes[k], row.divisors[k], own[k])
    }

    prove every k in 0..min(lanes, at.next().levels() - first) {
      at.next().has_node(first + k, weights[k], own[k], remainders[k])
    } by {
      level_moves_on(at, first + k)
      trail_has(@trail, at.next(), at.step, first + k)
    }

    for k in 0..lanes { @wave.weights[first + k] = weights[k] }
    for k in 0..lanes { @wave.own[first + k] = own[k] }
    for k in 0..lanes { @wave.remainders[first + k] = remainders[k] }
  }
}

// Eight levels that have counted a bin, and the shares that they gave to what happened in it.
type Row {
  weights: [Weight; lanes] = [one / 2; lanes],
  own_shares: [u64; lanes] = [1; lanes],
  mixed_shares: [u64; lanes] = [1; lanes],
  spikes: [i32; lanes] = [0; lanes],
  divisors: [i32; lanes] = [1; lanes],
}

// Returns their new weights and estimates.
inline fn Row.learn(self) -> ([Weight; lanes], [u32; lanes]) {
  claim every k in 0..lanes {
    if formula.are_counts(@spikes[k], @divisors[k])
        and is_probability(@own_shares[k])
        and is_probability(@mixed_shares[k]) {
      result.0[k] == formula.reweigh(@weights[k], @own_shares[k], @mixed_shares[k])
        and result.1[k] == formula.estimate(@spikes[k], @divisors[k])
    }
  }

  var per_bin = [0.0; lanes], per_share = [0.0; lanes], weights = @weights, own = [u32(0); lanes]
  for k in 0..lanes {
    (per_bin[k], per_share[k]) = lane.per_bin_and_share(@divisors[k], @mixed_shares[k])
  }

  for k in 0..lanes {
    weights[k] = lane.reweigh(@weights[k], @own_shares[k], @mixed_shares[k], per_share[k])
  }

  for k in 0..lanes {
    own[k] = u32(lane.estimate(@spikes[k], @divisors[k], per_bin[k]))
  }

  (weights, own)
}

// Learns from the run that `advance` has found the end of. The next run needs a `start`.
pub simd fn Spine.learn(edit self) {
  proved require @has_met_spike()
  claim @horizon == 0 and @silent_bins == 0 and @depth == old @depth
  claim every level in 0..=@depth {
    @nodes().node(level) == (old self).model().node_after(level, old @silent_bins)
  }

  spec at = @place()
  simd512.enable()
  (silent_bins, trail_mask) = (i32(@silent_bins), @trail_mask())

  // Equal shares leave the other levels' weights as they are.
  var last = LastVisits { weights: @stored.weights }
  for level in 0..min(silent_bins + 1, @depth) {
    invariant every done in 0..level { last.has_visit(done, at) }
    invariant every later in level..node_slots {
      last.weights[later] == @stored.weights[later]
        and last.own[later] == 1
        and last.mixed[later] == 1
    }

    proof mask_gives_slot(silent_bins - level, @depth)
    proof trail_has(@trail, at.next(), silent_bins - level, level)
    passed = @trail[(silent_bins - level) & trail_mask]
    (last.weights[level], last.own[level], last.mixed[level]) =
      (passed.weights[level], passed.own[level], passed.mixed[level])
  }

  for vector in 0..min(silent_bins, @depth) / lanes + 1 {
    invariant has_learned(@stored, old @stored, at, lanes * vector)

    @stored.learn(lanes * vector, last, silent_bins, proof_only(old @stored), proof_only(at))
  }

  (@horizon, @silent_bins) = (0, 0)
}

// Each level's part in the bin that had the spike.
type LastVisits {
  weights: [Weight; node_slots],
  own: [u64; node_slots] = [1; node_slots],
  mixed: [u64; node_slots] = [1; node_slots],
}

inline fn Stored.learn(
  edit self,
  first: Int,
  last: LastVisits,
  silent_bins: i32,
  before: ProofOnly<Stored>,
  at: ProofOnly<Place>,
) {
  proved require 0 <= first <= max_levels and silent_bins == at.step and at.can_count()
  proved require last.are_of(at) and has_learned(self, before, at, first)
  proved require at.run.nodes == before.nodes(at.run.nodes.depth)
  claim has_learned(self, before, at, first + lanes)

  var row = Row {}
  for k in 0..lanes {
    bins = max(silent_bins + 1 - i32(first + k), 0)
    row.divisors[k] = @divisors[first + k] + bins
    row.spikes[k] = @spikes[first + k] + min(bins, 1)
  }

  for k in 0..lanes { row.weights[k] = last.weights[first + k] }
  for k in 0..lanes { row.own_shares[k] = last.own[first + k] }
  for k in 0..lanes { row.mixed_shares[k] = last.mixed[first + k] }
  (weights, own) = row.learn()
  prove every k in 0..lanes {
    at.has_learned(first + k, weights[k], row.divisors[k], row.spikes[k], own[k])
  }

  for k in 0..lanes { @divisors[first + k] = row.divisors[k] }
  for k in 0..lanes { @spikes[first + k] = row.spikes[k] }
  for k in 0..lanes { @weights[first + k] = weights[k] }
  for k in 0..lanes { @own[first + k] = own[k] }
}
