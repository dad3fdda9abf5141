// What the spine's nodes do in a run, one node and one bin at a time, for proofs. It has no lanes,
// floats or horizon, so any two routes that both follow it predict alike.
import ./evidence { Weight }
import ./formula
import ./probability { one }

// The spine's arrays have a slot for each of levels 0 to 64, rounded up to whole vectors of eight.
// These are the same size so that they can be its arrays. The slots past the depth mean nothing.
const slots = 64 + 8

// Levels 0 to `depth`, as they are between runs.
pub spec data Nodes {
  depth: Int,
  weights: [Weight; slots],
  divisors: [i32; slots],
  spikes: [i32; slots],
}

// A level's weight, divisor and spikes.
pub spec fn Nodes.node(self, level: Int) -> (Int, Int, Int) {
  require 0 <= level <= 64

  (Int(@weights[level]), Int(@divisors[level]), Int(@spikes[level]))
}

// Whether the counts are possible ones. A bin only gets to a level through those above it.
pub spec fn Nodes.have_counts(self) -> Bool {
  opaque

  claim if result { 1 <= @depth <= 64 }

  1 <= @depth <= 64 and every level in 0..=@depth {
    formula.are_counts(@spikes[level], @divisors[level])
      and every above in 0..level { @divisors[level] <= @divisors[above] }
  }
}

// `from_bands` has what the bands predict for each of the run's first bins.
pub spec data Model { nodes: Nodes, from_bands: [u32; 64] }

pub spec data Visit { weight: Int, own: Int, deeper: Int, mixed: Int }

// A level's part in bin `level + step`, after `step` silent bins have passed through it.
pub spec fn Model.visit(self, level: Int, step: Int) -> Visit {
  opaque

  decreases max(step, 0)

  if not 0 <= level <= 64 { return Visit { weight: 0, own: 0, deeper: 0, mixed: 0 } }
  own = formula.estimate(@nodes.spikes[level], @nodes.divisors[level] + step)
  if level >= min(@nodes.depth, 64) { return Visit { weight: one, own, deeper: own, mixed: own } }
  (weight, deeper) = if step <= 0 {
    (Int(@nodes.weights[level]), Int(@from_bands[level]))
  } else {
    last = @visit(level, step - 1)
    (
      formula.reweigh(last.weight, one - last.own, one - last.mixed),
      @visit(level + 1, step - 1).mixed,
    )
  }

  Visit { weight, own, deeper, mixed: formula.mix(weight, own, deeper) }
}

pub spec fn Model.prediction(self, bin: Int) -> Int { @visit(0, bin).mixed }

// A level's node, once the run has ended with a spike.
pub spec fn Model.node_after(self, level: Int, silent_bins: Int) -> (Int, Int, Int) {
  require 0 <= level <= 64

  (weight, divisor, spikes) = @nodes.node(level)
  if level > silent_bins { return (weight, divisor, spikes) }
  last = @visit(level, silent_bins - level)
  (
    if level < @nodes.depth { formula.reweigh(last.weight, last.own, last.mixed) } else { weight },
    divisor + silent_bins - level + 1,
    spikes + 1,
  )
}

// A bin doesn't depend on what the bands predict for later ones. So it makes no difference how many
// bands a forecast has had asked.
pub proof fn later_bands_are_ignored(a: Model, b: Model, level: Int, step: Int) {
  require a.nodes == b.nodes, level >= 0, step >= 0
  require every bin in 0..min(min(level + step + 1, a.nodes.depth), 64) {
    a.from_bands[bin] == b.from_bands[bin]
  }

  decreases step
  claim a.visit(level, step) == b.visit(level, step)

  if step > 0 {
    later_bands_are_ignored(a, b, level, step - 1)
    later_bands_are_ignored(a, b, level + 1, step - 1)
  }
}
