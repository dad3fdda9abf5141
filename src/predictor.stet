// Predicts one cell's bins, by the quick tree where it can and by the plain one where it can't.
import ./context_tree { Capacity, Depth, max_nodes }
import ./evidence { count_limit }
import ./plain_tree { PlainTree }
import ./probability { Probability }
import ./quick_tree { Forecast, QuickTree }

// For a smaller depth or a shorter cell, the plain tree is quicker.
const min_quick_depth = 2
const min_quick_bins = 32

// The quick tree takes over at the first spike, and hands back shortly before the tree fills.
type Stage = before_first_spike(PlainTree) | quick(QuickTree) | plain(PlainTree)

// `first_bins` counts those up to and including the first spike.
pub type Predictor { depth: Depth, capacity: Capacity, stage: Stage, first_bins: Size = 0 }
  // Whichever tree is in use has this cap, and the quick one is never given a run that may not fit.
  claim match @stage {
    :before_first_spike(tree) | :plain(tree) => tree.capacity == @capacity
    :quick(tree) => tree.capacity == @capacity and tree.can_finish_run()
  }

// `cell_bins` is the most bins that it will be given. Only the plain tree can halve its counts.
pub fn Predictor.new(depth: Depth, cell_bins: Size, capacity: Capacity = max_nodes) -> Predictor {
  tree = PlainTree(depth, capacity)
  can_be_quick = depth >= min_quick_depth and min_quick_bins <= cell_bins < count_limit
  Predictor {
    depth,
    capacity,
    stage: if can_be_quick { :before_first_spike(tree) } else { :plain(tree) },
  }
}

pub fn Predictor.is_full(self) -> Bool {
  match @stage {
    :before_first_spike(tree) | :plain(tree) => tree.is_full()
    :quick(_) => false
  }
}

// Passes on each bin's probability of a spike, until `observe` says that it had one. Returns how
// many silent bins it passed before that, or none if all `max_bins` were silent. A wrong forecast
// only costs time.
pub inline fn Predictor.run(
  edit self,
  max_bins: Size,
  forecast: Forecast,
  observe: fn(Probability) -> Bool,
) -> Size? {
  claim @capacity == old @capacity

  silent_bins = match edit @stage {
    :before_first_spike(tree) | :plain(tree) => tree.run(max_bins, observe)
    :quick(tree) => tree.run(max_bins, forecast, observe)
  }

  if @stage is :before_first_spike(_) {
    @first_bins += if silent_bins is some(bins) { bins + 1 } else { max_bins }
  }

  if silent_bins is not none { @stage.choose_tree(@depth, @capacity, @first_bins) }
  silent_bins
}

// Takes as many of these runs as it can on several cores, and returns how many that was. The rest
// need `run`. `observe` is given each bin's probability of a spike. Call this only just after a
// spike.
pub fn Predictor.known_runs(
  edit self,
  silent_bins: [Size],
  observe: nonblocking fn(Probability),
) -> Size {
  claim @capacity == old @capacity

  done = if edit @stage is :quick(tree) { tree.known_runs(silent_bins, observe) } else { return 0 }
  @stage.choose_tree(@depth, @capacity, @first_bins)
  done
}

// Call this only just after a spike.
fn Stage.choose_tree(edit self, depth: Depth, capacity: Capacity, first_bins: Size) {
  match self {
    :before_first_spike(plain) => {
      quick = QuickTree.of(depth, capacity, i32(first_bins))
      self = if take quick is some(tree) { :quick(tree) } else { :plain(plain) }
    }
    :quick(quick) => if not quick.has_room() { self = :plain(quick.to_plain()) }
    :plain(_) => {}
  }
}
