// The quick tree: the form of the context tree that takes a run at a time, with vector
// instructions. A run is the silent bins after a spike, and the spike that ends them.
//
// A context is either all silence, and is in the spine, or has a latest spike, and is in the band
// for that spike's age. The predictions are exactly the plain tree's, for as long as that wouldn't
// have filled up or halved a count.
part proofs/quick_tree

import parallel
import ./band { Band }
import ./context_tree { Capacity }
import ./formula
import ./plain_tree { PlainTree }
import ./probability { Probability, one }
import ./spine { NonzeroDepth, Spine }

// A horizon that no run gets to.
pub const no_horizon: Size = 1 << 31

// What's expected of a run: that it takes at most so many bins, or that it's silent until the
// chance of so long a silence falls below this. A wrong forecast only costs time.
pub type Forecast = horizon(Size) | silence_until(F64)

// `older` has the bins before the last spike, with the latest in its lowest bit.
pub type QuickTree {
  depth: NonzeroDepth,
  pub readonly capacity: Capacity,
  spine: Box<Spine>,
  bands: List<Band>,
  older: u64 = 0,
}
  // It never has more nodes than its cap, counting every lane of every row.
  claim band.lanes * row_count(@bands) + @depth + 1 <= @capacity - 2
  // A run needs a band for each eight levels, and none has a path that's longer than the depth.
  claim @bands.size == @depth.ceil_div(band.lanes) and are_within(@bands, @depth)
  // Each band that the run may get to has predicted it, so none learns from a stale path.
  claim have_predicted(@bands, @spine.horizon, @older)
  claim @spine.depth == @depth and @spine.can_advance()

spec fn row_count(bands: [Band]) -> Int { bands.sum(band => Int(band.row_count())) }

spec fn most_rows_with(bands: [Band], older: u64) -> Int {
  claim result >= row_count(bands)

  bands.sum(band => band.most_rows_with(older))
}

spec fn are_within(bands: [Band], depth: Int) -> Bool {
  every index in 0..bands.size { bands[index].reach == depth - 1 - band.lanes * index }
}

spec fn have_predicted(bands: [Band], bins: Int, older: u64) -> Bool {
  every index in 0..bands.size {
    if band.lanes * index < bins {
      bands[index].has_path(older) and bands[index].has_predicted()
    }
  }
}

// The tree just after a cell's first spike, which was in the last of `bins`. It's none if there
// would be no room for a run.
pub fn QuickTree.of(depth: NonzeroDepth, capacity: Capacity, bins: i32) -> QuickTree? {
  claim if result is some(tree) { tree.can_finish_run() and tree.capacity == capacity }

  bands = List.filled_by(depth.ceil_div(band.lanes), index => Band(depth - 1 - band.lanes * index))
  if spare_rows(depth, capacity, bands) < 0 { return none }
  tree = QuickTree { depth, capacity, spine: Box.of(Spine(depth, bins)), bands }
  if tree.has_room() { tree } else { none }
}

// Whether the run that it's in, or else the next, is sure to keep it within its cap.
pub spec fn QuickTree.can_finish_run(self) -> Bool {
  band.lanes * most_rows_with(@bands, @older) + @depth + 1 <= @capacity - 2
}

// Whether any run is sure to leave the plain tree short of full.
pub fn QuickTree.has_room(self) -> Bool {
  claim if result { @can_finish_run() }

  spare_rows(@depth, @capacity, @bands) >= @depth * @bands.size
}

// Each of the plain tree's nodes is in the spine or in a lane, and it's full within two nodes of
// its capacity. A run adds at most `depth` rows to each band that it gets to.
fn spare_rows(depth: NonzeroDepth, capacity: Capacity, bands: [Band]) -> Int {
  (capacity - 2 - (depth + 1)).floor_div(band.lanes) - bands.sum(band => Int(band.row_count()))
}

fn bands_reached(silent_bins: Size, bands: Size) -> Size {
  min(silent_bins / band.lanes + 1, bands)
}

// Passes on each bin's probability of a spike, until `observe` says that it had one. Returns how
// many silent bins it passed before that, or none if all `max_bins` were silent. The next call then
// carries on with the same run.
//
// A run that outlasts its forecast is started again, without passing on the same bins twice.
pub inline fn QuickTree.run(
  edit self,
  max_bins: Size,
  forecast: Forecast,
  observe: fn(Probability) -> Bool,
) -> Size? {
  require max_bins <= no_horizon - @spine.silent_bins
  proved require @can_finish_run()
  claim @capacity == old @capacity and if result is none { @can_finish_run() }

  // However wrong the forecast, a run is started again only once.
  claim QuickTree.start.calls.size
    <= Int(old @spine.silent_bins == 0)
      + Int(old @spine.silent_bins == 0 or old @spine.horizon != no_horizon)

  before = @spine.silent_bins
  var observed = before
  if before == 0 { @start(forecast) }
  loop {
    invariant have_predicted(@bands, @spine.horizon, @older) and @can_finish_run()
    invariant @spine.silent_bins <= min(before + max_bins, @spine.horizon)
    invariant QuickTree.start.calls.size + Int(@spine.horizon != no_horizon)
      <= Int(before == 0) + Int(before == 0 or old @spine.horizon != no_horizon)

    var repeats = observed - @spine.silent_bins
    has_spike = @spine.advance(min(before + max_bins, @spine.horizon), spike => {
      repeats -= 1
      repeats < 0 and observe(spike)
    })

    observed = @spine.silent_bins
    if has_spike { break }
    if observed == before + max_bins { return none }
    @start(:horizon(no_horizon))
  }

  spec rows = row_count(@bands)
  @spine.learn()
  @older = after_run(@older, observed)
  for index in 0..bands_reached(observed, @bands.size) {
    invariant row_count(@bands) == rows and are_within(@bands, @depth)

    @bands[index].learn(observed - band.lanes * index, @older)
  }

  observed - before
}

// Enough work to be worth handing to other cores, and little enough to stay in their caches.
const max_chunk_runs = 1024

data Run { older: u64, silent_bins: Size }

// `predictions` has a list for each band, with an item for each run that got to it.
type Chunk { runs: List<Run> = [], predictions: List<List<[u32; band.lanes]>> = [] }
  claim every of_band in @predictions { are_probabilities(of_band) }

spec fn are_probabilities(predictions: [[u32; band.lanes]]) -> Bool {
  every of_run in predictions {
    every k in 0..band.lanes { formula.is_probability(of_run[k]) }
  }
}

// Does what `run` would for each of these runs, as far as there's room, and returns how many that
// was. With their lengths known, no band needs anything from the others or from the spine. So the
// bands work through a chunk side by side, while the spine works through the chunk before.
pub fn QuickTree.known_runs(
  edit self,
  silent_bins: [Size],
  observe: nonblocking fn(Probability),
) -> Size {
  require @spine.horizon == 0
  claim @capacity == old @capacity

  var done: Size = 0, ready = Chunk {}
  loop {
    invariant @spine.horizon == 0
    invariant ready.runs.is_empty() or ready.predictions.size == @bands.size

    runs = @next_runs(silent_bins[done..])
    if runs.is_empty() and ready.runs.is_empty() { return done }
    done += runs.size
    depth = @depth
    edit spine = @spine
    edit bands = @bands[..]
    (_, predictions) = parallel.both_complete(
      () => ready.pass_through(edit spine, observe),
      () => predict_runs(edit bands, runs, depth),
    )
    ready = Chunk { runs, predictions }
  }
}

// How many times these runs get to one of the first `bands` bands.
spec fn visit_count(runs: [Run], bands: Int) -> Int {
  runs.sum(run => min(run.silent_bins / band.lanes + 1, bands))
}

fn QuickTree.next_runs(edit self, silent_bins: [Size]) -> List<Run> {
  proved require @spine.horizon == 0
  claim @depth * visit_count(result, @bands.size) <= spare_rows(@depth, @capacity, @bands)

  var runs = List<Run>(), rows_left = spare_rows(@depth, @capacity, @bands)
  for bins in silent_bins.first_items(max_chunk_runs) {
    invariant rows_left >= 0
    invariant rows_left
      == spare_rows(@depth, @capacity, @bands) - @depth * visit_count(runs, @bands.size)

    rows_left -= @depth * bands_reached(bins, @bands.size)
    if rows_left < 0 { break }
    runs.push(Run { older: @older, silent_bins: bins })
    @older = after_run(@older, bins)
  }

  runs
}

// Only the claims and their proof use `_depth`, to limit the rows that the runs add.
fn predict_runs(
  edit bands: [Band],
  runs: [Run],
  _depth: NonzeroDepth,
) -> List<List<[u32; band.lanes]>> {
  proved require are_within(bands, _depth)
  claim are_within(bands, _depth)
  claim result.size == bands.size and every of_band in result { are_probabilities(of_band) }
  claim row_count(bands) <= row_count(old bands) + _depth * visit_count(runs, bands.size)

  var predictions = List.filled(bands.size, List<[u32; band.lanes]>())
  parallel.each_index(bands.size, index => {
    invariant are_within(bands, _depth)
    invariant every of_band in predictions { are_probabilities(of_band) }
    invariant row_count(bands) <= row_count(old bands) + _depth * visit_count(runs, index)

    visits = runs.filter(run => run.silent_bins >= band.lanes * index)
    proof one_more_band(runs, index, _depth)
    prove (bands[index].reach + 1) * visits.size <= _depth * visits.size
    predictions[index] = predict_visits(edit bands[index], band.lanes * index, visits)
  })

  predictions
}

// `first_bin` is the bin of a run that the band's first lane predicts.
fn predict_visits(edit one_band: Band, first_bin: Size, visits: [Run]) -> List<[u32; band.lanes]> {
  claim one_band.reach == old one_band.reach and are_probabilities(result)
  claim one_band.row_count() <= (old one_band).row_count() + (one_band.reach + 1) * visits.size

  List.filled_by(visits.size, at => {
    invariant one_band.row_count() <= (old one_band).row_count() + (one_band.reach + 1) * at

    predicted = one_band.predict(visits[at].older)
    next = visits[min(at + 1, visits.size - 1)]
    one_band.learn(visits[at].silent_bins - first_bin, next.older)
    predicted
  })
}

fn Chunk.pass_through(self, edit spine: Spine, observe: nonblocking fn(Probability)) {
  proved require @runs.is_empty() or band.lanes * @predictions.size >= spine.depth
  claim spine.depth == old spine.depth and if old spine.horizon == 0 { spine.horizon == 0 }

  var used = List.filled(@predictions.size, 0)
  for run in @runs {
    var bins_left = run.silent_bins + 1
    for index in 0..bands_reached(run.silent_bins, used.size) {
      invariant spine.depth == old spine.depth and spine.has_entered(band.lanes * index)

      spine.enter(index, @predictions[index][used[index]])
      used[index] += 1
    }

    spine.start(bins_left)
    has_spike = spine.advance(spine.horizon, spike => {
      bins_left -= 1
      observe(spike)
      bins_left == 0
    })

    if not has_spike { panic("a known run ends with a spike") }
    spine.learn()
  }
}

// Asks only the bands that the run is expected to get to.
fn QuickTree.start(edit self, forecast: Forecast) {
  proved require @can_finish_run()
  claim @can_finish_run() and @spine.silent_bins == 0
  claim if forecast is :horizon(bins) { @spine.horizon == bins }
  claim Band.predict.calls.size <= old @bands.size

  var horizon = if forecast is :horizon(bins) { bins } else { no_horizon }, chance = 1.0
  for index in 0..@bands.size {
    invariant most_rows_with(@bands, @older) <= most_rows_with(old @bands, @older)

    if band.lanes * index >= horizon { break }
    predictions = @bands[index].predict(@older)
    @spine.enter(index, predictions)

    // The spine seldom changes a band's predictions much.
    :silence_until(least_chance) = forecast else continue
    var silent_lanes = 0
    for spike in predictions {
      chance *= F64(one - Int(spike)) / F64(one)
      silent_lanes += Int(chance >= least_chance)
    }

    if silent_lanes < band.lanes { horizon = band.lanes * index + silent_lanes + 1 }
  }

  @spine.start(horizon)
}

fn after_run(older: u64, silent_bins: Size) -> u64 {
  if silent_bins < 64 { ((older <<% 1) | 1) <<% silent_bins } else { 0 }
}

// Call this only between runs.
pub fn QuickTree.to_plain(self) -> PlainTree {
  var tree = PlainTree.resume(@depth, @capacity, @spine.evidence(0), (@older <<% 1) | 1)
  @copy_below(0, edit tree, plain_tree.root)
  tree
}

// Copies all that's below a level of the spine, which is `node` in the plain tree.
fn QuickTree.copy_below(self, level: Int, edit tree: PlainTree, node: u32) {
  if level == @depth { return }
  after_silence = tree.add_child(node, level, @spine.evidence(level + 1), 0)
  @copy_below(level + 1, edit tree, after_silence)
  @bands[level / band.lanes].copy_lane(level, edit tree, node)
  tree.end_node(node)
}
