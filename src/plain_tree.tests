import random
import ./probability { one }

fn predictions(edit tree: PlainTree, bins: [Bool]) -> List<Int> {
  var predicted = List<Int>()
  for is_spike in bins {
    tree.step(spike => {
      predicted.push(spike)
      is_spike
    })
  }

  predicted
}

// The bits that an ideal coder would spend on the bins.
fn cost(edit tree: PlainTree, bins: [Bool]) -> F64 {
  var bits = 0.0
  for at, spike in predictions(edit tree, bins) {
    bits -= (F64(if bins[at] { spike } else { one - spike }) / F64(one)).log2()
  }

  bits
}

fn had_spike(bins: [Bool], at: Int) -> Bool { at >= 0 and bins[at] }

// The definition from Willems, Shtarkov and Tjalkens (1995), in floats, sharing no code with the
// tree. It returns the weighted probability of the bins at `times`, which share `level` bins of
// history.
fn textbook(bins: [Bool], times: [Int], level: Int, depth: Int) -> F64 {
  if times.is_empty() { return 1.0 }
  var estimated = 1.0, seen = [0.0, 0.0]
  for at in times {
    estimated *= (seen[Int(bins[at])] + 0.5) / (seen[0] + seen[1] + 1.0)
    seen[Int(bins[at])] += 1.0
  }

  if level == depth { return estimated }
  after_spike = times.filter(at => had_spike(bins, at - 1 - level))
  after_silence = times.filter(at => not had_spike(bins, at - 1 - level))
  split =
    textbook(bins, after_spike, level + 1, depth) * textbook(bins, after_silence, level + 1, depth)
  (estimated + split) / 2.0
}

fn textbook_cost(bins: [Bool], depth: Depth) -> F64 {
  -textbook(bins, List.filled_by(bins.size, at => at), 0, depth).log2()
}

// The same arithmetic as the plain tree's, with a node for every context and no shortcuts.
fn every_node_predictions(bins: [Bool], depth: Depth) -> List<Int> {
  var nodes = Map<List<Bool>, Evidence>(), predicted = List<Int>()
  for at, is_spike in bins {
    var mixed: Probability = 1
    for level in reverse 0..=depth {
      context = List.filled_by(level, back => had_spike(bins, at - 1 - back))
      edit evidence = nodes.get_or_insert(context, Evidence())
      own = evidence.estimate()
      mixed = if level == depth { own } else { evidence.mix(own, mixed) }
      evidence.reweigh(own, mixed, is_spike)
      evidence.count(is_spike)
    }

    predicted.push(mixed)
  }

  predicted
}

fn random_bins(seed: Int, size: Size, chance: F64) -> List<Bool> {
  var rng = random.new(seed)
  List.filled_by(size, _ => rng.chance(chance))
}

// Eight bins are too few for a weight to reach its limit, so only rounding can differ.
test "every train of eight bins costs what the textbook says" {
  depth = each(0, 1, 2, 3, 7, 64)
  for pattern in 0..256 {
    bins = List.filled_by(8, at => (pattern >> at) & 1 == 1)
    var tree = PlainTree(depth)
    expect cost(edit tree, bins).is_near(textbook_cost(bins, depth), 1e-6)
  }
}

test "a longer train costs what the textbook says, to a hundredth of a bit" {
  bins = random_bins(each(0..3), 600, each(0.03, 0.3))
  depth = each(4, 32, 64)
  var tree = PlainTree(depth)
  expect (cost(edit tree, bins) - textbook_cost(bins, depth)).abs() < 0.01
}

test "leaving out unbranched nodes changes no prediction" (bins: List<Bool>, depth: Depth) {
  var tree = PlainTree(depth)
  expect predictions(edit tree, bins) == every_node_predictions(bins, depth)
}

test "nor does it in a sparse train, where histories share long stretches" {
  bins = random_bins(1, 400, 0.03)
  depth = each(5, 63, 64)
  var tree = PlainTree(depth)
  expect predictions(edit tree, bins) == every_node_predictions(bins, depth)
}

test "a rhythm is learned only if the depth reaches back to the last spike" {
  period = each(10, 65)
  bins = List.filled_by(period * 100, at => at % period == 0)
  var enough = PlainTree(period - 1), too_short = PlainTree(period - 2)
  _ = cost(edit enough, bins)
  _ = cost(edit too_short, bins)
  expect cost(edit enough, bins) < 50.0
  expect cost(edit too_short, bins) > 200.0
}

test "a full tree stops growing, and goes on learning" {
  capacity = each(30, 31)
  var tree = PlainTree(max_depth, capacity)
  _ = cost(edit tree, random_bins(1, 500, 0.5))
  expect tree.is_full() and capacity - 1 <= tree.nodes.size <= capacity
  expect cost(edit tree, List.filled_by(5000, at => at % 2 == 0)) < 500.0
  expect tree.nodes.size <= capacity
}
