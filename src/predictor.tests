import random

// `horizon` may be right or wrong, and `piece` is the most bins that one call is given.
data Run { silent_bins: u8, horizon: u8, piece: u8 }

// Compares the predictions with the plain tree's. Returns how many runs the quick tree took.
fn expect_plain_predictions(depth: Depth, capacity: Capacity, runs: [Run]) -> ignorable Int {
  bins = max(runs.sum(run => Int(run.silent_bins) + 1), min_quick_bins)
  var predictor = Predictor(depth, bins, capacity)
  var plain = PlainTree(depth, capacity)
  var quick_runs = 0
  for run in runs {
    quick_runs += Int(predictor.stage is :quick(_))
    var expected = List<Int>(), predicted = List<Int>(), passed = 0
    for bin in 0..=run.silent_bins {
      plain.step(spike => {
        expected.push(spike)
        bin == run.silent_bins
      })
    }

    loop {
      silent_bins = predictor.run(Int(run.piece) + 1, :horizon(run.horizon), spike => {
        predicted.push(spike)
        predicted.size > run.silent_bins
      })

      passed += silent_bins else (Int(run.piece) + 1)
      if silent_bins is not none { break }
    }

    expect predicted == expected and passed == run.silent_bins
    expect predictor.is_full() == plain.is_full()
  }

  quick_runs
}

fn random_runs(seed: Int, count: Size, longest: Int) -> List<Run> {
  var rng = random.new(seed)
  List.filled_by(count, _ => {
    Run {
      silent_bins: u8(rng.below(longest + 1)),
      horizon: u8(rng.below(80)),
      piece: u8(rng.below(256)),
    }
  })
}

test "it predicts as the plain tree does, whatever is forecast" (depth: Depth, runs: List<Run>) {
  expect_plain_predictions(depth, max_nodes, runs.first_items(12))
}

test "and whatever room it has" (depth: Depth, spare_nodes: u16, seed: u8) {
  expect_plain_predictions(depth, Int(spare_nodes) + 1, random_runs(seed, 20, 20))
}

test "and once its nodes are old enough for narrow lanes" {
  expect expect_plain_predictions(each(9, 32, 64), max_nodes, random_runs(1, 150, 90)) == 149
}

test "a tree that's handed back fills up at the same bin" {
  (depth, capacity) = each((12, 1000), (17, 4000), (64, 9000))
  expect 5 < expect_plain_predictions(depth, capacity, random_runs(each(0..3), 1500, 4)) < 750
}

test "a cell that's long enough to halve a count is left to the plain tree" {
  var predictor = Predictor(8, count_limit)
  expect predictor.run(1, :horizon(1), _ => true) == 0
  expect predictor.stage is :plain(_)
}
