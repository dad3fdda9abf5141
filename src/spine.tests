import random
import ./evidence { Evidence }

// `spare` is how far the horizon is past the spike, and `seed` chooses what the bands predict.
data Run { silent_bins: u8, spare: u8, seed: u8 }

// Compares a spine with its nodes, taken one bin and one level at a time.
fn expect_same_as_nodes(depth: NonzeroDepth, first_bins: i32, runs: [Run]) {
  var spine = Spine(depth, first_bins)
  var nodes = List.filled(depth + 1, Evidence.of(u32(first_bins), 1, one / 2))
  for run in runs {
    var rng = random.new(run.seed), predicted = List<Int>()
    from_bands = List.filled_by(max_levels, _ => 1 + (rng.below(one - 1) >> rng.below(16)))
    for index in 0..max_levels / lanes {
      var predictions = [u32(0); lanes]
      for k in 0..lanes { predictions[k] = u32(from_bands[lanes * index + k]) }
      spine.enter(index, predictions)
    }

    spine.start(Int(run.silent_bins) + 1 + run.spare)
    expect spine.advance(spine.horizon, spike => {
      predicted.push(spike)
      predicted.size > run.silent_bins
    })

    spine.learn()
    for bin in 0..=Int(run.silent_bins) {
      var mixed: Probability = if bin < depth { from_bands[bin] } else { nodes[depth].estimate() }
      for edit node in reverse nodes[..=min(bin, depth)] {
        own = node.estimate()
        mixed = node.mix(own, mixed)
        node.reweigh(own, mixed, bin == run.silent_bins)
        node.count(bin == run.silent_bins)
      }

      expect predicted[bin] == mixed
    }
  }
}

test "the wave predicts as its nodes would, one at a time" (
  depth: NonzeroDepth,
  first_bins: u16,
  runs: List<Run>,
) {
  expect_same_as_nodes(depth, i32(first_bins) + 1, runs.first_items(8))
}

test "and so it does at each vector's edge, with young nodes and with very old ones" {
  runs = [200, 0, 15, 16, 17, 31, 32, 33, 63, 64, 65, 1].map(silent_bins => {
    Run { silent_bins: u8(silent_bins), spare: u8(silent_bins % 3), seed: u8(silent_bins) }
  })

  expect_same_as_nodes(each(1, 15, 16, 17, 32, 33, 48, 64), each(1, 1900, 1_000_000_000), runs)
}

test "and up to the last bin of the longest cell that it takes" {
  runs = [Run { silent_bins: 70, spare: 0, seed: 1 }, Run { silent_bins: 8, spare: 0, seed: 2 }]
  expect_same_as_nodes(each(2, 64), count_limit - 1 - 80, runs)
}
