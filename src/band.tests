import random
import ./evidence { Evidence }
import ./probability { Probability }

data Run { older: u64, silent_lanes: Int where 0 <= it <= lanes + 1 }

// Compares a band with a tree that has a node for each lane, level and history.
fn expect_same_as_nodes(reach: Reach, runs: [Run]) {
  asks_ahead = each(false, true)
  var band = Band(reach), nodes = Map<(Int, Int, u64), Evidence>()
  for at, run in runs {
    // A decoder also asks about runs that never get to the band, which makes rows for them.
    if asks_ahead and at % 3 == 0 { _ = band.predict(run.older ^ (u64(1) << (at % 64))) }
    predicted = band.predict(run.older)

    // Every other hint is wrong.
    band.learn(run.silent_lanes, runs[(at + 1 + at % 2) % runs.size].older)
    for k in 0..=min(min(run.silent_lanes, lanes - 1), reach) {
      var mixed: Probability = 1
      for level in reverse 0..=reach - k {
        edit evidence = nodes.get_or_insert((k, level, run.older % (u64(1) << level)), Evidence())
        own = evidence.estimate()
        mixed = if level == reach - k { own } else { evidence.mix(own, mixed) }
        evidence.reweigh(own, mixed, k == run.silent_lanes)
        evidence.count(k == run.silent_lanes)
      }

      expect predicted[k] == mixed
    }
  }
}

test "each lane predicts as a plain tree does" (reach: Reach, runs: List<Run>) {
  expect_same_as_nodes(reach, runs)
}

test "and so it does when histories repeat, and share long stretches" {
  var rng = random.new(1)
  runs = List.filled_by(200, _ => {
    Run {
      older: (u64(1) << (8 * rng.below(8))) | (u64(1) << (58 + rng.below(6))),
      silent_lanes: rng.below(lanes + 2),
    }
  })

  expect_same_as_nodes(each(0, 1, 7, 8, 62, 63), runs)
}

test "estimates stay exact after millions of runs" {
  var band = Band(0), rng = random.new(1)
  for _ in 0..100 {
    (spikes, silences) = (rng.below(1 << 29), rng.below(1 << 29))
    band.rows[root].divisors[0] = i32(spikes + silences + 1)
    band.rows[root].divisors[1] = i32(silences + 1)
    expect band.predict(0)[0]
      == Evidence.of(u32(spikes + silences), u32(spikes), one / 2).estimate()
  }
}
