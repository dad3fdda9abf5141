test "estimates, worked by hand" {
  var evidence = Evidence {}
  expect evidence.estimate() == one / 2
  evidence.count(false)
  expect evidence.estimate() == one / 4
  evidence.count(false)
  evidence.count(true)
  expect evidence.estimate() == one / 8 * 3
}

test "the weight moves toward whichever predicted better" {
  var evidence = Evidence {}
  mixed = evidence.mix(one / 4 * 3, one / 4)
  expect mixed == one / 2
  is_spike = each(false, true)
  evidence.reweigh(one / 4 * 3, mixed, is_spike)
  expect evidence.weight == if is_spike { one / 4 * 3 } else { one / 4 }
}

test "a weight comes back from either of its limits" {
  var evidence = Evidence {}
  for is_spike in [true, false, true] {
    for _ in 0..30 {
      evidence.reweigh(one / 4 * 3, evidence.mix(one / 4 * 3, one / 4), is_spike)
    }

    expect evidence.weight == if is_spike { one - min_weight } else { min_weight }
  }
}

test "a billion silent bins leave a spike possible, and counting goes on" {
  var evidence = Evidence { bins: count_limit - 1 }
  expect evidence.estimate() == 1
  evidence.count(false)
  expect evidence == Evidence { bins: count_limit / 2 }
}

test "a billion spikes leave a silence possible, and counting goes on" {
  var evidence = Evidence { bins: count_limit - 1, spikes: count_limit - 1 }
  expect evidence.estimate() == one - 1
  evidence.count(true)
  expect evidence == Evidence { bins: count_limit / 2, spikes: count_limit / 2 }
}
