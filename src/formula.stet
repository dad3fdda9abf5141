// A node's arithmetic in whole numbers of any size, for proofs. src/evidence.stet, src/lane.stet
// and src/narrow_lane.stet each work it out in their own way, and each claims to get these answers.
import ./evidence { count_limit, min_weight }
import ./probability { one }

pub spec fn is_probability(fraction: Int) -> Bool { 0 < fraction < one }

// A divisor is one more than a node's count of bins.
pub spec fn are_counts(spikes: Int, divisor: Int) -> Bool { 0 <= spikes < divisor <= count_limit }

pub spec fn dividend(spikes: Int) -> Int { spikes * one + one / 2 }

// (spikes + 1/2) / (bins + 1), rounded down.
pub spec fn estimate(spikes: Int, divisor: Int) -> Int {
  opaque

  claim if are_counts(spikes, divisor) { is_probability(result) }

  if divisor > 0 { dividend(spikes) / divisor } else { 0 }
}

// What that division leaves over.
pub spec fn remainder(spikes: Int, divisor: Int) -> Int {
  opaque

  if divisor > 0 { dividend(spikes) % divisor } else { 0 }
}

// The weighted average, rounded down.
pub spec fn mix(weight: Int, own: Int, deeper: Int) -> Int {
  opaque

  claim if 0 <= weight <= one and is_probability(own) and is_probability(deeper) {
    is_probability(result)
  }

  (weight * own + (one - weight) * deeper) / one
}

// Bayes' rule, rounded to the nearest. A share is the probability that was given to what happened.
pub spec fn posterior(weight: Int, own_share: Int, mixed_share: Int) -> Int {
  opaque

  claim if weight >= 0 and own_share == mixed_share and mixed_share > 0 { result == weight }

  if mixed_share > 0 { (weight * own_share + mixed_share / 2) / mixed_share } else { 0 }
}

pub spec fn reweigh(weight: Int, own_share: Int, mixed_share: Int) -> Int {
  min(max(posterior(weight, own_share, mixed_share), min_weight), one - min_weight)
}
