// What one node of the context tree knows about the bins that followed its context.
must not panic

import ./formula
import ./probability { Probability, fraction_bits, one }

// Both counts are halved when their sum reaches this, which keeps an estimate above 2^-31.
pub const count_limit = one / 2

// A weight stays this far from 0 and 1, so that rounding can't drop a depth from the average for
// good.
pub const min_weight = one >> 16

pub type Count = u32 where it < count_limit
pub type Weight = u32 where min_weight <= it <= one - min_weight

// `weight` is the probability that older history tells nothing more than this context does. It
// stands in for the ratio of the two block probabilities in the textbook's tree, which underflow.
pub type Evidence { bins: Count = 0, spikes: Count = 0, weight: Weight = one / 2 }
  claim @spikes <= @bins

pub fn Evidence.new() -> Evidence { Evidence {} }

pub fn Evidence.of(bins: Count, spikes: Count, weight: Weight) -> Evidence {
  require spikes <= bins

  Evidence { bins, spikes, weight }
}

// The Krichevsky-Trofimov estimate of a spike: (spikes + 1/2) / (bins + 1).
pub inline fn Evidence.estimate(self) -> Probability {
  claim result == formula.estimate(@spikes, @bins + 1)

  Int((2 * u64(@spikes) + 1) * (one / 2) / (u64(@bins) + 1))
}

// Averages this node's estimate with the prediction of the longer contexts.
pub inline fn Evidence.mix(self, own: Probability, deeper: Probability) -> Probability {
  claim min(own, deeper) <= result <= max(own, deeper)
  claim result == formula.mix(@weight, own, deeper)

  (Int(@weight) * own + (one - Int(@weight)) * deeper) >> fraction_bits
}

// Bayes' rule: multiplies the weight by how much likelier `own` made the outcome than `mixed` did.
pub inline fn Evidence.reweigh(edit self, own: Probability, mixed: Probability, is_spike: Bool) {
  claim @weight
    == if is_spike {
      formula.reweigh(old @weight, own, mixed)
    } else {
      formula.reweigh(old @weight, one - own, one - mixed)
    }

  own_share = u64(if is_spike { own } else { one - own })
  mixed_share = u64(if is_spike { mixed } else { one - mixed })
  weight = (u64(@weight) * own_share + mixed_share / 2) / mixed_share
  @weight = u32(weight.clamp(min_weight, one - min_weight))
}

pub inline fn Evidence.count(edit self, is_spike: Bool) {
  bins = @bins + 1
  spikes = @spikes + u32(is_spike)
  (@bins, @spikes) = if bins < count_limit { (bins, spikes) } else { (bins / 2, spikes / 2) }
}
