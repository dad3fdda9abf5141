// A binary arithmetic coder, which turns bins and their predictions into bytes, and back.
//
// The code is one long number. Each bin narrows the interval that the number lies in, and a leading
// byte is written once both ends of the interval agree on it, so there are never any carries.
part proofs/coder

import ./probability { Probability, fraction_bits, one }

const window_bytes = 8

// A bin can at worst narrow the interval to one number, which settles the whole window.
pub const max_bytes_per_bin = window_bytes

// A bin's prediction, and its outcome.
pub data Bin { spike: Probability, is_spike: Bool }

pub spec data Message { bins: List<Bin> }

// The code for some bins.
pub spec fn code_of(bins: [Bin]) -> [u8] { code_from(0, u64.max_value(), bins) }

// Whether each decoded bin was predicted as the sent one was, if all before it were the same.
pub spec fn are_predicted_alike(decoded: [Bin], sent: [Bin]) -> Bool {
  decoded.size <= sent.size and every at in 0..decoded.size {
    if decoded[..at] == sent[..at] { decoded[at].spike == sent[at].spike }
  }
}

// The next eight bytes of the smallest and the largest code that are still possible.
type Interval { low: u64 = 0, high: u64 = u64.max_value() }
  claim @low < @high and @low >> 56 != @high >> 56

// Returns the largest code that stands for silence. The codes above it stand for a spike.
inline fn Interval.split(self, spike: Probability) -> u64 {
  // Each outcome keeps at least one code, however unlikely it is and however narrow the interval.
  claim @low <= result < @high
  claim result == split_of(@low, @high, spike)

  @low + (@high - @low).mul_high(u64(one - spike) << (64 - fraction_bits))
}

// An interval that has just been narrowed, so its ends may agree on their leading bytes.
type Side { low: u64, high: u64 }
  claim @low <= @high

// Returns the outcome's side of the split.
inline fn Interval.side(self, split: u64, is_spike: Bool) -> Side {
  proved require @low <= split < @high

  Side { low: if is_spike { split + 1 } else { @low }, high: if is_spike { @high } else { split } }
}

// Whether the ends agree on their leading byte.
inline fn Side.is_settled(self) -> Bool { @low >> 56 == @high >> 56 }

// Takes that byte off, and returns it. This widens the interval, so it can't go on for long.
inline fn Side.shift(edit self) -> u8 {
  proved require @is_settled()
  claim @high - @low == 256 * old (@high - @low) + 255

  byte = u8(@low >> 56)
  (@low, @high) = (@low <<% 8, (@high <<% 8) | 0xff)
  byte
}

// Returns the byte that, followed by zeros, lies in the interval, whose ends differ in their first
// byte. It's none if zeros alone will do. Silence keeps the low end, so a quiet block costs
// nothing.
fn Interval.last_byte(self) -> u8? {
  if @low == 0 { none } else { u8(@low >> 56) + 1 }
}

// `bins` are those that it has been given.
pub type Encoder {
  interval: Interval,
  code: List<u8>,
  pub readonly bins: ProofOnly<List<Bin>> = proof_only([]),
}
  claim is_encoding(@bins, @code, @interval.low, @interval.high)
  claim @code.size <= max_bytes_per_bin * @bins.size

pub fn Encoder.new() -> Encoder {
  claim result.bins.is_empty()

  Encoder { interval: Interval {}, code: [] }
}

pub inline fn Encoder.put(edit self, spike: Probability, is_spike: Bool) {
  claim @bins == old @bins + [Bin { spike, is_spike }]

  proof encoding_takes_bin(@bins, @code, @interval.low, @interval.high, Bin { spike, is_spike })
  @bins = proof_only(@bins + [Bin { spike, is_spike }])
  var side = @interval.side(@interval.split(spike), is_spike)
  while side.is_settled() {
    invariant has_settled(side.high - side.low, @code.size - old @code.size)

    proof encoding_settles(@bins, @code, side.low, side.high)
    @code.push(side.shift())
  }

  @interval = Interval { low: side.low, high: side.high }
}

pub fn Encoder.finish(take self) -> List<u8> {
  claim result == code_of(@bins) and result.size <= max_bytes_per_bin * @bins.size + 1

  proof encoding_ends(@bins, @code, @interval.low, @interval.high)
  if @interval.last_byte() is some(byte) { @code.push(byte) }
  take @code
}

// `bins` are those that it has decoded.
pub type Decoder {
  interval: Interval,
  pub readonly code: [u8],
  window: u64,
  bytes_read: Size,
  pub readonly bins: ProofOnly<List<Bin>> = proof_only([]),
}
  claim @bytes_read >= window_bytes and @window == window_at(@code, @bytes_read - window_bytes)
  claim is_decoding(@bins, @code, @bytes_read - window_bytes, @interval.low, @interval.high)

// Decoding undoes encoding, whatever is predicted, as long as both sides predict alike.
pub proof fn round_trip(decoder: Decoder, sent: [Bin]) {
  require decoder.code == code_of(sent), are_predicted_alike(decoder.bins, sent)

  claim decoder.bins == sent[..decoder.bins.size]
  claim if decoder.bins.size == sent.size { decoder.is_at_end() }
}

pub fn Decoder.new(code: [u8]) -> Decoder {
  claim result.code == code and result.bins.is_empty()

  var window = u64(0)
  for at in 0..window_bytes {
    invariant window == window_at(code, at - window_bytes)

    window = shift_in(window, code, at)
  }

  Decoder { interval: Interval {}, code, window, bytes_read: window_bytes }
}

// Returns whether the next bin has a spike. It needs the prediction that the encoder was given.
pub inline fn Decoder.next(edit self, spike: Probability) -> Bool {
  claim @bins == old @bins + [Bin { spike, is_spike: result }] and @code == old @code

  split = @interval.split(spike)
  is_spike = @window > split
  proof decoding_takes_bin(
    @bins,
    @code,
    @bytes_read - window_bytes,
    @interval.low,
    @interval.high,
    Bin { spike, is_spike },
  )
  @bins = proof_only(@bins + [Bin { spike, is_spike }])
  var side = @interval.side(split, is_spike)
  while side.is_settled() {
    invariant is_decoding(@bins, @code, @bytes_read - window_bytes, side.low, side.high)

    proof decoding_settles(@bins, @code, @bytes_read - window_bytes, side.low, side.high)
    _ = side.shift()
    @window = shift_in(@window, @code, @bytes_read)
    @bytes_read += 1
  }

  @interval = Interval { low: side.low, high: side.high }
  is_spike
}

// Where the code lies in the interval, from 0 to 1. Silence keeps the low end, so the coming one
// will last until its probability has fallen to about this.
pub fn Decoder.position(self) -> F64 {
  (F64(@window) - F64(@interval.low)) / F64(@interval.high - @interval.low)
}

// Whether an encoder that finished after the bins so far would have written this many bytes.
pub fn Decoder.is_at_end(self) -> Bool {
  @bytes_read - window_bytes + Int(@interval.last_byte() is not none) == @code.size
}

// A code goes on with zeros after its last byte, which `last_byte` relies on.
fn shift_in(window: u64, code: [u8], at: Size) -> u64 {
  claim if window == window_at(code, at - window_bytes) {
    result == window_at(code, at + 1 - window_bytes)
  }

  proof window_slides(code, at - window_bytes)
  (window <<% 8) | u64(code.get(at) else 0)
}
