// A binary arithmetic coder, which turns bins and their predictions into bytes, and back.
//
// The code is one long number. Each bin narrows the interval that the number lies in, and a leading
// byte is written once both ends of the interval agree on it, so there are never any carries.
import ./probability { Probability, fraction_bits, one }

const window_bytes = 8

// A bin can at worst narrow the interval to one number, which settles the whole window.
pub const max_bytes_per_bin = window_bytes

// The next eight bytes of the smallest and the largest code that are still possible.
type Interval { low: u64 = 0, high: u64 = u64.max_value() }
  claim @low < @high

// Returns the largest code that stands for silence. The codes above it stand for a spike.
inline fn Interval.split(self, spike: Probability) -> u64 {
  // Each outcome keeps at least one code, however unlikely it is and however narrow the interval.
  claim @low <= result < @high

  @low + (@high - @low).mul_high(u64(one - spike) << (64 - fraction_bits))
}

// Keeps the outcome's side of the split, and passes on each leading byte that this settles.
inline fn Interval.narrow(edit self, split: u64, is_spike: Bool, settle: fn(u8)) {
  proved require @low <= split < @high

  var low = if is_spike { split + 1 } else { @low }
  var high = if is_spike { @high } else { split }
  for settled in 0..window_bytes {
    invariant low < high or (settled == 0 and low == high)

    if low >> 56 != high >> 56 { break }

    settle(u8(low >> 56))
    low = low <<% 8
    high = (high <<% 8) | 0xff
  }

  self = Interval { low, high }
}

// Returns the byte that, followed by zeros, lies in the interval, whose ends differ in their first
// byte. It's none if zeros alone will do. Silence keeps the low end, so a quiet block costs
// nothing.
fn Interval.last_byte(self) -> u8? {
  if @low == 0 { none } else { u8(@low >> 56) + 1 }
}

pub type Encoder { interval: Interval, code: List<u8> }

pub fn Encoder.new() -> Encoder { Encoder { interval: Interval {}, code: [] } }

pub inline fn Encoder.put(edit self, spike: Probability, is_spike: Bool) {
  @interval.narrow(@interval.split(spike), is_spike, byte => @code.push(byte))
}

pub fn Encoder.finish(take self) -> List<u8> {
  if @interval.last_byte() is some(byte) { @code.push(byte) }
  take @code
}

pub type Decoder { interval: Interval, code: [u8], window: u64, bytes_read: Size }

pub fn Decoder.new(code: [u8]) -> Decoder {
  var window = u64(0)
  for at in 0..window_bytes { window = shift_in(window, code, at) }
  Decoder { interval: Interval {}, code, window, bytes_read: window_bytes }
}

// Returns whether the next bin has a spike. It needs the prediction that the encoder was given.
pub inline fn Decoder.next(edit self, spike: Probability) -> Bool {
  split = @interval.split(spike)
  is_spike = @window > split
  @interval.narrow(split, is_spike, _ => {
    @window = shift_in(@window, @code, @bytes_read)
    @bytes_read += 1
  })

  is_spike
}

// Where the code lies in the interval, from 0 to 1. Silence keeps the low end, so the coming one
// will last until its probability has fallen to about this.
pub fn Decoder.position(self) -> F64 {
  (F64(@window) - F64(@interval.low)) / F64(@interval.high - @interval.low)
}

// Whether an encoder that finished after the bins so far would have written this many bytes.
pub fn Decoder.is_at_end(self) -> Bool {
  @bytes_read - window_bytes + Int(@interval.last_byte() is not none) == @code.size
}

// A code goes on with zeros after its last byte, which `last_byte` relies on.
fn shift_in(window: u64, code: [u8], at: Size) -> u64 { (window <<% 8) | u64(code.get(at) else 0) }
