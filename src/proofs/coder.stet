// Why decoding undoes encoding: the code for the bins still to come always lies in the interval, so
// it lies on the side of the split that the encoder kept.
part of coder

spec fn split_of(low: u64, high: u64, spike: Probability) -> u64 {
  opaque

  claim if low < high { low <= result < high }

  if low < high {
    low + u64(high - low).mul_high(u64((one - spike) << (64 - fraction_bits)))
  } else {
    low
  }
}

spec fn low_after(low: u64, high: u64, bin: Bin) -> u64 {
  if bin.is_spike and low < high { split_of(low, high, bin.spike) + 1 } else { low }
}

spec fn high_after(low: u64, high: u64, bin: Bin) -> u64 {
  if bin.is_spike { high } else { split_of(low, high, bin.spike) }
}

spec fn shifted(end: u64, byte: u8) -> u64 { u64(Int(end) % (1 << 56) * 256 + byte) }

// What an encoder with this interval goes on to write for these bins.
spec fn code_from(low: u64, high: u64, bins: [Bin]) -> [u8] {
  decreases (bins.size, (1 << 64) - (Int(high) - Int(low)))

  if low > high { return [] }
  if low >> 56 == high >> 56 {
    return [u8(low >> 56)] + code_from(shifted(low, 0), shifted(high, 0xff), bins)
  }

  if bins.is_empty() {
    return if low == 0 { [] } else { [u8((low >> 56) + 1)] }
  }

  code_from(low_after(low, high, bins[0]), high_after(low, high, bins[0]), bins[1..])
}

spec fn byte_at(code: [u8], at: Int) -> Int {
  claim 0 <= result < 256

  if 0 <= at < code.size { code[at] } else { 0 }
}

spec fn seven_at(code: [u8], at: Int) -> Int {
  (byte_at(code, at) << 48)
    + (byte_at(code, at + 1) << 40)
    + (byte_at(code, at + 2) << 32)
    + (byte_at(code, at + 3) << 24)
    + (byte_at(code, at + 4) << 16)
    + (byte_at(code, at + 5) << 8)
    + byte_at(code, at + 6)
}

spec fn window_at(code: [u8], at: Int) -> Int {
  opaque

  (byte_at(code, at) << 56) + seven_at(code, at + 1)
}

proof fn window_slides(code: [u8], at: Int) {
  claim window_at(code, at + 1) == window_at(code, at) % (1 << 56) * 256 + byte_at(code, at + 8)
  claim window_at(code, at) == (byte_at(code, at) << 56) + window_at(code, at + 1) / 256
}

proof fn code_is_inside(low: u64, high: u64, bins: [Bin]) {
  require low <= high
  decreases (bins.size, (1 << 64) - (Int(high) - Int(low)))
  claim low <= window_at(code_from(low, high, bins), 0) <= high

  if low >> 56 == high >> 56 {
    code_is_inside(shifted(low, 0), shifted(high, 0xff), bins)
  } else if bins.is_empty() {} else {
    code_is_inside(low_after(low, high, bins[0]), high_after(low, high, bins[0]), bins[1..])
  }
}

// Whether, whatever bins come later, the whole code is this much and then the code for those.
spec fn is_encoding(bins: [Bin], code: [u8], low: u64, high: u64) -> Bool {
  opaque

  every later: Message {
    code_of(bins + later.bins) == code + code_from(low, high, later.bins)
  }
}

proof fn encoding_goes_on(bins: [Bin], code: [u8], low: u64, high: u64, later: Message) {
  require is_encoding(bins, code, low, high)
  claim code_of(bins + later.bins) == code + code_from(low, high, later.bins)
}

proof fn encoding_takes_bin(bins: [Bin], code: [u8], low: u64, high: u64, bin: Bin) {
  require is_encoding(bins, code, low, high), low < high, low >> 56 != high >> 56
  claim is_encoding(bins + [bin], code, low_after(low, high, bin), high_after(low, high, bin))

  prove every later: Message {
    code_of(bins + [bin] + later.bins)
      == code + code_from(low_after(low, high, bin), high_after(low, high, bin), later.bins)
  } by {
    encoding_goes_on(bins, code, low, high, Message { bins: [bin] + later.bins })
  }
}

proof fn encoding_settles(bins: [Bin], code: [u8], low: u64, high: u64) {
  require is_encoding(bins, code, low, high), low <= high, low >> 56 == high >> 56
  claim is_encoding(bins, code + [u8(low >> 56)], shifted(low, 0), shifted(high, 0xff))
}

proof fn encoding_ends(bins: [Bin], code: [u8], low: u64, high: u64) {
  require is_encoding(bins, code, low, high), low < high, low >> 56 != high >> 56
  claim code_of(bins) == if low == 0 { code } else { code + [u8((low >> 56) + 1)] }

  encoding_goes_on(bins, code, low, high, Message { bins: [] })
}

// Whether these are the first of the bins that were sent, and the code from `at` is for the rest.
spec fn is_partway(bins: [Bin], code: [u8], at: Int, low: u64, high: u64, sent: [Bin]) -> Bool {
  bins.size <= sent.size
    and bins == sent[..bins.size]
    and 0 <= at <= code.size
    and code[at..] == code_from(low, high, sent[bins.size..])
}

spec fn is_decoding(bins: [Bin], code: [u8], at: Int, low: u64, high: u64) -> Bool {
  opaque

  every sent: Message {
    if code == code_of(sent.bins) and are_predicted_alike(bins, sent.bins) {
      is_partway(bins, code, at, low, high, sent.bins)
    }
  }
}

proof fn next_bin_is_sent(
  bins: [Bin],
  code: [u8],
  at: Int,
  low: u64,
  high: u64,
  bin: Bin,
  sent: [Bin],
) {
  require is_partway(bins, code, at, low, high, sent), low < high, low >> 56 != high >> 56
  require bins.size < sent.size, bin.spike == sent[bins.size].spike
  require bin.is_spike == (window_at(code, at) > split_of(low, high, bin.spike))
  claim is_partway(
    bins + [bin],
    code,
    at,
    low_after(low, high, bin),
    high_after(low, high, bin),
    sent,
  )

  (next, later) = (sent[bins.size], sent[bins.size + 1..])
  code_is_inside(low_after(low, high, next), high_after(low, high, next), later)
}

proof fn decoding_takes_bin(bins: [Bin], code: [u8], at: Int, low: u64, high: u64, bin: Bin) {
  require is_decoding(bins, code, at, low, high), low < high, low >> 56 != high >> 56
  require bin.is_spike == (window_at(code, at) > split_of(low, high, bin.spike))
  claim is_decoding(bins + [bin], code, at, low_after(low, high, bin), high_after(low, high, bin))

  prove every sent: Message {
    if code == code_of(sent.bins) and are_predicted_alike(bins + [bin], sent.bins) {
      is_partway(
        bins + [bin],
        code,
        at,
        low_after(low, high, bin),
        high_after(low, high, bin),
        sent.bins,
      )
    }
  } by {
    next_bin_is_sent(bins, code, at, low, high, bin, sent.bins)
  }
}

proof fn decoding_settles(bins: [Bin], code: [u8], at: Int, low: u64, high: u64) {
  require is_decoding(bins, code, at, low, high), low <= high, low >> 56 == high >> 56
  claim is_decoding(bins, code, at + 1, shifted(low, 0), shifted(high, 0xff))
}

// Whether an interval is as wide as it has to be, once this many bytes have been taken off.
spec fn has_settled(width: Int, bytes: Int) -> Bool {
  opaque

  claim if result { 0 <= bytes <= window_bytes }

  0 <= bytes <= window_bytes and width + 1 >= 1 << (8 * bytes)
}
