// Finds the bin that a time is in, exactly as the time is written in decimal.
//
// Every bin's edge is on a whole microsecond, and so is the end of the recording. So a time's later
// digits can be dropped, however many there are, without moving it past an edge.
import decimal { Written }
import ./width { Width, micros_per_second, read_fixed }

// The decimal places of a second that a microsecond takes.
pub const micro_places = 6

const max_micros = 1_000_000_000 * micros_per_second

// How long the cells were recorded for. It's written in seconds.
pub data Length { micros: LengthMicros }

pub type LengthMicros = Int where 0 < it <= max_micros

pub Length is Shown {
  fn text(self) -> Text { decimal.text(@micros, micro_places).without_trailing_zeros() }
}

pub Length is FromText {
  misfit = "must be above 0 and at most 1000000000, with at most six decimals"

  fn read(text: Str) -> Length? {
    Length { micros: try LengthMicros.of(try read_fixed(text, micro_places)) }
  }
}

pub data Grid { length: Length, width: Width }

// The last bin may reach past the end.
pub fn Grid.bins(self) -> Size { @length.micros.ceil_div(@width.micros) }

pub type Place = before_start | bin(Size) | past_end

pub fn Grid.place(self, seconds: Written) -> Place {
  claim if is_decimal(seconds.digits()) {
    match result {
      :before_start => is_below_zero(seconds)
      :bin(bin) => @holds(bin, seconds)
      :past_end => not is_below_zero(seconds) and not is_before(seconds, @length.micros)
    }
  }

  claim if result is :bin(bin) { bin < @bins() }

  digits = seconds.digits()
  if seconds.is_negative and digits.parse_digits(10) != 0 { return :before_start }
  micros = scaled(digits, seconds.scale() + micro_places) else return :past_end
  if micros < @length.micros { :bin(micros / @width.micros) } else { :past_end }
}

// Whether the time is within the recording, and within that bin of it.
pub spec fn Grid.holds(self, bin: Int, seconds: Written) -> Bool {
  not is_below_zero(seconds)
    and is_before(seconds, @length.micros)
    and not is_before(seconds, bin * @width.micros)
    and is_before(seconds, (bin + 1) * @width.micros)
}

pub spec fn is_decimal(digits: [u8]) -> Bool {
  digits.size > 0 and every digit in digits { '0' <= digit <= '9' }
}

spec fn is_below_zero(seconds: Written) -> Bool {
  seconds.is_negative and value_of_digits(seconds.digits(), 10) > 0
}

// Leaves out the time's sign.
spec fn is_before(seconds: Written, micros: Int) -> Bool {
  is_less(seconds.digits(), seconds.scale() + 6, micros)
}

// Whether `digits` times 10^`exponent` is less than `limit`, with nothing rounded.
spec fn is_less(digits: [u8], exponent: Int, limit: Int) -> Bool {
  value = value_of_digits(digits, 10)
  if exponent < 0 {
    value < limit * Int(10).power(-exponent)
  } else {
    value * Int(10).power(exponent) < limit
  }
}

// Returns `digits` times 10^`exponent`, rounded down, or none if that's too large for an Int.
fn scaled(digits: [u8], exponent: Int) -> Int? {
  claim if is_decimal(digits) {
    if result is some(whole) {
      not is_less(digits, exponent, whole) and is_less(digits, exponent, whole + 1)
    } else {
      not is_less(digits, exponent, Int.max_value())
    }
  }

  if exponent < 0 {
    proof dropped_digits(digits, -exponent)
    whole_digits = digits.size + exponent
    return if whole_digits > 0 { digits[..whole_digits].parse_digits(10) } else { 0 }
  }

  value = try digits.parse_digits(10)
  if value == 0 { 0 } else { value.checked_mul(try Int(10).checked_pow(exponent)) }
}

// Dropping a number's last digits divides it by a power of ten, and rounds down.
proof fn dropped_digits(digits: [u8], dropped: Int) {
  require dropped >= 0

  spec kept = value_of_digits(digits[..max(digits.size - dropped, 0)], 10)
  claim if is_decimal(digits) {
    kept * Int(10).power(dropped)
      <= value_of_digits(digits, 10)
      < (kept + 1) * Int(10).power(dropped)
  }

  if dropped > 0 and digits.size > 0 { dropped_digits(digits[..digits.size - 1], dropped - 1) }
}
