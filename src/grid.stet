// Finds the bin that a time is in, exactly as the time is written in decimal.
//
// Every bin's edge is on a whole microsecond, and so is the end of the recording. So a time's later
// digits can be dropped, however many there are, without moving it past an edge.
import decimal { Written }
import ./width { Width, micros_per_second, read_fixed }

// The decimal places of a second that a microsecond takes.
pub const micro_places = 6

const max_micros = 1_000_000_000 * micros_per_second

// How long the cells were recorded for. It's written in seconds.
pub data Length { micros: LengthMicros }

pub type LengthMicros = Int where 0 < it <= max_micros

pub Length is Shown {
  fn text(self) -> Text { decimal.text(@micros, micro_places).without_trailing_zeros() }
}

pub Length is FromText {
  misfit = "must be above 0 and at most 1000000000, with at most six decimals"

  fn read(text: Str) -> Length? {
    Length { micros: try LengthMicros.of(try read_fixed(text, micro_places)) }
  }
}

pub data Grid { length: Length, width: Width }

// The last bin may reach past the end.
pub fn Grid.bins(self) -> Size { @length.micros.ceil_div(@width.micros) }

pub type Place = before_start | bin(Size) | past_end

pub fn Grid.place(self, seconds: Written) -> Place {
  digits = seconds.digits()
  if seconds.is_negative and digits.parse_digits(10) != 0 { return :before_start }
  micros = scaled(digits, seconds.scale() + micro_places) else return :past_end
  if micros < @length.micros { :bin(micros / @width.micros) } else { :past_end }
}

// Returns `digits` times 10^`exponent`, rounded down, or none if that's too large for an Int.
fn scaled(digits: [u8], exponent: Int) -> Int? {
  if exponent < 0 {
    whole_digits = digits.size + exponent
    return if whole_digits > 0 { digits[..whole_digits].parse_digits(10) } else { 0 }
  }

  value = try digits.parse_digits(10)
  if value == 0 { 0 } else { value.checked_mul(try Int(10).checked_pow(exponent)) }
}
