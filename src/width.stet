// How long a bin lasts. It's written in milliseconds with at most three decimals, so it's always a
// whole number of microseconds.
import decimal

pub const micros_per_second = 1_000_000

pub type Micros = Int where 10 <= it <= micros_per_second

pub data Width { micros: Micros }

// The width of a cell that doesn't give one.
pub const one_ms = Width { micros: 1000 }

pub Width is Shown {
  fn text(self) -> Text { decimal.text(@micros, 3).without_trailing_zeros() }
}

pub Width is FromText {
  misfit = "must be from 0.01 to 1000, with at most three decimals"

  fn read(text: Str) -> Width? {
    Width { micros: try Micros.of(try read_fixed(text, places: 3)) }
  }
}

// Reads digits with at most `places` of them after a point, as a count of that last place.
pub fn read_fixed(text: Str, places: Int) -> Int? {
  if not text.bytes.all(byte => byte.is_digit() or byte == '.') { return none }
  decimal.read_entered(text, places)
}
