import big { Nat }

fn grid(seconds: Str, ms: Str) -> Grid {
  Grid {
    length: Length.read(seconds) else panic("that isn't a length"),
    width: Width.read(ms) else panic("that isn't a width"),
  }
}

fn Grid.at(self, time: Str) -> Place { @place(decimal.split(time) else panic("that isn't a time")) }

test "a length is above 0 and at most a billion seconds, with at most six decimals" {
  expect Length.read("0.000001") == Length { micros: 1 }
  expect Length.read("1000000000.000000") == Length { micros: 1_000_000_000_000_000 }
  expect Length.read(each("0", "0.0000001", "1.0000000", "1000000000.000001", "-1", "1e3")) is none
}

test "the number of bins is rounded up" {
  expect grid("2", "4").bins() == 500 and grid("2.000001", "4").bins() == 501
  expect grid("0.000001", "1000").bins() == 1
  expect grid("1000000000", "0.01").bins() == 100_000_000_000_000
}

test "times that a float would put in the wrong bin" {
  expect grid("2", "1").at("1.001") == :bin(1001)
  expect grid("2", "1").at("1.0019999999999999999999") == :bin(1001)
  expect grid("2", "4").at("0.172") == :bin(43)
  expect grid("1000000000", "0.01").at("999999999.99999999999") == :bin(99_999_999_999_999)
}

test "a time's spelling makes no difference" {
  zeros = "0".repeat(2000)
  time = each(
    "0.043",
    ".043",
    "+0.043",
    "4.3e-02",
    "43.E-3",
    "0.00043e+2",
    "{zeros}.043{zeros}",
    "43{zeros}e-2003",
    "0.{zeros}43e1999",
    "43e-{zeros}3",
  )
  expect grid("1", "1").at(time) == :bin(43)
}

test "zero isn't negative, but anything below it is" {
  huge = "9".repeat(30)
  expect grid("1", "1").at(each("0", "-0.0", "0e{huge}", "-0e-{huge}", "1e-{huge}")) == :bin(0)
  expect grid("1", "1").at(each("-1", "-0.0000001", "-1e-{huge}", "-{huge}")) == :before_start
}

test "the recording ends at its length, even within its last bin" {
  huge = "9".repeat(30)
  expect grid("2.001", "4").at("2.000{huge}") == :bin(500)
  expect grid("2.001", "4").at(each("2.001", "2.002", "1e13", "99e12", huge, "1e{huge}"))
    == :past_end
}

test "a bin has its lower edge, and not its upper one" (bin_width: Width, drawn: u32, nines: u8) {
  longest = Grid { length: Length { micros: max_micros }, width: bin_width }
  bin = Int(drawn) % longest.bins()
  expect longest.at(decimal.text(bin * bin_width.micros, 6)) == :bin(bin)

  last_micro = decimal.text((bin + 1) * bin_width.micros - 1, 6)
  expect longest.at(last_micro + "9".repeat(nines)) == :bin(bin)
}

type Exponent = Int where -25 <= it <= 10

test "a time is placed as a division of big numbers would place it" (
  bins: Grid,
  whole: u32,
  fraction: u64,
  exponent: Exponent,
) {
  // All three are in units of 10^-60 seconds.
  ten = Nat.from_u64(10)
  digits = Nat.parse_decimal("{whole}{fraction}") else panic("those are digits")
  time = digits.mul(ten.pow(60 + exponent - "{fraction}".size))
  end = Nat.from_u64(u64(bins.length.micros)).mul(ten.pow(54))
  step = Nat.from_u64(u64(bins.width.micros)).mul(ten.pow(54))
  match bins.at("{whole}.{fraction}e{exponent}") {
    :bin(bin) =>
      expect time.compare(end) < 0 and time.div_rem(step)?.quotient == Nat.from_u64(u64(bin))
    :past_end => expect time.compare(end) >= 0
    :before_start => panic("the time has no sign")
  }
}
