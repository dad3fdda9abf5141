test "a width is read exactly, and written without needless zeros" {
  (text, micros, tidy) = each(
    ("0.01", 10, "0.01"),
    ("0.50", 500, "0.5"),
    (".5", 500, "0.5"),
    ("1.001", 1001, "1.001"),
    ("04.000", 4000, "4"),
    ("1000", 1_000_000, "1000"),
  )

  expect Width.read(text) == Width { micros } and "{Width { micros }}" == tidy
}

test "anything else isn't a width" {
  text =
    each("", ".", "0", "0.009", "1000.001", "0.0105", "4.0000", "-4", "+4", "1e1", "1.2.3", "x")
  expect Width.read(text) is none
}

test "every width reads back" {
  for micros in 10..=1_000_000 { expect Width.read("{Width { micros }}") == Width { micros } }
}
