import ./train_text { Cell, Name }
import ./width { Micros, Width }

fn summary(bins: Size, spikes: Size, code_bytes: Size, micros: Micros = 1000) -> Summary {
  Summary { cell: Cell { name: "a", bins, width: Width { micros } }, spikes, code_bytes }
}

fn report(summaries: [Summary], depth: Depth) -> Text {
  var tables = Report(depth), text = ""
  for cell in summaries { tables.add(cell, printed => text.add(printed)) }
  text + tables.finish()
}

fn row_at_one_ms(cell: Summary) -> List<Text> { row(cell, columns_of(has_widths: false)) }

test "rows, worked by hand" {
  // At even odds each bin costs a bit, and there are two bins to a spike.
  expect row_at_one_ms(summary(2000, 1000, 25))
    == ["a", "2,000", "1,000", "500.0", "2.000", "0.200", "90.0%"]

  // The entropy of 1 in 100 is 0.080793 bits a bin. History can cost more than it saves.
  expect row_at_one_ms(summary(1000, 10, 11))
    == ["a", "1,000", "10", "10.0", "8.079", "8.800", "-8.9%"]
}

test "a figure that would divide by zero is a dash" {
  expect row_at_one_ms(summary(0, 0, 0)) == ["a", "0", "0", "-", "-", "-", "-"]
  expect row_at_one_ms(summary(10, 0, 1)) == ["a", "10", "0", "0.0", "-", "-", "-"]
  expect row_at_one_ms(summary(8, 8, 1)) == ["a", "8", "8", "1000.0", "0.000", "1.000", "-"]
}

test "a loss that rounds to zero has no sign" {
  // The rate alone costs 10,000 bytes.
  (code_bytes, saved) = each((9996, "0.0%"), (10_000, "0.0%"), (10_004, "0.0%"), (10_006, "-0.1%"))
  expect row_at_one_ms(summary(80_000, 40_000, code_bytes)).last() == saved
}

test "the report says when a tree filled up" {
  expect report([Summary { ..summary(4, 2, 1), filled_tree: true }], 1) == """
    Bits per spike, from the firing rate only, and with 1 bin of history:

    cell  bins  spikes     Hz  rate only  actual    saved
    a        4       2  500.0      2.000   4.000  -100.0%

    The tree for a filled up, and took no new contexts after that.

    """
}

test "each cell has one row, in order, however many tables that takes" {
  (cells, tables) = each((0, 1), (10_000, 1), (10_001, 2), (20_001, 3))
  text = report(List.filled_by(cells, bins => summary(bins, 0, 0)), 8)
  lines = text.lines()
  expect lines.count(line => line.starts_with("cell ")) == tables

  rows = lines.filter(line => line.starts_with("a "))
  expect rows.size == cells
  for bins, line in rows { expect line.words().list()[1] == bins.with_commas() }
}

test "each cell's rate goes by its own width, which gets a column" {
  expect report([summary(4, 2, 1), summary(4, 2, 1, 500), summary(4, 2, 1, 1_000_000)], 1) == """
    Bits per spike, from the firing rate only, and with 1 bin of history:

    cell  bins   width  spikes      Hz  rate only  actual    saved
    a        4     1ms       2   500.0      2.000   4.000  -100.0%
    a        4   0.5ms       2  1000.0      2.000   4.000  -100.0%
    a        4  1000ms       2     0.5      2.000   4.000  -100.0%

    """
}

test "only a table with a cell that isn't at 1 ms shows widths" {
  (wide_cell, expected) = each((max_rows - 1, [true, false]), (max_rows, [false, true]))
  var summaries = List.filled(max_rows + 1, summary(1, 0, 0))
  summaries[wide_cell] = summary(1, 0, 0, 4000)
  text = report(summaries, 8)
  tables = text.lines().filter(line => line.starts_with("cell "))
  expect tables.map(line => line.contains("width")) == expected
}

test "lines of CSV, worked by hand" {
  expect csv_line(summary(2000, 1000, 25), 32) == "a,2000,1,32,1000,500.0,2.000,0.200,90.0,0\n"
  expect csv_line(summary(1000, 10, 11, 500), 0) == "a,1000,0.5,0,10,20.0,8.079,8.800,-8.9,0\n"
  expect csv_line(summary(80_000, 40_000, 10_004), 8).ends_with(",2.001,0.0,0\n")
  expect csv_line(Summary { ..summary(4, 2, 1, 1_000_000), filled_tree: true }, 64)
    == "a,4,1000,64,2,0.5,2.000,4.000,-100.0,1\n"
}

test "a dash is an empty field in the CSV" {
  expect csv_line(summary(0, 0, 0), 8) == "a,0,1,8,0,,,,,0\n"
  expect csv_line(summary(10, 0, 1), 8) == "a,10,1,8,0,0.0,,,,0\n"
  expect csv_line(summary(8, 8, 1), 8) == "a,8,1,8,8,1000.0,0.000,1.000,,0\n"
}

test "a name is quoted in the CSV if it has a comma or a quote, and loses nothing" {
  (name, field) = each(
    ("1,000", `"1,000"`),
    (`a"b`, `"a""b"`),
    (`"`, `""""`),
    ("-", "-"),
    ("4ms", "4ms"),
    ("5%", "5%"),
    ("=é;'", "=é;'"),
  )
  cell = Cell { name: Name.of(name) else panic("it's a name"), bins: 0 }
  expect csv_line(Summary { cell }, 8) == "{field},0,1,8,0,,,,,0\n"
}

test "any cell's CSV is what you'd scrape from its table" (cell: Summary, depth: Depth) {
  // A cell can't have more spikes than bins.
  possible = Summary { ..cell, spikes: cell.spikes % (cell.cell.bins + 1) }
  table = report([possible], depth)
  var words: List<Text> = table.lines()[3].words().list().map(word => copy word)
  if words.size == 7 { words.insert(2, "1ms") }

  var fields: List<Text> = [words[0]]
  for word in words[1..] {
    fields.push(
      if word == "-" { "" } else { word.replace(",", "").trim_suffix("ms").trim_suffix("%") }
    )
  }

  fields.insert(3, "{depth}")
  fields.push(if table.contains(" filled up") { "1" } else { "0" })
  expect csv.rows(csv_line(possible, depth), ',') == [fields]
}
