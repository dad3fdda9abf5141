import ./train_text { Cell }
import ./width { Micros, Width }

fn summary(bins: Size, spikes: Size, code_bytes: Size, micros: Micros = 1000) -> Summary {
  Summary { cell: Cell { name: "a", bins, width: Width { micros } }, spikes, code_bytes }
}

fn report(summaries: [Summary], depth: Depth) -> Text {
  var tables = Report(depth), text = ""
  for cell in summaries { tables.add(cell, printed => text.add(printed)) }
  text + tables.finish()
}

test "rows, worked by hand" {
  // At even odds each bin costs a bit, and there are two bins to a spike.
  expect row(summary(2000, 1000, 25)) == ["a", "2,000", "1,000", "500.0", "2.000", "0.200", "90.0%"]

  // The entropy of 1 in 100 is 0.080793 bits a bin. History can cost more than it saves.
  expect row(summary(1000, 10, 11)) == ["a", "1,000", "10", "10.0", "8.079", "8.800", "-8.9%"]
}

test "a figure that would divide by zero is a dash" {
  expect row(summary(0, 0, 0)) == ["a", "0", "0", "-", "-", "-", "-"]
  expect row(summary(10, 0, 1)) == ["a", "10", "0", "0.0", "-", "-", "-"]
  expect row(summary(8, 8, 1)) == ["a", "8", "8", "1000.0", "0.000", "1.000", "-"]
}

test "a loss that rounds to zero has no sign" {
  // The rate alone costs 10,000 bytes.
  (code_bytes, saved) = each((9996, "0.0%"), (10_000, "0.0%"), (10_004, "0.0%"), (10_006, "-0.1%"))
  expect row(summary(80_000, 40_000, code_bytes)).last() == saved
}

test "the report says when a tree filled up" {
  expect report([Summary { ..summary(4, 2, 1), filled_tree: true }], 1) == """
    Bits per spike, from the firing rate only, and with 1 bin of history:

    cell  bins  spikes     Hz  rate only  actual    saved
    a        4       2  500.0      2.000   4.000  -100.0%

    The tree for a filled up, and took no new contexts after that.

    """
}

test "each cell has one row, in order, however many tables that takes" {
  (cells, tables) = each((0, 1), (10_000, 1), (10_001, 2), (20_001, 3))
  text = report(List.filled_by(cells, bins => summary(bins, 0, 0)), 8)
  lines = text.lines()
  expect lines.count(line => line.starts_with("cell ")) == tables

  rows = lines.filter(line => line.starts_with("a "))
  expect rows.size == cells
  for bins, line in rows { expect line.words().list()[1] == bins.with_commas() }
}

test "each cell's rate goes by its own width, which gets a column" {
  expect report([summary(4, 2, 1), summary(4, 2, 1, 500), summary(4, 2, 1, 1_000_000)], 1) == """
    Bits per spike, from the firing rate only, and with 1 bin of history:

    cell  bins   width  spikes      Hz  rate only  actual    saved
    a        4     1ms       2   500.0      2.000   4.000  -100.0%
    a        4   0.5ms       2  1000.0      2.000   4.000  -100.0%
    a        4  1000ms       2     0.5      2.000   4.000  -100.0%

    """
}

test "only a table with a cell that isn't at 1 ms shows widths" {
  (wide_cell, expected) = each((max_rows - 1, [true, false]), (max_rows, [false, true]))
  var summaries = List.filled(max_rows + 1, summary(1, 0, 0))
  summaries[wide_cell] = summary(1, 0, 0, 4000)
  text = report(summaries, 8)
  tables = text.lines().filter(line => line.starts_with("cell "))
  expect tables.map(line => line.contains("width")) == expected
}
