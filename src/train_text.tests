import ./lines { each_line_of }
import ./mistakes { InvalidLine }

fn reprint(text: [u8]) -> Text {
  var parser = Parser(), printed = ""
  each_line_of(text, line => {
    if parser.parse(line) is some(parsed) { parsed.add_to(edit printed) }
  })

  printed
}

fn expect_mistake(text: [u8], number: Size, mistake: Mistake) {
  _ = reprint(text) catch InvalidLine(invalid) {
    expect invalid == InvalidLine { number, mistake }
    return
  }

  panic("the text was accepted")
}

test "tidy text prints as it was read" {
  text = "cell a 10\n0\n1\n9\ncell empty 0\ncell célula-2 5\n0\n"
  expect reprint(text) == text
}

test "comments, blank lines and spacing are dropped" {
  expect reprint("# rat 7\n\n cell\ta  010\r\n  3 \n  # pause\n04") == "cell a 10\n3\n4\n"
}

test "a mistake is reported with its line" {
  expect_mistake("\n3", 2, :no_cell)
  expect_mistake("cell a 9\n4\n4", 3, :spike_out_of_order)
  expect_mistake("cell a 9\n4\n3", 3, :spike_out_of_order)
  expect_mistake("cell a 9\n9", 2, :spike_past_the_end)
  expect_mistake("cell a 9\ncell b 0\n0", 3, :spike_past_the_end)
}

test "a line that's neither a spike nor a cell is refused" {
  line =
    each("-1", "1.5", "1 2", "99999999999999999999", "cell a", "cell a b 1", "cel a 1", "cell a -1")
  expect_mistake("cell a 9\n{line}", 2, :not_spike_or_cell)
}

test "a width is printed without needless zeros, and 1 ms is left out" {
  expect reprint("cell a 5 04.0ms\n4\ncell b 5\ncell c 5  0.50ms\ncell d 5 1.000ms")
    == "cell a 5 4ms\n4\ncell b 5\ncell c 5 0.5ms\ncell d 5\n"
}

test "a bad width is refused" {
  word = each("4", "ms", "4s", "4MS", "4msms", "0ms", "0.009ms", "1000.001ms", "0.0105ms", "-4ms")
  expect_mistake("cell a 9\ncell b 9 {word}", 2, :bad_width)
  expect_mistake("cell a 9 4ms {word}", 1, :not_spike_or_cell)
}

test "a name has to be safe to print, and of limited size" {
  expect_mistake(concat(["cell ", [0xff], " 1"]), 1, :bad_cell_name)
  expect_mistake(concat(["cell a", [0x1b], " 1"]), 1, :bad_cell_name)
  expect_mistake("cell {"x".repeat(256)} 1", 1, :bad_cell_name)
  expect reprint("cell {"x".repeat(255)} 1").size == 263
}

test "any cell reads back from its line" (cell: Cell) {
  var text = "", parser = Parser()
  Line.cell(cell).add_to(edit text)
  expect parser.parse(text) == Line.cell(cell)
}

test "a cell's spikes are kept just when they rise and are inside it" (bins: u8, drawn: List<u8>) {
  spikes = each(drawn, drawn.sorted(), Set.of(drawn.filter(bin => bin < bins)).keys().sorted())
  text = "cell a {bins}\n" + spikes.map(bin => "{bin}\n").join("")
  if spikes.is_sorted() and Set.of(spikes).size == spikes.size and spikes.all(bin => bin < bins) {
    expect reprint(text) == text
  } else {
    expect reprint(text) fails InvalidLine { .. }
  }
}
