// Spike trains as text. A line names a cell and says how many bins it was recorded for, and each
// line after it gives the bin of one spike, counted from 0 and in rising order:
//
//   cell sustained-1 600000
//   17
//   42
//
// A cell whose bins aren't 1 ms wide ends its line with their width, as in `cell a 500 0.5ms`.
// Blank lines, and lines that start with #, are skipped.
import ./width { Width, one_ms }

const max_name_size = 255

pub type Name = Text where is_name(it)

pub data Cell { name: Name, bins: Size, width: Width = one_ms }

pub type Line = cell(Cell) | spike(bin: Size)

pub table Mistake | message: Str {
  bad_line        | "expected a spike's bin, or `cell NAME BINS`"
  bad_name        | "a cell's name is up to 255 bytes of UTF-8, with no control characters"
  bad_width       | "a cell's width is from 0.01ms to 1000ms, with at most three decimals"
  no_cell         | "a spike comes before the first `cell NAME BINS` line"
  out_of_order    | "each spike has to be in a later bin than the one before"
  past_the_end    | "the spike is past the cell's last bin (bins count from 0)"
}

pub data InvalidLine { number: Int, mistake: Mistake }

// Checks each line against those before it. `next_bin` is the earliest that the next spike may
// have.
pub type Parser { line_number: Int = 0, cell_bins: Size? = none, next_bin: Size = 0 }

pub fn Parser.new() -> Parser { Parser {} }

// Returns none for a line that's skipped.
pub fn Parser.parse(edit self, text: [u8]) -> Line? {
  @line_number += 1
  trimmed = text.trim()
  if trimmed.is_empty() or trimmed.starts_with("#") { return none }
  @accept(trimmed) catch mistake { fail InvalidLine { number: @line_number, mistake } }
}

fn Parser.accept(edit self, text: [u8]) -> Line {
  if parse_size(text) is some(bin) {
    cell_bins = @cell_bins else fail Mistake.no_cell
    if bin < @next_bin { fail Mistake.out_of_order }
    if bin >= cell_bins { fail Mistake.past_the_end }
    @next_bin = bin + 1
    return :spike(bin)
  }

  cell = parse_cell(text)
  @cell_bins = cell.bins
  @next_bin = 0
  :cell(cell)
}

fn parse_cell(text: [u8]) -> Cell {
  words = text.words().list()
  [keyword, name, bins, ..] = words else fail Mistake.bad_line
  if keyword != "cell".bytes or words.size > 4 { fail Mistake.bad_line }
  Cell {
    name: parse_name(name) else fail Mistake.bad_name,
    bins: parse_size(bins) else fail Mistake.bad_line,
    width: if words.get(3) is some(word) {
      parse_width(word) else fail Mistake.bad_width
    } else {
      one_ms
    },
  }
}

fn parse_width(word: [u8]) -> Width? { Width.read(try (try word.utf8()).strip_suffix("ms")) }

fn parse_size(digits: [u8]) -> Size? { Size.of(try digits.parse_digits(10)) }

pub fn parse_name(bytes: [u8]) -> Name? { Name.of(try bytes.utf8()) }

fn is_name(text: Str) -> Bool {
  1 <= text.size <= max_name_size and text.chars.all(c => c > ' ' and not c.is_unsafe_to_print())
}

pub fn Line.add_to(self, edit text: Text) {
  match self {
    :cell(cell) if cell.width == one_ms => text.add("cell {cell.name} {cell.bins}\n")
    :cell(cell) => text.add("cell {cell.name} {cell.bins} {cell.width}ms\n")
    :spike(bin) => text.add("{bin}\n")
  }
}
