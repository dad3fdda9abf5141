// Spike trains as text. A line names a cell and says how many bins it was recorded for, and each
// line after it gives the bin of one spike, counted from 0 and in rising order:
//
//   cell sustained-1 600000
//   17
//   42
//
// A cell whose bins aren't 1 ms wide ends its line with their width, as in `cell a 500 0.5ms`.
// Blank lines, and lines that start with #, are skipped.
import ./mistakes { Mistake }
import ./width { Width, one_ms }

const max_name_size = 255

pub type Name = Text where is_name(it)

pub data Cell { name: Name, bins: Size, width: Width = one_ms }

pub type Line = cell(Cell) | spike(bin: Size)

// Checks each line against those before it. `next_bin` is the earliest that the next spike may
// have.
pub type Parser { cell_bins: Size? = none, next_bin: Size = 0 }

pub fn Parser.new() -> Parser { Parser {} }

// Returns none for a line that's skipped.
pub fn Parser.parse(edit self, line: [u8]) -> Line? {
  text = line.trim()
  if text.is_empty() or text.starts_with("#") { return none }
  if parse_size(text) is some(bin) {
    cell_bins = @cell_bins else fail Mistake.no_cell
    if bin < @next_bin { fail Mistake.spike_out_of_order }
    if bin >= cell_bins { fail Mistake.spike_past_the_end }
    @next_bin = bin + 1
    return :spike(bin)
  }

  cell = parse_cell(text)
  @cell_bins = cell.bins
  @next_bin = 0
  :cell(cell)
}

fn parse_cell(text: [u8]) -> Cell {
  words = text.words().list()
  [keyword, name, bins, ..] = words else fail Mistake.not_spike_or_cell
  if keyword != "cell".bytes or words.size > 4 { fail Mistake.not_spike_or_cell }
  Cell {
    name: parse_name(name) else fail Mistake.bad_cell_name,
    bins: parse_size(bins) else fail Mistake.not_spike_or_cell,
    width: if words.get(3) is some(word) {
      parse_width(word) else fail Mistake.bad_width
    } else {
      one_ms
    },
  }
}

fn parse_width(word: [u8]) -> Width? { Width.read(try (try word.utf8()).strip_suffix("ms")) }

fn parse_size(digits: [u8]) -> Size? { Size.of(try digits.parse_digits(10)) }

pub fn parse_name(bytes: [u8]) -> Name? { Name.of(try bytes.utf8()) }

fn is_name(text: Str) -> Bool {
  1 <= text.size <= max_name_size and text.chars.all(c => c > ' ' and not c.is_unsafe_to_print())
}

pub fn Line.add_to(self, edit text: Text) {
  match self {
    :cell(cell) if cell.width == one_ms => text.add("cell {cell.name} {cell.bins}\n")
    :cell(cell) => text.add("cell {cell.name} {cell.bins} {cell.width}ms\n")
    :spike(bin) => text.add("{bin}\n")
  }
}
