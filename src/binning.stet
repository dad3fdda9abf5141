// Turns lines of spike times into each cell's part of a recording. The cells' lines may be mixed
// and memory is capped, so a cell's text is passed on in small pieces, between other cells' pieces.
import ./grid { Grid }
import ./times_text { Spike }
import ./train_text { Cell, Line, Name }

const max_cells = 10_000

// A cell's text is passed on once it has this many bytes.
const piece_size = 480

pub table Mistake | message: Str {
  bad_line        | "expected `NAME,TIME`, with the time in seconds"
  bad_name        | "a cell's name is one word of up to 255 bytes of UTF-8, with no control characters"
  negative        | "the time is negative"
  past_the_end    | "the time is at or past the end of the recording (see --seconds)"
  out_of_order    | "the time is in an earlier bin than this cell's last spike"
  same_bin        | "this cell already has a spike in that bin (try a smaller --width, or --merge)"
  too_many_cells  | "there are more than 10,000 cells"
}

pub data InvalidLine { number: Int, mistake: Mistake }

// A cell's spikes that were read, those of them that were merged away, and the bytes of its text.
pub data Tally { name: Name, spikes: Size = 0, merged: Size = 0, text_size: Size = 0 }

// `cell` counts the cells in order of first appearance, and `at` is an offset in that cell's text.
pub data Piece { cell: Size, at: Size, text: Str }

// `text` hasn't been passed on yet, and the tally's `text_size` counts only what has.
type Train { tally: Tally, text: Text, last_bin: Size? = none }

fn Train.new(take cell: Cell) -> Train {
  var text = ""
  Line.cell(cell).add_to(edit text)
  Train { tally: Tally { name: cell.name }, text }
}

fn Train.add(edit self, bin: Size, may_merge: Bool) {
  if @last_bin is some(last) and bin <= last {
    if bin < last { fail Mistake.out_of_order }
    if not may_merge { fail Mistake.same_bin }
    @tally.merged += 1
  } else {
    Line.spike(bin).add_to(edit @text)
    @last_bin = bin
  }

  @tally.spikes += 1
}

fn Train.pass_on<E>(edit self, cell: Size, emit: fn(Piece) fails E) {
  emit(Piece { cell, at: @tally.text_size, text: @text })
  @tally.text_size += @text.size
  @text.clear()
}

pub type Binner {
  grid: Grid,
  may_merge: Bool,
  parser: times_text.Parser = times_text.Parser(),
  line_number: Int = 0,
  trains: Map<List<u8>, Train> = Map(),
}

pub fn Binner.new(bins: Grid, may_merge: Bool) -> Binner { Binner { grid: bins, may_merge } }

// Takes the next line of times, and passes on any piece that it completes.
pub fn Binner.add_line<E>(edit self, text: [u8], emit: fn(Piece) fails E) {
  @line_number += 1
  parsed = @parser.parse(text) catch _ {
    fail InvalidLine { number: @line_number, mistake: :bad_line }
  }

  spike = parsed else return
  cell = @add(spike) catch mistake { fail InvalidLine { number: @line_number, mistake } }
  edit train = @trains.value_at(cell)
  if train.text.size >= piece_size { train.pass_on(cell, emit) }
}

// Passes on the rest of the pieces, and returns each cell's tally.
pub fn Binner.finish<E>(take self, emit: fn(Piece) fails E) -> List<Tally> {
  for cell in 0..@trains.size { @trains.value_at(cell).pass_on(cell, emit) }
  @trains.map((_, train) => train.tally)
}

// Returns the position of the spike's cell.
fn Binner.add(edit self, spike: Spike) -> Size {
  cell = @trains.position(spike.name) else @add_cell(spike.name)
  match @grid.place(spike.time) {
    :before_start => fail Mistake.negative
    :bin(bin) => @trains.value_at(cell).add(bin, @may_merge)
    :past_end => fail Mistake.past_the_end
  }

  cell
}

fn Binner.add_cell(edit self, spelling: [u8]) -> Size {
  name = train_text.parse_name(spelling) else fail Mistake.bad_name
  if @trains.size >= max_cells { fail Mistake.too_many_cells }
  @trains.position_or_insert(spelling, Train(Cell { name, bins: @grid.bins(), width: @grid.width }))
}

// Has a line for each cell that lost spikes.
pub fn merge_report(tallies: [Tally]) -> Text {
  tallies
    .filter(tally => tally.merged > 0)
    .map(tally => "{tally.name}: merged {tally.merged} of {tally.spikes} spikes\n")
    .join("")
}
