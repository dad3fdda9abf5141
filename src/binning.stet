// Gives each line of spike times its cell and its bin, and checks it against the lines before. It
// keeps a tally for each cell, but no spikes.
import ./grid { Grid, is_decimal }
import ./mistakes { Mistake }
import ./spike_queue { gap_size }
import ./times_text { Spike }
import ./train_text { Cell }

const max_cells = 10_000

// A cell's `spikes` are those that were read, of which `merged` were lost. The others would take
// `queue_size` bytes in a SpikeQueue.
pub data Tally {
  cell: Cell,
  spikes: Size = 0,
  merged: Size = 0,
  last_bin: Size? = none,
  queue_size: Size = 0,
}

// Returns whether the spike is kept.
fn Tally.add(edit self, bin: Size, may_merge: Bool) -> Bool {
  claim fails == (old @last_bin is some(last) and (bin < last or (bin == last and not may_merge)))

  gap = Size.of(bin - (@last_bin else 0)) else fail Mistake.time_out_of_order
  is_kept = @last_bin != bin
  if is_kept {
    @queue_size += gap_size(gap)
  } else if may_merge {
    @merged += 1
  } else {
    fail Mistake.same_bin
  }

  @spikes += 1
  @last_bin = bin
  is_kept
}

// A spike that belongs in the recording. `cell` counts the cells in order of first appearance.
pub data Kept { cell: Size, bin: Size }

pub type Binner {
  grid: Grid,
  may_merge: Bool,
  parser: times_text.Parser = times_text.Parser(),
  by_name: Map<List<u8>, Tally> = Map(),
}
  // A cell has the name that its lines gave, and the bins that were asked for.
  claim every name, tally in @by_name {
    tally.cell.name.bytes == name
      and tally.cell.bins == @grid.bins()
      and tally.cell.width == @grid.width
  }

spec fn Binner.spikes_of(self, name: [u8]) -> Int { @by_name.get(name)?.spikes else 0 }

spec fn Binner.merged_of(self, name: [u8]) -> Int { @by_name.get(name)?.merged else 0 }

pub fn Binner.new(bins: Grid, may_merge: Bool) -> Binner { Binner { grid: bins, may_merge } }

// Returns none for a line that's skipped, or a spike that's merged.
pub fn Binner.add_line(edit self, text: [u8]) -> Kept? { @add(try @parser.parse(text)) }

pub fn Binner.tallies(self) -> List<Tally> { @by_name.values() }

fn Binner.add(edit self, spike: Spike) -> Kept? {
  // Kept or merged, the time is in its own cell's latest bin.
  claim if succeeds and is_decimal(spike.time.digits()) {
    @by_name.get(spike.name)?.last_bin is some(bin) and @grid.holds(bin, spike.time)
  }

  // A spike is passed on for its own cell and that bin, unless the cell already has one there.
  claim if succeeds {
    if result is some(kept) {
      @by_name.position(spike.name) == kept.cell
        and @by_name.get(spike.name)?.last_bin == kept.bin
        and (old @by_name).get(spike.name)?.last_bin != kept.bin
    } else {
      @may_merge and @by_name.get(spike.name)?.last_bin == (old @by_name).get(spike.name)?.last_bin
    }
  }

  // It's counted as read, and as merged just if it isn't passed on.
  claim if succeeds {
    @spikes_of(spike.name) == (old self).spikes_of(spike.name) + 1
      and @merged_of(spike.name)
        == (old self).merged_of(spike.name) + if result is none { 1 } else { 0 }
  }

  // No other cell changes, and each keeps its place.
  claim every name: List<u8> {
    (name == spike.name or @by_name.get(name) == (old @by_name).get(name))
      and if (old @by_name).has(name) { @by_name.position(name) == (old @by_name).position(name) }
  }

  bin = match @grid.place(spike.time) {
    :before_start => fail Mistake.negative_time
    :bin(found) => found
    :past_end => fail Mistake.time_past_the_end
  }

  cell = @by_name.position(spike.name) else @add_cell(spike.name)
  if @by_name.value_at(cell).add(bin, @may_merge) { Kept { cell, bin } } else { none }
}

fn Binner.add_cell(edit self, spelling: [u8]) -> Size {
  name = train_text.parse_name(spelling) else fail Mistake.bad_name
  if @by_name.size >= max_cells { fail Mistake.too_many_cells }
  cell = Cell { name, bins: @grid.bins(), width: @grid.width }
  @by_name.position_or_insert(spelling, Tally { cell })
}

// Has a line for each cell that lost spikes.
pub fn merge_report(tallies: [Tally]) -> Text {
  tallies
    .filter(tally => tally.merged > 0)
    .map(tally => "{tally.cell.name}: merged {tally.merged} of {tally.spikes} spikes\n")
    .join("")
}
