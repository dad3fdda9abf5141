// Turns a recording into a compressed file and back, a piece at a time.
//
// Each cell has a frame for its header, and then one for each block of its bins. Every block is
// full but the last. The numbers are little-endian.
//
//   header  the depth (1 byte), the number of bins (8 bytes) and the name
//   block   the CRC-32 of its spikes' offsets (4 bytes) and the arithmetic code
import cursor
import ./block { BinCount, Block, Offset }
import ./context_tree { Depth }
import ./frames
import ./predictor { Predictor }
import ./train_text { Cell, Line }

// What a cell's train held, and what it took to code.
pub data Summary { cell: Cell, spikes: Size = 0, code_bytes: Size = 0, filled_tree: Bool = false }

// A cell's train, of which the bins before `start` have been coded.
type Train { predictor: Predictor, bins: Size, start: Size = 0 }

fn Train.is_done(self) -> Bool { @start >= @bins }

fn Train.next_block_bins(self) -> BinCount { min(@bins - @start, block.max_bins) }

// `spikes` are those of the block that's being collected.
type OpenCell { train: Train, spikes: List<Offset> = [], summary: Summary }

pub type Compressor {
  depth: Depth,
  parser: train_text.Parser,
  file: frames.Writer,
  open: OpenCell? = none,
  summaries: List<Summary> = [],
}

pub fn Compressor.new(depth: Depth) -> Compressor {
  Compressor { depth, parser: train_text.Parser(), file: frames.Writer() }
}

// Takes the next line of the recording, and passes on any of the file that it completes.
pub fn Compressor.add_line<E>(edit self, text: [u8], write: fn([u8]) fails E) {
  line = @parser.parse(text) else return
  match line {
    :cell(cell) => {
      @close_cell(write)
      @file.put(concat([[u8(@depth)], u64(cell.bins).le_bytes(), cell.name]))
      train = Train { predictor: Predictor(@depth, cell.bins), bins: cell.bins }
      @open = OpenCell { train, summary: Summary { cell } }
    }
    :spike(bin) => {
      edit open = @open else panic("the parser lets no spike come before a cell")
      while bin - open.train.start >= block.max_bins { open.write_block(edit @file, write) }
      open.spikes.push(u32(bin - open.train.start))
    }
  }
}

// Passes on the rest of the file.
pub fn Compressor.finish<E>(take self, write: fn([u8]) fails E) -> List<Summary> {
  @close_cell(write)
  write(@file.finish())
  take @summaries
}

fn Compressor.close_cell<E>(edit self, write: fn([u8]) fails E) {
  var open = @open.take() else return
  while not open.train.is_done() { open.write_block(edit @file, write) }
  write(@file.take_output())
  @summaries.push(Summary { ..open.summary, filled_tree: open.train.predictor.is_full() })
}

fn OpenCell.write_block<E>(edit self, edit file: frames.Writer, write: fn([u8]) fails E) {
  bins = @train.next_block_bins()
  coded = block.encode(edit @train.predictor, bins, @spikes)
  file.put(concat([coded.spikes_checksum.le_bytes(), coded.code]))
  write(file.take_output())
  @train.start += bins
  @summary.spikes += @spikes.size
  @summary.code_bytes += coded.code.size
  @spikes.clear()
}

// The frames are intact, but the compressor can't have written what's in them.
pub table Malformed | message: Str {
  bad_header        | "it's damaged: a cell's header is impossible"
  wrong_spikes      | "it's damaged: a block doesn't decode to the spikes that it was made from"
  missing_blocks    | "it's damaged: a cell ends before its last bin"
}

// `train` is none while a cell's header is expected.
pub type Decompressor { file: frames.Reader, train: Train? = none }

pub fn Decompressor.new() -> Decompressor { Decompressor { file: frames.Reader() } }

// Takes the next piece of the file, and passes on the text that it completes. That text is only
// known to be the whole recording once `finish` has succeeded.
pub fn Decompressor.feed<E>(edit self, piece: [u8], write: fn([u8]) fails E) {
  for payload in @file.feed(piece) {
    var text = ""
    if edit @train is some(train) {
      train.read_block(payload, edit text)
    } else {
      (depth, cell) = parse_header(payload) else fail Malformed.bad_header
      Line.cell(cell).add_to(edit text)
      @train = Train { predictor: Predictor(depth, cell.bins), bins: cell.bins }
    }

    write(text)
    if @train is some(train) and train.is_done() { @train = none }
  }
}

pub fn Decompressor.finish(take self) {
  @file.finish()
  if @train is not none { fail Malformed.missing_blocks }
}

fn parse_header(payload: [u8]) -> (Depth, Cell)? {
  var fields = cursor.new(payload)
  (depth, bins) = (fields.u8(), fields.le64()) catch _ { return none }
  cell = Cell { name: try train_text.parse_name(fields.rest), bins: try Size.of(bins) }
  (try Depth.of(depth), cell)
}

fn Train.read_block(edit self, payload: [u8], edit text: Text) {
  spikes_checksum = payload.le32(0) else fail Malformed.wrong_spikes
  bins = @next_block_bins()
  coded = Block { spikes_checksum, code: payload[4..] }
  spikes = block.decode(edit @predictor, bins, coded) catch _ { fail Malformed.wrong_spikes }
  for offset in spikes { Line.spike(@start + offset).add_to(edit text) }
  @start += bins
}
