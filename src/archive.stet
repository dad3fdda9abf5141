// Turns a recording into a compressed file and back, a piece at a time.
//
// Each cell has a frame for its header (src/cell_header.stet), and then one for each block of its
// bins. Every block is full but the last. Its frame holds the CRC-32 of its spikes' offsets (4
// bytes, little-endian), and then the arithmetic code.
//
// Blocks are collected in batches, and the cells in a batch are coded side by side, on all cores.
import bitset { BitSet }
import ./block { BinCount, Block, Offset }
import ./cell_header
import ./context_tree { Depth }
import ./frames
import ./predictor { Predictor }
import ./train_text { Cell, Line }

// A batch keeps a bit for each bin, so its spikes take 8 MiB at most, however many there are.
const default_batch_frames = 256

pub type BatchFrames = Size where it >= 1

// A set takes a bit for each number up to its largest.
spec fn fits_block(spikes: BitSet) -> Bool {
  every offset: Size {
    if spikes.has(offset) { offset < block.max_bins }
  }
}

// What a cell's train held, and what it took to code.
pub data Summary { cell: Cell, spikes: Size = 0, code_bytes: Size = 0, filled_tree: Bool = false }

// What the compressor passes on: the file's next bytes, or the summary of a cell that's finished.
pub type Output = bytes(List<u8>) | summary(Summary)

// A cell's train, of which the bins before `collected` have gone into batches, and those before
// `coded` have been coded.
type Train { cell: Cell, predictor: Predictor, collected: Size = 0, coded: Size = 0 }

fn Train.new(take cell: Cell, depth: Depth) -> Train {
  Train { predictor: Predictor(depth, cell.bins), cell }
}

fn Train.is_collected(self) -> Bool { @collected >= @cell.bins }

fn Train.block_bins(self, start: Size) -> BinCount { min(@cell.bins - start, block.max_bins) }

// Frees the tree after the last block, so that a core only has one at a time.
fn Train.end_block(edit self) {
  claim if @coded >= @cell.bins { identical(@predictor, Predictor(0, 0)) }

  @coded += @block_bins(@coded)
  if @coded >= @cell.bins { @predictor = Predictor(0, 0) }
}

// One cell's part of a batch: the spikes of the blocks to be coded, and the payloads to be written.
type Packing { train: Train, summary: Summary, blocks: List<BitSet> = [], payloads: List<List<u8>> }
  claim every spikes in @blocks { fits_block(spikes) }

spec fn Packing.frames(self) -> Int { @blocks.size + @payloads.size }

fn Packing.code(edit self) {
  claim @frames() == (old self).frames()

  for spikes in take @blocks.take() {
    offsets: List<Offset> = spikes.iter().map(offset => u32(offset))
    coded = block.encode(edit @train.predictor, @train.block_bins(@train.coded), offsets)
    @payloads.push(concat([coded.spikes_checksum.le_bytes(), coded.code]))
    @summary.spikes += offsets.size
    @summary.code_bytes += coded.code.size
    @summary.filled_tree = @train.predictor.is_full()
    @train.end_block()
  }
}

// `spikes` are those of the block that's being collected, which belongs to the batch's last cell.
pub type Compressor {
  depth: Depth,
  batch_frames: BatchFrames,
  parser: train_text.Parser = train_text.Parser(),
  file: frames.Writer = frames.Writer(),
  spikes: BitSet = BitSet(),
  batch: List<Packing> = [],
  frames_in_batch: Size = 0,
}
  // However long the recording, it holds one batch of frames, and one block that's being collected.
  claim @batch.sum(part => part.frames()) <= @frames_in_batch <= @batch_frames
  claim fits_block(@spikes)
  // Only the last cell is carried from one batch to the next.
  claim @batch.size <= @frames_in_batch + 1

pub fn Compressor.new(
  depth: Depth,
  batch_frames: BatchFrames = default_batch_frames,
) -> Compressor {
  Compressor { depth, batch_frames }
}

// Takes the next line of the recording, and passes on any output that it completes.
pub fn Compressor.add_line<E>(edit self, text: [u8], emit: fn(Output) fails E) {
  line = @parser.parse(text) else return
  match line {
    :cell(cell) => {
      @close_cell(emit)
      @make_room(emit)
      @batch.push(Packing {
        train: Train(cell, @depth),
        summary: Summary { cell },
        payloads: [cell_header.encode(@depth, cell)],
      })

      @frames_in_batch += 1
    }
    :spike(bin) => {
      while bin - @block_start() >= block.max_bins { @close_block(emit) }
      @spikes.add(bin - @block_start())
    }
  }
}

// Passes on the rest of the output.
pub fn Compressor.finish<E>(take self, emit: fn(Output) fails E) {
  @close_cell(emit)
  @write_batch(emit)
  emit(:bytes(@file.finish()))
}

fn Compressor.block_start(self) -> Size {
  @batch.last()?.train.collected else panic("the parser lets no spike come outside a cell")
}

fn Compressor.close_cell<E>(edit self, emit: fn(Output) fails E) {
  while @batch.last() is some(open) and not open.train.is_collected() { @close_block(emit) }
}

fn Compressor.close_block<E>(edit self, emit: fn(Output) fails E) {
  claim if succeeds { @frames_in_batch > 0 }

  @make_room(emit)
  edit open = @batch[@batch.size - 1]
  open.blocks.push(replace(edit @spikes, BitSet()))
  open.train.collected += open.train.block_bins(open.train.collected)
  @frames_in_batch += 1
}

fn Compressor.make_room<E>(edit self, emit: fn(Output) fails E) {
  claim if succeeds { @frames_in_batch < @batch_frames }

  if @frames_in_batch >= @batch_frames { @write_batch(emit) }
}

// A cell with more blocks to come stays for the next batch.
fn Compressor.write_batch<E>(edit self, emit: fn(Output) fails E) {
  claim @frames_in_batch == 0

  var batch = @batch.take()
  @frames_in_batch = 0
  batch.parallel_each((_, edit part) => part.code())
  for part in take batch {
    for payload in part.payloads { @file.put(payload) }
    emit(:bytes(@file.take_output()))
    if part.train.is_collected() {
      emit(:summary(part.summary))
    } else {
      @batch = [Packing { train: take part.train, summary: part.summary, payloads: [] }]
    }
  }
}

// The frames are intact, but the compressor can't have written what's in them.
pub table Malformed | message: Str {
  bad_header        | "it's damaged: a cell's header is impossible"
  wrong_spikes      | "it's damaged: a block doesn't decode to the spikes that it was made from"
  missing_blocks    | "it's damaged: a cell ends before its last bin"
}

// One cell's part of a batch: the payloads to be decoded, and each decoded block's first bin and
// spikes.
type Unpacking {
  train: Train,
  is_named: Bool = false,
  payloads: List<List<u8>> = [],
  blocks: List<(Size, BitSet)> = [],
}
  claim every decoded in @blocks { fits_block(decoded.1) }

// A code that takes more room than a block's spikes counts as several, to keep memory capped.
fn frames_for(payload_size: Size) -> Int {
  claim 8 * payload_size <= result * block.max_bins

  1 + (8 * payload_size).ceil_div(block.max_bins)
}

spec fn Unpacking.frames(self) -> Int {
  claim result >= 0

  @blocks.size + @payloads.sum(payload => frames_for(payload.size))
}

fn Unpacking.decode(edit self) {
  claim @payloads.is_empty() and @blocks.size <= old @blocks.size + old @payloads.size

  for payload in take @payloads.take() {
    spikes_checksum = payload.le32(0) else fail Malformed.wrong_spikes
    coded = Block { spikes_checksum, code: payload[4..] }
    bins = @train.block_bins(@train.coded)
    offsets = block.decode(edit @train.predictor, bins, coded) catch _ {
      fail Malformed.wrong_spikes
    }

    // The last goes in first, so that the set only has to grow once.
    var spikes = BitSet()
    for offset in reverse offsets { spikes.add(offset) }
    @blocks.push((@train.coded, spikes))
    @train.end_block()
  }
}

fn Unpacking.write_text<E>(self, write: fn([u8]) fails E) {
  var text = ""
  if not @is_named { Line.cell(@train.cell).add_to(edit text) }
  write(text)
  for (start, spikes) in @blocks {
    text.clear()
    for offset in spikes.iter() { Line.spike(start + offset).add_to(edit text) }
    write(text)
  }
}

pub type Decompressor {
  batch_frames: BatchFrames,
  pub readonly file: frames.Reader = frames.Reader(),
  batch: List<Unpacking> = [],
  frames_in_batch: Size = 0,
}
  // Whatever is in the file, it holds one batch of frames, and at most one large frame more.
  claim @batch.sum(part => part.frames()) <= @frames_in_batch
  claim @frames_in_batch < @batch_frames + frames_for(frames.max_payload_size)
  // Only the last cell is carried from one batch to the next.
  claim @batch.size <= @frames_in_batch + 1

pub fn Decompressor.new(batch_frames: BatchFrames = default_batch_frames) -> Decompressor {
  claim result.file.fed.is_empty() and result.file.is_waiting()

  Decompressor { batch_frames }
}

// Takes the next piece of the file, and passes on the text of any batch that it completes. That
// text is only known to be the whole recording once `finish` has succeeded.
pub fn Decompressor.feed<E>(edit self, piece: [u8], write: fn([u8]) fails E) {
  claim @file.fed == old @file.fed + piece and if succeeds { @file.is_waiting() }

  @file.feed(piece)
  while take @next_payload() is some(payload) {
    if @frames_in_batch >= @batch_frames { @write_batch(write) }
    @add_frame(payload)
  }
}

// Passes on the rest of the text.
pub fn Decompressor.finish<E>(take self, write: fn([u8]) fails E) {
  claim if succeeds { frames.payloads_in(@file.fed) is not none }

  @write_batch(write)
  @file.finish()
  if not @batch.is_empty() { fail Malformed.missing_blocks }
}

fn Decompressor.next_payload(edit self) -> List<u8>? {
  @file.next_payload() catch refusal {
    @decode_batch()
    fail refusal
  }
}

fn Decompressor.add_frame(edit self, take payload: List<u8>) {
  proved require @frames_in_batch < @batch_frames and payload.size <= frames.max_payload_size
  claim identical(@file, old @file)

  @frames_in_batch += frames_for(payload.size)
  if edit @batch.last() is some(open) and not open.train.is_collected() {
    open.payloads.push(payload)
    open.train.collected += open.train.block_bins(open.train.collected)
  } else if cell_header.decode(payload) is some((depth, cell)) {
    @batch.push(Unpacking { train: Train(cell, depth) })
  } else {
    @decode_batch()
    fail Malformed.bad_header
  }
}

// This also comes before any other refusal, so that the earlier fault is the one that's reported.
fn Decompressor.decode_batch(edit self) -> ignorable List<Unpacking> {
  claim @batch.is_empty() and @frames_in_batch == 0

  var batch = @batch.take()
  @frames_in_batch = 0
  batch.parallel_each((_, edit part) => part.decode())
  batch
}

fn Decompressor.write_batch<E>(edit self, write: fn([u8]) fails E) {
  claim @frames_in_batch == 0

  var batch = @decode_batch()
  for part in batch { part.write_text(write) }
  if take batch.pop() is some(open) and not open.train.is_collected() {
    @batch = [Unpacking { train: take open.train, is_named: true }]
  }
}
