// Turns the lines of a recording into the bytes of a compressed file.
part of archive

// What a cell's train held, and what it took to code.
pub data Summary { cell: Cell, spikes: Size = 0, code_bytes: Size = 0, filled_tree: Bool = false }

// What the compressor passes on: the file's next bytes, or the summary of a cell that's finished.
pub type Output = bytes(List<u8>) | summary(Summary)

// One cell's part of a batch: the spikes of the blocks to be coded, and the payloads to be written.
type Packing { train: Train, summary: Summary, blocks: List<BitSet> = [], payloads: List<List<u8>> }
  claim every spikes in @blocks { fits_block(spikes) }

spec fn Packing.frames(self) -> Int { @blocks.size + @payloads.size }

fn Packing.code(edit self) {
  claim @frames() == (old self).frames()

  for spikes in take @blocks.take() {
    offsets: List<Offset> = spikes.iter().map(offset => u32(offset))
    coded = block.encode(edit @train.predictor, @train.block_bins(@train.coded), offsets)
    @payloads.push(concat([coded.spikes_checksum.le_bytes(), coded.code]))
    @summary.spikes += offsets.size
    @summary.code_bytes += coded.code.size
    @summary.filled_tree = @train.predictor.is_full()
    @train.end_block()
  }
}

// `spikes` are those of the block that's being collected, which belongs to the batch's last cell.
pub type Compressor {
  depth: Depth,
  batch_frames: BatchFrames,
  parser: train_text.Parser = train_text.Parser(),
  file: frames.Writer = frames.Writer(),
  spikes: BitSet = BitSet(),
  batch: List<Packing> = [],
  frames_in_batch: Size = 0,
}
  // However long the recording, it holds one batch of frames, and one block that's being collected.
  claim @batch.sum(part => part.frames()) <= @frames_in_batch <= @batch_frames
  claim fits_block(@spikes)
  // Only the last cell is carried from one batch to the next.
  claim @batch.size <= @frames_in_batch + 1

pub fn Compressor.new(
  depth: Depth,
  batch_frames: BatchFrames = default_batch_frames,
) -> Compressor {
  Compressor { depth, batch_frames }
}

// Takes the next line of the recording, and passes on any output that it completes.
pub fn Compressor.add_line<E>(edit self, text: [u8], emit: fn(Output) fails E) {
  line = @parser.parse(text) else return
  match line {
    :cell(cell) => {
      @close_cell(emit)
      @make_room(emit)
      @batch.push(Packing {
        train: Train(cell, @depth),
        summary: Summary { cell },
        payloads: [cell_header.encode(@depth, cell)],
      })

      @frames_in_batch += 1
    }
    :spike(bin) => {
      while bin - @block_start() >= block.max_bins { @close_block(emit) }
      @spikes.add(bin - @block_start())
    }
  }
}

// Passes on the rest of the output.
pub fn Compressor.finish<E>(take self, emit: fn(Output) fails E) {
  @close_cell(emit)
  @write_batch(emit)
  emit(:bytes(@file.finish()))
}

fn Compressor.block_start(self) -> Size {
  @batch.last()?.train.collected else panic("the parser lets no spike come outside a cell")
}

fn Compressor.close_cell<E>(edit self, emit: fn(Output) fails E) {
  while @batch.last() is some(open) and not open.train.is_collected() { @close_block(emit) }
}

fn Compressor.close_block<E>(edit self, emit: fn(Output) fails E) {
  claim if succeeds { @frames_in_batch > 0 }

  @make_room(emit)
  edit open = @batch[@batch.size - 1]
  open.blocks.push(replace(edit @spikes, BitSet()))
  open.train.collected += open.train.block_bins(open.train.collected)
  @frames_in_batch += 1
}

fn Compressor.make_room<E>(edit self, emit: fn(Output) fails E) {
  claim if succeeds { @frames_in_batch < @batch_frames }

  if @frames_in_batch >= @batch_frames { @write_batch(emit) }
}

// A cell with more blocks to come stays for the next batch.
fn Compressor.write_batch<E>(edit self, emit: fn(Output) fails E) {
  claim @frames_in_batch == 0

  var batch = @batch.take()
  @frames_in_batch = 0
  batch.parallel_each((_, edit part) => part.code())
  for part in take batch {
    for payload in part.payloads { @file.put(payload) }
    emit(:bytes(@file.take_output()))
    if part.train.is_collected() {
      emit(:summary(part.summary))
    } else {
      @batch = [Packing { train: take part.train, summary: part.summary, payloads: [] }]
    }
  }
}
