// Turns the bytes of a compressed file back into the text of its recording.
part of archive

// The frames are intact, but the compressor can't have written what's in them.
pub table Malformed | message: Str {
  bad_header        | "it's damaged: a cell's header is impossible"
  wrong_spikes      | "it's damaged: a block doesn't decode to the spikes that it was made from"
  missing_blocks    | "it's damaged: a cell ends before its last bin"
}

// One cell's part of a batch: the payloads to be decoded, and each decoded block's first bin and
// spikes. A cell that `is_carried_over` from an earlier batch has had its `cell` line written.
type Unpacking {
  train: Train,
  is_carried_over: Bool = false,
  payloads: List<List<u8>> = [],
  blocks: List<(Size, BitSet)> = [],
}
  claim every decoded in @blocks { fits_block(decoded.1) }

// A code that takes more room than a block's spikes counts as several, to keep memory capped.
fn frames_for(payload_size: Size) -> Int {
  claim 8 * payload_size <= result * block.max_bins

  1 + (8 * payload_size).ceil_div(block.max_bins)
}

spec fn Unpacking.frames(self) -> Int {
  claim result >= 0

  @blocks.size + @payloads.sum(payload => frames_for(payload.size))
}

fn Unpacking.decode(edit self) {
  claim @payloads.is_empty() and @blocks.size <= old @blocks.size + old @payloads.size

  for payload in take @payloads.take() {
    spikes_checksum = payload.le32(0) else fail Malformed.wrong_spikes
    coded = Block { spikes_checksum, code: payload[4..] }
    bins = @train.block_bins(@train.coded)
    offsets = block.decode(edit @train.predictor, bins, coded) catch _ {
      fail Malformed.wrong_spikes
    }

    // The last goes in first, so that the set only has to grow once.
    var spikes = BitSet()
    for offset in reverse offsets { spikes.add(offset) }
    @blocks.push((@train.coded, spikes))
    @train.end_block()
  }
}

fn Unpacking.write_text<E>(self, write: fn([u8]) fails E) {
  var text = ""
  if not @is_carried_over { Line.cell(@train.cell).add_to(edit text) }
  write(text)
  for (start, spikes) in @blocks {
    text.clear()
    for offset in spikes.iter() { Line.spike(start + offset).add_to(edit text) }
    write(text)
  }
}

pub type Decompressor {
  batch_frames: BatchFrames,
  pub readonly file: frames.Reader = frames.Reader(),
  batch: List<Unpacking> = [],
  frames_in_batch: Size = 0,
}
  // Whatever is in the file, it holds one batch of frames, and at most one large frame more.
  claim @batch.sum(part => part.frames()) <= @frames_in_batch
  claim @frames_in_batch < @batch_frames + frames_for(frames.max_payload_size)
  // Only the last cell is carried from one batch to the next.
  claim @batch.size <= @frames_in_batch + 1

pub fn Decompressor.new(batch_frames: BatchFrames = default_batch_frames) -> Decompressor {
  claim result.file.fed.is_empty() and result.file.is_waiting()

  Decompressor { batch_frames }
}

// Takes the next piece of the file, and passes on the text of any batch that it completes. That
// text is only known to be the whole recording once `finish` has succeeded.
pub fn Decompressor.feed<E>(edit self, piece: [u8], write: fn([u8]) fails E) {
  claim @file.fed == old @file.fed + piece and if succeeds { @file.is_waiting() }

  @file.feed(piece)
  while take @next_payload() is some(payload) {
    if @frames_in_batch >= @batch_frames { @write_batch(write) }
    @add_frame(payload)
  }
}

// Passes on the rest of the text.
pub fn Decompressor.finish<E>(take self, write: fn([u8]) fails E) {
  claim if succeeds { frames.payloads_in(@file.fed) is not none }

  @write_batch(write)
  @file.finish()
  if not @batch.is_empty() { fail Malformed.missing_blocks }
}

fn Decompressor.next_payload(edit self) -> List<u8>? {
  @file.next_payload() catch refusal {
    @decode_batch()
    fail refusal
  }
}

fn Decompressor.add_frame(edit self, take payload: List<u8>) {
  proved require @frames_in_batch < @batch_frames and payload.size <= frames.max_payload_size
  claim identical(@file, old @file)

  @frames_in_batch += frames_for(payload.size)
  if edit @batch.last() is some(open) and not open.train.is_collected() {
    open.payloads.push(payload)
    open.train.collected += open.train.block_bins(open.train.collected)
  } else if cell_header.decode(payload) is some((depth, cell)) {
    @batch.push(Unpacking { train: Train(cell, depth) })
  } else {
    @decode_batch()
    fail Malformed.bad_header
  }
}

// This also comes before any other refusal, so that the earlier fault is the one that's reported.
fn Decompressor.decode_batch(edit self) -> ignorable List<Unpacking> {
  claim @batch.is_empty() and @frames_in_batch == 0

  var batch = @batch.take()
  @frames_in_batch = 0
  batch.parallel_each((_, edit part) => part.decode())
  batch
}

fn Decompressor.write_batch<E>(edit self, write: fn([u8]) fails E) {
  claim @frames_in_batch == 0

  var batch = @decode_batch()
  for part in batch { part.write_text(write) }
  if take batch.pop() is some(open) and not open.train.is_collected() {
    @batch = [Unpacking { train: take open.train, is_carried_over: true }]
  }
}
