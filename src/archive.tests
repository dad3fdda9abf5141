import sim
import ./width { Width, one_ms }

fn compress(
  text: Str,
  depth: Depth,
  batch_frames: BatchFrames = default_batch_frames,
) -> (List<u8>, List<Summary>) {
  var compressor = Compressor(depth, batch_frames), outputs = List<Output>()
  for line in text.split('\n') { compressor.add_line(line, output => outputs.push(output)) }
  compressor.finish(output => outputs.push(output))

  var file = List<u8>(), summaries = List<Summary>()
  for output in outputs {
    match output {
      :bytes(bytes) => file.extend(bytes)
      :summary(summary) => summaries.push(summary)
    }
  }

  (file, summaries)
}

fn decompress(file: [u8], batch_frames: BatchFrames = default_batch_frames) -> Text {
  var decompressor = Decompressor(batch_frames), text = List<u8>()
  for piece in file.chunks(16) { decompressor.feed(piece, bytes => text.extend(bytes)) }
  decompressor.finish(bytes => text.extend(bytes))
  text.into_text() else panic("the text isn't UTF-8")
}

// A file whose frames are intact, whatever is in them.
fn framed(payloads: [List<u8>]) -> List<u8> {
  var file = frames.Writer()
  for payload in payloads { file.put(payload) }
  file.finish()
}

fn header(depth: u8, bins: u64, name: Str) -> List<u8> { concat([[depth], bins.le_bytes(), name]) }

test "the largest block fits in a frame" {
  expect 4 + block.max_code_size <= frames.max_payload_size
}

fn recording(trains: [List<Bool>]) -> Text {
  var text = ""
  for bins in trains {
    text.add("cell a {bins.size}\n")
    for at, is_spike in bins {
      if is_spike { text.add("{at}\n") }
    }
  }

  text
}

test "any recording comes back, and its summaries account for the file" (
  trains: List<List<Bool>>,
  depth: Depth,
) {
  text = recording(trains)
  (file, summaries) = compress(text, depth)
  expect decompress(file) == text
  expect summaries.map(summary => (Int(summary.cell.bins), Int(summary.spikes)))
    == trains.map(bins => (Int(bins.size), Int(bins.count(is_spike => is_spike))))

  // Besides the codes, a file has 13 bytes, each header here has 18, and each block has 12.
  framing = 13 + 18 * trains.size + 12 * trains.count(bins => not bins.is_empty())
  expect file.size == framing + summaries.sum(summary => Int(summary.code_bytes))
}

test "spikes on the edges of blocks come back" {
  edge = block.max_bins
  text = each(
    "cell a {edge}\n0\n{edge - 1}\ncell b 1\n0\n",
    "cell a {edge + 1}\n{edge - 1}\n{edge}\n",
    "cell a {3 * edge + 1}\n{2 * edge}\n",
  )

  (file, summaries) = compress(text, 2)
  expect decompress(file) == text
  expect summaries.sum(summary => Int(summary.spikes)) == text.lines().size - summaries.size
}

test "it makes no difference where a batch ends" {
  edge = block.max_bins
  text = "cell a 9\n3\n4\ncell none 0\ncell b {2 * edge + 9}\n7\n{edge}\n{2 * edge + 1}\ncell c 5\n"
  batch_frames = each(1, 2, 3, 5)
  (file, summaries) = compress(text, 0, batch_frames)
  expect (file, summaries) == compress(text, 0)
  expect decompress(file, batch_frames) == text
}

type SmallBatch = Size where 1 <= it <= 6

test "nor whether the two sides have batches of the same size" (
  trains: List<List<Bool>>,
  compressing: SmallBatch,
  decompressing: SmallBatch,
) {
  text = recording(trains)
  (file, summaries) = compress(text, 8, compressing)
  expect (file, summaries) == compress(text, 8)
  expect decompress(file, decompressing) == text
}

test "any recording's file is refused once a stretch of it is overwritten, lost or added" (
  trains: List<List<Bool>>,
  lost: u8,
  added: List<u8>,
) {
  (file, _) = compress(recording(trains), 8)
  at = Sim.below(file.size + 1)
  damaged = concat([file[..at], added, file[min(at + each(Int(lost), added.size), file.size)..]])
  if damaged != file { expect decompress(damaged) fails _ }
}

test "a wrong block is reported before a later fault" {
  start: List<List<u8>> = [header(8, 5, "a"), [1, 2, 3, 4, 5]]
  file = each(framed(start + [[8]]), framed(start + [header(8, 0, "b")]) + [0], framed(start)[..40])
  expect decompress(file) fails Malformed.wrong_spikes
}

test "an impossible header is refused" {
  payload =
    each([8], header(65, 0, "a"), header(8, 1 << 63, "a"), header(8, 0, ""), header(8, 0, "a\n1"))
  expect decompress(framed([payload])) fails Malformed.bad_header
}

fn wide_header(first: u8, micros: u32, name: Str) -> List<u8> {
  concat([header(first, 0, ""), micros.le_bytes(), name])
}

test "a header has a width only if it isn't 1 ms" {
  expect compress("cell a 0 1ms\ncell b 0 4ms", 8).0
    == framed([header(8, 0, "a"), wide_header(136, 4000, "b")])
}

test "a header with an impossible width is refused" {
  payload = each(
    header(136, 0, "a"),
    wide_header(136, 9, "a"),
    wide_header(136, 1000, "a"),
    wide_header(136, 1_000_001, "a"),
    wide_header(136, 4000, ""),
    wide_header(128 + 65, 4000, "a"),
  )

  expect decompress(framed([payload])) fails Malformed.bad_header
}

test "each cell's width comes back, and changes no prediction" (
  cells: List<(Width, List<Bool>)>,
  depth: Depth,
  batch_frames: SmallBatch,
) {
  var text = ""
  for (bin_width, bins) in cells {
    (first_line, some(spikes)) = recording([bins]).cut('\n') else panic("a cell has a line")
    text.add("{first_line}{if bin_width == one_ms { "" } else { " {bin_width}ms" }}\n{spikes}")
  }

  (file, summaries) = compress(text, depth, batch_frames)
  expect decompress(file, batch_frames) == text
  expect summaries.map(summary => summary.cell.width) == cells.map(cell => cell.0)

  (_, at_one_ms) = compress(recording(cells.map(cell => cell.1)), depth)
  expect summaries.map(summary => summary.code_bytes)
    == at_one_ms.map(summary => summary.code_bytes)
}

test "a cell's blocks have to be there, and be right" {
  expect decompress(framed([header(8, 5, "a")])) fails Malformed.missing_blocks
  expect decompress(framed([header(8, 5, "a"), [0]])) fails Malformed.wrong_spikes
  expect decompress(framed([header(8, 5, "a"), [1, 2, 3, 4, 5]])) fails Malformed.wrong_spikes
}

// Random damage stops at the frames' checksums, so this goes behind them.
test "a forged block is refused without a panic" (depth: Depth, bins: u8, code: List<u8>) {
  forged = concat(["oops", code])
  expect decompress(framed([
    header(u8(depth), u64(bins) + 1, "a"),
    forged,
  ])) fails Malformed.wrong_spikes
}
