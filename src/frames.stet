// The outer layer of a compressed file, which catches truncation and damage as the file streams in.
//
// A file is the signature, any number of frames, and then a frame with an empty payload:
//
//   4 bytes  the payload's size, little-endian
//   n bytes  the payload
//   4 bytes  the CRC-32 of the sizes and payloads of this frame and all before it, little-endian
//
// The CRC runs on from frame to frame, so a frame that's lost or moved is caught too. It skips the
// stored CRCs, since one that took in its own value would forget everything before that.
part proofs/frames

import crc

// The last byte is the format's version.
const signature: [u8; 5] = ['S', 'P', 'K', 'Z', 1]

const size_bytes = 4
const checksum_bytes = 4

// A damaged size can't make the reader hold more than this.
pub const max_payload_size = 1 << 22

pub table Refusal | message: Str {
  wrong_signature | "it isn't a compressed spike file, or is from another version"
  truncated       | "it's cut short, or a size in it is damaged"
  oversized       | "it's damaged: a frame is impossibly large"
  bad_checksum    | "it's damaged: a checksum doesn't match"
  trailing_bytes  | "there's more data after its end"
}

// The payloads of a whole file, or none if it has to be refused.
pub spec fn payloads_in(file: [u8]) -> List<List<u8>>? {
  opaque

  if file.size >= 5 and file[..5] == signature[..] { payloads_from(file[5..], 0) } else { none }
}

spec fn payloads_from(bytes: [u8], earlier: u32) -> List<List<u8>>? {
  decreases bytes.size

  if not starts_with_frame(bytes, earlier) { return none }
  end = payload_end(bytes)
  if end == 4 {
    return if bytes.size == 8 { [] } else { none }
  }

  joined([bytes[4..end]], payloads_from(bytes[end + 4..], crc.crc32_of(earlier, bytes[..end])))
}

spec fn starts_with_frame(bytes: [u8], earlier: u32) -> Bool {
  end = payload_end(bytes)
  end <= 4 + max_payload_size
    and end + 4 <= bytes.size
    and word_at(bytes, end) == crc.crc32_of(earlier, bytes[..end])
}

spec fn payload_end(bytes: [u8]) -> Int { 4 + word_at(bytes, 0) }

spec fn word_at(bytes: [u8], at: Int) -> Int {
  claim result >= 0

  if not 0 <= at <= bytes.size - 4 { return 0 }
  Int(bytes[at])
    + (Int(bytes[at + 1]) << 8)
    + (Int(bytes[at + 2]) << 16)
    + (Int(bytes[at + 3]) << 24)
}

spec fn joined(first: [List<u8>], rest: List<List<u8>>?) -> List<List<u8>>? {
  if rest is some(payloads) { first + payloads } else { none }
}

// A good file is refused if it's cut short anywhere.
pub proof fn cut_file_is_refused(file: [u8], size: Int) {
  require payloads_in(file) is not none, 0 <= size < file.size
  claim payloads_in(file[..size]) is none

  if size >= 5 { cut_frames_are_refused(file[5..], 0, size - 5) }
}

// And if anything is added to it.
pub proof fn longer_file_is_refused(file: [u8], more: [u8]) {
  require payloads_in(file) is not none, more.size > 0
  claim payloads_in(file + more) is none

  if payloads_in(file + more) is not none { cut_file_is_refused(file + more, file.size) }
}

// And if any one byte is changed, unless that's in a frame's size. Other bytes are then taken for
// the checksum, and could match by chance.
pub proof fn changed_file_is_refused(file: [u8], at: Int, byte: u8) {
  require payloads_in(file) is not none, 0 <= at < file.size, byte != file[at]
  require at < 5 or not is_in_size(file[5..], at - 5)
  claim payloads_in(file.with_item_at(at, byte)) is none

  if at >= 5 { changed_frames_are_refused(file[5..], 0, at - 5, byte) }
}

spec fn is_in_size(frames: [u8], at: Int) -> Bool {
  decreases frames.size

  next = payload_end(frames) + 4
  if next <= at < frames.size { is_in_size(frames[next..], at - next) } else { at < 4 }
}

// `output` has the bytes that haven't been taken yet.
pub type Writer {
  output: List<u8>,
  checksum: u32 = 0,
  pub readonly taken: ProofOnly<List<u8>> = proof_only([]),
  pub readonly payloads: ProofOnly<List<List<u8>>> = proof_only([]),
}
  claim is_read_as(@taken + @output, @payloads, :in_frames, [], @checksum)

pub fn Writer.new() -> Writer {
  claim result.taken.is_empty() and result.payloads.is_empty()

  Writer { output: copy signature[..] }
}

pub fn Writer.put(edit self, payload: [u8]) {
  require 0 < payload.size <= max_payload_size
  claim @payloads == old @payloads + [payload] and @taken == old @taken

  (frame, checksum) = frame_of(payload, @checksum)
  proof frame_is_written(@taken + @output, @payloads, frame, @checksum)
  @output.extend(frame)
  (@checksum, @payloads) = (checksum, proof_only(@payloads + [payload]))
}

// Returns the bytes that have been written since the last call.
pub fn Writer.take_output(edit self) -> List<u8> {
  claim @taken == old @taken + result and @payloads == old @payloads

  @taken = proof_only(@taken + @output)
  replace(edit @output, [])
}

// Ends the file, and returns the rest of its bytes.
pub fn Writer.finish(take self) -> List<u8> {
  // The whole file is a good one, with just the payloads that were put in it.
  claim payloads_in(@taken + result) == @payloads

  (frame, _) = frame_of([], @checksum)
  proof frame_is_written(@taken + @output, @payloads, frame, @checksum)
  proof reading_ends(
    @taken + @output + frame,
    @payloads,
    :ended,
    [],
    crc.crc32_of(@checksum, frame[..4]),
  )
  @output + frame
}

// Returns a frame's bytes, and its checksum.
fn frame_of(payload: [u8], earlier: u32) -> (List<u8>, u32) {
  proved require payload.size <= max_payload_size
  spec end = 4 + payload.size
  claim result.0.size == end + 4 and payload_end(result.0) == end and result.0[4..end] == payload
  claim starts_with_frame(result.0, earlier) and result.1 == crc.crc32_of(earlier, result.0[..end])

  var frame = List<u8>()
  frame.put_le32(u32(payload.size))
  frame.extend(payload)
  checksum = crc.crc32(earlier, frame)
  frame.put_le32(checksum)
  (frame, checksum)
}

type Stage = at_signature | in_frames | ended

// `buffer[used..]` has the bytes that have been fed but not yet read.
pub type Reader {
  stage: Stage = :at_signature,
  buffer: List<u8> = [],
  used: Size = 0,
  checksum: u32 = 0,
  pub readonly fed: ProofOnly<List<u8>> = proof_only([]),
  pub readonly payloads: ProofOnly<List<List<u8>>> = proof_only([]),
}
  claim @used <= @buffer.size and is_read_as(@fed, @payloads, @stage, @buffer[@used..], @checksum)

spec data Later { bytes: List<u8> }

// Whether no more bytes could make a good file of these.
pub spec fn is_hopeless(start: [u8]) -> Bool {
  opaque

  every later: Later { payloads_in(start + later.bytes) is none }
}

// Whether it has read all that it can.
pub spec fn Reader.is_waiting(self) -> Bool {
  opaque

  is_too_short(@stage, @buffer[@used..])
}

pub fn Reader.new() -> Reader {
  claim result.fed.is_empty() and result.payloads.is_empty() and result.is_waiting()

  Reader {}
}

// Takes the next piece of the file.
pub fn Reader.feed(edit self, piece: [u8]) {
  claim @fed == old @fed + piece and @payloads == old @payloads

  // It holds at most one frame besides the piece, however long the file is.
  claim if (old self).is_waiting() { @buffer.size < 8 + max_payload_size + piece.size }

  proof piece_is_fed(@fed, @payloads, @stage, @buffer[@used..], @checksum, piece)
  @buffer.remove_range(0, @used)
  @buffer.extend(piece)
  (@used, @fed) = (0, proof_only(@fed + piece))
}

// Returns the next payload, or none if it needs another piece or the file has ended.
pub fn Reader.next_payload(edit self) -> List<u8>? fails Refusal {
  claim @fed == old @fed
  claim if succeeds and result is some(payload) {
    @payloads == old @payloads + [payload] and 0 < payload.size <= max_payload_size
  }

  claim if succeeds and result is none { @payloads == old @payloads and @is_waiting() }

  claim if fails { is_hopeless(@fed) }

  if @stage is :at_signature { @read_signature() }
  if @stage is :in_frames and @read_frame() is some(payload) and not payload.is_empty() {
    return payload
  }

  if @stage is :ended and @used < @buffer.size { fail :trailing_bytes }
  none
}

// Call this when there's no more input.
pub fn Reader.finish(take self) fails Refusal {
  // Only a good file is accepted, and every good one is, however it was cut into pieces.
  claim if succeeds { payloads_in(@fed) == @payloads }
  claim if fails and @is_waiting() { payloads_in(@fed) is none }

  if @stage is not :ended { fail :truncated }
  if @used < @buffer.size { fail :trailing_bytes }
}

fn Reader.read_signature(edit self) fails Refusal {
  proved require @stage is :at_signature
  claim @fed == old @fed and @payloads == old @payloads
  claim if succeeds and @stage is :at_signature { @is_waiting() }
  claim if fails { is_hopeless(@fed) }

  start = @buffer[@used..].first_items(signature.size)
  if start != signature[..start.size] { fail :wrong_signature }
  if start.size < signature.size { return }
  (@stage, @used, @checksum) = (:in_frames, @used + signature.size, 0)
}

fn Reader.read_frame(edit self) -> List<u8>? fails Refusal {
  proved require @stage is :in_frames
  claim @fed == old @fed and if fails { is_hopeless(@fed) }
  claim if succeeds and result is none { @payloads == old @payloads and @is_waiting() }
  claim if succeeds and result is some(payload) {
    payload.size <= max_payload_size
      and (@stage is :ended) == payload.is_empty()
      and @payloads == if payload.is_empty() { old @payloads } else { old @payloads + [payload] }
  }

  proof refusal_is_final(@fed, @payloads, @stage, @buffer[@used..], @checksum)
  frame = try first_frame(@buffer[@used..], @checksum)

  // Whatever comes later, a good file has this frame's payload next.
  proof frame_is_read(@fed, @payloads, @buffer[@used..], @checksum)
  @used += size_bytes + frame.payload.size + checksum_bytes
  @checksum = frame.checksum
  if frame.payload.is_empty() {
    @stage = :ended
  } else {
    @payloads = proof_only(@payloads + [frame.payload])
  }

  copy frame.payload
}

data Frame { payload: [u8], checksum: u32 }

// Returns none if the frame hasn't all arrived. `earlier` is the checksum of the frames before it.
fn first_frame(bytes: [u8], earlier: u32) -> Frame? fails Refusal {
  claim never panics

  // A frame is let through just if it's whole, is within the limit and has a matching checksum.
  claim (succeeds and result is not none) == starts_with_frame(bytes, earlier)
  claim (succeeds and result is none) == is_too_short(:in_frames, bytes)
  claim if succeeds and result is some(frame) {
    frame.payload == bytes[4..payload_end(bytes)]
      and frame.checksum == crc.crc32_of(earlier, bytes[..payload_end(bytes)])
  }

  payload_size = try bytes.le32(0)
  if payload_size > max_payload_size { fail :oversized }
  end = size_bytes + Int(payload_size)
  stored = try bytes.le32(end)
  if stored != crc.crc32(earlier, bytes[..end]) { fail :bad_checksum }
  Frame { payload: bytes[size_bytes..end], checksum: stored }
}
