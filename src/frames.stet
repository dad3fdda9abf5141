// The outer layer of a compressed file, which catches truncation and damage as the file streams in.
//
// A file is the signature, any number of frames, and then a frame with an empty payload:
//
//   4 bytes  the payload's size, little-endian
//   n bytes  the payload
//   4 bytes  the CRC-32 of the sizes and payloads of this frame and all before it, little-endian
//
// The CRC runs on from frame to frame, so a frame that's lost or moved is caught too. It skips the
// stored CRCs, since one that took in its own value would forget everything before that.
import crc

// The last byte is the format's version.
const signature: [u8; 5] = ['S', 'P', 'K', 'Z', 1]

const size_bytes = 4
const checksum_bytes = 4

// A damaged size can't make the reader hold more than this.
pub const max_payload_size = 1 << 22

pub table Refusal | message: Str {
  wrong_signature | "it isn't a compressed spike file, or is from another version"
  truncated       | "it's cut short, or a size in it is damaged"
  oversized       | "it's damaged: a frame is impossibly large"
  bad_checksum    | "it's damaged: a checksum doesn't match"
  trailing_bytes  | "there's more data after its end"
}

// `output` has the bytes that haven't been taken yet.
pub type Writer { output: List<u8>, checksum: u32 = 0 }

pub fn Writer.new() -> Writer { Writer { output: copy signature[..] } }

pub fn Writer.put(edit self, payload: [u8]) {
  require 0 < payload.size <= max_payload_size

  @put_frame(payload)
}

// Returns the bytes that have been written since the last call.
pub fn Writer.take_output(edit self) -> List<u8> { replace(edit @output, []) }

// Ends the file, and returns the rest of its bytes.
pub fn Writer.finish(take self) -> List<u8> {
  @put_frame([])
  take @output
}

fn Writer.put_frame(edit self, payload: [u8]) {
  start = @output.size
  @output.put_le32(u32(payload.size))
  @output.extend(payload)
  @checksum = crc.crc32(@checksum, @output[start..])
  @output.put_le32(@checksum)
}

type Stage = at_signature | in_frames | ended

// `pending` has the bytes that have arrived but don't yet make a whole frame.
pub type Reader { stage: Stage = :at_signature, pending: List<u8> = [], checksum: u32 = 0 }

pub fn Reader.new() -> Reader { Reader {} }

// Takes the next piece of the file, and returns the payloads that it completes.
pub fn Reader.feed(edit self, piece: [u8]) -> List<List<u8>> fails Refusal {
  @pending.extend(piece)
  var payloads = List<List<u8>>(), at: Size = 0
  if @stage is :at_signature {
    if not signature.starts_with(@pending.first_items(signature.size)) { fail :wrong_signature }
    if @pending.size < signature.size { return payloads }
    at = signature.size
    @stage = :in_frames
  }

  while @stage is :in_frames {
    frame = first_frame(@pending[at..], @checksum) else break
    at += size_bytes + frame.payload.size + checksum_bytes
    @checksum = frame.checksum
    if frame.payload.is_empty() { @stage = :ended } else { payloads.push(copy frame.payload) }
  }

  if @stage is :ended and at < @pending.size { fail :trailing_bytes }
  @pending.remove_range(0, at)
  payloads
}

// Call this when there's no more input.
pub fn Reader.finish(take self) fails Refusal {
  if @stage is not :ended { fail :truncated }
}

data Frame { payload: [u8], checksum: u32 }

// Returns none if the frame hasn't all arrived. `earlier` is the checksum of the frames before it.
fn first_frame(bytes: [u8], earlier: u32) -> Frame? fails Refusal {
  claim never panics

  // A payload is let through only if it's whole, and the checksum after it matches.
  claim if succeeds and result is some(frame) {
    bytes.le32(0) == frame.payload.size
      and bytes.slice(4, 4 + frame.payload.size) == frame.payload
      and bytes.le32(4 + frame.payload.size) == crc.crc32(earlier, bytes[..4 + frame.payload.size])
  }

  // And every such frame is let through, unless it's over the limit.
  claim if bytes.le32(0) is some(size) and size <= max_payload_size and 8 + size <= bytes.size {
    if bytes.le32(4 + size) == crc.crc32(earlier, bytes[..4 + size]) {
      succeeds and result is not none
    }
  }

  payload_size = try bytes.le32(0)
  if payload_size > max_payload_size { fail :oversized }
  end = size_bytes + Int(payload_size)
  stored = try bytes.le32(end)
  if stored != crc.crc32(earlier, bytes[..end]) { fail :bad_checksum }
  Frame { payload: bytes[size_bytes..end], checksum: stored }
}
