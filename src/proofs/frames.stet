// Why reading a file in pieces gives what `payloads_in` says of the whole, and what that refuses.
part of frames

spec fn payloads_at(stage: Stage, bytes: [u8], checksum: u32) -> List<List<u8>>? {
  match stage {
    :at_signature => payloads_in(bytes)
    :in_frames => payloads_from(bytes, checksum)
    :ended => if bytes.is_empty() { [] } else { none }
  }
}

// Whether any file with this start has these payloads, and then those that are read from `unread`
// on.
spec fn is_read_as(
  start: [u8],
  payloads: [List<u8>],
  stage: Stage,
  unread: [u8],
  checksum: u32,
) -> Bool {
  opaque

  every later: Later {
    payloads_in(start + later.bytes)
      == joined(payloads, payloads_at(stage, unread + later.bytes, checksum))
  }
}

// Whether there are too few bytes to take the next step, or to refuse it.
spec fn is_too_short(stage: Stage, bytes: [u8]) -> Bool {
  match stage {
    :at_signature => bytes.size < 5 and bytes == signature[..bytes.size]
    :in_frames => bytes.size < payload_end(bytes) + 4 <= 8 + max_payload_size
    :ended => bytes.is_empty()
  }
}

spec fn can_be_read(stage: Stage, bytes: [u8], checksum: u32) -> Bool {
  match stage {
    :at_signature => bytes.size >= 5 and bytes[..5] == signature[..]
    :in_frames => starts_with_frame(bytes, checksum)
    :ended => false
  }
}

proof fn reading_goes_on(
  start: [u8],
  payloads: [List<u8>],
  stage: Stage,
  unread: [u8],
  checksum: u32,
  later: Later,
) {
  require is_read_as(start, payloads, stage, unread, checksum)
  claim payloads_in(start + later.bytes)
    == joined(payloads, payloads_at(stage, unread + later.bytes, checksum))
}

proof fn piece_is_fed(
  start: [u8],
  payloads: [List<u8>],
  stage: Stage,
  unread: [u8],
  checksum: u32,
  piece: [u8],
) {
  require is_read_as(start, payloads, stage, unread, checksum)
  claim is_read_as(start + piece, payloads, stage, unread + piece, checksum)

  prove every later: Later {
    payloads_in(start + piece + later.bytes)
      == joined(payloads, payloads_at(stage, unread + piece + later.bytes, checksum))
  } by {
    reading_goes_on(start, payloads, stage, unread, checksum, Later { bytes: piece + later.bytes })
    prove start + piece + later.bytes == start + (piece + later.bytes)
    prove unread + piece + later.bytes == unread + (piece + later.bytes)
  }
}

proof fn frame_is_read(start: [u8], payloads: [List<u8>], unread: [u8], earlier: u32) {
  require is_read_as(start, payloads, :in_frames, unread, earlier),
    starts_with_frame(unread, earlier)

  spec end = payload_end(unread)
  spec (rest, checksum) = (unread[end + 4..], crc.crc32_of(earlier, unread[..end]))
  spec stage = if end == 4 { Stage.ended } else { Stage.in_frames }
  spec all = if end == 4 { payloads } else { payloads + [unread[4..end]] }
  claim is_read_as(start, all, stage, rest, checksum)
}

proof fn refusal_is_final(
  start: [u8],
  payloads: [List<u8>],
  stage: Stage,
  unread: [u8],
  checksum: u32,
) {
  require is_read_as(start, payloads, stage, unread, checksum)
  claim is_too_short(stage, unread) or can_be_read(stage, unread, checksum) or is_hopeless(start)
}

proof fn reading_ends(file: [u8], payloads: [List<u8>], stage: Stage, unread: [u8], checksum: u32) {
  require is_read_as(file, payloads, stage, unread, checksum)
  claim if stage is :ended and unread.is_empty() { payloads_in(file) == payloads }
  claim if stage is not :ended and is_too_short(stage, unread) { payloads_in(file) is none }
}

proof fn frame_is_written(start: [u8], payloads: [List<u8>], frame: [u8], earlier: u32) {
  spec end = payload_end(frame)

  require is_read_as(start, payloads, :in_frames, [], earlier)
  require starts_with_frame(frame, earlier), frame.size == end + 4

  spec checksum = crc.crc32_of(earlier, frame[..end])
  claim if end == 4 {
    is_read_as(start + frame, payloads, :ended, [], checksum)
  } else {
    is_read_as(start + frame, payloads + [frame[4..end]], :in_frames, [], checksum)
  }

  piece_is_fed(start, payloads, :in_frames, [], earlier, frame)
  frame_is_read(start + frame, payloads, frame, earlier)
}

proof fn cut_frames_are_refused(bytes: [u8], earlier: u32, size: Int) {
  require payloads_from(bytes, earlier) is not none, 0 <= size < bytes.size
  decreases size
  claim payloads_from(bytes[..size], earlier) is none

  (cut, end) = (bytes[..size], payload_end(bytes))
  if starts_with_frame(cut, earlier) {
    cut_frames_are_refused(bytes[end + 4..], crc.crc32_of(earlier, bytes[..end]), size - end - 4)
  }
}

proof fn changed_frames_are_refused(bytes: [u8], earlier: u32, at: Int, byte: u8) {
  require payloads_from(bytes, earlier) is not none, 0 <= at < bytes.size, byte != bytes[at]
  require not is_in_size(bytes, at)
  decreases at
  claim payloads_from(bytes.with_item_at(at, byte), earlier) is none

  (changed, end) = (bytes.with_item_at(at, byte), payload_end(bytes))
  if at < end {
    crc.crc32_shows_change(earlier, bytes[..end], at, byte)
  } else if at < end + 4 {} else {
    changed_frames_are_refused(
      bytes[end + 4..],
      crc.crc32_of(earlier, bytes[..end]),
      at - end - 4,
      byte,
    )
  }
}
