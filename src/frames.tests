type Payload = List<u8> where it.size > 0

fn write(payloads: [Payload]) -> List<u8> {
  var writer = Writer(), file = List<u8>()
  for payload in payloads {
    writer.put(payload)
    file.append(writer.take_output())
  }

  file + writer.finish()
}

fn read_all(file: [u8], piece_size: Int) -> List<List<u8>> {
  var reader = Reader(), payloads = List<List<u8>>()
  for piece in file.chunks(piece_size) {
    reader.feed(piece)
    while reader.next_payload() is some(payload) { payloads.push(payload) }
  }

  reader.finish()
  payloads
}

// Each of these frames takes 10 bytes, and the first starts at byte 5.
fn sample() -> List<u8> { write([[1, 2], [3, 4], [5, 6]]) }

test "an empty file, worked by hand" {
  expect write([]) == concat(["SPKZ", [1], [0, 0, 0, 0], [0x1c, 0xdf, 0x44, 0x21]])
}

test "payloads come back, however the file is cut into pieces" (payloads: List<Payload>, size: u8) {
  expect read_all(write(payloads), Int(size) + 1) == payloads.map(payload => payload[..].list())
}

test "the largest payload comes back" {
  payload = List.filled(max_payload_size, u8(7))
  expect read_all(write([payload]), 1 << 16) == [payload]
}

test "a file that's cut short anywhere is refused" (payloads: List<Payload>) {
  file = write(payloads.first_items(4))
  for size in 0..file.size { expect read_all(file[..size], 64) fails :truncated }
}

test "a file with any one bit flipped is refused" {
  for bit in 0..8 * sample().size {
    var file = sample()
    file[bit / 8] ^= u8(1) << (bit % 8)
    expect read_all(file, 7) fails _
  }
}

// The proof leaves these bytes out.
test "a file with any byte of a size changed is refused" {
  at = each(5, 15, 25, 35) + each(0..4)
  for change in 1..256 {
    var file = sample()
    file[at] ^= u8(change)
    expect read_all(file, 7) fails _
  }
}

test "a frame that's lost, repeated or moved is noticed" {
  file = sample()
  expect read_all(concat([file[..15], file[25..]]), 64) fails :bad_checksum
  expect read_all(concat([file[..25], file[35..]]), 64) fails :bad_checksum
  expect read_all(concat([file[..25], file[15..]]), 64) fails :bad_checksum
  expect read_all(
    concat([file[..15], file[25..35], file[15..25], file[35..]]),
    64,
  ) fails :bad_checksum
}

test "other refusals say what's wrong" {
  piece_size = each(1, 64)
  expect read_all("cell a 5\n", piece_size) fails :wrong_signature
  expect read_all(concat(["SPKZ", [2]]), piece_size) fails :wrong_signature
  expect read_all(concat(["SPKZ", [1, 255, 255, 255, 255]]), piece_size) fails :oversized
  expect read_all(sample() + [0], piece_size) fails :trailing_bytes
}
