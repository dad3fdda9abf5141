// Passes on the lines of a whole text, for the tests of what reads them.
pub fn each_line_of<E>(text: [u8], handle: fn([u8]) fails E | Mistake) {
  var splitter = Splitter()
  splitter.feed(text, handle)
  splitter.finish(handle)
}

// Returns the lines up to any that's too long, and that one's number.
fn split(pieces: [[u8]], max_size: Size) -> (List<List<u8>>, Size?) {
  var splitter = Splitter(max_size), found = List<List<u8>>()
  for piece in pieces {
    splitter.feed(piece, line => found.push(line)) catch TooLong(long) {
      return (found, long.number)
    }
  }

  splitter.finish(line => found.push(line))
  (found, none)
}

// The same, from the whole text at once.
fn model(text: [u8], max_size: Size) -> (List<List<u8>>, Size?) {
  var all = text.replace("\r\n", "\n").replace("\r", "\n").split('\n').map(unmarked)
  if all[all.size - 1].is_empty() { _ = all.pop() }
  long = all.find_where(line => line.size > max_size) else return (all, none)
  (copy all[..long], long + 1)
}

fn unmarked(line: [u8]) -> List<u8> {
  if line.strip_prefix("\u{feff}") is some(rest) { unmarked(rest) } else { copy line }
}

const parts: List<Text> = ["\n", "\r", "x", "yz", "\u{feff}"]

test "every short text has the model's lines, wherever it's cut into pieces" {
  var texts: List<Text> = [""]
  for _ in 0..6 {
    texts = texts.flat_map(text => parts.map(part => text + part))
    for text in texts {
      expected = model(text, 4)
      expect split(text.bytes.chunks(1).list(), 4) == expected
      for at in 0..=text.size {
        expect split([text.bytes[..at], [], text.bytes[at..]], 4) == expected
      }
    }
  }
}

test "a line that's too long is refused before it ends" {
  var splitter = Splitter(4)
  expect splitter.feed("a\rbcdef", _ => {}) fails TooLong { number: 2 }
}
