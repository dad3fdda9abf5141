// Cuts times or a recording into lines, a piece at a time, and counts them to say which one is bad.
//
// LF, CR LF and a lone CR each end one line, in any mix, where std's readers pass over a lone CR.
// Byte-order marks are dropped from the start of every line, since joining files leaves them there.
import ./mistakes { InvalidLine, Mistake }

// A line is held in memory whole, so it needs a limit. Its marks and its ending don't count.
const default_max_size = 1 << 16

const endings = ascii_set("\r\n")
const byte_order_mark = "\u{feff}"

pub data TooLong { number: Size }

// `line` is what earlier pieces had of the line with that `number`.
pub type Splitter {
  max_size: Size,
  number: Size = 1,
  line: List<u8> = [],
  follows_cr: Bool = false,
}

pub fn Splitter.new(max_size: Size = default_max_size) -> Splitter { Splitter { max_size } }

// Takes the text's next bytes, and passes on each line that they end.
pub fn Splitter.feed<E>(edit self, piece: [u8], emit: fn([u8]) fails E | Mistake) {
  var rest = piece
  while not rest.is_empty() {
    if replace(edit @follows_cr, false) and rest[0] == '\n' { rest = rest[1..] }
    end = rest.find_in_or_end(endings)
    if end == rest.size {
      @hold(rest)
      break
    }

    // Most lines are within one piece, and needn't be copied.
    if @line.is_empty() {
      @pass_on(@text_of(rest[..end]), emit)
    } else {
      @hold(rest[..end])
      @pass_on(@line, emit)
      @line.clear()
    }

    @number += 1
    @follows_cr = rest[end] == '\r'
    rest = rest[end + 1..]
  }
}

// Passes on a last line that has no ending.
pub fn Splitter.finish<E>(take self, emit: fn([u8]) fails E | Mistake) {
  if not @line.is_empty() { @pass_on(@line, emit) }
}

inline fn Splitter.pass_on<E>(self, line: [u8], emit: fn([u8]) fails E | Mistake) {
  emit(line) catch Mistake(mistake) { fail InvalidLine { number: @number, mistake } }
}

fn Splitter.hold(edit self, bytes: [u8]) {
  @line.extend(bytes)
  @line.remove_range(0, @line.size - @text_of(@line).size)
}

// Returns a line, or the start of one, without its marks.
fn Splitter.text_of(self, line: [u8]) -> [u8] {
  from line

  var text = line
  while text.strip_prefix(byte_order_mark) is some(rest) { text = rest }
  if text.size > @max_size { fail TooLong { number: @number } }
  text
}
