// Reads and writes lines, and prints reports.
part of main

fn each_line<E>(edit input: io.Reader, handle: fn([u8]) fails E | Mistake | io.Error) {
  var splitter = lines.Splitter()
  while input.fill(1) > 0 {
    splitter.feed(input.buffered(), handle) catch lines.TooLong(line) {
      fail io.Error { path: input.name, reason: :too_large, line_number: line.number }
    }

    input.skip(input.buffered().size)
  }

  splitter.finish(handle)
}

fn write_line(line: Line, edit buffer: Text, write: fn([u8]) fails io.Error) {
  buffer.clear()
  line.add_to(edit buffer)
  write(buffer)
}

// A reader that leaves early, as `head` does, has had all that it wants.
fn print_report(text: Str) {
  io.write_stdout(text) catch io.Error { reason: :closed, .. } {}
}
