// The `spikes` command. This is the only module that touches files.
import cli
import io
import system
import ./archive
import ./context_tree { Depth }
import ./frames
import ./report { Report }
import ./retina
import ./train_text

// Compresses spike trains by context-tree weighting, to measure what a neuron's past predicts.
type Command =
  | simulate(Simulate)                       // make a recording of simulated retinal cells
  | compress(recording: cli.File, Compress)  // compress a recording, and report each cell's cost
  | decompress(file: cli.File, Decompress)   // restore a recording

data Simulate {
  out: cli.File,                  // where to save the recording
  cells: CellCount = 5,           // how many cells, which take the five kinds in turn
  seconds: retina.Seconds = 600,  // how long to record each cell for, in bins of 1 ms
  seed: Int = 1,                  // the same seed gives the same spikes
}

type CellCount = Int where 1 <= it

data Compress {
  out: cli.File,      // where to save the compressed file
  depth: Depth = 32,  // the most bins of history to use
}

data Decompress {
  out: cli.File,  // where to save the recording
}

Command is cli.Cli
Simulate is cli.Cli { out as "-o --out FILE" }
Compress is cli.Cli { out as "-o --out FILE", depth as "-d --depth BINS" }
Decompress is cli.Cli { out as "-o --out FILE" }

data OutputIsInput {}

// A file is only ever changed by a save, which happens whole or not at all.
claim never uses files except [files.read, io.save_with]

fn simulate_cells(output: Path, options: Simulate) {
  io.save_with(output, write => {
    var text = ""
    retina.record(options.cells, options.seconds, options.seed, line => {
      text.clear()
      line.add_to(edit text)
      write(text)
    })
  })
}

// The report is printed within the save, so that a failure to print it keeps the old output.
fn compress(input: Path, output: Path, depth: Depth) {
  claim before io.save_with(saved, _, _) { io.is_same_file(input, saved) returned false }

  if io.is_same_file(input, output) { fail OutputIsInput {} }
  var reader: io.Reader? = io.reader(input)
  io.save_with(output, write => {
    var compressor = archive.Compressor(depth), report = Report(depth)
    lines = reader.take() else panic("a file is filled only once")
    lines.each_line(train_text.max_line_size, line => {
      compressor.add_line(line, next => deliver(next, edit report, write))
    })

    compressor.finish(next => deliver(next, edit report, write))
    print_report(report.finish())
  })
}

fn deliver(output: archive.Output, edit report: Report, write: fn([u8]) fails io.Error) {
  match output {
    :bytes(bytes) => write(bytes)
    :summary(summary) => report.add(summary, print_report)
  }
}

// A reader that leaves early, as `head` does, has had all that it wants.
fn print_report(text: Str) {
  io.write_stdout(text) catch io.Error { reason: :closed, .. } {}
}

// The output only appears if the whole input is accepted, since a failure abandons the save.
fn decompress(input: Path, output: Path) {
  claim before io.save_with(saved, _, _) { io.is_same_file(input, saved) returned false }
  claim if succeeds {
    any restore(reader, _) returned _ { reader.name == input.display() }
  }

  if io.is_same_file(input, output) { fail OutputIsInput {} }
  var pieces = io.reader(input)
  io.save_with(output, write => restore(edit pieces, write))
}

fn restore(edit input: io.Reader, write: fn([u8]) fails io.Error) {
  proved require input.position() == 0 and input.end == system.no_limit

  // It succeeds only if the whole file is a good one, to its last byte.
  claim every contents: List<u8> {
    if succeeds and io.holds(old input.name, contents) { frames.payloads_in(contents) is not none }
  }

  var decompressor = archive.Decompressor()
  while input.fill(1) > 0 {
    invariant every contents: List<u8> {
      if io.holds(old input.name, contents) {
        input.position() <= contents.size and decompressor.file.fed == contents[..input.position()]
      }
    }

    decompressor.feed(input.buffered(), write)
    input.skip(input.buffered().size)
  }

  decompressor.finish(write)
}

fn run(command: Command) {
  match command {
    :simulate(options) => simulate_cells(options.out.path(), options)
    :compress(recording, options) => compress(recording.path(), options.out.path(), options.depth)
    :decompress(file, options) => decompress(file.path(), options.out.path())
  }
}

const refused: u8 = 1
const could_not_run: u8 = 2

fn complain(exit_code: u8, message: Str) -> u8 {
  io.report(exit_code, "spikes: {system.unquoted_line(message)}")
}

fn main() -> u8 {
  // Nothing fails once the output has been saved, since it's too late to keep the old one.
  claim if io.save_with returned _ { result == 0 }

  command = cli.read<Command>("spikes") catch e { return cli.report(e) }
  run(command) catch failure {
    return match failure {
      train_text.InvalidLine(line) =>
        complain(refused, "line {line.number}: {line.mistake.message}")
      frames.Refusal(reason) => complain(refused, "the file is refused: {reason.message}")
      archive.Malformed(reason) => complain(refused, "the file is refused: {reason.message}")
      OutputIsInput(_) => complain(could_not_run, "the output would overwrite the input")
      io.Error(error) => complain(could_not_run, "{error}")
    }
  }

  0
}
