// The `spikes` command. This is the only module that touches files.
import cli
import file_changes
import file_details
import io
import system
import ./archive { Summary }
import ./binning { Binner, Kept, Tally }
import ./context_tree { Depth }
import ./frames
import ./grid { Grid, Length }
import ./lines
import ./regroup { Regrouper }
import ./report { Report }
import ./retina
import ./times_text
import ./train_text { Line }
import ./width { Width }

// Compresses spike trains by context-tree weighting, to measure what a neuron's past predicts.
type Command =
  | simulate(Simulate)                       // make a recording of simulated retinal cells
  | bin(times: cli.File, Bin)                // make a recording from lines of NAME,TIME
  | compress(recording: cli.File, Compress)  // compress a recording, and report each cell's cost
  | decompress(file: cli.File, Decompress)   // restore a recording

data Simulate {
  out: cli.File,                  // where to save the recording
  cells: CellCount = 5,           // how many cells, which take the five kinds in turn
  seconds: retina.Seconds = 600,  // how long to record each cell for, in bins of 1 ms
  seed: Int = 1,                  // the same seed gives the same spikes
  times: Bool,                    // write lines of NAME,TIME for `bin`, in place of a recording
}

type CellCount = Int where 1 <= it

data Bin {
  out: cli.File,  // where to save the recording
  seconds: Length,  // how long the cells were recorded for
  width: Width = width.one_ms,  // how long a bin lasts, in milliseconds
  merge: Bool,  // count a cell's spikes in one bin as one, and say how many were lost
}

data Compress {
  out: cli.File,      // where to save the compressed file
  depth: Depth = 32,  // the most bins of history to use
  csv: cli.File?,     // where to save the report's figures as well, as CSV
}

data Decompress {
  out: cli.File,  // where to save the recording
}

Command is cli.Cli
Simulate is cli.Cli { out as "-o --out FILE" }

Bin is cli.Cli {
  out as "-o --out FILE", seconds as "--seconds S", width as "--width MS"
}

Compress is cli.Cli {
  out as "-o --out FILE", depth as "-d --depth BINS", csv as "--csv FILE"
}

Decompress is cli.Cli { out as "-o --out FILE" }

data OutputIsInput {}
data CsvIsOutput {}
data TimesAreNotAFile {}
data MayHaveSaved { error: io.Error }

// A file is only ever changed by a save, which happens whole or not at all. A Writer can only
// come from such a save.
claim never uses files except [
  files.read,
  io.save_with,
  file_changes.save_by_writer,
  file_changes.Writer.add,
  file_changes.Writer.sync,
]

// Every save is synced, so that it survives a power cut.
claim before io.save_with(_, durable, _) { durable }
claim before file_changes.save_by_writer(_, durable, _) { durable }

// A whole new output of `size` bytes, which is about to take the place of the file that it
// `replaces`.
data Draft { size: Size, replaces: io.Stat? }

// Saves the file that -o names.
fn save_output<E>(output: Path, fill: fn(fn([u8]) fails io.Error) fails E | io.Error) {
  var draft: Draft? = none
  io.save_with(output, write => {
    var size: Size = 0
    fill(bytes => {
      size += bytes.size
      write(bytes)
    })

    draft = Draft { size, replaces: io.stat(output) }
  }) catch io.Error(error) {
    warn_or_fail(output, draft, error)
  }
}

const at_risk: LogLine = "the disk reported an error, and the file may not survive a power cut"

// A save ends by syncing its folder, so it can fail when it's too late to keep the old output.
// `draft` is none if it failed before all of the new one had been written.
fn warn_or_fail(output: Path, draft: Draft?, error: io.Error) {
  claim succeeds == (is_in_place(output: output) returned true)
  claim succeeds == (Log.line called)
  claim if draft is not none { is_in_place called }

  whole = draft else fail error
  is_saved = is_in_place(output, whole) catch _ { fail MayHaveSaved { error } }
  if not is_saved { fail error }
  Log.line("spikes: warning: \"{system.unquoted_line(output.display())}\" was saved, but {at_risk}")
}

fn is_in_place(output: Path, draft: Draft) -> Bool {
  found = io.stat(output) else return false
  if draft.replaces is some(previous) and found.is_same_file(previous) { return false }
  found.size == draft.size
}

fn simulate_cells(output: Path, options: Simulate) {
  save_output(output, write => {
    if options.times {
      retina.record_times(options.cells, options.seconds, options.seed, (name, micros) => {
        write(times_text.line_of(name, micros))
      })
    } else {
      var text = ""
      retina.record(options.cells, options.seconds, options.seed, line => {
        write_line(line, edit text, write)
      })
    }
  })
}

// What was merged is printed within the save, so that a failure to print it keeps the old output.
fn bin_times(input: Path, output: Path, options: Bin) {
  claim before io.save_with(saved, _, _) { io.is_same_file(input, saved) returned false }

  if io.is_same_file(input, output) { fail OutputIsInput {} }
  times = io.open(input)
  if times.stat().kind is not :file { fail TimesAreNotAFile {} }
  save_output(output, write => {
    tallies = times.fail_if_changed(() => write_binned(times, options, write))
    print_report(binning.merge_report(tallies))
  })
}

// The first reading checks and counts the times, and each later one writes a batch of cells.
fn write_binned(times: io.File, options: Bin, write: fn([u8]) fails io.Error) -> List<Tally> {
  tallies = read_times(times, options, _ => {})
  var cells = Regrouper(tallies), text = ""
  while not cells.is_done() {
    cells.start_reading(line => write_line(line, edit text, write))
    again = read_times(times, options, spike => {
      cells.add(spike, line => write_line(line, edit text, write))
    })

    cells.end_reading(again, line => write_line(line, edit text, write))
  }

  tallies
}

fn read_times<E>(times: io.File, options: Bin, keep: fn(Kept) fails E) -> List<Tally> {
  var binner = Binner(Grid { length: options.seconds, width: options.width }, options.merge)
  each_line(times.reader(), line => {
    if binner.add_line(line) is some(spike) { keep(spike) }
  })

  binner.tallies()
}

fn each_line<E>(take input: io.Reader, handle: fn([u8]) fails E | io.Error) {
  var splitter = lines.Splitter()
  while input.fill(1) > 0 {
    splitter.feed(input.buffered(), handle) catch lines.TooLong(line) {
      fail io.Error { path: input.name, reason: :too_large, line_number: line.number }
    }

    input.skip(input.buffered().size)
  }

  splitter.finish(handle)
}

fn write_line(line: Line, edit buffer: Text, write: fn([u8]) fails io.Error) {
  buffer.clear()
  line.add_to(edit buffer)
  write(buffer)
}

// The report is printed within the save, so that a failure to print it keeps the old outputs.
fn compress(input: Path, output: Path, csv: Path?, depth: Depth) {
  claim before io.save_with(saved, _, _) { io.is_same_file(input, saved) returned false }
  claim before file_changes.save_by_writer(saved, _, _) {
    io.is_same_file(input, saved) returned false
  }

  if io.is_same_file(input, output) { fail OutputIsInput {} }
  if csv is some(path) and io.is_same_file(input, path) { fail OutputIsInput {} }
  var reader: io.Reader? = io.reader(input)
  if csv is some(path) {
    save_with_csv(output, path, (write, write_csv) => {
      write_csv(report.csv_heading)
      write_compressed(reader.take(), depth, write, cell => write_csv(report.csv_line(cell, depth)))
    })
  } else {
    save_output(output, write => write_compressed(reader.take(), depth, write, _ => {}))
  }
}

// Two files can't be replaced in one step. So the output is written out in full before the CSV is
// saved, and replaced after it. Then a file that can't be made, or doesn't fit, changes neither.
fn save_with_csv<E>(
  output: Path,
  csv: Path,
  fill: fn(fn([u8]) fails io.Error, fn([u8]) fails io.Error) fails E | io.Error,
) {
  // The CSV's is the only save that a failure can follow.
  claim every io.save_with(saved, _, _) returned _ { succeeds or saved == csv }

  // A Writer can't take /dev/null. A plain save does, and refuses anything else that isn't a file.
  if io.stat(output) is some(found) and found.kind is not :file {
    save_output(output, write => io.save_with(csv, write_csv => fill(write, write_csv)))
    return
  }

  if is_same_place(output, csv) { fail CsvIsOutput {} }
  var draft: Draft? = none
  file_changes.save_by_writer(output, (edit file) => {
    io.save_with(csv, write_csv => {
      fill(bytes => file.add(bytes), write_csv)
      file.sync()
    })

    // On a disk that ignores case, two new names only turn out to be one now.
    if io.is_same_file(output, csv) { fail CsvIsOutput {} }
    draft = Draft { size: file.position(), replaces: io.stat(output) }
  }) catch io.Error(error) {
    warn_or_fail(output, draft, error)
  }
}

// Neither file has to exist yet, even behind a link. Where a link leads is only compared.
fn is_same_place(first: Path, second: Path) -> Bool {
  one = file_details.resolve_link(first)
  other = file_details.resolve_link(second)
  io.is_same_file(first, second) or (io.is_within(one, other) and io.is_within(other, one))
}

fn write_compressed(
  take reader: io.Reader?,
  depth: Depth,
  write: fn([u8]) fails io.Error,
  add_to_csv: fn(Summary) fails io.Error,
) {
  var compressor = archive.Compressor(depth), report = Report(depth)
  recording = take reader else panic("a file is filled only once")
  each_line(recording, line => {
    compressor.add_line(line, next => deliver(next, edit report, write, add_to_csv))
  })

  compressor.finish(next => deliver(next, edit report, write, add_to_csv))
  print_report(report.finish())
}

fn deliver(
  output: archive.Output,
  edit report: Report,
  write: fn([u8]) fails io.Error,
  add_to_csv: fn(Summary) fails io.Error,
) {
  match output {
    :bytes(bytes) => write(bytes)
    :summary(summary) => {
      add_to_csv(summary)
      report.add(summary, print_report)
    }
  }
}

// A reader that leaves early, as `head` does, has had all that it wants.
fn print_report(text: Str) {
  io.write_stdout(text) catch io.Error { reason: :closed, .. } {}
}

// The output only appears if the whole input is accepted, since a failure abandons the save.
fn decompress(input: Path, output: Path) {
  claim before io.save_with(saved, _, _) { io.is_same_file(input, saved) returned false }
  claim if succeeds {
    any restore(reader, _) returned _ { reader.name == input.display() }
  }

  if io.is_same_file(input, output) { fail OutputIsInput {} }
  var pieces = io.reader(input)
  save_output(output, write => restore(edit pieces, write))
}

fn restore(edit input: io.Reader, write: fn([u8]) fails io.Error) {
  require input.position() == 0 and input.end == system.no_limit

  // It succeeds only if the whole file is a good one, to its last byte.
  claim every contents: List<u8> {
    if succeeds and io.holds(old input.name, contents) { frames.payloads_in(contents) is not none }
  }

  var decompressor = archive.Decompressor()
  while input.fill(1) > 0 {
    invariant every contents: List<u8> {
      if io.holds(old input.name, contents) {
        input.position() <= contents.size and decompressor.file.fed == contents[..input.position()]
      }
    }

    decompressor.feed(input.buffered(), write)
    input.skip(input.buffered().size)
  }

  decompressor.finish(write)
}

fn run(command: Command) {
  match command {
    :simulate(options) => simulate_cells(options.out.path(), options)
    :bin(times, options) => bin_times(times.path(), options.out.path(), options)
    :compress(recording, options) =>
      compress(recording.path(), options.out.path(), options.csv?.path(), options.depth)
    :decompress(file, options) => decompress(file.path(), options.out.path())
  }
}

const refused: u8 = 1
const could_not_run: u8 = 2

fn complain(exit_code: u8, message: Str) -> u8 {
  io.report(exit_code, "spikes: {system.unquoted_line(message)}")
}

fn main() -> u8 {
  // Nothing fails once the output has been saved, since it's too late to keep the old one.
  // The CSV comes first, so a failure can follow its save.
  claim not io.save_with returned _ or result == 0 or save_with_csv failed _
  claim if file_changes.save_by_writer returned _ { result == 0 }

  // Nor once a save that reported an error has been found in place.
  claim if is_in_place returned true { result == 0 }
  claim not is_in_place returned true or warn_or_fail returned _

  // That's the only way for a failed save to end in 0.
  claim result != 0
    or (io.save_with never failed and file_changes.save_by_writer never failed)
    or is_in_place returned true

  command = cli.read<Command>("spikes") catch e { return cli.report(e) }
  run(command) catch failure {
    return match failure {
      train_text.InvalidLine(line) =>
        complain(refused, "line {line.number}: {line.mistake.message}")
      binning.InvalidLine(line) => complain(refused, "line {line.number}: {line.mistake.message}")
      frames.Refusal(reason) => complain(refused, "the file is refused: {reason.message}")
      archive.Malformed(reason) => complain(refused, "the file is refused: {reason.message}")
      OutputIsInput(_) => complain(could_not_run, "the output would overwrite the input")
      CsvIsOutput(_) =>
        complain(could_not_run, "the CSV and the compressed file need different names")
      TimesAreNotAFile(_) =>
        complain(could_not_run, "the times have to be in a file, since they're read more than once")
      regroup.TimesChanged(_) => complain(could_not_run, "the times changed while they were read")
      MayHaveSaved(save) =>
        complain(could_not_run, "{save.error}, and can't tell whether it was replaced")
      io.Error(error) => complain(could_not_run, "{error}")
    }
  }

  0
}
