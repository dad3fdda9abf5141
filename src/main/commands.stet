// What each of the four commands reads, works out and saves.
part of main

data OutputIsInput {}
data TimesAreNotAFile {}

fn simulate_cells(output: Path, options: Simulate) {
  save_output(output, write => {
    if options.times {
      retina.record_times(options.cells, options.seconds, options.seed, (name, micros) => {
        write(times_text.line_of(name, micros))
      })
    } else {
      var text = ""
      retina.record(options.cells, options.seconds, options.seed, line => {
        write_line(line, edit text, write)
      })
    }
  })
}

// What was merged is printed within the save, so that a failure to print it keeps the old output.
fn bin_times(input: Path, output: Path, options: Bin) {
  claim before io.save_with(saved, _, _) { io.is_same_file(input, saved) returned false }

  if io.is_same_file(input, output) { fail OutputIsInput {} }
  times = io.open(input)
  if times.stat().kind is not :file { fail TimesAreNotAFile {} }
  save_output(output, write => {
    tallies = times.fail_if_changed(() => write_binned(times, options, write))
    print_report(binning.merge_report(tallies))
  })
}

// The first reading checks and counts the times, and each later one writes a batch of cells.
fn write_binned(times: io.File, options: Bin, write: fn([u8]) fails io.Error) -> List<Tally> {
  tallies = read_times(times, options, _ => {})
  var cells = Regrouper(tallies), text = ""
  while not cells.is_done() {
    cells.start_reading(line => write_line(line, edit text, write))
    again = read_times(times, options, spike => {
      cells.add(spike, line => write_line(line, edit text, write))
    })

    cells.end_reading(again, line => write_line(line, edit text, write))
  }

  tallies
}

fn read_times<E>(times: io.File, options: Bin, keep: fn(Kept) fails E) -> List<Tally> {
  var binner = Binner(Grid { length: options.seconds, width: options.width }, options.merge)
  var reader = times.reader()
  each_line(edit reader, line => {
    if binner.add_line(line) is some(spike) { keep(spike) }
  })

  binner.tallies()
}

// The report is printed within the save, so that a failure to print it keeps the old outputs.
fn compress(input: Path, output: Path, csv: Path?, depth: Depth) {
  claim before io.save_with(saved, _, _) { io.is_same_file(input, saved) returned false }
  claim before file_changes.save_by_writer(saved, _, _) {
    io.is_same_file(input, saved) returned false
  }

  if io.is_same_file(input, output) { fail OutputIsInput {} }
  if csv is some(path) and io.is_same_file(input, path) { fail OutputIsInput {} }
  var recording = io.reader(input)
  save_outputs(output, csv, (write, write_csv) => {
    write_csv(report.csv_heading)
    write_compressed(edit recording, depth, write, summary => {
      // Without a CSV the line would be dropped, so it isn't worth making.
      if csv is not none { write_csv(report.csv_line(summary, depth)) }
    })
  })
}

fn write_compressed(
  edit recording: io.Reader,
  depth: Depth,
  write: fn([u8]) fails io.Error,
  add_to_csv: fn(Summary) fails io.Error,
) {
  var compressor = archive.Compressor(depth), report = Report(depth)
  each_line(edit recording, line => {
    compressor.add_line(line, next => deliver(next, edit report, write, add_to_csv))
  })

  compressor.finish(next => deliver(next, edit report, write, add_to_csv))
  print_report(report.finish())
}

fn deliver(
  output: archive.Output,
  edit report: Report,
  write: fn([u8]) fails io.Error,
  add_to_csv: fn(Summary) fails io.Error,
) {
  match output {
    :bytes(bytes) => write(bytes)
    :summary(summary) => {
      add_to_csv(summary)
      report.add(summary, print_report)
    }
  }
}

// The output only appears if the whole input is accepted, since a failure abandons the save.
fn decompress(input: Path, output: Path) {
  claim before io.save_with(saved, _, _) { io.is_same_file(input, saved) returned false }
  claim if succeeds {
    any restore(reader, _) returned _ { reader.name == input.display() }
  }

  if io.is_same_file(input, output) { fail OutputIsInput {} }
  var pieces = io.reader(input)
  save_output(output, write => restore(edit pieces, write))
}

fn restore(edit input: io.Reader, write: fn([u8]) fails io.Error) {
  // The reader has all of the file ahead of it.
  proved require input.position() == 0 and input.end == system.no_limit

  // It succeeds only if the whole file is a good one, to its last byte.
  claim every contents: List<u8> {
    if succeeds and io.holds(old input.name, contents) { frames.payloads_in(contents) is not none }
  }

  var decompressor = archive.Decompressor()
  while input.fill(1) > 0 {
    invariant every contents: List<u8> {
      if io.holds(old input.name, contents) {
        input.position() <= contents.size and decompressor.file.fed == contents[..input.position()]
      }
    }

    decompressor.feed(input.buffered(), write)
    input.skip(input.buffered().size)
  }

  decompressor.finish(write)
}
