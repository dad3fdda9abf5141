// Saves the outputs, each whole or not at all, and finds out what a failed save has left behind.
part of main

data CsvIsOutput {}
data MayHaveSaved { error: io.Error }

// Saves the file that -o names.
fn save_output<E>(output: Path, fill: fn(fn([u8]) fails io.Error) fails E | io.Error) {
  catch_late_error(output, end_draft => {
    io.save_with(output, write => {
      var size: Size = 0
      fill(bytes => {
        size += bytes.size
        write(bytes)
      })

      end_draft(size)
    })
  })
}

// Saves the file that -o names, and the CSV if there is one. `fill` is given a function that writes
// to each. Without a CSV, the second drops what it's given.
fn save_outputs<E>(
  output: Path,
  csv: Path?,
  fill: fn(fn([u8]) fails io.Error, fn([u8]) fails io.Error) fails E | io.Error,
) {
  if csv is some(path) {
    save_with_csv(output, path, fill)
  } else {
    save_output(output, write => fill(write, _ => {}))
  }
}

// Two files can't be replaced in one step. So the output is written out in full before the CSV is
// saved, and replaced after it. Then a file that can't be made, or doesn't fit, changes neither.
fn save_with_csv<E>(
  output: Path,
  csv: Path,
  fill: fn(fn([u8]) fails io.Error, fn([u8]) fails io.Error) fails E | io.Error,
) {
  // The CSV's is the only save that a failure can follow.
  claim every io.save_with(saved, _, _) returned _ { succeeds or saved == csv }

  // A Writer can't take /dev/null. A plain save does, and refuses anything else that isn't a file.
  if io.stat(output) is some(found) and found.kind is not :file {
    save_output(output, write => io.save_with(csv, write_csv => fill(write, write_csv)))
    return
  }

  if is_same_place(output, csv) { fail CsvIsOutput {} }
  catch_late_error(output, end_draft => {
    file_changes.save_by_writer(output, (edit file) => {
      io.save_with(csv, write_csv => {
        fill(bytes => file.add(bytes), write_csv)
        file.sync()
      })

      // On a disk that ignores case, two new names only turn out to be one now.
      if io.is_same_file(output, csv) { fail CsvIsOutput {} }
      end_draft(file.position())
    })
  })
}

// Neither file has to exist yet, even behind a link. Where a link leads is only compared.
fn is_same_place(first: Path, second: Path) -> Bool {
  one = file_details.resolve_link(first)
  other = file_details.resolve_link(second)
  io.is_same_file(first, second) or (io.is_within(one, other) and io.is_within(other, one))
}

// A whole new output of `size` bytes, which is about to take the place of the file that it
// `replaces`.
data Draft { size: Size, replaces: io.Stat? }

// A save ends by syncing its folder, so it can fail when it's too late to keep the old output. This
// runs `save`, and turns such a failure into a warning. `save` is given a function to call with the
// new output's size, once all of that has been written.
fn catch_late_error<E>(output: Path, save: fn(fn(Size) fails io.Error) fails E | io.Error) {
  var draft: Draft? = none
  save(size => { draft = Draft { size, replaces: io.stat(output) } }) catch io.Error(error) {
    warn_or_fail(output, draft, error)
  }
}

const at_risk: LogLine = "the disk reported an error, and the file may not survive a power cut"

// `draft` is none if the save failed before all of the new output had been written.
fn warn_or_fail(output: Path, draft: Draft?, error: io.Error) {
  claim succeeds == (is_in_place(output: output) returned true)
  claim succeeds == (Log.line called)
  claim if draft is not none { is_in_place called }

  whole = draft else fail error
  is_saved = is_in_place(output, whole) catch _ { fail MayHaveSaved { error } }
  if not is_saved { fail error }
  Log.line("spikes: warning: \"{system.unquoted_line(output.display())}\" was saved, but {at_risk}")
}

fn is_in_place(output: Path, draft: Draft) -> Bool {
  found = io.stat(output) else return false
  if draft.replaces is some(previous) and found.is_same_file(previous) { return false }
  found.size == draft.size
}
