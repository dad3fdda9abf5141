// The `spikes` command. This file runs it, and turns each failure into a message and an exit code.
// The files in src/main/ are parts of the same module, which is the only one that touches files.
part main/commands, main/saving, main/streams

import cli
import file_changes
import file_details
import io
import system
import ./archive { Summary }
import ./binning { Binner, Kept, Tally }
import ./command_line { Bin, Command, Simulate }
import ./context_tree { Depth }
import ./frames
import ./grid { Grid }
import ./lines
import ./mistakes { InvalidLine, Mistake }
import ./regroup { Regrouper }
import ./report { Report }
import ./retina
import ./times_text
import ./train_text { Line }

// A file is only ever changed by a save, which happens whole or not at all. A Writer can only
// come from such a save.
claim never uses files except [
  files.read,
  io.save_with,
  file_changes.save_by_writer,
  file_changes.Writer.add,
  file_changes.Writer.sync,
]

// Every save is synced, so that it survives a power cut.
claim before io.save_with(_, durable, _) { durable }
claim before file_changes.save_by_writer(_, durable, _) { durable }

// The terms of the promise that `main` makes. The CSV is saved first, so a save that returned isn't
// the output's if `save_with_csv` went on to fail.
spec fn is_output_saved() -> Bool {
  (io.save_with returned _ and save_with_csv never failed) or file_changes.save_by_writer returned _
}

spec fn is_output_found_in_place() -> Bool { is_in_place returned true }

spec fn has_warned() -> Bool { warn_or_fail returned _ }

spec fn has_no_failed_save() -> Bool {
  io.save_with never failed and file_changes.save_by_writer never failed
}

fn run(command: Command) {
  // A step toward that promise. Without it, `restore`'s `proved require` isn't proved.
  claim fails or has_no_failed_save() or is_output_found_in_place()

  match command {
    :simulate(options) => simulate_cells(options.out.path(), options)
    :bin(times, options) => bin_times(times.path(), options.out.path(), options)
    :compress(recording, options) =>
      compress(recording.path(), options.out.path(), options.csv?.path(), options.depth)
    :decompress(file, options) => decompress(file.path(), options.out.path())
  }
}

const refused: u8 = 1
const could_not_run: u8 = 2

fn complain(exit_code: u8, message: Str) -> u8 {
  io.report(exit_code, "spikes: {system.unquoted_line(message)}")
}

fn main() -> u8 {
  // The exit code tells what became of the output. It's 0 if that was saved, and 0 with a warning
  // if it was found in place after an error. No other failed save ends in 0.
  claim if is_output_saved() or is_output_found_in_place() { result == 0 }
  claim has_warned() or not is_output_found_in_place()
  claim result != 0 or has_no_failed_save() or is_output_found_in_place()

  command = cli.read<Command>("spikes") catch e { return cli.report(e) }
  run(command) catch failure {
    return match failure {
      InvalidLine(line) => complain(refused, "line {line.number}: {line.mistake.message}")
      frames.Refusal(reason) => complain(refused, "the file is refused: {reason.message}")
      archive.Malformed(reason) => complain(refused, "the file is refused: {reason.message}")
      OutputIsInput(_) => complain(could_not_run, "the output would overwrite the input")
      CsvIsOutput(_) =>
        complain(could_not_run, "the CSV and the compressed file need different names")
      TimesAreNotAFile(_) =>
        complain(could_not_run, "the times have to be in a file, since they're read more than once")
      regroup.TimesChanged(_) => complain(could_not_run, "the times changed while they were read")
      MayHaveSaved(save) =>
        complain(could_not_run, "{save.error}, and can't tell whether it was replaced")
      io.Error(error) => complain(could_not_run, "{error}")
    }
  }

  0
}
