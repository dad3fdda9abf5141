// Rule 7 in NOTES.md: an input is never overwritten, and a command that fails keeps the old output.
// test/run.sh and test/disk_errors.sh try the same on real files.
import server/scenarios {
  CommandResult, check_all_or_nothing, check_concurrent, main_host, read_file, read_file_bytes,
  remove_file, run_command, start_command, write_file,
}
import ../main {
  expect_old_file, failure, four_cells, four_cells_csv, old_text, recording, save_packed,
  saved_bytes, with_tool, with_tool_that_warns,
}

// Outputs that mustn't be saved.

test "an input is never overwritten" with scenarios {
  with_tool(() => {
    expect run_command("{each("compress", "decompress", "bin --seconds 3")} in -o ./in")
      == failure(2, "the output would overwrite the input")
    expect read_file("in") == recording
  })
}

test "the CSV is never saved over the input or the compressed file" with scenarios {
  with_tool(() => {
    expect run_command("compress in -o {each("old", "/dev/null")} --csv ./in")
      == failure(2, "the output would overwrite the input")
    for output in ["old", "new"] {
      expect run_command("compress in -o {output} --csv ./{output}")
        == failure(2, "the CSV and the compressed file need different names")
    }

    expect read_file("in") == recording and read_file("new") is none
    expect_old_file()
  })
}

test "two new names that differ only in case aren't taken for two files" with scenarios {
  with_tool(() => {
    main_host().edit_disk(disk => { disk.ignores_case = true })
    ended = run_command("compress in -o new --csv NEW")
    expect ended.exit_code == 2 and ended.stderr.contains("need different names")
  })
}

// Failures before the save ends.

const old_csv = "keep me too"

fn expect_both_old_files() {
  expect read_file("old") == old_text and read_file("csv") == old_csv
}

test "a bad recording or a missing folder leaves both old outputs alone" with scenarios {
  with_tool(() => {
    write_file("csv", old_csv)
    write_file("bad", "cell a 10\ncell b 10\n4\n4\n")
    expect run_command("compress bad -o {each("old", "/dev/null")} --csv csv")
      == failure(1, "line 4: each spike has to be in a later bin than the one before")
    expect run_command("compress in -o x/old --csv csv")
      == failure(2, "\"x/old\": no such file or folder")
    expect run_command("compress in -o old --csv x/csv")
      == failure(2, "\"x/csv\": no such file or folder")
    expect_both_old_files()
  })
}

test "wherever the disk fills up, both outputs are old or both are new" with scenarios {
  with_tool(() => {
    write_file("cells", four_cells)
    expect run_command("compress cells -o plain").exit_code == 0
    packed = saved_bytes("plain")
    write_file("csv", old_csv)

    room = each(0..40) * 10
    main_host().edit_disk(disk => { disk.free_bytes = room })
    ended = run_command("compress cells -o old --csv csv")
    if room >= packed.size + four_cells_csv.size {
      expect ended.exit_code == 0
      expect read_file_bytes("old") == packed and read_file("csv") == four_cells_csv
    } else {
      expect ended.exit_code == 2 and ended.stderr.contains("the disk is full")
      expect_both_old_files()
    }
  })
}

test "whatever fails, the output is the old one or the new one" with scenarios {
  set_time_limit(120s)
  with_tool_that_warns(() => {
    save_packed()
    check_all_or_nothing(
      each(
        "simulate --seconds 1 -o old",
        "compress in -o old",
        "decompress packed -o old",
        "bin times -o old --seconds 3",
        "compress in -o /dev/null --csv old",
        "compress in -o old --csv /dev/null",
      )
    )
  })
}

// They're replaced one after the other, so a kill can come between them.
test "whatever fails, the CSV and the compressed file are each the old one or the new one"
    with scenarios {
  set_time_limit(120s)
  with_tool_that_warns(() => {
    write_file("csv", old_csv)
    check_all_or_nothing("compress in -o old --csv csv", ignored_files: [each("csv", "old")])
  })
}

// Disk errors that may come after the output has been replaced.

// Each way to save the file that -o names, and how many syncs that takes.
table Saver         | command: Str            | syncs: Int {
  simulate          | "simulate --seconds 1"  | 2
  bin               | "bin times --seconds 3" | 2
  compress          | "compress in"           | 2
  compress_with_csv | "compress in --csv csv" | 5
  decompress        | "decompress packed"     | 2
}

const late_warning = "spikes: warning: \"old\" was saved, but the disk reported an error, "
  + "and the file may not survive a power cut\n"

test "a command whose very last sync fails exits with 0 and a warning" with scenarios {
  with_tool(() => {
    save_packed()
    saver = each(Saver.all)
    good = run_command("{saver.command} -o new")
    main_host().edit_disk(disk => { disk.syncs_before_failure = saver.syncs - 1 })
    expect run_command("{saver.command} -o old") == CommandResult { ..good, stderr: late_warning }
    expect read_file_bytes("old") == read_file_bytes("new")
  })
}

// Runs a command, with a failure of the call on the disk that comes after `good_calls` others.
// Returns none if it made no more calls than that.
fn run_with_disk_error(command: Str, good_calls: Int) -> CommandResult? {
  main_host().edit_disk(disk => { disk.failing_calls = [good_calls] })
  ended = run_command(command)
  var has_failed = false
  main_host().edit_disk(disk => { has_failed = disk.failing_calls.take().is_empty() })
  if has_failed { ended } else { none }
}

test "whichever call on the disk fails, the exit code is 0 just if the output was replaced"
    with scenarios {
  set_time_limit(120s)
  with_tool(() => {
    save_packed()
    command = each(Saver.all).command
    expect run_command("{command} -o good").exit_code == 0
    new = saved_bytes("good")

    // An old file of the same size is the easiest to take for the new one.
    had: List<u8>? = each(none, copy old_text.bytes, List.filled(new.size, u8('x')))
    var good_calls = 0, warnings = 0
    loop {
      write_file("old", had else [])
      if had is none { remove_file("old") }
      ended = run_with_disk_error("{command} -o old", good_calls) else break
      if ended.exit_code == 0 {
        expect read_file_bytes("old") == new
        expect ended.stderr == "" or ended.stderr == late_warning
        if ended.stderr == late_warning { warnings += 1 }
      } else {
        expect ended.exit_code == 2 and read_file_bytes("old") == had
      }

      good_calls += 1
    }

    expect warnings > 0
  })
}

test "a command says so if the disk won't even show whether the output was replaced"
    with scenarios {
  with_tool(() => {
    expect run_command("simulate --seconds 1 -o good") == CommandResult {}
    var unknown = 0
    for good_calls in 0..40 {
      write_file("old", old_text)
      main_host().edit_disk(disk => { disk.failing_calls = [good_calls] + List.filled(100, 0) })
      ended = run_command("simulate --seconds 1 -o old")
      main_host().edit_disk(disk => { disk.failing_calls = [] })
      is_old = read_file("old") == old_text
      expect is_old != (read_file("old") == read_file("good"))
      if ended.stderr.contains("can't tell whether it was replaced") {
        expect ended.exit_code == 2
        unknown += 1
      } else {
        expect ended.exit_code == if is_old { 2 } else { 0 }
      }
    }

    expect unknown > 0
  })
}

// Readers that leave early, and runs that overlap.

test "a reader that leaves the report unread doesn't make compress fail" with scenarios {
  with_tool(() => {
    command = start_command("compress in -o old")
    command.close_output()
    expect command.wait_for_exit(1s) == 0 and command.stderr() == ""
    save_packed()
    expect saved_bytes("old") == saved_bytes("packed")
  })
}

test "a reader that leaves the merges unread doesn't make bin fail" with scenarios {
  with_tool(() => {
    write_file("times", "a,0\na,0")
    command = start_command("bin times -o old --seconds 1 --merge")
    command.close_output()
    expect command.wait_for_exit(1s) == 0 and command.stderr() == ""
    expect read_file("old") == "cell a 1000\n0\n"
  })
}

test "a reader that leaves the report unread doesn't cut the CSV short" with scenarios {
  with_tool(() => {
    write_file("cells", four_cells)
    command = start_command("compress cells -o packed --csv csv")
    command.close_output()
    expect command.wait_for_exit(1s) == 0 and command.stderr() == ""
    expect read_file("csv") == four_cells_csv
  })
}

test "two commands that share a file act as if one ran after the other" with scenarios {
  with_tool(() => {
    save_packed()
    check_concurrent(
      "compress in -o packed -d 1",
      each("compress in -o packed", "decompress packed -o out", "bin times -o packed --seconds 3"),
    )
  })
}

test "two depths that are tried at once leave the CSV of one of them" with scenarios {
  with_tool(() => {
    check_concurrent("compress in -o one --csv csv -d 1", "compress in -o /dev/null --csv csv")
  })
}
