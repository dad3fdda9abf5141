// These tests run the real main on a simulated machine.
import server/scenarios {
  CommandResult, check_all_or_nothing, check_concurrent, read_file, read_file_bytes, run_command,
  start_command, write_file,
}

const recording = "cell pairs 100\n10\n12\n30\n32\n50\n52\n70\n72\n90\n92\ncell quiet 40\n"

fn with_tool(scene: fn()) {
  scenarios.run(main, autostart: false, files: [("in", recording), ("old", "keep me")], scene)
}

fn compressed_recording() -> List<u8> {
  expect run_command("compress in -o packed").exit_code == 0
  read_file_bytes("packed") else panic("compress saved nothing")
}

fn failure(exit_code: u8, message: Str) -> CommandResult {
  CommandResult { exit_code, stderr: "spikes: {message}\n" }
}

test "a recording comes back" with scenarios {
  with_tool(() => {
    expect run_command("compress in -o packed {each("", "-d 0", "--depth 64")}").exit_code == 0
    expect run_command("decompress packed -o out") == CommandResult {}
    expect read_file("out") == recording
  })
}

test "simulated cells come back" with scenarios {
  with_tool(() => {
    expect run_command("simulate -o cells --cells 6 --seconds 2") == CommandResult {}
    report = run_command("compress cells -o packed").stdout
    expect report.contains("memoryless-1") and report.contains("sustained-2")
    expect run_command("decompress packed -o out") == CommandResult {}
    expect read_file("out") == read_file("cells")
  })
}

test "the report's actual bits are those in the file" with scenarios {
  with_tool(() => {
    write_file("one", recording.cut_text("cell quiet").0)
    report = run_command("compress one -o packed").stdout
    file = read_file_bytes("packed") else panic("compress saved nothing")

    // The signature and the end take 13 bytes, the header 22, and the block 12 besides its code.
    actual = (8.0 * F64(file.size - 47) / 10.0).to_fixed(3)
    expect report.lines()[3].words().list()[..6] == ["pairs", "100", "10", "100.0", "4.690", actual]
  })
}

test "a truncated file is refused, and leaves no output" with scenarios {
  with_tool(() => {
    file = compressed_recording()
    for size in 0..file.size {
      write_file("cut", file[..size])
      expect run_command("decompress cut -o out")
        == failure(1, "the file is refused: it's cut short, or a size in it is damaged")
      expect read_file("out") is none
    }
  })
}

test "a damaged file is refused, and leaves the old output alone" with scenarios {
  with_tool(() => {
    var file = compressed_recording()
    file[file.size - 1] ^= 1
    write_file("damaged", file)
    expect run_command("decompress damaged -o old")
      == failure(1, "the file is refused: it's damaged: a checksum doesn't match")
    expect read_file("old") == "keep me"
  })
}

test "a mistake in a recording is reported, and leaves the old output alone" with scenarios {
  with_tool(() => {
    write_file("bad", "cell a 10\n4\n4\n")
    expect run_command("compress bad -o old")
      == failure(1, "line 3: each spike has to be in a later bin than the one before")
    expect read_file("old") == "keep me"
  })
}

test "a reader that leaves the report unread doesn't make compress fail" with scenarios {
  with_tool(() => {
    command = start_command("compress in -o old")
    command.close_output()
    expect command.wait_for_exit(1s) == 0 and command.stderr() == ""
    expect read_file_bytes("old") == compressed_recording()
  })
}

test "an input is never overwritten" with scenarios {
  with_tool(() => {
    expect run_command("{each("compress", "decompress")} in -o ./in")
      == failure(2, "the output would overwrite the input")
    expect read_file("in") == recording
  })
}

test "a missing file or a wrong option exits with 2" with scenarios {
  with_tool(() => {
    expect run_command("compress x -o out") == failure(2, "\"x\": no such file or folder")
    expect run_command("compress in -o out --depth 65").exit_code == 2
    expect run_command("simulate -o out {each("--cells", "--seconds")} 0").exit_code == 2
    expect read_file("out") is none
  })
}

test "whatever fails, the output is the old one or the new one" with scenarios {
  with_tool(() => {
    _ = compressed_recording()
    check_all_or_nothing(
      each("simulate --seconds 1 -o old", "compress in -o old", "decompress packed -o old")
    )
  })
}

test "two commands that share a file act as if one ran after the other" with scenarios {
  with_tool(() => {
    _ = compressed_recording()
    check_concurrent(
      "compress in -o packed -d 1",
      each("compress in -o packed", "decompress packed -o out"),
    )
  })
}
