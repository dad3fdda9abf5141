// Rules 1 and 3 in NOTES.md: a recording comes back exactly. A bad one is refused, and so is a
// damaged file.
import server/scenarios { CommandResult, read_file, run_command, write_file }
import ../main { expect_refusal, failure, recording, save_packed, saved_bytes, with_tool }

test "a recording comes back" with scenarios {
  with_tool(() => {
    expect run_command("compress in -o packed {each("", "-d 0", "--depth 64")}").exit_code == 0
    expect run_command("decompress packed -o out") == CommandResult {}
    expect read_file("out") == recording
  })
}

test "simulated cells come back" with scenarios {
  with_tool(() => {
    expect run_command("simulate -o cells --cells 6 --seconds 2") == CommandResult {}
    report = run_command("compress cells -o packed").stdout
    expect report.contains("memoryless-1") and report.contains("sustained-2")
    expect run_command("decompress packed -o out") == CommandResult {}
    expect read_file("out") == read_file("cells")
  })
}

test "binned times are compressed at their width, and come back" with scenarios {
  with_tool(() => {
    expect run_command("bin times -o cells --seconds 2.001 --width 4") == CommandResult {}
    expect read_file("cells") == "cell b 501 4ms\n0\n1\n250\n500\ncell a 501 4ms\n0\n10\n43\n"

    report = """
      Bits per spike, from the firing rate only, and with 32 bins of history:

      cell  bins  width  spikes   Hz  rate only  actual   saved
      b      501    4ms       4  2.0      8.406  10.000  -19.0%
      a      501    4ms       3  1.5      8.822  10.667  -20.9%

      """
    expect run_command("compress cells -o packed") == CommandResult { stdout: report }
    expect run_command("decompress packed -o back") == CommandResult {}
    expect read_file("back") == read_file("cells")
    expect run_command("compress back -o packed --depth 8")
      == CommandResult { stdout: report.replace("32 bins", "8 bins") }
  })
}

test "a mistake in a recording is reported, and leaves the old output alone" with scenarios {
  with_tool(() => {
    write_file("bad", "cell a 10\n4\n4\n")
    expect_refusal(
      "compress bad",
      "line 3: each spike has to be in a later bin than the one before",
    )
  })
}

test "a truncated file is refused, and leaves no output" with scenarios {
  with_tool(() => {
    save_packed()
    file = saved_bytes("packed")
    for size in 0..file.size {
      write_file("cut", file[..size])
      expect run_command("decompress cut -o out")
        == failure(1, "the file is refused: it's cut short, or a size in it is damaged")
      expect read_file("out") is none
    }
  })
}

test "a damaged file is refused, and leaves the old output alone" with scenarios {
  with_tool(() => {
    save_packed()
    var file = saved_bytes("packed")
    file[file.size - 1] ^= 1
    write_file("damaged", file)
    expect_refusal(
      "decompress damaged",
      "the file is refused: it's damaged: a checksum doesn't match",
    )
  })
}
