// These tests run the real main on a simulated machine.
import server/scenarios {
  CommandResult, check_all_or_nothing, check_concurrent, read_file, read_file_bytes, run_command,
  start_command, write_file, main_host, remove_file,
}

pub const recording = "cell pairs 100\n10\n12\n30\n32\n50\n52\n70\n72\n90\n92\ncell quiet 40\n"

// What the file "old" holds at first.
pub const old_text = "keep me"

const mixed_times = """
  # two mixed cells
  unit,spike_time
  b,0
  a, 0.0039999999999999999999
  b,0.004

  a,4.3e-02
  a,0.172
  b,1
  b,2.0005

  """

fn with_program(program: concurrent fn() -> u8, scene: fn()) {
  scenarios.run(
    program,
    autostart: false,
    files: [("in", recording), ("times", mixed_times), ("old", old_text)],
    scene,
  )
}

pub fn with_tool(scene: fn()) { with_program(main, scene) }

// check_all_or_nothing takes an exit code of 0 as a promise that the output survives a power cut.
// A run that warns has withdrawn that promise, so this gives it a code of its own.
fn main_or_warning() -> u8 {
  with Log = system.FakeLog.new() {
    exit_code = main()
    if exit_code == 0 and not Log.lines.is_empty() { 3 } else { exit_code }
  }
}

pub fn with_tool_that_warns(scene: fn()) { with_program(main_or_warning, scene) }

pub fn saved_bytes(name: Str) -> List<u8> { read_file_bytes(name) else panic("nothing was saved") }

// Compresses `recording` into the file "packed".
pub fn save_packed() { expect run_command("compress in -o packed").exit_code == 0 }

pub fn failure(exit_code: u8, message: Str) -> CommandResult {
  CommandResult { exit_code, stderr: "spikes: {message}\n" }
}

// Runs a command with `-o old`. It has to exit with 1 and just this message, and keep that file.
pub fn expect_refusal(command: Str, message: Str) {
  expect run_command("{command} -o old") == failure(1, message)
  expect_old_file()
}

pub fn expect_old_file() { expect read_file("old") == old_text }

test "a recording comes back" with scenarios {
  with_tool(() => {
    expect run_command("compress in -o packed {each("", "-d 0", "--depth 64")}").exit_code == 0
    expect run_command("decompress packed -o out") == CommandResult {}
    expect read_file("out") == recording
  })
}

test "simulated cells come back" with scenarios {
  with_tool(() => {
    expect run_command("simulate -o cells --cells 6 --seconds 2") == CommandResult {}
    report = run_command("compress cells -o packed").stdout
    expect report.contains("memoryless-1") and report.contains("sustained-2")
    expect run_command("decompress packed -o out") == CommandResult {}
    expect read_file("out") == read_file("cells")
  })
}

test "the report's actual bits are those in the file" with scenarios {
  with_tool(() => {
    write_file("one", recording.cut_text("cell quiet").0)
    report = run_command("compress one -o packed").stdout
    file = saved_bytes("packed")

    // The signature and the end take 13 bytes, the header 22, and the block 12 besides its code.
    actual = (8.0 * F64(file.size - 47) / 10.0).to_fixed(3)
    expect report.lines()[3].words().list()[..6] == ["pairs", "100", "10", "100.0", "4.690", actual]
  })
}

test "a truncated file is refused, and leaves no output" with scenarios {
  with_tool(() => {
    save_packed()
    file = saved_bytes("packed")
    for size in 0..file.size {
      write_file("cut", file[..size])
      expect run_command("decompress cut -o out")
        == failure(1, "the file is refused: it's cut short, or a size in it is damaged")
      expect read_file("out") is none
    }
  })
}

test "a damaged file is refused, and leaves the old output alone" with scenarios {
  with_tool(() => {
    save_packed()
    var file = saved_bytes("packed")
    file[file.size - 1] ^= 1
    write_file("damaged", file)
    expect_refusal(
      "decompress damaged",
      "the file is refused: it's damaged: a checksum doesn't match",
    )
  })
}

test "a mistake in a recording is reported, and leaves the old output alone" with scenarios {
  with_tool(() => {
    write_file("bad", "cell a 10\n4\n4\n")
    expect_refusal(
      "compress bad",
      "line 3: each spike has to be in a later bin than the one before",
    )
  })
}

test "a missing file or a wrong option exits with 2" with scenarios {
  with_tool(() => {
    expect run_command("compress x -o out") == failure(2, "\"x\": no such file or folder")
    expect run_command("compress in -o out --depth 65").exit_code == 2
    expect run_command("simulate -o out {each("--cells", "--seconds")} 0").exit_code == 2
    expect read_file("out") is none
  })
}

test "binned times are compressed at their width, and come back" with scenarios {
  with_tool(() => {
    expect run_command("bin times -o cells --seconds 2.001 --width 4") == CommandResult {}
    expect read_file("cells") == "cell b 501 4ms\n0\n1\n250\n500\ncell a 501 4ms\n0\n10\n43\n"

    report = """
      Bits per spike, from the firing rate only, and with 32 bins of history:

      cell  bins  width  spikes   Hz  rate only  actual   saved
      b      501    4ms       4  2.0      8.406  10.000  -19.0%
      a      501    4ms       3  1.5      8.822  10.667  -20.9%

      """
    expect run_command("compress cells -o packed") == CommandResult { stdout: report }
    expect run_command("decompress packed -o back") == CommandResult {}
    expect read_file("back") == read_file("cells")
    expect run_command("compress back -o packed --depth 8")
      == CommandResult { stdout: report.replace("32 bins", "8 bins") }
  })
}

test "a recording's cells may differ in width" with scenarios {
  with_tool(() => {
    write_file(
      "cells",
      "cell fine 4000 0.50ms\n17\n42\ncell plain 4000\n17\n42\ncell empty 0 1000ms\n",
    )
    report = """
      Bits per spike, from the firing rate only, and with 32 bins of history:

      cell    bins   width  spikes   Hz  rate only  actual   saved
      fine   4,000   0.5ms       2  1.0     12.408  16.000  -28.9%
      plain  4,000     1ms       2  0.5     12.408  16.000  -28.9%
      empty      0  1000ms       0    -          -       -       -

      """
    expect run_command("compress cells -o packed") == CommandResult { stdout: report }
  })
}

test "bin exits with 2 for a missing or wrong length, or a wrong width" with scenarios {
  with_tool(() => {
    options = each(
      "",
      "--seconds 0",
      "--seconds 3.0000001",
      "--seconds 3 --width 0.009",
      "--seconds 3 --width 4ms",
    )
    expect run_command("bin times -o old {options}").exit_code == 2
    expect_old_file()
  })
}

pub const four_cells =
  "cell b 501 4ms\n0\n1\n250\n500\ncell a,\"x\" 4000\n17\n42\ncell quiet 1000\ncell empty 0 0.5ms\n"

pub const csv_heading =
  "cell,bins,width_ms,depth,spikes,hz,rate_only,actual,saved_percent,tree_full\n"

pub const four_cells_csv = csv_heading + """
  b,501,4,32,4,2.0,8.406,10.000,-19.0,0
  "a,""x""\",4000,1,32,2,0.5,12.408,16.000,-28.9,0
  quiet,1000,1,32,0,0.0,,,,0
  empty,0,0.5,32,0,,,,,0

  """

test "the report is saved as CSV, which the next one replaces" with scenarios {
  with_tool(() => {
    write_file("cells", four_cells)
    report = """
      Bits per spike, from the firing rate only, and with 32 bins of history:

      cell    bins  width  spikes   Hz  rate only  actual   saved
      b        501    4ms       4  2.0      8.406  10.000  -19.0%
      a,"x"  4,000    1ms       2  0.5     12.408  16.000  -28.9%
      quiet  1,000    1ms       0  0.0          -       -       -
      empty      0  0.5ms       0    -          -       -       -

      """
    expect run_command("compress cells -o packed --csv csv") == CommandResult { stdout: report }
    expect read_file("csv") == four_cells_csv
    expect run_command("decompress packed -o back") == CommandResult {}
    expect read_file("back") == four_cells

    expect run_command("compress back -o {each("again", "/dev/null")} --depth 8 --csv csv")
      == CommandResult { stdout: report.replace("32 bins", "8 bins") }
    expect read_file("csv") == four_cells_csv.replace(",32,", ",8,")
  })
}

test "the CSV of no cells is just its heading" with scenarios {
  with_tool(() => {
    write_file("none", "# no cells\n")
    report = """
      Bits per spike, from the firing rate only, and with 32 bins of history:

      cell  bins  spikes  Hz  rate only  actual  saved

      """
    expect run_command("compress none -o packed --csv old") == CommandResult { stdout: report }
    expect read_file("old") == csv_heading
  })
}

test "the CSV gives the widths that the report leaves out" with scenarios {
  with_tool(() => {
    write_file("times", "Unit,Spike Time\n7,0.010\n3,0.0200\n7,0.0105\n7,0.5\n")
    expect run_command("bin times -o cells --seconds 1 --merge")
      == CommandResult { stdout: "7: merged 1 of 3 spikes\n" }

    report = """
      Bits per spike, from the firing rate only, and with 32 bins of history:

      cell   bins  spikes   Hz  rate only  actual   saved
      7     1,000       2  2.0     10.407  16.000  -53.7%
      3     1,000       1  1.0     11.408  16.000  -40.3%

      """
    expect run_command("compress cells -o packed --csv csv") == CommandResult { stdout: report }
    expect read_file("csv")
      == csv_heading
        + "7,1000,1,32,2,2.0,10.407,16.000,-53.7,0\n3,1000,1,32,1,1.0,11.408,16.000,-40.3,0\n"
  })
}

test "asking for a CSV changes neither the compressed file nor the report" with scenarios {
  with_tool(() => {
    expect run_command("simulate -o cells --cells 6 --seconds 2") == CommandResult {}
    plain = run_command("compress cells -o plain")
    expect plain.exit_code == 0
    csv = each("csv", "/dev/null")
    expect run_command("compress cells -o packed --csv {csv}") == plain
    expect read_file_bytes("packed") == read_file_bytes("plain")
    expect run_command("compress cells -o /dev/null --csv {csv}") == plain
  })
}

test "--csv needs a file" with scenarios {
  with_tool(() => {
    ended = run_command("compress in -o old --csv")
    expect ended.exit_code == 2 and ended.stdout == "" and ended.stderr.contains("--csv")
    expect_old_file()
  })
}

test "a file that another run saved meanwhile isn't taken for the new output"
    with Fs, Disk, FileInfo, FileControl = system.FakeDisk.new() {
  io.save("out", "old")
  draft = Draft { size: 3, replaces: io.stat("out") }
  io.save("out", "another's")
  expect not is_in_place("out", draft)
}
