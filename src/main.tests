// These tests run the real main on a simulated machine.
import server/scenarios {
  CommandResult, check_all_or_nothing, check_concurrent, read_file, read_file_bytes, run_command,
  start_command, write_file, main_host, remove_file,
}

pub const recording = "cell pairs 100\n10\n12\n30\n32\n50\n52\n70\n72\n90\n92\ncell quiet 40\n"

// What the file "old" holds at first.
pub const old_text = "keep me"

const mixed_times = """
  # two mixed cells
  unit,spike_time
  b,0
  a, 0.0039999999999999999999
  b,0.004

  a,4.3e-02
  a,0.172
  b,1
  b,2.0005

  """

fn with_program(program: concurrent fn() -> u8, scene: fn()) {
  scenarios.run(
    program,
    autostart: false,
    files: [("in", recording), ("times", mixed_times), ("old", old_text)],
    scene,
  )
}

pub fn with_tool(scene: fn()) { with_program(main, scene) }

// check_all_or_nothing takes an exit code of 0 as a promise that the output survives a power cut.
// A run that warns has withdrawn that promise, so this gives it a code of its own.
fn main_or_warning() -> u8 {
  with Log = system.FakeLog.new() {
    exit_code = main()
    if exit_code == 0 and not Log.lines.is_empty() { 3 } else { exit_code }
  }
}

pub fn with_tool_that_warns(scene: fn()) { with_program(main_or_warning, scene) }

pub fn saved_bytes(name: Str) -> List<u8> { read_file_bytes(name) else panic("nothing was saved") }

// Compresses `recording` into the file "packed".
pub fn save_packed() { expect run_command("compress in -o packed").exit_code == 0 }

pub fn failure(exit_code: u8, message: Str) -> CommandResult {
  CommandResult { exit_code, stderr: "spikes: {message}\n" }
}

// Runs a command with `-o old`. It has to exit with 1 and just this message, and keep that file.
pub fn expect_refusal(command: Str, message: Str) {
  expect run_command("{command} -o old") == failure(1, message)
  expect_old_file()
}

pub fn expect_old_file() { expect read_file("old") == old_text }

test "a recording comes back" with scenarios {
  with_tool(() => {
    expect run_command("compress in -o packed {each("", "-d 0", "--depth 64")}").exit_code == 0
    expect run_command("decompress packed -o out") == CommandResult {}
    expect read_file("out") == recording
  })
}

test "simulated cells come back" with scenarios {
  with_tool(() => {
    expect run_command("simulate -o cells --cells 6 --seconds 2") == CommandResult {}
    report = run_command("compress cells -o packed").stdout
    expect report.contains("memoryless-1") and report.contains("sustained-2")
    expect run_command("decompress packed -o out") == CommandResult {}
    expect read_file("out") == read_file("cells")
  })
}

test "the report's actual bits are those in the file" with scenarios {
  with_tool(() => {
    write_file("one", recording.cut_text("cell quiet").0)
    report = run_command("compress one -o packed").stdout
    file = saved_bytes("packed")

    // The signature and the end take 13 bytes, the header 22, and the block 12 besides its code.
    actual = (8.0 * F64(file.size - 47) / 10.0).to_fixed(3)
    expect report.lines()[3].words().list()[..6] == ["pairs", "100", "10", "100.0", "4.690", actual]
  })
}

test "a truncated file is refused, and leaves no output" with scenarios {
  with_tool(() => {
    save_packed()
    file = saved_bytes("packed")
    for size in 0..file.size {
      write_file("cut", file[..size])
      expect run_command("decompress cut -o out")
        == failure(1, "the file is refused: it's cut short, or a size in it is damaged")
      expect read_file("out") is none
    }
  })
}

test "a damaged file is refused, and leaves the old output alone" with scenarios {
  with_tool(() => {
    save_packed()
    var file = saved_bytes("packed")
    file[file.size - 1] ^= 1
    write_file("damaged", file)
    expect_refusal(
      "decompress damaged",
      "the file is refused: it's damaged: a checksum doesn't match",
    )
  })
}

test "a mistake in a recording is reported, and leaves the old output alone" with scenarios {
  with_tool(() => {
    write_file("bad", "cell a 10\n4\n4\n")
    expect_refusal(
      "compress bad",
      "line 3: each spike has to be in a later bin than the one before",
    )
  })
}

test "a missing file or a wrong option exits with 2" with scenarios {
  with_tool(() => {
    expect run_command("compress x -o out") == failure(2, "\"x\": no such file or folder")
    expect run_command("compress in -o out --depth 65").exit_code == 2
    expect run_command("simulate -o out {each("--cells", "--seconds")} 0").exit_code == 2
    expect read_file("out") is none
  })
}

test "binned times are compressed at their width, and come back" with scenarios {
  with_tool(() => {
    expect run_command("bin times -o cells --seconds 2.001 --width 4") == CommandResult {}
    expect read_file("cells") == "cell b 501 4ms\n0\n1\n250\n500\ncell a 501 4ms\n0\n10\n43\n"

    report = """
      Bits per spike, from the firing rate only, and with 32 bins of history:

      cell  bins  width  spikes   Hz  rate only  actual   saved
      b      501    4ms       4  2.0      8.406  10.000  -19.0%
      a      501    4ms       3  1.5      8.822  10.667  -20.9%

      """
    expect run_command("compress cells -o packed") == CommandResult { stdout: report }
    expect run_command("decompress packed -o back") == CommandResult {}
    expect read_file("back") == read_file("cells")
    expect run_command("compress back -o packed --depth 8")
      == CommandResult { stdout: report.replace("32 bins", "8 bins") }
  })
}

test "a recording's cells may differ in width" with scenarios {
  with_tool(() => {
    write_file(
      "cells",
      "cell fine 4000 0.50ms\n17\n42\ncell plain 4000\n17\n42\ncell empty 0 1000ms\n",
    )
    report = """
      Bits per spike, from the firing rate only, and with 32 bins of history:

      cell    bins   width  spikes   Hz  rate only  actual   saved
      fine   4,000   0.5ms       2  1.0     12.408  16.000  -28.9%
      plain  4,000     1ms       2  0.5     12.408  16.000  -28.9%
      empty      0  1000ms       0    -          -       -       -

      """
    expect run_command("compress cells -o packed") == CommandResult { stdout: report }
  })
}

const crowded_times =
  "c,0.25\na,1.0\nb,1.001\na,1.001\nb,1.0019999999999999999999\nc,1.5\nc,1.5\nc,15.004e-1\n"

test "spikes in one bin are refused, or else merged and reported" with scenarios {
  with_tool(() => {
    write_file("times", crowded_times)
    expect_refusal(
      "bin times --seconds 2",
      "line 5: this cell already has a spike in that bin (try a smaller --width, or --merge)",
    )

    expect run_command("bin times -o old --seconds 2 --merge")
      == CommandResult { stdout: "c: merged 2 of 4 spikes\nb: merged 1 of 2 spikes\n" }
    expect read_file("old")
      == "cell c 2000\n250\n1500\ncell a 2000\n1000\n1001\ncell b 2000\n1001\n"
  })
}

test "merging doesn't excuse a time that's out of order" with scenarios {
  with_tool(() => {
    write_file("times", "a,0.5\nb,0.7\nb,0.6\na,2\n")
    expect_refusal(
      "bin times --seconds 2 --merge",
      "line 3: the time is in an earlier bin than this cell's last spike",
    )
  })
}

test "bin exits with 2 for a missing or wrong length, or a wrong width" with scenarios {
  with_tool(() => {
    options = each(
      "",
      "--seconds 0",
      "--seconds 3.0000001",
      "--seconds 3 --width 0.009",
      "--seconds 3 --width 4ms",
    )
    expect run_command("bin times -o old {options}").exit_code == 2
    expect_old_file()
  })
}

test "simulated times bin to the simulated recording, less its silent cells" with scenarios {
  with_tool(() => {
    expect run_command("simulate -o cells --cells 100 --seconds 1 --seed 20") == CommandResult {}
    expect run_command("simulate -o times --cells 100 --seconds 1 --seed 20 --times")
      == CommandResult {}
    expect run_command("bin times -o binned --seconds 1") == CommandResult {}

    cells = read_file("cells") else panic("simulate saved nothing")
    expect cells.contains("cell sluggish-9 1000\ncell ")
    expect read_file("binned") == cells.replace("cell sluggish-9 1000\n", "")
  })
}

pub const four_cells =
  "cell b 501 4ms\n0\n1\n250\n500\ncell a,\"x\" 4000\n17\n42\ncell quiet 1000\ncell empty 0 0.5ms\n"

pub const csv_heading =
  "cell,bins,width_ms,depth,spikes,hz,rate_only,actual,saved_percent,tree_full\n"

pub const four_cells_csv = csv_heading + """
  b,501,4,32,4,2.0,8.406,10.000,-19.0,0
  "a,""x""\",4000,1,32,2,0.5,12.408,16.000,-28.9,0
  quiet,1000,1,32,0,0.0,,,,0
  empty,0,0.5,32,0,,,,,0

  """

test "the report is saved as CSV, which the next one replaces" with scenarios {
  with_tool(() => {
    write_file("cells", four_cells)
    report = """
      Bits per spike, from the firing rate only, and with 32 bins of history:

      cell    bins  width  spikes   Hz  rate only  actual   saved
      b        501    4ms       4  2.0      8.406  10.000  -19.0%
      a,"x"  4,000    1ms       2  0.5     12.408  16.000  -28.9%
      quiet  1,000    1ms       0  0.0          -       -       -
      empty      0  0.5ms       0    -          -       -       -

      """
    expect run_command("compress cells -o packed --csv csv") == CommandResult { stdout: report }
    expect read_file("csv") == four_cells_csv
    expect run_command("decompress packed -o back") == CommandResult {}
    expect read_file("back") == four_cells

    expect run_command("compress back -o {each("again", "/dev/null")} --depth 8 --csv csv")
      == CommandResult { stdout: report.replace("32 bins", "8 bins") }
    expect read_file("csv") == four_cells_csv.replace(",32,", ",8,")
  })
}

test "the CSV of no cells is just its heading" with scenarios {
  with_tool(() => {
    write_file("none", "# no cells\n")
    report = """
      Bits per spike, from the firing rate only, and with 32 bins of history:

      cell  bins  spikes  Hz  rate only  actual  saved

      """
    expect run_command("compress none -o packed --csv old") == CommandResult { stdout: report }
    expect read_file("old") == csv_heading
  })
}

test "the CSV gives the widths that the report leaves out" with scenarios {
  with_tool(() => {
    write_file("times", "Unit,Spike Time\n7,0.010\n3,0.0200\n7,0.0105\n7,0.5\n")
    expect run_command("bin times -o cells --seconds 1 --merge")
      == CommandResult { stdout: "7: merged 1 of 3 spikes\n" }

    report = """
      Bits per spike, from the firing rate only, and with 32 bins of history:

      cell   bins  spikes   Hz  rate only  actual   saved
      7     1,000       2  2.0     10.407  16.000  -53.7%
      3     1,000       1  1.0     11.408  16.000  -40.3%

      """
    expect run_command("compress cells -o packed --csv csv") == CommandResult { stdout: report }
    expect read_file("csv")
      == csv_heading
        + "7,1000,1,32,2,2.0,10.407,16.000,-53.7,0\n3,1000,1,32,1,1.0,11.408,16.000,-40.3,0\n"
  })
}

test "asking for a CSV changes neither the compressed file nor the report" with scenarios {
  with_tool(() => {
    expect run_command("simulate -o cells --cells 6 --seconds 2") == CommandResult {}
    plain = run_command("compress cells -o plain")
    expect plain.exit_code == 0
    csv = each("csv", "/dev/null")
    expect run_command("compress cells -o packed --csv {csv}") == plain
    expect read_file_bytes("packed") == read_file_bytes("plain")
    expect run_command("compress cells -o /dev/null --csv {csv}") == plain
  })
}

test "--csv needs a file" with scenarios {
  with_tool(() => {
    ended = run_command("compress in -o old --csv")
    expect ended.exit_code == 2 and ended.stdout == "" and ended.stderr.contains("--csv")
    expect_old_file()
  })
}

test "times whose lines end in a lone CR keep their spikes" with scenarios {
  with_tool(() => {
    write_file("times", "unit,time\ra,0.1\ra,0.2\rb,0.3\r")
    expect run_command("bin times -o old --seconds 1") == CommandResult {}
    expect read_file("old") == "cell a 1000\n100\n200\ncell b 1000\n300\n"

    write_file("times", "unit,time\ra,0.1\ra,0.1004\ra,0.2\rb,0.3\r")
    expect run_command("bin times -o cells --seconds 1 --merge")
      == CommandResult { stdout: "a: merged 1 of 3 spikes\n" }
    expect read_file("cells") == read_file("old")
  })
}

test "a recording whose lines end in a lone CR keeps its spikes" with scenarios {
  with_tool(() => {
    write_file("cells", "# my cells\rcell a 100\r3\r7\r")
    expect run_command("compress cells -o packed").exit_code == 0
    expect run_command("decompress packed -o back") == CommandResult {}
    expect read_file("back") == "cell a 100\n3\n7\n"
  })
}

test "LF, CR LF and a lone CR each count as one line" with scenarios {
  with_tool(() => {
    write_file("times", "unit,time\r\na,0.5\rb,0.1\n\ra,0.4\r")
    expect_refusal(
      "bin times --seconds 1",
      "line 5: the time is in an earlier bin than this cell's last spike",
    )
  })
}

type Sample = spike | comment | blank | heading | mistake | longest | too_long

table Ending | text: Str {
  lf         | "\n"
  cr_lf      | "\r\n"
  cr         | "\r"
}

// `number` makes each spike later than those on earlier lines.
fn Sample.text(self, number: Int, is_times: Bool) -> Text {
  match self {
    :spike => if is_times { "a,{number}" } else { "{number}" }
    :comment => "# a note"
    :blank => ""
    :heading => if is_times { "unit,time" } else { "cell a 10000" }
    :mistake => "oops"
    :longest => "#".repeat(65_536)
    :too_long => "#".repeat(65_537)
  }
}

// Returns all that a user sees of a command that reads `text`.
fn outcome(text: Str, is_times: Bool) -> (CommandResult, List<u8>?) {
  write_file("text", text)
  write_file("old", old_text)
  command = if is_times { "bin --seconds 10000" } else { "compress" }
  (run_command("{command} text -o old"), read_file_bytes("old"))
}

test "how the lines end never changes the result" (drawn: List<(Sample, Ending)>, is_times: Bool)
    with scenarios {
  with_tool(() => {
    var plain = "", mixed = ""
    for number, (sample, ending) in [(Sample.heading, Ending.cr)] + drawn {
      line = sample.text(number, is_times)
      plain.add("{line}\n")
      mixed.add(line)

      // An LF straight after a CR would be part of that line's ending.
      mixed.add(if mixed.ends_with("\r") and ending is :lf { "\r\n" } else { ending.text })
    }

    expected = outcome(plain, is_times)
    expect outcome(mixed, is_times) == expected
    expect outcome(plain.trim_suffix("\n"), is_times) == expected
  })
}

// Each file that holds nothing but its mark adds one more to the next line.
type MarkCount = Int where 0 <= it <= 2

test "marks at the start of lines never change the result" (
  drawn: List<(MarkCount, Sample)>,
  ending: Ending,
  is_times: Bool,
) with scenarios {
  with_tool(() => {
    var plain = "", marked = ""
    for number, (marks, sample) in [(0, Sample.heading)] + drawn {
      line = sample.text(number, is_times) + ending.text
      plain.add(line)
      marked.add("\u{feff}".repeat(marks) + line)
    }

    expect outcome(marked + each("", "\u{feff}"), is_times) == outcome(plain, is_times)
  })
}

test "a line may have 64 KiB besides its ending, and a file any number of lines" with scenarios {
  with_tool(() => {
    (ending, is_times) = (each(Ending.all).text, each(false, true))
    start = "# a note{ending}".repeat(10_000)
    expect outcome(start + "#".repeat(65_536) + ending, is_times).0.exit_code == 0
    expect outcome(start + "#".repeat(65_537) + ending, is_times)
      == (failure(2, "\"text\": line 10001 is too long"), copy old_text.bytes)
  })
}

test "a spike that looks like a comment is refused" with scenarios {
  with_tool(() => {
    (times, number) = each(("#1,0.1\n#2,0.2\nb,0.3\n", 1), ("# a,0.05\nb,0.3\n#1,0.1\n#2,0.2\n", 3))
    write_file("times", times)
    expect_refusal(
      "bin times --seconds 1",
      "line {number}: a cell's name can't start with # "
        + "(rename the cell, or put a space after the # for a comment)",
    )
  })
}

test "a spike that looks like a heading is refused" with scenarios {
  with_tool(() => {
    write_file("times", "a,0.1 # first time\na,0.2\n")
    expect_refusal(
      "bin times --seconds 1",
      "line 1: expected `NAME,TIME`, with the time in seconds",
    )
  })
}

test "real comments and headings are still skipped, and a name may have a # in it" with scenarios {
  with_tool(() => {
    write_file("times", "#unit,time\n# a,0.1\nunit,Time (s)\na#1,0.1\na#1,0.1\n")
    expect run_command("bin times -o cells --seconds 1 --merge")
      == CommandResult { stdout: "a#1: merged 1 of 2 spikes\n" }
    expect read_file("cells") == "cell a#1 1000\n100\n"
  })
}

test "joining two files of times doesn't split a cell at a byte-order mark" with scenarios {
  with_tool(() => {
    write_file("times", "a,0.1\n\u{feff}a,0.2\na,0.3\n")
    expect run_command("bin times -o cells --seconds 1") == CommandResult {}
    expect read_file("cells") == "cell a 1000\n100\n200\n300\n"

    write_file("times", "\u{feff}a,0.1\n\u{feff}a,0.1005\na,0.3\n")
    expect run_command("bin times -o cells --seconds 1 --merge")
      == CommandResult { stdout: "a: merged 1 of 3 spikes\n" }
  })
}

test "joined recordings may have a byte-order mark, and mixed endings" with scenarios {
  with_tool(() => {
    write_file("cells", "# my cells\rcell a 100\r3\r\n# a note\r7\n\u{feff}cell b;2 100\r50\r")
    report = """
      Bits per spike, from the firing rate only, and with 32 bins of history:

      cell  bins  spikes    Hz  rate only  actual   saved
      a      100       2  20.0      7.072  12.000  -69.7%
      b;2    100       1  10.0      8.079  16.000  -98.0%

      """
    expect run_command("compress cells -o packed") == CommandResult { stdout: report }
  })
}

test "times with semicolons and decimal commas are refused" with scenarios {
  with_tool(() => {
    write_file("times", "a;0,125\na;0,250\na;1,003\n")
    expect_refusal(
      "bin times --seconds {each(600, 1)}",
      "line 1: a cell's name can't have a semicolon "
        + "(the form is `NAME,TIME`, with a decimal point)",
    )
  })
}

test "a file that another run saved meanwhile isn't taken for the new output"
    with Fs, Disk, FileInfo, FileControl = system.FakeDisk.new() {
  io.save("out", "old")
  draft = Draft { size: 3, replaces: io.stat("out") }
  io.save("out", "another's")
  expect not is_in_place("out", draft)
}

test "simulated times are merged at a wide bin, and reported at a depth of one" with scenarios {
  with_tool(() => {
    expect run_command("simulate -o times --cells 2 --seconds 5 --seed 7 --times")
      == CommandResult {}
    expect run_command("bin times -o cells --seconds 5 --width 4 --merge") == CommandResult {
      stdout: "sustained-1: merged 2 of 207 spikes\ntransient-1: merged 41 of 172 spikes\n",
    }

    report = """
      Bits per spike, from the firing rate only, and with 1 bin of history:

      cell          bins  width  spikes    Hz  rate only  actual  saved
      sustained-1  1,250    4ms     205  41.0      3.926   3.902   0.6%
      transient-1  1,250    4ms     131  26.2      4.619   3.176  31.2%

      """
    expect run_command("compress cells -o packed --depth 1") == CommandResult { stdout: report }
  })
}

test "skipped lines count toward a bad line's number, even if it has no ending" with scenarios {
  with_tool(() => {
    write_file("cells", "# rat 7\r\n\ncell a 10\r9\ncell b 5\n\n5")
    expect_refusal(
      "compress cells",
      "line 7: the spike is past the cell's last bin (bins count from 0)",
    )
    write_file("times", "unit,time\na,-0.0\n\na,+.5E0\nb,-1e-99\nb,1\n")
    expect_refusal("bin times --seconds 1", "line 5: the time is negative")
  })
}
