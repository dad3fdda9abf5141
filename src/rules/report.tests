// Rules 6 and 10 in NOTES.md: the report gives the bits that were written, and the CSV its figures.
import server/scenarios { CommandResult, read_file, read_file_bytes, run_command, write_file }
import ../main { four_cells, four_cells_csv, csv_heading, recording, saved_bytes, with_tool }

test "the report's actual bits are those in the file" with scenarios {
  with_tool(() => {
    write_file("one", recording.cut_text("cell quiet").0)
    report = run_command("compress one -o packed").stdout
    file = saved_bytes("packed")

    // The signature and the end take 13 bytes, the header 22, and the block 12 besides its code.
    actual = (8.0 * F64(file.size - 47) / 10.0).to_fixed(3)
    expect report.lines()[3].words().list()[..6] == ["pairs", "100", "10", "100.0", "4.690", actual]
  })
}

test "a recording's cells may differ in width" with scenarios {
  with_tool(() => {
    write_file(
      "cells",
      "cell fine 4000 0.50ms\n17\n42\ncell plain 4000\n17\n42\ncell empty 0 1000ms\n",
    )
    report = """
      Bits per spike, from the firing rate only, and with 32 bins of history:

      cell    bins   width  spikes   Hz  rate only  actual   saved
      fine   4,000   0.5ms       2  1.0     12.408  16.000  -28.9%
      plain  4,000     1ms       2  0.5     12.408  16.000  -28.9%
      empty      0  1000ms       0    -          -       -       -

      """
    expect run_command("compress cells -o packed") == CommandResult { stdout: report }
  })
}

test "the report is saved as CSV, which the next one replaces" with scenarios {
  with_tool(() => {
    write_file("cells", four_cells)
    report = """
      Bits per spike, from the firing rate only, and with 32 bins of history:

      cell    bins  width  spikes   Hz  rate only  actual   saved
      b        501    4ms       4  2.0      8.406  10.000  -19.0%
      a,"x"  4,000    1ms       2  0.5     12.408  16.000  -28.9%
      quiet  1,000    1ms       0  0.0          -       -       -
      empty      0  0.5ms       0    -          -       -       -

      """
    expect run_command("compress cells -o packed --csv csv") == CommandResult { stdout: report }
    expect read_file("csv") == four_cells_csv
    expect run_command("decompress packed -o back") == CommandResult {}
    expect read_file("back") == four_cells

    expect run_command("compress back -o {each("again", "/dev/null")} --depth 8 --csv csv")
      == CommandResult { stdout: report.replace("32 bins", "8 bins") }
    expect read_file("csv") == four_cells_csv.replace(",32,", ",8,")
  })
}

test "the CSV of no cells is just its heading" with scenarios {
  with_tool(() => {
    write_file("none", "# no cells\n")
    report = """
      Bits per spike, from the firing rate only, and with 32 bins of history:

      cell  bins  spikes  Hz  rate only  actual  saved

      """
    expect run_command("compress none -o packed --csv old") == CommandResult { stdout: report }
    expect read_file("old") == csv_heading
  })
}

test "the CSV gives the widths that the report leaves out" with scenarios {
  with_tool(() => {
    write_file("times", "Unit,Spike Time\n7,0.010\n3,0.0200\n7,0.0105\n7,0.5\n")
    expect run_command("bin times -o cells --seconds 1 --merge")
      == CommandResult { stdout: "7: merged 1 of 3 spikes\n" }

    report = """
      Bits per spike, from the firing rate only, and with 32 bins of history:

      cell   bins  spikes   Hz  rate only  actual   saved
      7     1,000       2  2.0     10.407  16.000  -53.7%
      3     1,000       1  1.0     11.408  16.000  -40.3%

      """
    expect run_command("compress cells -o packed --csv csv") == CommandResult { stdout: report }
    expect read_file("csv")
      == csv_heading
        + "7,1000,1,32,2,2.0,10.407,16.000,-53.7,0\n3,1000,1,32,1,1.0,11.408,16.000,-40.3,0\n"
  })
}

test "asking for a CSV changes neither the compressed file nor the report" with scenarios {
  with_tool(() => {
    expect run_command("simulate -o cells --cells 6 --seconds 2") == CommandResult {}
    plain = run_command("compress cells -o plain")
    expect plain.exit_code == 0
    csv = each("csv", "/dev/null")
    expect run_command("compress cells -o packed --csv {csv}") == plain
    expect read_file_bytes("packed") == read_file_bytes("plain")
    expect run_command("compress cells -o /dev/null --csv {csv}") == plain
  })
}
