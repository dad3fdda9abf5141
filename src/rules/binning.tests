// Rules 8 and 9 in NOTES.md: each time lands in its own bin and cell, and no spike vanishes
// silently.
import server/scenarios { CommandResult, read_file, run_command, write_file }
import ../main { expect_refusal, with_tool }

// Bins.

test "simulated times bin to the simulated recording, less its silent cells" with scenarios {
  with_tool(() => {
    expect run_command("simulate -o cells --cells 100 --seconds 1 --seed 20") == CommandResult {}
    expect run_command("simulate -o times --cells 100 --seconds 1 --seed 20 --times")
      == CommandResult {}
    expect run_command("bin times -o binned --seconds 1") == CommandResult {}

    cells = read_file("cells") else panic("simulate saved nothing")
    expect cells.contains("cell sluggish-9 1000\ncell ")
    expect read_file("binned") == cells.replace("cell sluggish-9 1000\n", "")
  })
}

test "times with semicolons and decimal commas are refused" with scenarios {
  with_tool(() => {
    write_file("times", "a;0,125\na;0,250\na;1,003\n")
    expect_refusal(
      "bin times --seconds {each(600, 1)}",
      "line 1: a cell's name can't have a semicolon "
        + "(the form is `NAME,TIME`, with a decimal point)",
    )
  })
}

// Merging.

const crowded_times =
  "c,0.25\na,1.0\nb,1.001\na,1.001\nb,1.0019999999999999999999\nc,1.5\nc,1.5\nc,15.004e-1\n"

test "spikes in one bin are refused, or else merged and reported" with scenarios {
  with_tool(() => {
    write_file("times", crowded_times)
    expect_refusal(
      "bin times --seconds 2",
      "line 5: this cell already has a spike in that bin (try a smaller --width, or --merge)",
    )

    expect run_command("bin times -o old --seconds 2 --merge")
      == CommandResult { stdout: "c: merged 2 of 4 spikes\nb: merged 1 of 2 spikes\n" }
    expect read_file("old")
      == "cell c 2000\n250\n1500\ncell a 2000\n1000\n1001\ncell b 2000\n1001\n"
  })
}

test "merging doesn't excuse a time that's out of order" with scenarios {
  with_tool(() => {
    write_file("times", "a,0.5\nb,0.7\nb,0.6\na,2\n")
    expect_refusal(
      "bin times --seconds 2 --merge",
      "line 3: the time is in an earlier bin than this cell's last spike",
    )
  })
}

test "simulated times are merged at a wide bin, and reported at a depth of one" with scenarios {
  with_tool(() => {
    expect run_command("simulate -o times --cells 2 --seconds 5 --seed 7 --times")
      == CommandResult {}
    expect run_command("bin times -o cells --seconds 5 --width 4 --merge") == CommandResult {
      stdout: "sustained-1: merged 2 of 207 spikes\ntransient-1: merged 41 of 172 spikes\n",
    }

    report = """
      Bits per spike, from the firing rate only, and with 1 bin of history:

      cell          bins  width  spikes    Hz  rate only  actual  saved
      sustained-1  1,250    4ms     205  41.0      3.926   3.902   0.6%
      transient-1  1,250    4ms     131  26.2      4.619   3.176  31.2%

      """
    expect run_command("compress cells -o packed --depth 1") == CommandResult { stdout: report }
  })
}

// Comments and headings.

test "a spike that looks like a comment is refused" with scenarios {
  with_tool(() => {
    (times, number) = each(("#1,0.1\n#2,0.2\nb,0.3\n", 1), ("# a,0.05\nb,0.3\n#1,0.1\n#2,0.2\n", 3))
    write_file("times", times)
    expect_refusal(
      "bin times --seconds 1",
      "line {number}: a cell's name can't start with # "
        + "(rename the cell, or put a space after the # for a comment)",
    )
  })
}

test "a spike that looks like a heading is refused" with scenarios {
  with_tool(() => {
    write_file("times", "a,0.1 # first time\na,0.2\n")
    expect_refusal(
      "bin times --seconds 1",
      "line 1: expected `NAME,TIME`, with the time in seconds",
    )
  })
}

test "real comments and headings are still skipped, and a name may have a # in it" with scenarios {
  with_tool(() => {
    write_file("times", "#unit,time\n# a,0.1\nunit,Time (s)\na#1,0.1\na#1,0.1\n")
    expect run_command("bin times -o cells --seconds 1 --merge")
      == CommandResult { stdout: "a#1: merged 1 of 2 spikes\n" }
    expect read_file("cells") == "cell a#1 1000\n100\n"
  })
}
