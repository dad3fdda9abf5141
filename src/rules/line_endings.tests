// Rule 11 in NOTES.md: how the lines end never changes the result. Nor do byte-order marks.
import server/scenarios { CommandResult, read_file, read_file_bytes, run_command, write_file }
import ../main { expect_refusal, failure, old_text, with_tool }

test "times whose lines end in a lone CR keep their spikes" with scenarios {
  with_tool(() => {
    write_file("times", "unit,time\ra,0.1\ra,0.2\rb,0.3\r")
    expect run_command("bin times -o old --seconds 1") == CommandResult {}
    expect read_file("old") == "cell a 1000\n100\n200\ncell b 1000\n300\n"

    write_file("times", "unit,time\ra,0.1\ra,0.1004\ra,0.2\rb,0.3\r")
    expect run_command("bin times -o cells --seconds 1 --merge")
      == CommandResult { stdout: "a: merged 1 of 3 spikes\n" }
    expect read_file("cells") == read_file("old")
  })
}

test "a recording whose lines end in a lone CR keeps its spikes" with scenarios {
  with_tool(() => {
    write_file("cells", "# my cells\rcell a 100\r3\r7\r")
    expect run_command("compress cells -o packed").exit_code == 0
    expect run_command("decompress packed -o back") == CommandResult {}
    expect read_file("back") == "cell a 100\n3\n7\n"
  })
}

test "LF, CR LF and a lone CR each count as one line" with scenarios {
  with_tool(() => {
    write_file("times", "unit,time\r\na,0.5\rb,0.1\n\ra,0.4\r")
    expect_refusal(
      "bin times --seconds 1",
      "line 5: the time is in an earlier bin than this cell's last spike",
    )
  })
}

test "skipped lines count toward a bad line's number, even if it has no ending" with scenarios {
  with_tool(() => {
    write_file("cells", "# rat 7\r\n\ncell a 10\r9\ncell b 5\n\n5")
    expect_refusal(
      "compress cells",
      "line 7: the spike is past the cell's last bin (bins count from 0)",
    )
    write_file("times", "unit,time\na,-0.0\n\na,+.5E0\nb,-1e-99\nb,1\n")
    expect_refusal("bin times --seconds 1", "line 5: the time is negative")
  })
}

test "joining two files of times doesn't split a cell at a byte-order mark" with scenarios {
  with_tool(() => {
    write_file("times", "a,0.1\n\u{feff}a,0.2\na,0.3\n")
    expect run_command("bin times -o cells --seconds 1") == CommandResult {}
    expect read_file("cells") == "cell a 1000\n100\n200\n300\n"

    write_file("times", "\u{feff}a,0.1\n\u{feff}a,0.1005\na,0.3\n")
    expect run_command("bin times -o cells --seconds 1 --merge")
      == CommandResult { stdout: "a: merged 1 of 3 spikes\n" }
  })
}

test "joined recordings may have a byte-order mark, and mixed endings" with scenarios {
  with_tool(() => {
    write_file("cells", "# my cells\rcell a 100\r3\r\n# a note\r7\n\u{feff}cell b;2 100\r50\r")
    report = """
      Bits per spike, from the firing rate only, and with 32 bins of history:

      cell  bins  spikes    Hz  rate only  actual   saved
      a      100       2  20.0      7.072  12.000  -69.7%
      b;2    100       1  10.0      8.079  16.000  -98.0%

      """
    expect run_command("compress cells -o packed") == CommandResult { stdout: report }
  })
}

type Sample = spike | comment | blank | heading | mistake | longest | too_long

table Ending | text: Str {
  lf         | "\n"
  cr_lf      | "\r\n"
  cr         | "\r"
}

// `number` makes each spike later than those on earlier lines.
fn Sample.text(self, number: Int, is_times: Bool) -> Text {
  match self {
    :spike => if is_times { "a,{number}" } else { "{number}" }
    :comment => "# a note"
    :blank => ""
    :heading => if is_times { "unit,time" } else { "cell a 10000" }
    :mistake => "oops"
    :longest => "#".repeat(65_536)
    :too_long => "#".repeat(65_537)
  }
}

// Returns all that a user sees of a command that reads `text`.
fn outcome(text: Str, is_times: Bool) -> (CommandResult, List<u8>?) {
  write_file("text", text)
  write_file("old", old_text)
  command = if is_times { "bin --seconds 10000" } else { "compress" }
  (run_command("{command} text -o old"), read_file_bytes("old"))
}

test "how the lines end never changes the result" (drawn: List<(Sample, Ending)>, is_times: Bool)
    with scenarios {
  with_tool(() => {
    var plain = "", mixed = ""
    for number, (sample, ending) in [(Sample.heading, Ending.cr)] + drawn {
      line = sample.text(number, is_times)
      plain.add("{line}\n")
      mixed.add(line)

      // An LF straight after a CR would be part of that line's ending.
      mixed.add(if mixed.ends_with("\r") and ending is :lf { "\r\n" } else { ending.text })
    }

    expected = outcome(plain, is_times)
    expect outcome(mixed, is_times) == expected
    expect outcome(plain.trim_suffix("\n"), is_times) == expected
  })
}

// Each file that holds nothing but its mark adds one more to the next line.
type MarkCount = Int where 0 <= it <= 2

test "marks at the start of lines never change the result" (
  drawn: List<(MarkCount, Sample)>,
  ending: Ending,
  is_times: Bool,
) with scenarios {
  with_tool(() => {
    var plain = "", marked = ""
    for number, (marks, sample) in [(0, Sample.heading)] + drawn {
      line = sample.text(number, is_times) + ending.text
      plain.add(line)
      marked.add("\u{feff}".repeat(marks) + line)
    }

    expect outcome(marked + each("", "\u{feff}"), is_times) == outcome(plain, is_times)
  })
}

test "a line may have 64 KiB besides its ending, and a file any number of lines" with scenarios {
  with_tool(() => {
    (ending, is_times) = (each(Ending.all).text, each(false, true))
    start = "# a note{ending}".repeat(10_000)
    expect outcome(start + "#".repeat(65_536) + ending, is_times).0.exit_code == 0
    expect outcome(start + "#".repeat(65_537) + ending, is_times)
      == (failure(2, "\"text\": line 10001 is too long"), copy old_text.bytes)
  })
}
