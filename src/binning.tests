import ./grid { Length }
import ./lines { each_line_of }
import ./mistakes { InvalidLine }
import ./width { Width }

const ten_seconds = Grid { length: Length { micros: 10_000_000 }, width: Width { micros: 4000 } }

// Returns the recording, and the report of what was merged.
fn binned(times: [u8], may_merge: Bool) -> (Text, Text) {
  var binner = Binner(ten_seconds, may_merge), spikes = Map<Int, Text>(), recording = ""
  each_line_of(times, line => {
    if binner.add_line(line) is some(kept) {
      spikes.get_or_insert(kept.cell, "").add("{kept.bin}\n")
    }
  })

  for cell, tally in binner.tallies() {
    train_text.Line.cell(tally.cell).add_to(edit recording)
    recording.add(spikes[cell])
  }

  (recording, merge_report(binner.tallies()))
}

fn refusal(times: [u8], may_merge: Bool) -> (Int, Mistake)? {
  _ = binned(times, may_merge) catch InvalidLine(invalid) {
    return (invalid.number, invalid.mistake)
  }

  none
}

test "mixed cells are listed in order of first appearance" {
  expect binned("b,1\na,0.0039\nb,9.999\na,0.004", each(false, true))
    == ("cell b 2500 4ms\n250\n2499\ncell a 2500 4ms\n0\n1\n", "")
}

test "no spikes make an empty recording" {
  expect binned(each("", "# nothing\nunit,time\n"), true) == ("", "")
}

test "spikes in one bin are merged only if that's asked for" {
  times = "a,0\nb,0.003\nc,0\nb,0.001\nb,0.001\na,1\na,1"
  expect refusal(times, false) == (4, :same_bin)
  expect binned(times, true)
    == (
      "cell a 2500 4ms\n0\n250\ncell b 2500 4ms\n0\ncell c 2500 4ms\n0\n",
      "a: merged 1 of 3 spikes\nb: merged 2 of 3 spikes\n",
    )
}

test "the counts have no commas" {
  expect binned("a,1\n".repeat(1001), true).1 == "a: merged 1000 of 1001 spikes\n"
}

test "the first mistake is reported with its line" {
  (line, mistake) = each(
    ("a;2", Mistake.not_name_and_time),
    (",2", :bad_name),
    ("a b,2", :bad_name),
    ("a{Char(u8(0x1b))},2", :bad_name),
    ("{"x".repeat(256)},2", :bad_name),
    ("#b,2", :leading_hash),
    ("a;0,125", :semicolon),
    ("a;0,125;7,5", :semicolon),
    ("b,-0.1", :negative_time),
    ("a,10", :time_past_the_end),
    ("a,0.9999", :time_out_of_order),
  )

  expect refusal("# rat 7\nunit,time\n\na,1\n{line}\noops", each(false, true)) == (5, mistake)
}

test "there may be 10,000 cells, and no more" {
  times = List.filled_by(10_000, cell => "{cell},0\n").join("") + "0,1\n"
  expect binned(times, false).0.count("cell") == 10_000
  expect refusal(times + "more,1", false) == (10_002, :too_many_cells)
}

type CellNumber = Int where 0 <= it < 4

// One cell's spikes, `gap` tenths of a millisecond apart.
data Run { cell: CellNumber, spikes: u8, gap: u8 }

test "any times are binned as they would be if each cell's were collected first" (runs: List<Run>) {
  var times = "", by_cell = Map<Int, List<Int>>(), clocks = [0; 4]
  for run in runs {
    for _ in 0..run.spikes {
      edit now = clocks[run.cell]
      now += run.gap
      if now >= 100_000 { break }
      times.add("{run.cell},{now}e-4\n")
      by_cell.get_or_insert(run.cell, []).push(now / 40)
    }
  }

  var recording = "", report = ""
  for cell, bins in by_cell {
    kept = Set.of(bins).keys().sorted()
    recording.add("cell {cell} 2500 4ms\n" + kept.map(bin => "{bin}\n").join(""))
    lost = bins.size - kept.size
    if lost > 0 { report.add("{cell}: merged {lost} of {bins.size} spikes\n") }
  }

  expect binned(times, true) == (recording, report)
  expect (refusal(times, false) is none) == report.is_empty()
}

// The parts of a line that someone could mean as a spike. Its name is one word.
type Piece = Int where 0 <= it < 6

const name_pieces: List<Text> = ["#", "a", "1", "time", "é", "-"]
const numbers: List<Text> = ["0", "1.5", ".5", "+2.", "-0", "43E-3"]

test "a line that reads as a spike is kept in its own cell, or refused" (
  first: Piece,
  others: List<Piece>,
  number: Piece,
) {
  name = ([first] + others).map(piece => name_pieces[piece]).join("")
  space = each("", " \t")
  line = "{space}{name}{each("", " ")},{space}{numbers[number]}{space}"

  // After a # a remark makes a comment of it. Otherwise it's still a spike, and never a heading.
  remark = if name.starts_with("#") { "" } else { each("", "# first time", "TIME", ",time") }
  before = each("", "# rat 7\n\n", "unit,time\n", "b,0\n")
  times = before + line + remark
  if refusal(times, true) is some((line_number, _)) {
    expect line_number == before.count("\n") + 1
    expect name.starts_with("#") or name.size > 255 or not remark.is_empty()
  } else {
    expect binned(times, true).0.contains("cell {name} ")
  }
}

type Tenths = Int where 0 <= it < 100

test "however a spreadsheet writes the times, they're read as they were meant or refused" (
  drawn: List<(Tenths, CellNumber)>,
) {
  (separator, point) = (each(",", ";", "; ", "\t", " "), each(".", ","))
  var meant = "", written = ""
  for (tenths, cell) in drawn.sorted() {
    meant.add("{cell},{tenths}e-1\n")
    written.add("{cell}{separator}{tenths / 10}{point}{tenths % 10}\n")
  }

  expect refusal(written, true) is not none or binned(written, true) == binned(meant, true)
}
