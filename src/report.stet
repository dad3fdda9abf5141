// The table that sets what each cell's spikes cost beside what they'd cost from its rate alone,
// and the same figures as CSV. Floats are fine here, since no compressed file depends on them.
import csv
import unicode
import ./archive { Summary }
import ./context_tree { Depth }
import ./width { micros_per_second, one_ms }

const headings: List<Text> = ["cell", "bins", "spikes", "Hz", "rate only", "actual", "saved"]

// The widths go after the bins, in a table that has a cell which isn't at 1 ms.
const width_column = 2

// A table has to be held whole to line up its columns, so more cells than this start another.
const max_rows = 10_000

// `summaries` are those of the table that hasn't been printed yet.
pub type Report { depth: Depth, summaries: List<Summary> = [] }
  claim @summaries.size <= max_rows

pub fn Report.new(depth: Depth) -> Report { Report { depth } }

// Takes the next cell, and passes on any table that's complete.
pub fn Report.add<E>(edit self, take summary: Summary, print: fn(Str) fails E) {
  if @summaries.size == max_rows { print("{table_of(@summaries.take(), @depth)}\n") }
  @summaries.push(summary)
}

// Returns the last table.
pub fn Report.finish(take self) -> Text { table_of(@summaries, @depth) }

fn table_of(summaries: [Summary], depth: Depth) -> Text {
  var text = "Bits per spike, from the firing rate only, and with {depth.with_noun("bin", "bins")} of history:\n\n"
  var rows = [headings] + summaries.map(row)
  if summaries.any(summary => summary.cell.width != one_ms) {
    rows[0].insert(width_column, "width")
    for at, summary in summaries { rows[at + 1].insert(width_column, "{summary.cell.width}ms") }
  }

  alignments = List.filled_by(rows[0].size, at => if at == 0 { unicode.Align.left } else { :right })
  text.add(unicode.format_table(rows, alignments))
  for summary in summaries {
    if summary.filled_tree {
      text.add(
        "\nThe tree for {summary.cell.name} filled up, and took no new contexts after that.\n"
      )
    }
  }

  text
}

fn row(summary: Summary) -> List<Text> {
  figures = figures_of(summary)
  [
    summary.cell.name,
    summary.cell.bins.with_commas(),
    summary.spikes.with_commas(),
    figures.hz else "-",
    figures.rate_only else "-",
    figures.actual else "-",
    figures.saved_percent.map(percent => "{percent}%") else "-",
  ]
}

pub const csv_heading =
  "cell,bins,width_ms,depth,spikes,hz,rate_only,actual,saved_percent,tree_full\n"

pub fn csv_line(summary: Summary, depth: Depth) -> Text {
  var line = ""
  csv.add_exact_row(edit line, csv_row(summary, depth), ',', line_ending: :lf)
  line
}

fn csv_row(summary: Summary, depth: Depth) -> List<Text> {
  figures = figures_of(summary)
  [
    summary.cell.name,
    "{summary.cell.bins}",
    "{summary.cell.width}",
    "{depth}",
    "{summary.spikes}",
    figures.hz else "",
    figures.rate_only else "",
    figures.actual else "",
    figures.saved_percent else "",
    if summary.filled_tree { "1" } else { "0" },
  ]
}

// A cell has the same name, counts and figures in both, apart from commas, dashes and the %.
pub proof fn csv_matches_table(summary: Summary, depth: Depth) {
  claim says_the_same(row(summary), csv_row(summary, depth), summary)
}

spec fn says_the_same(shown: [Text], saved: [Text], summary: Summary) -> Bool {
  shown.size == 7
    and saved.size == 10
    and saved[0] == shown[0]
    and shown[1] == summary.cell.bins.with_commas()
    and saved[1] == "{summary.cell.bins}"
    and shown[2] == summary.spikes.with_commas()
    and saved[4] == "{summary.spikes}"
    and (every at in 3..6 {
      saved[at + 2] == shown[at] or (saved[at + 2] == "" and shown[at] == "-")
    })
    and (shown[6] == "{saved[8]}%" or (saved[8] == "" and shown[6] == "-"))
}

// The digits that the table and the CSV share. A figure that would divide by zero is none.
data Figures { hz: Text?, rate_only: Text?, actual: Text?, saved_percent: Text? }

fn figures_of(summary: Summary) -> Figures {
  bins = summary.cell.bins
  spikes = summary.spikes
  rate_only = rate_only_bits(bins, spikes)
  actual = 8.0 * F64(summary.code_bytes)
  Figures {
    hz: ratio(
      F64(spikes) * F64(micros_per_second),
      F64(bins) * F64(summary.cell.width.micros),
      places: 1,
    ),
    rate_only: ratio(rate_only, F64(spikes), places: 3),
    actual: ratio(actual, F64(spikes), places: 3),
    saved_percent: ratio(100.0 * (rate_only - actual), rate_only, places: 1),
  }
}

// The bits that an ideal coder would need if it were told the train's exact rate and nothing else,
// so that it gave every bin the same chance of a spike.
fn rate_only_bits(bins: Size, spikes: Size) -> F64 {
  outcome_bits(spikes, bins) + outcome_bits(bins - spikes, bins)
}

fn outcome_bits(times: Int, bins: Size) -> F64 {
  if times == 0 { 0.0 } else { F64(times) * (F64(bins) / F64(times)).log2() }
}

// A silent cell has no cost per spike. A figure that rounds to zero has no sign.
fn ratio(amount: F64, per: F64, places: Int) -> Text? {
  if per == 0.0 { return none }
  figure = (amount / per).to_fixed(places)
  if figure.to_float() == 0.0 { figure.trim_prefix("-") } else { figure }
}
