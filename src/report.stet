// The table that sets what each cell's spikes cost beside what they'd cost from its rate alone,
// and the same figures as CSV. Floats are fine here, since no compressed file depends on them.
import csv
import unicode
import ./archive { Summary }
import ./context_tree { Depth }
import ./width { micros_per_second, one_ms }

// A table has to be held whole to line up its columns, so more cells than this start another.
const max_rows = 10_000

// `summaries` are those of the table that hasn't been printed yet.
pub type Report { depth: Depth, summaries: List<Summary> = [] }
  claim @summaries.size <= max_rows

pub fn Report.new(depth: Depth) -> Report { Report { depth } }

// Takes the next cell, and passes on any table that's complete.
pub fn Report.add<E>(edit self, take summary: Summary, print: fn(Str) fails E) {
  if @summaries.size == max_rows { print("{table_of(@summaries.take(), @depth)}\n") }
  @summaries.push(summary)
}

// Returns the last table.
pub fn Report.finish(take self) -> Text { table_of(@summaries, @depth) }

fn table_of(summaries: [Summary], depth: Depth) -> Text {
  var text = "Bits per spike, from the firing rate only, and with {depth.with_noun("bin", "bins")} of history:\n\n"
  columns = columns_of(has_widths: summaries.any(summary => summary.cell.width != one_ms))
  var rows: List<List<Text>> = [columns.map(column => copy column.heading)]
  for summary in summaries { rows.push(row(summary, columns)) }
  text.add(unicode.format_table(rows, columns.map(column => column.align)))
  for summary in summaries {
    if summary.filled_tree {
      text.add(
        "\nThe tree for {summary.cell.name} filled up, and took no new contexts after that.\n"
      )
    }
  }

  text
}

table Column | heading: Str | align: unicode.Align {
  cell       | "cell"       | :left
  bins       | "bins"       | :right
  width      | "width"      | :right
  spikes     | "spikes"     | :right
  hz         | "Hz"         | :right
  rate_only  | "rate only"  | :right
  actual     | "actual"     | :right
  saved      | "saved"      | :right
}

fn row(summary: Summary, columns: [Column]) -> List<Text> {
  figures = figures_of(summary)
  columns.map(column => match column {
    :cell => summary.cell.name
    :bins => summary.cell.bins.with_commas()
    :width => "{summary.cell.width}ms"
    :spikes => summary.spikes.with_commas()
    :hz => figures.hz.digits() else "-"
    :rate_only => figures.rate_only.digits() else "-"
    :actual => figures.actual.digits() else "-"
    :saved => figures.saved_percent.digits().map(percent => "{percent}%") else "-"
  })
}

// A table only has widths if one of its cells isn't at 1 ms.
fn columns_of(has_widths: Bool) -> List<Column> {
  Column.all.filter(column => has_widths or column is not :width)
}

// The CSV's columns, in order. Their names are its headings.
type Field =
  | cell
  | bins
  | width_ms
  | depth
  | spikes
  | hz
  | rate_only
  | actual
  | saved_percent
  | tree_full

fn csv_row(summary: Summary, depth: Depth) -> List<Text> {
  figures = figures_of(summary)
  Field.all.map(field => match field {
    :cell => summary.cell.name
    :bins => "{summary.cell.bins}"
    :width_ms => "{summary.cell.width}"
    :depth => "{depth}"
    :spikes => "{summary.spikes}"
    :hz => figures.hz.digits() else ""
    :rate_only => figures.rate_only.digits() else ""
    :actual => figures.actual.digits() else ""
    :saved_percent => figures.saved_percent.digits() else ""
    :tree_full => if summary.filled_tree { "1" } else { "0" }
  })
}

pub const csv_heading: Text = Field.all.map(field => field.name).join(",") + "\n"

pub fn csv_line(summary: Summary, depth: Depth) -> Text {
  var line = ""
  csv.add_exact_row(edit line, csv_row(summary, depth), ',', line_ending: :lf)
  line
}

// A cell has the same name, counts and figures in both, apart from commas, dashes and units.
pub proof fn csv_matches_table(summary: Summary, depth: Depth, has_widths: Bool) {
  spec columns = columns_of(has_widths)
  spec (shown, saved) = (row(summary, columns), csv_row(summary, depth))

  claim every column: Column { columns.has(column) or (column is :width and not has_widths) }
  claim shown.size == columns.size == 7 + Int(has_widths) and saved.size == 10
  claim every at in 0..columns.size { says_the_same(columns[at], shown[at], saved, summary) }
}

// Whether a row of the CSV agrees with what the table has `shown` in one column.
spec fn says_the_same(column: Column, shown: Str, saved: [Text], summary: Summary) -> Bool {
  require saved.size == Field.all.size

  match column {
    :cell => shown == saved[Int(Field.cell)]
    :bins => is_same_count(shown, saved[Int(Field.bins)], summary.cell.bins)
    :width => shown == "{saved[Int(Field.width_ms)]}ms"
    :spikes => is_same_count(shown, saved[Int(Field.spikes)], summary.spikes)
    :hz => is_same_figure(shown, saved[Int(Field.hz)], unit: "")
    :rate_only => is_same_figure(shown, saved[Int(Field.rate_only)], unit: "")
    :actual => is_same_figure(shown, saved[Int(Field.actual)], unit: "")
    :saved => is_same_figure(shown, saved[Int(Field.saved_percent)], unit: "%")
  }
}

spec fn is_same_count(shown: Str, saved: Str, count: Size) -> Bool {
  shown == count.with_commas() and saved == "{count}"
}

spec fn is_same_figure(shown: Str, saved: Str, unit: Str) -> Bool {
  shown == "{saved}{unit}" or (shown == "-" and saved == "")
}

// The figures that the table and the CSV share.
data Figures { hz: Ratio, rate_only: Ratio, actual: Ratio, saved_percent: Ratio }

fn figures_of(summary: Summary) -> Figures {
  bins = summary.cell.bins
  spikes = summary.spikes
  rate_only = rate_only_bits(bins, spikes)
  actual = 8.0 * F64(summary.code_bytes)
  Figures {
    hz: Ratio {
      amount: F64(spikes) * F64(micros_per_second),
      per: F64(bins) * F64(summary.cell.width.micros),
      places: 1,
    },
    rate_only: Ratio { amount: rate_only, per: F64(spikes), places: 3 },
    actual: Ratio { amount: actual, per: F64(spikes), places: 3 },
    saved_percent: Ratio { amount: 100.0 * (rate_only - actual), per: rate_only, places: 1 },
  }
}

// The bits that an ideal coder would need if it were told the train's exact rate and nothing else,
// so that it gave every bin the same chance of a spike.
fn rate_only_bits(bins: Size, spikes: Size) -> F64 {
  outcome_bits(spikes, bins) + outcome_bits(bins - spikes, bins)
}

fn outcome_bits(times: Int, bins: Size) -> F64 {
  if times == 0 { 0.0 } else { F64(times) * (F64(bins) / F64(times)).log2() }
}

data Ratio { amount: F64, per: F64, places: Int }

// This is none if it would divide by zero, as a silent cell's cost per spike would. A figure that
// rounds to zero has no sign.
fn Ratio.digits(self) -> Text? {
  if @per == 0.0 { return none }
  figure = (@amount / @per).to_fixed(@places)
  if figure.to_float() == 0.0 { figure.trim_prefix("-") } else { figure }
}
