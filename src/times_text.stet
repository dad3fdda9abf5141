// Spike times as text. Each line has a cell's name and a time in seconds:
//
//   unit,spike_time
//   sustained-1,0.017
//   sluggish-1, 4.2e-02
//
// Blank lines, and lines that start with #, are skipped. So is the first other line, if it's a
// heading.
import decimal { Written }
import ./grid { micro_places }

pub data Spike { name: [u8], time: Written }

pub data Malformed {}

pub type Parser { may_be_heading: Bool = true }

pub fn Parser.new() -> Parser { Parser {} }

// Returns none for a line that's skipped.
pub fn Parser.parse(edit self, text: [u8]) -> Spike? {
  line = text.trim()
  if line.is_empty() or line.starts_with("#") { return none }
  (name, some(rest)) = line.cut(',') else fail Malformed {}
  if replace(edit @may_be_heading, false) and names_time(rest.cut(',').0) { return none }
  time = rest.trim().utf8() else fail Malformed {}
  Spike { name: name.trim(), time: decimal.split(time) else fail Malformed {} }
}

fn names_time(field: [u8]) -> Bool { field.lower_ascii().contains("time") }

pub fn line_of(name: Str, micros: Size) -> Text { "{name},{decimal.text(micros, micro_places)}\n" }
