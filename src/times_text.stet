// Spike times as text. Each line has a cell's name and a time in seconds:
//
//   unit,spike_time
//   sustained-1,0.017
//   sluggish-1, 4.2e-02
//
// Blank lines, and lines that start with #, are skipped. So is the first other line, if it's a
// heading. But a line that reads as a spike is never skipped.
import decimal { Written }
import ./grid { micro_places }
import ./mistakes { Mistake }

pub data Spike { name: [u8], time: Written }

pub type Parser { may_be_heading: Bool = true }

pub fn Parser.new() -> Parser { Parser {} }

// Returns none for a line that's skipped.
pub fn Parser.parse(edit self, text: [u8]) -> Spike? {
  line = text.trim()
  if line.is_empty() { return none }
  if line.starts_with("#") {
    // A line such as `#1,0.1` could be a spike or a comment.
    if reads_as_spike(line) { fail Mistake.leading_hash }
    return none
  }

  (name, some(rest)) = line.cut(',') else fail Mistake.not_name_and_time
  if replace(edit @may_be_heading, false) and names_time(rest.cut(',').0) { return none }

  // In a line such as `a;0,125`, the comma may be a decimal one.
  if name.has(';') { fail Mistake.semicolon }
  Spike { name: name.trim(), time: parse_time(rest) else fail Mistake.not_name_and_time }
}

fn reads_as_spike(line: [u8]) -> Bool {
  (name, some(rest)) = line.cut(',') else return false
  name.words().count() == 1 and parse_time(rest) is not none
}

fn parse_time(field: [u8]) -> Written? { decimal.split(try field.trim().utf8()) }

// A field that starts like a number is a time, whatever follows it.
fn names_time(field: [u8]) -> Bool {
  if field.trim().first() is some('0'..='9' | '+' | '-' | '.') { return false }
  field.lower_ascii().contains("time")
}

pub fn line_of(name: Str, micros: Size) -> Text { "{name},{decimal.text(micros, micro_places)}\n" }
