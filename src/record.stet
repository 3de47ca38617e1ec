// A logger's record of levels, which is read from CSV and written back with its flows.
import csv
import ./curve { Curve }
import ./gaugings
import ./lookup { usual_digits }
import ./numbers { just_significant }

// The file may be in UTF-8 or an older encoding. So that its cells come out as they went in,
// they're held as Latin-1, with one character for each byte.
pub type Record {
  pub readonly header: List<Text>,
  pub readonly rows: List<List<Text>>,
  pub readonly level_column: Size,
}

pub data NoLevelColumn {}
pub data WrongCellCount { line: Size }

const byte_order_mark = "\u{feff}"

pub fn Record.parse(contents: [u8]) -> Record {
  text = Text.from_latin1(contents.strip_prefix(byte_order_mark) else contents)
  var reader = csv.reader(text, ','), rows = List<List<Text>>()
  if not reader.next() { fail NoLevelColumn {} }
  header = copy reader.row
  titles = header.map(title => to_latin1(title).utf8_lossy())
  level_column = gaugings.level_column(titles) else fail NoLevelColumn {}
  while reader.next() {
    if reader.row.size != header.size { fail WrongCellCount { line: reader.line } }
    rows.push(reader.row)
  }

  Record { header, rows, level_column }
}

// Writes the record as CSV, with a flow and a note at the end of each row.
pub fn Record.with_flows(self, curve: Curve) -> List<u8> {
  var output = ""
  csv.add_exact_row(edit output, @header + ["flow", "note"], ',', line_ending: :lf)
  for row in @rows {
    rated = row + flow_and_note(row[@level_column], curve)
    csv.add_exact_row(edit output, rated, ',', line_ending: :lf)
  }

  to_latin1(output)
}

fn flow_and_note(level_cell: Str, curve: Curve) -> List<Text> {
  level = level_cell.trim().to_float() else return ["", "no level"]
  reading = curve.read(level)
  [
    just_significant(reading.flow, usual_digits),
    if reading.is_extrapolated { "EXTRAPOLATED" } else { "" },
  ]
}

fn to_latin1(text: Str) -> List<u8> {
  var bytes = List<u8>()
  for character in text.chars { bytes.push(u8(Int(character))) }
  bytes
}
