// A logger's record of levels, which is read from CSV and written back with its flows.
import csv
import ./curve { Curve }
import ./gaugings
import ./lookup { usual_digits }
import ./numbers { just_significant }

pub type Record {
  pub readonly header: List<Text>,
  pub readonly rows: List<List<Text>>,
  pub readonly level_column: Size,
}

pub data NoLevelColumn {}
pub data WrongCellCount { line: Size }

pub fn Record.parse(text: Str) -> Record {
  var reader = csv.reader(text, ','), rows = List<List<Text>>()
  if not reader.next() { fail NoLevelColumn {} }
  header = copy reader.row
  level_column = gaugings.level_column(header) else fail NoLevelColumn {}
  while reader.next() {
    if reader.row.size != header.size { fail WrongCellCount { line: reader.line } }
    rows.push(reader.row)
  }

  Record { header, rows, level_column }
}

// Writes the record as CSV, with a flow and a note at the end of each row.
pub fn Record.with_flows(self, curve: Curve) -> Text {
  var output = ""
  csv.add_exact_row(edit output, @header + ["flow", "note"], ',', line_ending: :lf)
  for row in @rows {
    rated = row + flow_and_note(row[@level_column], curve)
    csv.add_exact_row(edit output, rated, ',', line_ending: :lf)
  }

  output
}

fn flow_and_note(level_cell: Str, curve: Curve) -> List<Text> {
  level = level_cell.trim().to_float() else return ["", "no level"]
  reading = curve.read(level)
  [
    just_significant(reading.flow, usual_digits),
    if reading.is_extrapolated { "EXTRAPOLATED" } else { "" },
  ]
}
