// A logger's record of levels, which is read from CSV and written back with its flows.
import csv
import ./curve { Curve }
import ./lookup { usual_digits }
import ./numbers { just_significant }
import ./titles

// The file may be in UTF-8 or an older encoding. So that its cells come out as they went in,
// they're held as Latin-1, with one character for each byte.
pub type Record {
  pub readonly header: List<Text>,
  pub readonly rows: List<List<Text>>,
  pub readonly level_column: Size,
}
  claim @level_column < @header.size
  claim every row in @rows { row.size == @header.size }

pub data NoLevelColumn {}
pub data WrongCellCount { line: Size }

const byte_order_mark = "\u{feff}"

pub fn Record.parse(contents: [u8]) -> Record {
  // The header and the rows are all the rows of the CSV, in order, with all their cells.
  claim if succeeds {
    csv.has_same_cells(
      [result.header] + result.rows,
      csv.table_of(csv.without_bom(decode(contents), true), ','),
    )
  }

  text = decode(contents)
  var reader = csv.reader(text, ','), rows = List<List<Text>>()
  if not reader.next() { fail NoLevelColumn {} }
  header = copy reader.row
  readable = header.map(title => to_latin1(title).utf8_lossy())
  level_column = titles.level_column(readable) else fail NoLevelColumn {}
  spec table = csv.table_of(csv.without_bom(text, true), ',')
  while reader.next() {
    // What's been kept is the start of the table, and what's left to read is the rest.
    invariant rows.size < table.size and csv.has_same_cells([header] + rows, table[..rows.size + 1])
    invariant table[rows.size + 1..] == csv.table_of(reader.remaining(), ',')

    if reader.row.size != header.size { fail WrongCellCount { line: reader.line } }
    rows.push(reader.row)
  }

  Record { header, rows, level_column }
}

// Writes the record as CSV, with a flow and a note at the end of each row.
pub fn Record.with_flows(self, curve: Curve) -> List<u8> { to_latin1(@text_with_flows(curve)) }

fn Record.text_with_flows(self, curve: Curve) -> Text {
  // Each row has one line, in its place, with its own cells and then those for its own level.
  claim result.bytes
    == line_of(@header + ["flow", "note"])
      + @rows.flat_map(row => line_of(row + flow_and_note(row[@level_column], curve)))

  var output = ""
  csv.add_exact_row(edit output, @header + ["flow", "note"], ',', line_ending: :lf)
  for row in @rows {
    rated = row + flow_and_note(row[@level_column], curve)
    csv.add_exact_row(edit output, rated, ',', line_ending: :lf)
  }

  output
}

spec fn line_of(cells: [Text]) -> [u8] { csv.format_row(cells, cells.size, ',') + "\n" }

fn flow_and_note(level_cell: Str, curve: Curve) -> List<Text> {
  // A level's flow is read from the curve, and is marked just when it's beyond the measured range.
  claim result.size == 2
  claim if level_cell.trim().to_float() is some(level) {
    is_measured = curve.lowest() <= level <= curve.highest()
    result[0] == just_significant(curve.read(level).flow, 4)
      and result[1] == if is_measured { "" } else { "EXTRAPOLATED" }
  } else {
    result[0] == "" and result[1] == "no level"
  }

  level = level_cell.trim().to_float() else return ["", "no level"]
  reading = curve.read(level)
  [
    just_significant(reading.flow, usual_digits),
    if reading.is_extrapolated { "EXTRAPOLATED" } else { "" },
  ]
}

fn decode(contents: [u8]) -> Text {
  Text.from_latin1(contents.strip_prefix(byte_order_mark) else contents)
}

fn to_latin1(text: Str) -> List<u8> {
  var bytes = List<u8>()
  for character in text.chars { bytes.push(u8(Int(character))) }
  bytes
}
