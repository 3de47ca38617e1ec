import random
import ./fixtures { square }

fn rated(text: Str) -> Text {
  Record.parse(text).with_flows(square()).into_text() else panic("UTF-8 stays UTF-8")
}

fn added_to(level_cell: Str) -> Text { flow_and_note(level_cell, square()).join(",") }

test added_to {
  "2"       => "4.000,"
  " +2E0\t" => "4.000,"
  "0.3"     => "0.09000,"
  "1.234"   => "1.523,"
  "2.45001" => "6.003,EXTRAPOLATED"
  "0.299"   => "0.08940,EXTRAPOLATED"
  "0"       => "0,EXTRAPOLATED"
  "-9999"   => "0,EXTRAPOLATED"
  "9999"    => "99980000,EXTRAPOLATED"
  "1e200"   => "too large,EXTRAPOLATED"
  ""        => ",no level"
  " "       => ",no level"
  "NaN"     => ",no level"
  "inf"     => ",no level"
  "1e999"   => ",no level"
  "1,5"     => ",no level"
  "1.5 m"   => ",no level"
}

test "the level's column is named as it may be for gaugings" {
  title = each("level", " Stage ", "Stage height (m)", "LEVEL_mAOD", "level\u{a0}m")
  expect rated("level error,{title}\n1,2") == "level error,{title},flow,note\n1,2,4.000,\n"
}

test "a record needs a header with just one level column" {
  text = each("", "\n\n", "1.5\n2\n", "time,height\n", "level,stage\n1,1\n", "level,level\n")
  expect rated(text) fails NoLevelColumn {}
}

test "a header alone is a record" { expect rated("level") == "level,flow,note\n" }

test "the record's own flows and notes are kept" {
  expect rated("flow,level,note,,\n7,2,x,,") == "flow,level,note,,,flow,note\n7,2,x,,,4.000,\n"
}

test "a byte-order mark is dropped from the start of the file, and is just text elsewhere" {
  expect rated("\u{feff}\"time\",level\n\u{feff}time,level\n")
    == "time,level,flow,note\n\u{feff}time,level,,no level\n"
}

test "a cell keeps its bytes, whatever their encoding" (bytes: List<u8>) {
  // The comma needs quotes, and the word keeps the title from naming a second level column.
  cell = concat(["\"remark,", bytes.replace("\"", "\"\""), "\""])
  expect Record.parse(concat([cell, ",level\n", cell, ",2\n"])).with_flows(square())
    == concat([cell, ",level,flow,note\n", cell, ",2,4.000,\n"])
}

test "only empty lines are skipped, and not rows of blank cells" {
  expect rated("\r\ntime,level\n\n,\n\r\n") == "time,level,flow,note\n,,,no level\n"
  expect rated("level\n\n\"\"\n \n") == "level,flow,note\n,,no level\n ,,no level\n"
}

test "a row with the wrong number of cells is refused, with the line that it starts on" {
  row = each("1", " ", ",,", "1,2,", "\"a\nb\",2,3")
  expect rated("time,level\n\n\"two\nlines\",1\n{row}\n3,1\n") fails WrongCellCount { line: 5 }
}

expect rated("time,level\n5\" of rain,1\n") fails csv.ParseError { line: 2, .. }

fn quoted(cell: Str) -> Text { "\"" + cell.replace("\"", "\"\"") + "\"" }

fn quoted_if_needed(cell: Str) -> Text {
  if [",", "\"", "\r", "\n"].any(mark => cell.contains(mark)) { quoted(cell) } else { cell }
}

fn draw_cell(edit rng: random.Rng) -> Text {
  pieces = [
    ",",
    "\"",
    "\n",
    "\r",
    "\r\n",
    " ",
    "\t",
    "=",
    "'",
    "\\.",
    "007",
    "°C",
    "水",
    "x\u{feff}",
  ]
  List.filled_by(rng.between(0, 3), _ => pieces[rng.below(pieces.size)]).join("")
}

// Writes a row in any of the ways that a logger might, perhaps with empty lines after it.
fn draw_line(cells: [Text], edit rng: random.Rng) -> Text {
  line =
    cells.map(cell => if rng.chance(0.3) { quoted(cell) } else { quoted_if_needed(cell) }).join(",")
  (if line == "" { quoted("") } else { line })
    + ["\n", "\r\n"][rng.below(2)].repeat(rng.between(1, 2))
}

test "every row comes out once and in its place, with its cells quoted only if they need it" (
  seed: u32,
) {
  var rng = random.new(seed), input = "", expected = ""
  width = rng.between(1, 4)
  column = rng.below(width)
  levels = [("1.50", "2.250,"), ("1", "1.000,"), ("3", "9.000,EXTRAPOLATED"), ("", ",no level")]
  for i in 0..rng.between(1, 12) {
    (level, added) = if i == 0 { ("level", "flow,note") } else { levels[rng.below(levels.size)] }
    var cells = List.filled_by(width, _ => draw_cell(edit rng))
    cells[column] = level
    input.add(draw_line(cells, edit rng))
    expected.add(cells.map(cell => quoted_if_needed(cell)).join(",") + ",{added}\n")
  }

  expect rated(input) == expected
}
