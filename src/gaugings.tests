import csv

pub fn pairs(text: Str) -> List<(F64, F64)> {
  parse(text, 0.25).map(each => (each.level, each.flow))
}

test "a file needs no header" { expect pairs("1,2\n0.5, 1e-1\n") == [(1.0, 2.0), (0.5, 0.1)] }

test "columns are found by name, and others are ignored" {
  text = "\u{feff}Date,Discharge (m3/s),Stage_m\r\n\"3 May, am\",7,1.5\r\n,,\r\n\r\n,8,2\r\n"
  expect pairs(text) == [(1.5, 7.0), (2.0, 8.0)]
  expect parse(text, 0.25).map(gauging => gauging.line) == [2, 5]
}

test "the logarithms are of the flow, and of the height above the level at which it stops" {
  expect parse("-1,1\n", -2.0)[0].point == Point { x: 0.0, y: 0.0 }
}

pub fn refusal(text: Str) -> (Int, Problem)? {
  _ = parse(text, 0.25) catch BadLine(bad) { return (bad.line, bad.problem) }
  none
}

test refusal {
  "height,flow\n1,2"        => (1, :no_columns)
  "level,stage,flow\n1,1,2" => (1, :no_columns)
  "1,2,3"                   => (1, :cell_count)
  "level,flow\n1,5,2,7"     => (2, :cell_count)
  "l.5,2\n"                 => (1, :bad_level)
  "1,2\nlevel,flow"         => (2, :bad_level)
  "1,2\n2,nan"              => (2, :bad_flow)
  "1,2\n2,"                 => (2, :bad_flow)
  "1,0"                     => (1, :no_flow)
  "1,-2"                    => (1, :no_flow)
  "0.25,1"                  => (1, :too_low)
}

expect parse("1e308,1", -1e308) fails BadLine { problem: :too_high, .. }
expect parse("1,\"2", 0.0) fails csv.ParseError { .. }
