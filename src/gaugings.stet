// Reads the gauger's paired measurements from CSV.
import csv
import ./fit { Point }
import ./log_scale { log_depth }
import ./titles

// `line` is where it is in the file, and `point` is the same pair on the logarithmic scales.
pub type Gauging {
  pub readonly line: Size,
  pub readonly level: F64,
  pub readonly flow: F64,
  pub readonly point: Point,
}
  claim not @level.is_nan() and @flow > 0.0

pub table Problem | message: Str {
  no_columns      | "the header needs one column named level or stage, and one named flow or discharge"
  cell_count      | "the row has the wrong number of cells"
  bad_level       | "the level isn't a number"
  bad_flow        | "the flow isn't a number"
  no_flow         | "the flow has to be above zero"
  too_low         | "the level has to be above the level at which flow stops"
  too_high        | "the level is too large to work with"
}

pub data BadLine { line: Size, problem: Problem }

type Columns { level: Size, flow: Size, count: Size }

pub fn Gauging.new(line: Size, level: F64, flow: F64, zero_level: F64) -> Gauging {
  claim succeeds == (flow > 0.0 and 0.0 < level - zero_level < F64.infinity())
  claim if succeeds {
    result.line == line and result.level == level and result.flow == flow
  }

  claim if succeeds {
    identical(result.point, Point { x: (level - zero_level).ln(), y: flow.ln() })
  }

  depth = level - zero_level
  if not (flow > 0.0) { fail BadLine { line, problem: :no_flow } }
  if not (depth > 0.0) { fail BadLine { line, problem: :too_low } }
  if not depth.is_finite() { fail BadLine { line, problem: :too_high } }
  Gauging { line, level, flow, point: Point { x: log_depth(level, zero_level), y: flow.ln() } }
}

pub fn points_of(gaugings: [Gauging]) -> List<Point> { gaugings.map(gauging => gauging.point) }

pub spec fn are_ascending(gaugings: [Gauging]) -> Bool {
  every j in 0..gaugings.size {
    every i in 0..j { is_before(gaugings[i], gaugings[j]) }
  }
}

spec fn is_before(a: Gauging, b: Gauging) -> Bool {
  a.level < b.level or (a.level == b.level and a.flow < b.flow)
}

// Returns the gaugings in the file's order. Without a header, each row is a level and a flow.
pub fn parse(text: Str, zero_level: F64) -> List<Gauging> {
  var reader = csv.reader(text, ','), gaugings = List<Gauging>()
  var columns = Columns { level: 0, flow: 1, count: 2 }, is_first = true
  while reader.next() {
    line = reader.line
    cells: List<Text> = reader.row.map(cell => cell.trim())
    if cells.all(cell => cell.is_empty()) { continue }
    if replace(edit is_first, false) and cells.all(cell => cell.to_float() is none) {
      columns = find_columns(cells) else fail BadLine { line, problem: :no_columns }
      continue
    }

    if cells.size != columns.count { fail BadLine { line, problem: :cell_count } }
    level = cells[columns.level].to_float() else fail BadLine { line, problem: :bad_level }
    flow = cells[columns.flow].to_float() else fail BadLine { line, problem: :bad_flow }
    gaugings.push(Gauging(line, level, flow, zero_level))
  }

  gaugings
}

fn find_columns(header: [Text]) -> Columns? {
  level = try titles.level_column(header)
  flow = try titles.flow_column(header)
  Columns { level, flow, count: header.size }
}
