// Reads the gauger's paired measurements from CSV.
import csv
import ./fit { Point }
import ./log_scale { log_depth }

// `line` is where it is in the file, and `point` is the same pair on the logarithmic scales.
pub type Gauging {
  pub readonly line: Size,
  pub readonly level: F64,
  pub readonly flow: F64,
  pub readonly point: Point,
}
  claim not @level.is_nan() and @flow > 0.0

pub table Problem | message: Str {
  no_columns      | "the header needs one column named level or stage, and one named flow or discharge"
  cell_count      | "the row has the wrong number of cells"
  bad_level       | "the level isn't a number"
  bad_flow        | "the flow isn't a number"
  no_flow         | "the flow has to be above zero"
  too_low         | "the level has to be above the level at which flow stops"
  too_high        | "the level is too large to work with"
}

pub data BadLine { line: Size, problem: Problem }

type Columns { level: Size, flow: Size, count: Size }

pub fn Gauging.new(line: Size, level: F64, flow: F64, zero_level: F64) -> Gauging {
  claim succeeds == (flow > 0.0 and 0.0 < level - zero_level < F64.infinity())
  claim if succeeds {
    result.line == line and result.level == level and result.flow == flow
  }

  claim if succeeds {
    identical(result.point, Point { x: (level - zero_level).ln(), y: flow.ln() })
  }

  depth = level - zero_level
  if not (flow > 0.0) { fail BadLine { line, problem: :no_flow } }
  if not (depth > 0.0) { fail BadLine { line, problem: :too_low } }
  if not depth.is_finite() { fail BadLine { line, problem: :too_high } }
  Gauging { line, level, flow, point: Point { x: log_depth(level, zero_level), y: flow.ln() } }
}

pub fn points_of(gaugings: [Gauging]) -> List<Point> { gaugings.map(gauging => gauging.point) }

pub spec fn are_ascending(gaugings: [Gauging]) -> Bool {
  every j in 0..gaugings.size {
    every i in 0..j { is_before(gaugings[i], gaugings[j]) }
  }
}

spec fn is_before(a: Gauging, b: Gauging) -> Bool {
  a.level < b.level or (a.level == b.level and a.flow < b.flow)
}

// Returns the gaugings in the file's order. Without a header, each row is a level and a flow.
pub fn parse(text: Str, zero_level: F64) -> List<Gauging> {
  var reader = csv.reader(text, ','), gaugings = List<Gauging>()
  var columns = Columns { level: 0, flow: 1, count: 2 }, is_first = true
  while reader.next() {
    line = reader.line
    cells: List<Text> = reader.row.map(cell => cell.trim())
    if cells.all(cell => cell.is_empty()) { continue }
    if replace(edit is_first, false) and cells.all(cell => cell.to_float() is none) {
      columns = find_columns(cells) else fail BadLine { line, problem: :no_columns }
      continue
    }

    if cells.size != columns.count { fail BadLine { line, problem: :cell_count } }
    level = cells[columns.level].to_float() else fail BadLine { line, problem: :bad_level }
    flow = cells[columns.flow].to_float() else fail BadLine { line, problem: :bad_flow }
    gaugings.push(Gauging(line, level, flow, zero_level))
  }

  gaugings
}

fn find_columns(header: [Text]) -> Columns? {
  level = try level_column(header)
  flow = try only_column(header, ["flow", "flow rate", "discharge"], is_flow: true)
  Columns { level, flow, count: header.size }
}

pub fn level_column(header: [Text]) -> Size? {
  only_column(header, ["level", "stage", "stage height"], is_flow: false)
}

fn only_column(header: [Text], names: [Str], is_flow: Bool) -> Size? {
  var found: Size? = none
  for column, written in header {
    title = written.trim().lower_ascii().replace("\u{a0}", " ")
    if not names.has(without_unit(title)) or is_summary(title, is_flow) { continue }
    if found is not none { return none }
    found = column
  }

  found
}

// Both "flow (gallons a day)" and "flow_m3s" are "flow", but "flow area" is something else.
fn without_unit(title: Str) -> Text {
  before_bracket = title[..title.find_in(opening_brackets) else title.size]
  plain = before_bracket.replace("s-1", "s")
  var words = plain.split_in(word_separators).filter(word => not word.is_empty())
  while words.last() is some(last) and (is_volume(last) or other_units.words().has(last)) {
    _ = words.pop()
  }

  words.join(" ")
}

// Asks whether a title has "min", "max" or "mean" outside its brackets. But after a flow's volume,
// as in "flow l per min", that's minutes.
fn is_summary(title: Str, is_flow: Bool) -> Bool {
  spaced = title.replace("[", "(").replace("]", ")").replace("(", " ( ").replace(")", " ) ")
  var depth = 0, follows_volume = false
  for word in spaced.split_in(word_separators) {
    match word {
      "" | "per" => {}
      "(" => depth += 1
      ")" => depth -= 1
      else => {
        is_minutes = word == "min" and is_flow and follows_volume
        if depth <= 0 and word is "min" | "max" | "mean" and not is_minutes { return true }
        follows_volume = is_volume(word)
      }
    }
  }

  false
}

const opening_brackets = ascii_set("([")
const word_separators = ascii_set(" \t\r\n_-.,:/")

// In an older encoding, the ³ is read as U+FFFD.
fn is_volume(word: Str) -> Bool {
  "m3 m³ m\u{fffd} m^3 ft3 ft³ ft\u{fffd} ft^3 l ml".words().has(word)
}

const other_units = """
  in per m cm mm ft meters metres feet inches aod asl maod masl
  s sec min h hr d day m3s ls lps cms cfs cumecs cusecs gpm mgd
  """
