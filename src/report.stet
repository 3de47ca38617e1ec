// Writes a rating as text.
import unicode
import ./curve { Curve, Reading }
import ./gaugings { Gauging }
import ./log_scale { level_count }
import ./lookup { Lookup, usual_digits }
import ./numbers { significant }
import ./plot { plot }
import ./rating { Rating }
import ./regression { Line }
import ./search { least_segment_levels }
import ./support
import ./zero

pub fn report(rating: Rating, lookup: Lookup) -> Text {
  // Each table's cells have their own claims. Lining them up is the library's job, and only tested.
  claim result.starts_with(summary(rating))
  claim rating.breaks.is_empty()
    or result.contains(unicode.format_table(breakpoint_rows(rating), []))
  claim result.contains(unicode.format_table(equation_rows(rating.curve), []))
  claim rating.set_aside.is_empty() or result.contains(unicode.format_table(stray_rows(rating), []))
  claim result.ends_with(unicode.format_table(lookup_rows(lookup), [:right]))

  var sections: List<Text> = [
    summary(rating),
    breakpoints(rating),
    equations(rating.curve),
    segment_support(rating),
  ]
  if not rating.set_aside.is_empty() { sections.push(strays(rating)) }
  sections.push(plot(rating))
  sections.push(lookup_table(lookup))
  sections.join("\n")
}

fn summary(rating: Rating) -> Text {
  claim result.contains(
    "Measured range: " + "{rating.curve.lowest()}" + " to " + "{rating.curve.highest()}" + ". "
  )

  curve = rating.curve

  // The prover can't follow a float that's written in the middle of a string.
  range = "Measured range: " + "{curve.lowest()}" + " to " + "{curve.highest()}" + ". "
  "Rating from {rating.used.size} gaugings, with no flow at level {curve.zero_level}\n"
    + range
    + "Any flow outside it is extrapolated.\n"
    + repeats(rating)
}

fn repeats(rating: Rating) -> Text {
  if rating.repeats.is_empty() { return "" }
  lines = in_file_order(rating.repeats).map(repeat => "{repeat.line}").join(", ")
  "Lines that repeat an earlier level and flow, and aren't counted again: {lines}\n"
}

fn breakpoints(rating: Rating) -> Text {
  if not rating.breaks.is_empty() {
    "Breakpoints\n" + unicode.format_table(breakpoint_rows(rating), []) + zero_warning(rating)
  } else if level_count(rating.points()) < 2 * least_segment_levels {
    "No breakpoints. Finding one takes gaugings at {2 * least_segment_levels} or more levels.\n"
  } else {
    "No breakpoints. No split earned its place.\n"
  }
}

fn zero_warning(rating: Rating) -> Text {
  level = zero.rival_level(rating) else return ""
  "Check --zero: fewer breakpoints fit these gaugings about as well if flow stops at level {level}.\n"
}

fn breakpoint_rows(rating: Rating) -> List<List<Text>> {
  // Below the heading, each break has one row, which gives the level at which the curve bends.
  claim result.size == rating.breaks.size + 1
  claim every i in 1..result.size { result[i].get(0) == "{rating.curve.nodes[i].level}" }

  var rows: List<List<Text>> = [["level", "likely between", "chance that it's only scatter"]]
  for i, level in rating.curve.breakpoints() {
    chance = rating.breaks[i].chance else {
      rows.push(["{level}", "given", "not tested"])
      continue
    }

    (low, high) = support.bracket(rating, i)
    rows.push([
      "{level}",
      "{low} and {high}",
      if chance < 1e-6 { "under 0.0001%" } else { "{significant(100.0 * chance, 2)}%" },
    ])
  }

  rows
}

// Each equation as printed is this close to the curve, so two agree at their join to 0.01%.
const most_equation_error = 4.9e-5

// Six digits are usually enough, but an extreme depth magnifies the exponent's rounding.
fn equation_digits(curve: Curve, segment: Size) -> Int {
  line = curve.line(segment)
  ends = curve.nodes[segment..segment + 2].map(node => curve.log_depth(node.level))
  for digits in 6..17 {
    coefficient = significant(line.intercept.exp(), digits).to_float() else continue
    exponent = significant(line.slope, digits).to_float() else continue
    printed = Line { slope: exponent, intercept: coefficient.ln() }
    if ends.all(x => printed.at(x).is_near(line.at(x), most_equation_error)) { return digits }
  }

  17
}

fn equations(curve: Curve) -> Text {
  "Equations\n" + unicode.format_table(equation_rows(curve), [])
}

fn equation_rows(curve: Curve) -> List<List<Text>> {
  // The segments cover the measured range, and change only at the curve's breakpoints.
  claim result.size == curve.nodes.size
  claim every i in 1..result.size {
    result[i].get(1) == "{curve.nodes[i - 1].level}"
      and result[i].get(2) == "{curve.nodes[i].level}"
  }

  var rows: List<List<Text>> = [["segment", "from", "to", "equation"]]
  for segment in 0..curve.segment_count() {
    line = curve.line(segment)
    digits = equation_digits(curve, segment)
    coefficient = significant(line.intercept.exp(), digits)
    exponent = significant(line.slope, digits)
    rows.push([
      "{segment + 1}",
      "{curve.nodes[segment].level}",
      "{curve.nodes[segment + 1].level}",
      "flow = {coefficient} * {depth_formula(curve.zero_level)}^{exponent}",
    ])
  }

  rows
}

fn depth_formula(zero_level: F64) -> Text {
  if zero_level == 0.0 { return "level" }
  if zero_level < 0.0 { "(level + {-zero_level})" } else { "(level - {zero_level})" }
}

test depth_formula {
  0.0  => "level"
  0.2  => "(level - 0.2)"
  -1.5 => "(level + 1.5)"
}

fn segment_support(rating: Rating) -> Text {
  var rows: List<List<Text>> = [
    ["segment", "gaugings", "scatter", "exponent", "rated flow", "support"],
  ]
  if rating.thin.low > 0 { rows.push(thin_support(rating, 0)) }
  for segment in support.of_segments(rating) {
    i = rows.size - 1
    rows.push([
      "{i + 1}",
      "{segment.count}",
      percent(segment.scatter),
      "{rating.curve.line(i).slope.to_fixed(2)} +/- {segment.exponent_error.to_fixed(2)}",
      "+/- {percent(segment.flow_error)}",
      segment.grade()?.name else "weak",
    ])
  }

  if rating.thin.high > 0 { rows.push(thin_support(rating, rating.breaks.size)) }

  "Support (+/- is one standard error)\n" + unicode.format_table(rows, [])
}

fn thin_support(rating: Rating, segment: Size) -> List<Text> {
  [
    "{segment + 1}",
    "{support.points_in(rating, segment).size}",
    support.thin_scatter(rating, segment).map(scatter => percent(scatter)) else "-",
    rating.curve.line(segment).slope.to_fixed(2),
    "-",
    "weak",
  ]
}

fn percent(share: F64) -> Text { "{(100.0 * share).to_fixed(1)}%" }

fn strays(rating: Rating) -> Text {
  var text = "{rating.set_aside.size.with_noun("stray", "strays")} set aside\n"
    + unicode.format_table(stray_rows(rating), [])
  if rating.set_aside.any(stray => rating.curve.read(stray.level).is_extrapolated) {
    text.add(
      "A stray beyond the other gaugings may be the first sign of a break. Gauge there again.\n"
    )
  }

  text
}

fn stray_rows(rating: Rating) -> List<List<Text>> {
  // Below the heading, each stray has exactly one row.
  spec listed = in_file_order(rating.set_aside)
  claim result.size == listed.size + 1
  claim every i in 0..listed.size { is_row_of(result[i + 1], listed[i], rating.curve) }

  var rows: List<List<Text>> = [["line", "level", "flow", "rated flow"]]
  for stray in in_file_order(rating.set_aside) {
    reading = rating.curve.read(stray.level)
    rows.push(["{stray.line}", "{stray.level}", "{stray.flow}", flow_cell(reading, usual_digits)])
  }

  rows
}

fn in_file_order(gaugings: [Gauging]) -> List<Gauging> {
  claim is_permutation(result, gaugings)

  gaugings.sorted_by(gauging => gauging.line)
}

spec fn is_row_of(cells: [Text], stray: Gauging, curve: Curve) -> Bool {
  is_beyond = not (curve.lowest() <= stray.level <= curve.highest())
  cells.size == 4
    and cells[0] == "{stray.line}"
    and cells[1] == "{stray.level}"
    and cells[2] == "{stray.flow}"
    and shows_flow(cells[3], curve.read(stray.level).flow, usual_digits, is_beyond)
}

fn lookup_table(lookup: Lookup) -> Text {
  "Lookup table\n" + unicode.format_table(lookup_rows(lookup), [:right])
}

fn lookup_rows(lookup: Lookup) -> List<List<Text>> {
  // Below the heading, each level has one row, and its flow keeps its mark.
  claim result.size == lookup.rows.size + 1
  claim every i, row in lookup.rows {
    result[i + 1].size == 2
      and result[i + 1][0] == row.level.to_fixed(lookup.places)
      and shows_flow(result[i + 1][1], row.reading.flow, lookup.digits, row.reading.is_extrapolated)
  }

  var rows: List<List<Text>> = [["level", "flow"]]
  for row in lookup.rows {
    rows.push([row.level.to_fixed(lookup.places), flow_cell(row.reading, lookup.digits)])
  }

  rows
}

spec fn shows_flow(cell: Str, flow: F64, digits: Int, is_marked: Bool) -> Bool {
  1 <= digits <= 17
    and if is_marked {
      cell == significant(flow, digits) + "  EXTRAPOLATED"
    } else {
      cell == significant(flow, digits)
    }
}

// Writes a flow for the lookup table or the list of strays. Their claims say that it keeps its
// mark.
fn flow_cell(reading: Reading, digits: Int) -> Text {
  flow = significant(reading.flow, digits)
  if reading.is_extrapolated { flow + "  EXTRAPOLATED" } else { flow }
}
