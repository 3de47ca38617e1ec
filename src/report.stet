// Writes a rating as text.
import unicode
import ./curve { Curve, Reading }
import ./join { level_count }
import ./lookup { Lookup, usual_digits }
import ./numbers { significant }
import ./plot { plot }
import ./rating { Rating }
import ./search { least_segment_levels }
import ./support

pub fn report(rating: Rating, lookup: Lookup) -> Text {
  var sections: List<Text> = [
    summary(rating),
    breakpoints(rating),
    equations(rating.curve),
    segment_support(rating),
  ]
  if not rating.set_aside.is_empty() { sections.push(strays(rating)) }
  sections.push(plot(rating))
  sections.push(lookup_table(lookup))
  sections.join("\n")
}

fn summary(rating: Rating) -> Text {
  curve = rating.curve
  """
    Rating from {rating.used.size} gaugings, with no flow at level {curve.zero_level}
    Measured range: {curve.lowest()} to {curve.highest()}. Any flow outside it is extrapolated.

    """
}

fn breakpoints(rating: Rating) -> Text {
  if level_count(rating.points()) < 2 * least_segment_levels {
    return "No breakpoints. Finding one takes gaugings at {2 * least_segment_levels} or more levels.\n"
  }

  if rating.breaks.is_empty() { return "No breakpoints. No split earned its place.\n" }

  var rows: List<List<Text>> = [["level", "likely between", "chance that it's only scatter"]]
  for i, level in rating.curve.breakpoints() {
    (low, high) = support.bracket(rating, i)
    chance = rating.breaks[i].chance
    rows.push([
      "{level}",
      "{low} and {high}",
      if chance < 1e-6 { "under 0.0001%" } else { "{significant(100.0 * chance, 2)}%" },
    ])
  }

  "Breakpoints\n" + unicode.format_table(rows, [])
}

// With this many digits, the equations as printed agree at a join to about 1 part in 100,000.
const equation_digits = 6

fn equations(curve: Curve) -> Text {
  var rows: List<List<Text>> = [["segment", "from", "to", "equation"]]
  for segment in 0..curve.segment_count() {
    line = curve.line(segment)
    coefficient = significant(line.intercept.exp(), equation_digits)
    exponent = significant(line.slope, equation_digits)
    rows.push([
      "{segment + 1}",
      "{curve.nodes[segment].level}",
      "{curve.nodes[segment + 1].level}",
      "flow = {coefficient} * {depth_formula(curve.zero_level)}^{exponent}",
    ])
  }

  "Equations\n" + unicode.format_table(rows, [])
}

fn depth_formula(zero_level: F64) -> Text {
  if zero_level == 0.0 { return "level" }
  if zero_level < 0.0 { "(level + {-zero_level})" } else { "(level - {zero_level})" }
}

test depth_formula {
  0.0  => "level"
  0.2  => "(level - 0.2)"
  -1.5 => "(level + 1.5)"
}

fn segment_support(rating: Rating) -> Text {
  var rows: List<List<Text>> = [
    ["segment", "gaugings", "scatter", "exponent", "rated flow", "support"],
  ]
  for i, segment in support.of_segments(rating) {
    rows.push([
      "{i + 1}",
      "{segment.count}",
      percent(segment.scatter),
      "{rating.curve.line(i).slope.to_fixed(2)} +/- {segment.exponent_error.to_fixed(2)}",
      "+/- {percent(segment.flow_error)}",
      segment.grade()?.name else "weak",
    ])
  }

  "Support (+/- is one standard error)\n" + unicode.format_table(rows, [])
}

fn percent(share: F64) -> Text { "{(100.0 * share).to_fixed(1)}%" }

fn strays(rating: Rating) -> Text {
  var rows: List<List<Text>> = [["line", "level", "flow", "rated flow"]]
  for stray in rating.set_aside.sorted_by(gauging => gauging.line) {
    reading = rating.curve.read(stray.level)
    rows.push(["{stray.line}", "{stray.level}", "{stray.flow}", flow_cell(reading, usual_digits)])
  }

  var text = "{rating.set_aside.size.with_noun("stray", "strays")} set aside\n"
    + unicode.format_table(rows, [])
  if rating.set_aside.any(stray => rating.curve.read(stray.level).is_extrapolated) {
    text.add(
      "A stray beyond the other gaugings may be the first sign of a break. Gauge there again.\n"
    )
  }

  text
}

fn lookup_table(lookup: Lookup) -> Text {
  var rows: List<List<Text>> = [["level", "flow"]]
  for row in lookup.rows {
    rows.push([row.level.to_fixed(lookup.places), flow_cell(row.reading, lookup.digits)])
  }

  "Lookup table\n" + unicode.format_table(rows, [:right])
}

// Every rated flow is written by this function, so that none can lose its mark.
fn flow_cell(reading: Reading, digits: Int) -> Text {
  claim if reading.is_extrapolated { result.ends_with("EXTRAPOLATED") }

  flow = significant(reading.flow, digits)
  if reading.is_extrapolated { flow + "  EXTRAPOLATED" } else { flow }
}
