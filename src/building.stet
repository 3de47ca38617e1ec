// Builds the curve through the gaugings that are left after sifting, and refuses one in which flow
// doesn't rise.
import ./breaks { Break, knots_of }
import ./curve { Curve, Node, line_between }
import ./gaugings { Gauging, points_of }
import ./join { Joined }
import ./log_scale { knots_at, level_count, log_depth }
import ./plateau { least_exponent }
import ./refusals { NotRisingBeside, RatingError, StopsRising }
import ./strays { Sifted }
import ./thin { Thin }

// Two levels give a line, and it takes a third to say how good the line is.
pub const least_levels = 3

pub fn curve_for(sifted: Sifted, thin: Thin, given_levels: [F64], zero_level: F64) -> Curve {
  claim if succeeds { identical(result.zero_level, zero_level) }
  claim if succeeds { bends_within(thin, result, sifted.breaks, sifted.used) }
  claim if succeeds {
    result.lowest() == sifted.used[0].level
      and result.highest() == sifted.used[sifted.used.size - 1].level
  }

  rest = nodes_through(
    thin.rest(sifted.used),
    knots_of(thin.inner(sifted.breaks)),
    thin.inner(given_levels),
    zero_level,
    fits_again: sifted.splitting_missed,
  )
  nodes = thin.extend(rest, sifted.used, given_levels, zero_level)
  check_rises_beside(nodes, given_levels, thin, zero_level)
  curve_through(nodes, zero_level)
}

// Returns a node at each end of the gaugings, and one at each knot as that's printed. With
// `fits_again`, their flows are fitted at the printed levels. NOTES.md says when, and why only
// then.
pub fn nodes_through(
  used: [Gauging],
  knots: [F64],
  given_levels: [F64],
  zero_level: F64,
  fits_again: Bool,
) -> List<Node> {
  claim if succeeds { bends_at(result, knots, used, zero_level) }
  claim if succeeds {
    result[0].level == used[0].level and result[result.size - 1].level == used[used.size - 1].level
  }

  points = points_of(used)
  joined = Joined.fit(points, knots)
  edges = [points[0].x] + knots + [points[points.size - 1].x]
  var levels: List<F64> = [used[0].level]
  for i, knot in knots {
    invariant levels.size == i + 1
    invariant every j in 0..i {
      is_rounded_from(levels[j + 1], knots[j], leeway(edges[j], knots[j], edges[j + 2]), zero_level)
    }

    tolerance = min(knot - edges[i], edges[i + 2] - knot) / 1000.0
    beside =
      used.filter(each => (i == 0 or levels[i] < each.level) and each.point.x <= edges[i + 2])
    levels.push(tidy_level(knot, tolerance, beside, given_levels, zero_level))
  }

  if plateau.first_knot(points, joined, knots_at(given_levels, zero_level)) is some(i) {
    fail StopsRising { level: levels[i + 1] }
  }

  fitted = if fits_again { Joined.fit(points, knots_at(levels[1..], zero_level)) } else { joined }
  levels.push(used[used.size - 1].level)
  levels.map(level => Node { level, log_flow: fitted.at(log_depth(level, zero_level)) })
}

// Fails with the lowest of the given levels that has a segment beside it in which flow doesn't
// rise.
fn check_rises_beside(nodes: [Node], given_levels: [F64], thin: Thin, zero_level: F64) {
  for i in 1..nodes.size - 1 {
    level = nodes[i].level
    if not given_levels.has(level) { continue }
    if not rises(nodes[i - 1], nodes[i], zero_level) { fail NotRisingBeside { level } }
    if rises(nodes[i], nodes[i + 1], zero_level) { continue }
    if i == nodes.size - 2 and thin.high == 0 { fail StopsRising { level } }
    fail NotRisingBeside { level }
  }
}

fn rises(low: Node, high: Node, zero_level: F64) -> Bool {
  line_between(low, high, zero_level).slope >= least_exponent
}

fn curve_through(nodes: [Node], zero_level: F64) -> Curve {
  claim if succeeds {
    identical(result.nodes[..], nodes) and identical(result.zero_level, zero_level)
  }

  curve = Curve.through(nodes, zero_level) else fail RatingError.not_rising
  for segment in 0..curve.segment_count() {
    line = curve.line(segment)
    if not (line.slope >= least_exponent) { fail RatingError.not_rising }
    if not (F64.smallest_normal() <= line.intercept.exp() <= F64.max_value()) {
      fail RatingError.out_of_range
    }
  }

  curve
}

// The curve bends at the very level that's printed, so this picks a short one that's near the knot.
// That may take it past some of the gaugings `beside` it, but each side has to keep enough.
fn tidy_level(
  knot: F64,
  tolerance: F64,
  beside: [Gauging],
  given_levels: [F64],
  zero_level: F64,
) -> F64 {
  claim is_rounded_from(result, knot, tolerance, zero_level)

  if given_levels.first_where(level => log_depth(level, zero_level) == knot) is some(exact) {
    return exact
  }

  level = zero_level + knot.exp()
  for places in 0..=15 {
    rounded = level.round_to(places)
    if log_depth(rounded, zero_level).is_near(knot, tolerance) and leaves_enough(beside, rounded) {
      return rounded
    }
  }

  level
}

fn leaves_enough(gaugings: [Gauging], breakpoint: F64) -> Bool {
  below = gaugings.partition_point(gauging => gauging.level <= breakpoint)
  points = points_of(gaugings)
  min(level_count(points[..below]), level_count(points[below..])) >= least_levels
}

// The curve bends at the breaks that were found, apart from rounding, and at a thin segment's.
pub spec fn bends_within(thin: Thin, curve: Curve, found: [Break], used: [Gauging]) -> Bool {
  curve.nodes.size == found.size + 2
    and thin.fits(used.size, found.size)
    and bends_at(
      thin.inner(curve.nodes),
      thin.inner(found).map(each => each.knot),
      thin.rest(used),
      curve.zero_level,
    )
}

// Between the end nodes, there's one for each knot, and that's at the knot, apart from rounding.
spec fn bends_at(nodes: [Node], knots: [F64], used: [Gauging], zero_level: F64) -> Bool {
  if used.size == 0 { return false }
  edges = [used[0].point.x] + knots + [used[used.size - 1].point.x]
  nodes.size == knots.size + 2 and every i in 0..knots.size {
    is_rounded_from(
      nodes[i + 1].level,
      knots[i],
      leeway(edges[i], knots[i], edges[i + 2]),
      zero_level,
    )
  }
}

// Rounding may move a knot a thousandth of the way to its nearest neighbor or end of the range.
spec fn leeway(below: F64, knot: F64, above: F64) -> F64 {
  min(knot - below, above - knot) / 1000.0
}

spec fn is_rounded_from(level: F64, knot: F64, tolerance: F64, zero_level: F64) -> Bool {
  opaque
  identical(level, zero_level + knot.exp())
    or (level - zero_level).ln() == knot
    or (level - zero_level).ln().is_near(knot, tolerance)
}
