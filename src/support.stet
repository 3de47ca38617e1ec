// Says how well the gaugings support each segment and each breakpoint.
import ./chance { variance }
import ./fit { Point }
import ./join { between }
import ./rating { Rating }
import ./regression { Line }
import ./search { plausible_knots }
import ./sums { Sums }

// `scatter` is the gaugings' standard deviation about the curve. `flow_error` is the standard error
// of the rated flow, at the worse end of the segment. Both are in ln(flow), so 0.03 is about 3%.
pub data Support { count: Size, scatter: F64, exponent_error: F64, flow_error: F64 }

pub table Grade | least_count: Int | most_scatter: F64 | most_flow_error: F64 {
  good          | 8                | 0.1               | 0.025
  fair          | 5                | 0.2               | 0.05
}

// Returns none for a segment that's weak.
pub fn Support.grade(self) -> Grade? {
  Grade.all.first_where(
    grade => @count >= grade.least_count
      and @scatter <= grade.most_scatter
      and @flow_error <= grade.most_flow_error
  )
}

// Leaves out the thin segments, whose gaugings have no part in these figures.
pub fn of_segments(rating: Rating) -> List<Support> {
  curve = rating.curve
  groups = List.filled_by(curve.segment_count(), i => points_in(rating, i))
  errors = List.filled_by(groups.size, i => error_about(curve.line(i), groups[i]))
  segments = List.filled_by(groups.size, i => i).filter(i => not rating.is_thin(i))
  overall = variance(segments.sum(i => errors[i]), segments.sum(i => groups[i].size - 2))

  segments.map(i => {
    own = errors[i] / F64(groups[i].size - 2)

    // A few gaugings can line up by luck, so they're never trusted more than the river's average.
    // The neighbors' help is left out too, since the breakpoints are uncertain themselves.
    assumed = max(own, overall)
    sums = Sums.of(groups[i])
    leverage = max(
      sums.leverage(curve.log_depth(curve.nodes[i].level)),
      sums.leverage(curve.log_depth(curve.nodes[i + 1].level)),
    )

    Support {
      count: groups[i].size,
      scatter: own.sqrt(),
      exponent_error: (assumed / sums.xx).sqrt(),
      flow_error: (assumed * leverage).sqrt(),
    }
  })
}

// Only a thin segment's exponent is fitted to its gaugings, so two are enough to show scatter.
pub fn thin_scatter(rating: Rating, segment: Size) -> F64? {
  own = points_in(rating, segment)
  if own.size < 2 { return none }
  (error_about(rating.curve.line(segment), own) / F64(own.size - 1)).sqrt()
}

fn error_about(line: Line, points: [Point]) -> F64 {
  points.sum(point => (point.y - line.at(point.x)).powi(2))
}

// This goes by the breakpoints as they're printed, since rounding can take one past a gauging.
pub fn points_in(rating: Rating, segment: Size) -> List<Point> {
  breakpoints = rating.curve.breakpoints()
  rating.used
    .filter(gauging => breakpoints.count(level => level < gauging.level) == segment)
    .map(gauging => gauging.point)
}

// Returns the two gauged levels between which this breakpoint very likely lies.
pub fn bracket(rating: Rating, index: Size) -> (F64, F64) {
  points = rating.points()
  (low, high) =
    plausible_knots(between(points, rating.knots(), index, index + 1), rating.breaks[index].knot)
  below =
    rating.used.last_where(gauging => gauging.point.x < low) else panic("a segment lies below")
  above =
    rating.used.first_where(gauging => gauging.point.x > high) else panic("a segment lies above")
  (below.level, above.level)
}
