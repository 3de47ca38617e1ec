// A straight line from Python that has passed its checks. Nothing can be proved about Python, so
// the claims say that no Fit can skip them.
import math
import ./regression { Line, Regression }

// A gauging on the logarithmic scales: x is ln(depth), and y is ln(flow).
pub data Point { x: F64, y: F64 }

pub type Fit { pub readonly points: List<Point>, pub readonly line: Line }
  claim @line.slope.is_finite() and @line.intercept.is_finite()
  claim residuals_cancel(@points, @line)

pub table FitError | message: Str {
  no_answer        | "Python couldn't fit a line"
  not_finite       | "Python's line was refused, because its coefficients aren't finite"
  unbalanced       | "Python's line was refused, because its residuals don't sum to zero"
}

pub fn Fit.of(points: [Point]) -> Fit {
  claim if succeeds { identical(result.points[..], points) }

  line = Regression.least_squares(
    points.map(point => point.x),
    points.map(point => point.y),
  ) catch _ {
    fail FitError.no_answer
  }

  if not (line.slope.is_finite() and line.intercept.is_finite()) { fail FitError.not_finite }
  if not residuals_cancel(points, line) { fail FitError.unbalanced }
  Fit { points, line }
}

// Python's line and each residual take a handful of roundings, and the long sums are exact.
const roundings = 16.0

// The residuals of a least-squares line sum to zero. So do those of any line through the points'
// center, so this also sums them weighted by x, which leaves only the right slope.
fn residuals_cancel(points: [Point], line: Line) -> Bool {
  mean_x = math.exact_sum(points.map(point => point.x)) / F64(points.size)
  var total = math.ExactSum.new(), weighted = math.ExactSum.new(), magnitude = 0.0, reach = 0.0
  for point in points {
    residual = point.y - line.at(point.x)
    total.add(residual)
    weighted.add_product(residual, point.x - mean_x)
    magnitude += point.y.abs() + line.intercept.abs() + (line.slope * point.x).abs()
    reach = max(reach, (point.x - mean_x).abs())
  }

  tolerance = roundings * F64.epsilon() * magnitude
  tolerance.is_finite()
    and total.value().abs() <= tolerance
    and weighted.value().abs() <= tolerance * reach
}
