// All that least squares needs to know about some points, in six numbers. The sums are taken about
// the means, which keeps them accurate for points that are far from the origin.
import ./fit { Fit, Point }
import ./regression { Line }

pub data Sums {
  weight: F64 = 0.0,
  mean_x: F64 = 0.0,
  mean_y: F64 = 0.0,
  xx: F64 = 0.0,
  xy: F64 = 0.0,
  yy: F64 = 0.0,
}

pub fn Sums.of_point(point: Point) -> Sums {
  Sums { weight: 1.0, mean_x: point.x, mean_y: point.y }
}

pub fn Sums.of(points: [Point]) -> Sums {
  var sums = Sums {}
  for point in points { sums = sums.plus(Sums.of_point(point)) }
  sums
}

// The sums whose line is Python's. The flows only count through that line and its residuals.
pub fn Sums.of_fit(fit: Fit) -> Sums {
  Sums { weight, mean_x, xx, .. } = Sums.of(fit.points)
  slope = fit.line.slope
  error = fit.points.sum(point => (point.y - fit.line.at(point.x)).powi(2))
  Sums {
    weight,
    mean_x,
    mean_y: fit.line.at(mean_x),
    xx,
    xy: slope * xx,
    yy: error + slope * slope * xx,
  }
}

pub fn Sums.plus(self, other: Sums) -> Sums {
  if @weight == 0.0 { return other }
  weight = @weight + other.weight
  share = other.weight / weight
  dx = other.mean_x - @mean_x
  dy = other.mean_y - @mean_y
  Sums {
    weight,
    mean_x: @mean_x + dx * share,
    mean_y: @mean_y + dy * share,
    xx: @xx + other.xx + dx * dx * @weight * share,
    xy: @xy + other.xy + dx * dy * @weight * share,
    yy: @yy + other.yy + dy * dy * @weight * share,
  }
}

pub fn Sums.line(self) -> Line {
  slope = @xy / @xx
  Line { slope, intercept: @mean_y - slope * @mean_x }
}

// The sum of the squared residuals. For an exact fit, rounding can leave it just below zero.
pub fn Sums.error(self) -> F64 { @yy - @xy * @xy / @xx }

// The variance of the line's height at x, as a multiple of one point's variance.
pub fn Sums.leverage(self, x: F64) -> F64 { 1.0 / @weight + (x - @mean_x).powi(2) / @xx }

// What these points say about the line's height at x, as one weighted point. Adding it to a
// neighbor that meets this line at x pulls on that neighbor just as all of these points would.
pub fn Sums.pull_at(self, x: F64) -> Sums {
  Sums { weight: 1.0 / @leverage(x), mean_x: x, mean_y: @line().at(x) }
}
