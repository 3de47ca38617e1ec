// Joins the segments' lines, by bending them as little as the points allow until they meet. That
// gives the least-squares curve with no jumps. Lines that already cross at a knot are left alone.
//
// A knot is a breakpoint on the logarithmic scale. A point that's on a knot belongs below it.
import ./fit { Fit, Point }
import ./sums { Sums }

// Each segment's sums include its neighbors' pulls, so their lines meet at the knots.
pub data Joined { knots: List<F64>, segments: List<Sums>, error: F64 }

// Has Python fit a line between each pair of knots, and joins them. The points are in order of x.
pub fn Joined.fit(points: [Point], knots: [F64]) -> Joined {
  claim if succeeds { result.is_fit_of(points, knots) }

  var separate = List<Sums>()
  for segment in 0..knots.size + 1 {
    invariant separate.size == segment
    invariant every i, sums in separate { is_from_python(sums, points, knots, i) }

    separate.push(Sums.of_fit(Fit.of(between(points, knots, segment, segment))))
  }

  Joined.of(separate, knots)
}

// A claim can't call Python, so this says that the curve joins some lines that passed the checks.
pub spec fn Joined.is_fit_of(self, points: [Point], knots: [F64]) -> Bool {
  opaque
  any separate: List<Sums> {
    separate.size == knots.size + 1
      and (every i, sums in separate { is_from_python(sums, points, knots, i) })
      and identical(self, Joined.of(separate, knots))
  }
}

spec fn is_from_python(sums: Sums, points: [Point], knots: [F64], segment: Size) -> Bool {
  any fit: Fit {
    identical(fit.points[..], between(points, knots, segment, segment))
      and identical(sums, Sums.of_fit(fit))
  }
}

pub fn Joined.of(separate: [Sums], knots: [F64]) -> Joined {
  require separate.size == knots.size + 1

  from_above = pulls_from_above(separate, knots)
  var segments = List<Sums>(), from_below = Sums {}, error = 0.0
  for segment, own in separate {
    so_far = own.plus(from_below)
    error += so_far.error()
    segments.push(so_far.plus(from_above[segment]))
    if knots.get(segment) is some(knot) { from_below = so_far.pull_at(knot) }
  }

  Joined { knots, segments, error }
}

// Returns, for each segment, the pull of all the segments above it.
pub fn pulls_from_above(separate: [Sums], knots: [F64]) -> List<Sums> {
  var pulls = List.filled(separate.size, Sums {})
  for i, knot in reverse knots { pulls[i] = separate[i + 1].plus(pulls[i + 1]).pull_at(knot) }
  pulls
}

// Returns the points of the segments from `first` to `last`, including both.
pub fn between(points: [Point], knots: [F64], first: Size, last: Size) -> [Point] {
  start = if first == 0 { 0 } else { count_up_to(points, knots[first - 1]) }
  end = if last == knots.size { points.size } else { count_up_to(points, knots[last]) }
  points[start..end]
}

pub fn count_up_to(points: [Point], x: F64) -> Size {
  points.partition_point(point => point.x <= x)
}

pub fn Joined.segment_at(self, x: F64) -> Sums {
  @segments[@knots.partition_point(knot => knot < x)]
}

pub fn Joined.at(self, x: F64) -> F64 { @segment_at(x).line().at(x) }

// The first line has two parameters, and each knot adds a place and a change of slope.
pub fn Joined.parameter_count(self) -> Int { 2 * @segments.size }

// Closer than this to a leverage of 1, the division below is mostly rounding.
const least_slack = 1e-9

// How far above the curve one of the points would be if it were left out, and the lines were fitted
// and joined again. It's none if the other points can't settle the curve there by themselves.
pub fn Joined.miss(self, point: Point) -> F64? {
  slack = 1.0 - @segment_at(point.x).leverage(point.x)
  if not (slack >= least_slack) { return none }
  (point.y - @at(point.x)) / slack
}

// What the error would be with that point left out.
pub fn Joined.error_without(self, point: Point) -> F64? {
  @error - (try @miss(point)) * (point.y - @at(point.x))
}

// Returns the points' indexes, starting with the one whose absence would cut the error most.
pub fn Joined.worst_fitted(self, points: [Point]) -> List<Int> {
  errors = points.map(point => @error_without(point) else @error)
  List.filled_by(points.size, i => i).sorted_by(i => errors[i])
}
