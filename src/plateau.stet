// Finds where flow stops rising at the top of the range, as it does under backwater. Points are
// always in order of x.
import ./chance { chance_of_gain, significance, variance }
import ./fit { Point }
import ./join { Joined, between }
import ./log_scale { level_count }
import ./search { least_segment_levels, plausible_knots }
import ./sums { Sums }

// Below this, flow is as good as flat: it gains less than 1% when the depth doubles.
pub const least_exponent = 0.01

// Scatter tilts a flat stretch either way, and more so with one of its points left out.
const most_tilt = 0.1
const most_tilt_without_one = 0.25

// In an open channel, flow rises at least in step with the depth.
const open_exponent = 1.0

// Returns the index of the knot above which the points show that flow stops rising. Whether the
// curve really bends there is for `breaks.find` to judge.
pub fn first_knot(points: [Point], joined: Joined, given_knots: [F64]) -> Size? {
  index = try joined.segments.find_last_where(sums => sums.line().slope >= most_tilt)
  knot = try joined.knots.get(index)

  // Levels that the top segment may have borrowed from below the bend don't count.
  nearby = between(points, joined.knots, index, index + 1)
  highest = if given_knots.has(knot) { knot } else { plausible_knots(nearby, knot).1 }
  start = points.partition_point(point => point.x <= highest)
  top = points[start..]
  if level_count(top) < least_segment_levels { return none }

  freedom = points.size - joined.parameter_count()
  scatter = Scatter { variance: variance(joined.error, freedom), freedom }
  if scatter.shows_rise(top) { return none }

  // Bunched levels say little about their own slope, but flow may be no higher than before the gap.
  if scatter.shows_flat(top) or scatter.shows_flat(points.last_items(top.size + 2)) {
    index
  } else {
    none
  }
}

// As with a break, no one gauging may decide.
fn with_each_left_out(points: [Point]) -> List<Sums> {
  all = Sums.of(points)
  points.map(point => all.plus(Sums { ..Sums.of_point(point), weight: -1.0 }))
}

type Scatter { variance: F64, freedom: Int }

fn Scatter.shows_rise(self, points: [Point]) -> Bool {
  with_each_left_out(points)
    .any(sums => sums.line().slope > least_exponent and @rules_out(sums, least_exponent))
}

fn Scatter.shows_flat(self, points: [Point]) -> Bool {
  with_each_left_out(points)
    .all(sums => sums.line().slope < most_tilt_without_one and @rules_out(sums, open_exponent))
}

fn Scatter.rules_out(self, sums: Sums, exponent: F64) -> Bool {
  gain = (sums.line().slope - exponent).powi(2) * sums.xx
  chance_of_gain(gain, @variance, @freedom) <= significance
}
