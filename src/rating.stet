// Turns gaugings into a rating curve.
import ./curve { Curve, Node }
import ./fit { Point }
import ./gaugings { Gauging }
import ./join { Joined }

// `used` is in order of level.
pub data Rating { curve: Curve, used: List<Gauging> }

pub table RatingError | message: Str {
  too_few             | "a rating needs gaugings at three or more different levels"
  not_rising          | "flow doesn't rise with the level in these gaugings"
  out_of_range        | "the equations are too extreme to write down, so check the level at which flow stops"
}

// Two levels give a line, and it takes a third to say how good the line is.
const least_levels = 3

// Below this, flow is as good as flat: it gains less than 1% when the depth doubles.
const least_exponent = 0.01

pub fn Rating.of(gaugings: [Gauging], zero_level: F64) -> Rating {
  used = gaugings.sorted_by(gauging => (gauging.level, gauging.flow))
  points = used.map(gauging => gauging.point)
  if level_count(points) < least_levels { fail RatingError.too_few }
  Rating { curve: curve_through(used, Joined.fit(points, []), zero_level), used }
}

fn level_count(points: [Point]) -> Size { points.chunks_by(point => point.x.bits()).size }

fn curve_through(used: [Gauging], joined: Joined, zero_level: F64) -> Curve {
  levels = [used[0].level, used[used.size - 1].level]
  nodes = levels.map(level => Node { level, log_flow: joined.at((level - zero_level).ln()) })
  curve = Curve.through(nodes, zero_level) else fail RatingError.not_rising
  for segment in 0..curve.segment_count() {
    line = curve.line(segment)
    if not (line.slope >= least_exponent) { fail RatingError.not_rising }
    if not (F64.smallest_normal() <= line.intercept.exp() <= F64.max_value()) {
      fail RatingError.out_of_range
    }
  }

  curve
}
