// Finds the points and levels that pull hardest on their segment's line. The curve bends to meet
// those, so they can fit well and still be bad. Points are always in order of x.
import ./fit { Point }
import ./join { between, count_up_to }
import ./log_scale { by_level }
import ./sums { Sums }

// A point with more leverage than this draws its segment's line over a fifth of the way to itself.
// A segment's leverages add up to 2, so it has fewer than ten such points.
const most_usual_leverage = 0.2

// Returns the indexes of the points that lie apart from the rest of their segment, starting with
// the loneliest.
pub fn isolated(points: [Point], knots: [F64]) -> List<Int> {
  var leverages = List<F64>()
  for segment in 0..=knots.size {
    own = between(points, knots, segment, segment)
    sums = Sums.of(own)
    for point in own { leverages.push(sums.leverage(point.x)) }
  }

  List
    .filled_by(points.size, i => i)
    .filter(i => leverages[i] > most_usual_leverage)
    .sorted_by(i => -leverages[i])
}

// Returns the levels that have several points, which together pull as hard as one that lies apart.
pub fn heavy_levels(points: [Point], knots: [F64]) -> List<Span> {
  var heavy = List<Span>()
  for segment in 0..=knots.size {
    own = between(points, knots, segment, segment)
    sums = Sums.of(own)
    for level in by_level(own) {
      leverage = F64(level.size) * sums.leverage(level[0].x)
      if level.size > 1 and leverage > most_usual_leverage {
        heavy.push(Span.at_level(points, level[0].x))
      }
    }
  }

  heavy
}

// The indexes of some neighboring points, from `start` up to but not including `end`.
pub data Span { start: Size, end: Size }

pub fn Span.at_level(points: [Point], x: F64) -> Span {
  Span { start: points.partition_point(point => point.x < x), end: count_up_to(points, x) }
}
