// Finds slips, which are gaugings that are far out, as when a decimal point is misplaced. Each
// makes the scatter look so large that the others pass as true, so they have to be found together.
// Points are always in order of x.
import ./breaks { find_knots }
import ./fit { Point }
import ./join { Joined, between }
import ./log_scale { by_level, level_count }
import ./miss { Miss, least_other_levels }
import ./regression { Line }

// A slip's flow is off the curve by at least the first factor, and out of order by the second.
const least_factor = 1.5
const order_factor = 1.2

// Returns the points that are slips. They all lie between gaugings that are trusted. Further out
// they could be the first sign of a break, so they're left to `strays` and `ends`, as one alone is.
pub fn find(points: [Point], given_knots: [F64]) -> List<Point> {
  least_trusted = if given_knots.is_empty() { least_other_levels } else { least_other_levels - 1 }
  var trusted = List<Point>(), suspects = List<Point>()
  for i in 0..=given_knots.size {
    stretch = between(points, given_knots, i, i)
    (near, far) = split_by_neighbors(stretch)
    if level_count(near) < least_trusted {
      trusted.extend(stretch)
    } else {
      trusted.append(near)
      suspects.append(far)
    }
  }

  out_of_order = suspects.filter(point => is_out_of_order(point, trusted))
  if suspects.size < 2 or out_of_order.is_empty() { return [] }
  joined = Joined.fit(trusted, find_knots(trusted, given_knots))
  out_of_order.filter(
    point => is_far(point.y - joined.at(point.x))
      and Miss.of(point, trusted, joined).is_too_far(points.size)
  )
}

// However sharply a river bends, a true flow is between its neighbors', apart from scatter.
fn is_out_of_order(point: Point, trusted: [Point]) -> Bool {
  below = trusted.last_where(each => each.x <= point.x) else return false
  above = trusted.first_where(each => each.x >= point.x) else return false
  max(min(below.y, above.y) - point.y, point.y - max(below.y, above.y)) >= order_factor.ln()
}

fn is_far(miss: F64) -> Bool { miss.abs() >= least_factor.ln() }

// Up to three of this many neighboring levels may be slips.
const window_levels = 9

// Returns the points that are near the line through their neighbors, and those that are far from
// it. That takes no knots, which slips could hide or fake. Each level has one say in the line.
fn split_by_neighbors(points: [Point]) -> (List<Point>, List<Point>) {
  levels = by_level(points)
  if levels.size < least_other_levels { return (copy points, []) }
  middles = levels.map(level => Point { x: level[0].x, y: median(level.map(point => point.y)) })
  var near = List<Point>(), far = List<Point>()
  for i, level in levels {
    start = max(min(i - window_levels / 2, levels.size - window_levels), 0)
    line = median_line(middles[start..].first_items(window_levels))
    for point in level {
      if is_far(point.y - line.at(point.x)) { far.push(point) } else { near.push(point) }
    }
  }

  (near, far)
}

// A line that follows most of the points, however far off the others are (Siegel, 1982).
fn median_line(points: [Point]) -> Line {
  slope = median(points.map(from => {
    median(points.filter(to => to.x != from.x).map(to => (to.y - from.y) / (to.x - from.x)))
  }))

  Line { slope, intercept: median(points.map(point => point.y - slope * point.x)) }
}

fn median(numbers: [F64]) -> F64 {
  sorted = numbers.sorted_by(number => number)
  (sorted[(sorted.size - 1) / 2] + sorted[sorted.size / 2]) / 2.0
}
