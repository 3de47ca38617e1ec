// The lowest or highest stretch makes a thin segment if it has only one to three levels. The rest
// is rated without it, and it's then fitted from where the rest's curve reaches its breakpoint.
import ./curve { Node, line_between }
import ./fit { Point }
import ./gaugings { Gauging }
import ./join { between }
import ./log_scale { level_count, log_depth }
import ./search { least_segment_levels }

// How many of the lowest and the highest gaugings are in a thin segment.
pub data Thin { low: Size, high: Size }

pub fn Thin.of(points: [Point], given_knots: [F64]) -> Thin {
  if given_knots.is_empty() { return Thin { low: 0, high: 0 } }
  Thin {
    low: thin_count(between(points, given_knots, 0, 0)),
    high: thin_count(between(points, given_knots, given_knots.size, given_knots.size)),
  }
}

fn thin_count(stretch: [Point]) -> Size {
  if level_count(stretch) < least_segment_levels { stretch.size } else { 0 }
}

pub spec fn Thin.fits(self, gauging_count: Int, breakpoint_count: Int) -> Bool {
  @low + @high <= gauging_count and min(@low, 1) + min(@high, 1) <= breakpoint_count
}

// Leaves out the thin segments' gaugings.
pub fn Thin.rest<T>(self, gaugings: [T]) -> [T] { gaugings[@low..gaugings.size - @high] }

// Leaves out the thin segments' breakpoints.
pub fn Thin.inner<T>(self, breakpoints: [T]) -> [T] {
  breakpoints[min(@low, 1)..breakpoints.size - min(@high, 1)]
}

pub fn Thin.low_covers(self, point: Point, given_knots: [F64]) -> Bool {
  @low > 0 and point.x <= given_knots[0]
}

pub fn Thin.high_covers(self, point: Point, given_knots: [F64]) -> Bool {
  @high > 0 and point.x > given_knots[given_knots.size - 1]
}

// Adds the thin segments to the nodes of the rest's curve.
pub fn Thin.extend(
  self,
  rest: [Node],
  used: [Gauging],
  given_levels: [F64],
  zero_level: F64,
) -> List<Node> {
  // The rest's breakpoints stay as they are.
  claim result.size == rest.size + min(@low, 1) + min(@high, 1)
  claim every i in 1..rest.size - 1 { identical(result[i + min(@low, 1)], rest[i]) }
  claim identical(result[0].level, if @low > 0 { used[0].level } else { rest[0].level })
  claim identical(
    result[result.size - 1].level,
    if @high > 0 { used[used.size - 1].level } else { rest[rest.size - 1].level },
  )

  last = rest.size - 1
  var low: List<Node> = [rest[0]], high: List<Node> = [rest[last]]
  if @low > 0 {
    join = carry_on(rest[0], rest[1], given_levels[0], zero_level)
    low = [far_end(join, used[..@low], used[0], zero_level), join]
  }

  if @high > 0 {
    join = carry_on(rest[last - 1], rest[last], given_levels[given_levels.size - 1], zero_level)
    high = [join, far_end(join, used[used.size - @high..], used[used.size - 1], zero_level)]
  }

  low + rest[1..last] + high
}

fn carry_on(low: Node, high: Node, level: F64, zero_level: F64) -> Node {
  Node { level, log_flow: line_between(low, high, zero_level).at(log_depth(level, zero_level)) }
}

// Of all the lines through `join`, follows the least-squares one to the outermost gauging.
fn far_end(join: Node, gaugings: [Gauging], outermost: Gauging, zero_level: F64) -> Node {
  x = log_depth(join.level, zero_level)
  exponent = gaugings.sum(each => (each.point.x - x) * (each.point.y - join.log_flow))
    / gaugings.sum(each => (each.point.x - x).powi(2))
  Node { level: outermost.level, log_flow: join.log_flow + exponent * (outermost.point.x - x) }
}
