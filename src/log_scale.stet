// Levels on the logarithmic scale, where the fitting is done. Spec functions and the tests' models
// take the logarithm for themselves, so that a slip here can't change them too.
import ./fit { Point }

// The depth is the height above the level at which flow stops. Its logarithm is a point's x.
pub fn log_depth(level: F64, zero_level: F64) -> F64 { (level - zero_level).ln() }

// A knot is a breakpoint on this scale.
pub fn knots_at(levels: [F64], zero_level: F64) -> List<F64> {
  levels.map(level => log_depth(level, zero_level))
}

// Groups points that are in order of x. More rows at one level say nothing about a slope, so a
// segment's size is counted in levels. It takes exactly the same x to share a level, since any two
// different ones give a line, and equal readings always have equal logarithms.
pub fn by_level(points: [Point]) -> List<[Point]> { points.chunks_by(point => point.x) }

pub fn level_count(points: [Point]) -> Size { by_level(points).size }
