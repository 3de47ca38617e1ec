// The breakpoints that the gauger gives divide her gaugings into stretches. Points are always in
// order of x, and so are the given knots.
import ./fit { Point }
import ./join { between }
import ./log_scale { knots_at, level_count }
import ./search { least_segment_levels }

pub data TooFewBeside { level: F64 }

pub fn level_counts(points: [Point], given_knots: [F64]) -> List<Size> {
  List.filled_by(given_knots.size + 1, i => level_count(between(points, given_knots, i, i)))
}

// No more strays are set aside once a stretch is too short for an ordinary segment.
pub fn has_short(points: [Point], given_knots: [F64]) -> Bool {
  not given_knots.is_empty()
    and level_counts(points, given_knots).any(count => count < least_segment_levels)
}

// Fails with the lowest of the given levels that has too few gaugings beside it.
pub fn check_counts(points: [Point], given_levels: [F64], zero_level: F64) {
  if given_levels.is_empty() { return }
  given_knots = knots_at(given_levels, zero_level)
  counts = level_counts(points, given_knots)
  if not points.any(point => point.x < given_knots[0])
      or counts.all(count => count < least_segment_levels) {
    fail TooFewBeside { level: given_levels[0] }
  }

  for i, level in given_levels {
    least_above = if i == given_levels.size - 1 { 1 } else { least_segment_levels }
    if counts[i + 1] < least_above { fail TooFewBeside { level } }
  }
}
