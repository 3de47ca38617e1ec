// Finds flood and drought gaugings that spoil the fit to the rest. Two or three levels beyond a
// break are too few for a segment, and they vouch for each other, so none of them looks like a
// stray by itself. Points are always in order of x.
import ./breaks { knots_of }
import ./chance { chance_of_gain, least_scatter, nearly_significant, significance, variance }
import ./fit { Point }
import ./gaugings { Gauging, points_of }
import ./join { Joined }
import ./log_scale { by_level, level_count }
import ./miss { Miss, least_other_levels, typical_miss }
import ./plateau
import ./search { least_segment_levels, own_levels, split_recursively }
import ./strays { Sifted }
import ./stretches

// The points to keep lie strictly between these values of x.
pub data Bounds { below: F64, above: F64 }

// One more level could be a segment.
const most_levels = least_segment_levels - 1

// Tries the curve without each choice of the lowest and highest levels. Of the choices that lie
// clearly off that curve and would spoil it, returns the one that leaves the best fit.
// `gauged` also has the strays that are already listed.
pub fn find_spoilers(sifted: Sifted, given_knots: [F64], gauged: [Point]) -> Bounds? {
  points = points_of(sifted.used)
  knots = knots_of(sifted.breaks)
  if stretches.has_short(points, given_knots) { return none }

  with_all = Joined.fit(points, knots)
  (most_low, most_high) = levels_to_try(points, given_knots)
  var choices = List<(F64, Bounds)>()
  for low in reverse 0..=most_low {
    for high in reverse 0..=most_high {
      cut = Cut.of(points, low, high) else continue
      if cut.low.size + cut.high.size < 2 { continue }  // One alone is for `strays`.
      rest = Rest.of(cut.middle_of(sifted.used), given_knots)
      if rest.borrows_beside(cut) or rest.lacks_a_segment_of(points, knots) { continue }
      if high > 0 and rest.hides_a_rise_in(gauged) { continue }
      if rest.is_clear_of(cut.low) and rest.is_clear_of(cut.high) and rest.is_spoiled_in(with_all) {
        choices.push((rest.cost(points.size), cut.bounds()))
      }
    }
  }

  (try choices.min_by(choice => choice.0)).1
}

// Trying every choice is slow, so an end is skipped if it's near a rough curve through the middle.
fn levels_to_try(points: [Point], given_knots: [F64]) -> (Size, Size) {
  (most_low, most_high) = most_to_cut(points, given_knots)
  cut = Cut.of(points, most_low, most_high) else return (most_low, most_high)
  rough = Joined.fit(cut.middle, split_recursively(cut.middle, given_knots))

  // This is about 70% of the standard deviations that it takes to be a stray among so many points.
  deviations = (F64(points.size) / significance).ln().sqrt()
  tolerance = deviations * max(typical_miss(cut.middle, rough), least_scatter)
  (
    if are_near(cut.low, rough, tolerance) { 0 } else { most_low },
    if are_near(cut.high, rough, tolerance) { 0 } else { most_high },
  )
}

// A stretch beyond a given knot has to keep two levels, for its line.
fn most_to_cut(points: [Point], given_knots: [F64]) -> (Size, Size) {
  if given_knots.is_empty() { return (most_levels, most_levels) }
  spare = stretches.level_counts(points, given_knots).map(count => min(count - 2, most_levels))
  (spare[0], spare[given_knots.size])
}

fn are_near(points: [Point], joined: Joined, tolerance: F64) -> Bool {
  points.all(point => point.y.is_near(joined.at(point.x), tolerance))
}

type Cut { low: List<Point>, middle: List<Point>, high: List<Point> }

// Cuts off this many levels at each end, unless that leaves too few to judge them by.
fn Cut.of(points: [Point], low: Size, high: Size) -> Cut? {
  levels = by_level(points)
  if levels.size - low - high < least_other_levels { return none }
  start = levels[..low].sum(level => level.size)
  end = points.size - levels.last_items(high).sum(level => level.size)
  Cut { low: points[..start], middle: points[start..end], high: points[end..] }
}

fn Cut.middle_of(self, gaugings: [Gauging]) -> [Gauging] {
  gaugings[@low.size..gaugings.size - @high.size]
}

fn Cut.bounds(self) -> Bounds {
  Bounds { below: @low.last()?.x else -F64.infinity(), above: @high.first()?.x else F64.infinity() }
}

// The points that a cut leaves, without their own strays, and their curve.
type Rest { points: List<Point>, joined: Joined, given_knots: List<F64> }

// Mistyped levels were looked for at the real ends before any cut. Looking again at the ends of
// each trial cut would ask Python for many more lines.
fn Rest.of(middle: [Gauging], given_knots: [F64]) -> Rest {
  sifted = strays.split_off(middle, given_knots, tries_mistyped: false)
  points = points_of(sifted.used)
  Rest { joined: Joined.fit(points, knots_of(sifted.breaks)), points, given_knots }
}

fn Rest.freedom(self) -> Int { @points.size - @joined.parameter_count() }
fn Rest.scatter(self) -> F64 { variance(@joined.error, @freedom()) }

// A cut can leave a few gaugings to make a break of their own, by taking away those that gainsay
// it.
fn Rest.borrows_beside(self, cut: Cut) -> Bool {
  knots = @joined.knots
  if knots.is_empty() { return false }
  (lowest, _) = own_levels(@points, knots, 0)
  (_, highest) = own_levels(@points, knots, knots.size - 1)
  (not cut.low.is_empty() and not @given_knots.has(knots[0]) and lowest < least_segment_levels)
    or (not cut.high.is_empty()
      and not @given_knots.has(knots[knots.size - 1])
      and highest < least_segment_levels)
}

// After a cut, the levels beside it may be strays too. If that makes enough for a segment, then the
// break that they show stands.
fn Rest.lacks_a_segment_of(self, points: [Point], knots: [F64]) -> Bool {
  levels_below = level_count(points.filter(point => point.x < @points[0].x))
  @joined.knots.size < knots.size and max(levels_below, @levels_above(points)) > most_levels
}

// A flat stretch isn't the top of the range if there are enough levels above it for a segment.
fn Rest.hides_a_rise_in(self, gauged: [Point]) -> Bool {
  plateau.first_knot(@points, @joined, @given_knots) is not none
    and @levels_above(gauged) > most_levels
}

fn Rest.levels_above(self, points: [Point]) -> Size {
  level_count(points.filter(point => point.x > @points[@points.size - 1].x))
}

// One of an end's points has to be far enough off to be a stray, and the others nearly so.
fn Rest.is_clear_of(self, end: [Point]) -> Bool {
  misses = end.map(point => Miss.of(point, @points, @joined))
  end.is_empty()
    or (misses.any(miss => miss.is_too_far(@points.size + end.size))
      and misses.all(miss => miss.chance() <= nearly_significant))
}

// Asks whether the other curve fits these points worse than their own by more than scatter
// explains.
fn Rest.is_spoiled_in(self, other: Joined) -> Bool {
  gain = @points.sum(point => (point.y - other.at(point.x)).powi(2)) - @joined.error
  chance_of_gain(gain, @scatter(), @freedom()) <= significance
}

// Less scatter is better, but each level that's given up has to pay for itself as a stray does.
fn Rest.cost(self, point_count: Size) -> F64 {
  count = F64(point_count)
  count / 2.0 * @scatter().ln() - F64(level_count(@points)) * (count / significance).ln()
}
