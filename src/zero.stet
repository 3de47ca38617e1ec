// Checks the level at which flow stops. A wrong one bends the gaugings on the logarithmic scale,
// and the bend can pass as a break. Like `search`, this works from sums and doesn't call Python.
import ./breaks { knots_of }
import ./chance { chance_of_gain, nearly_significant, variance }
import ./fit { Point }
import ./gaugings { Gauging, points_of }
import ./log_scale { knots_at, log_depth }
import ./rating { Rating }
import ./search { join_quickly, settle }

// Returns the level at which flow would have to stop for the fewest breakpoints to fit about as
// well as the rating's own do, or none if they're all needed. Those that were given always stay,
// and thin segments aren't fitted.
pub fn rival_level(rating: Rating) -> F64? {
  // Flow is never said to stop at or above a gauging that's used, even one in a thin segment.
  claim if result is some(level) {
    every gauging in rating.used { level < gauging.level }
  }

  if rating.breaks.size == rating.given_levels.size { return none }
  thin = rating.thin
  used = thin.rest(rating.used)
  knots = knots_of(thin.inner(rating.breaks))
  own = join_quickly(points_of(used), knots)
  freedom = used.size - own.parameter_count()
  given_heights = thin.inner(rating.given_levels).map(level => level - used[0].level)
  var heights = thin.inner(rating.curve.breakpoints()).map(level => level - used[0].level)
  var least_error = own.error, found: F64? = none
  loop {
    rival = List
        .filled_by(heights.size, i => i)
        .filter(i => not given_heights.has(heights[i]))
        .map(i => Rival.best(used, heights[..i] + heights[i + 1..], given_heights))
        .min_by(each => each.error)
      else break
    chance = chance_of_gain(rival.error - least_error, variance(least_error, freedom), freedom)
    if not rival.error.is_finite() or chance <= nearly_significant { break }

    found = used[0].level - rival.lowest_x.exp()
    heights = rival.heights
    least_error = min(least_error, rival.error)
  }

  level = try rounded(try found, rating)
  if level < rating.curve.lowest() { level } else { none }
}

// A curve for which the lowest gauging's depth has the logarithm `lowest_x`. Its breakpoints are at
// these `heights` above that gauging.
type Rival { lowest_x: F64, heights: List<F64>, error: F64 }

// The depths that are tried go from about a ten-thousandth of the measured range to a hundred times
// it, in steps on the logarithmic scale. The step is then halved around the best of them.
const first_step = 0.5
const steps_down = 18
const steps_up = 9
const halvings = 24

fn Rival.best(used: [Gauging], heights: [F64], given_heights: [F64]) -> Rival {
  log_range = (used[used.size - 1].level - used[0].level).ln()
  var best = Rival.at(used, heights, given_heights, log_range)
  for i in -steps_down..=steps_up {
    tried = Rival.at(used, heights, given_heights, log_range + F64(i) * first_step)
    if tried.error < best.error { best = tried }
  }

  for i in 1..=halvings {
    step = first_step * 0.5.powi(i)
    for lowest_x in [best.lowest_x - step, best.lowest_x + step] {
      tried = Rival.at(used, best.heights, given_heights, lowest_x)
      if tried.error < best.error { best = tried }
    }
  }

  best
}

// The breakpoints start at `heights`, and all but the given ones move to where they fit best.
fn Rival.at(used: [Gauging], heights: [F64], given_heights: [F64], lowest_x: F64) -> Rival {
  depth = lowest_x.exp()
  points = used.map(gauging => Point {
    ..gauging.point,
    x: log_depth(gauging.level - used[0].level, -depth),
  })

  knots = settle(points, knots_at(heights, -depth), knots_at(given_heights, -depth))
  error = join_quickly(points, knots).error
  Rival {
    lowest_x,
    heights: List.filled_by(knots.size, i => if given_heights.has(heights[i]) {
      heights[i]
    } else {
      knots[i].exp() - depth
    }),
    error: if error.is_nan() { F64.infinity() } else { error },
  }
}

// Rounds to as many places as any gauged level has, or more if it takes more to differ from the
// rating's own zero level. It rounds down if the nearest wouldn't be below the gaugings that are
// used, since no such level could be given.
fn rounded(level: F64, rating: Rating) -> F64? {
  used = rating.thin.rest(rating.used)
  gauged = used + rating.set_aside
  least_places = try gauged.map(gauging => decimal_places(gauging.level)).max()
  for places in least_places..=most_places {
    highest = used[0].level - F64.from_decimal(1, -places)
    short = (try min(level, highest).to_fixed(places).to_float()) + 0.0  // This turns -0 into 0.
    if short != rating.curve.zero_level { return short }
  }

  level
}

// This is all that `to_fixed` can write.
const most_places = 100

fn decimal_places(level: F64) -> Int {
  (_, power) = level.decimal_digits() else panic("a gauged level is finite")
  max(-power, 0)
}
