// A rating, and what always holds of one. `sifting` chooses its gaugings, and `building` its curve.
import ./breaks { Break, knots_of }
import ./building { bends_within, curve_for, least_levels, nodes_through }
import ./curve { Curve }
import ./fit { Point }
import ./gaugings { Gauging, are_ascending, points_of }
import ./log_scale { knots_at, level_count }
import ./refusals { RatingError, StopsRising }
import ./sifting { are_earned_within, sift, sift_around_thin }
import ./stretches
import ./thin { Thin }

// `used` is in order of level, and `breaks` has the evidence for each of the curve's breakpoints.
// `given_levels` has the breakpoints that the gauger gave, in order.
// Each of the `repeats` has the same level and flow as a gauging that's used or set aside.
pub type Rating {
  pub readonly curve: Curve,
  pub readonly breaks: List<Break>,
  pub readonly given_levels: List<F64>,
  pub readonly thin: Thin,
  pub readonly used: List<Gauging>,
  pub readonly set_aside: List<Gauging>,
  pub readonly repeats: List<Gauging>,
}
  // The measured range is just the span of the gaugings that are used, so no stray can stretch it.
  claim any gauging in @used { gauging.level == @curve.lowest() }
  claim any gauging in @used { gauging.level == @curve.highest() }
  claim every gauging in @used { @curve.lowest() <= gauging.level <= @curve.highest() }
  // No measurement counts twice, so leaving one out leaves no twin behind to speak for it.
  claim are_distinct(@used)
  // The curve bends at each given level, exactly, and just those breaks are let off their test.
  claim keeps_given(@curve, @breaks, @given_levels)
  // It bends nowhere else but at breaks that earned their place among the gaugings that are used,
  // apart from those in thin segments.
  claim are_earned_within(@thin, @breaks, @used, knots_at(@given_levels, @curve.zero_level))
  claim bends_within(@thin, @curve, @breaks, @used)

fn keeps_given(curve: Curve, found: [Break], given_levels: [F64]) -> Bool {
  levels = curve.breakpoints()
  if levels.size != found.size { return false }
  for i, level in levels {
    if (found[i].chance is none) != given_levels.has(level) { return false }
  }

  given_levels.all(level => levels.has(level))
}

spec fn are_distinct(gaugings: [Gauging]) -> Bool {
  every j in 0..gaugings.size {
    every i in 0..j {
      gaugings[i].level != gaugings[j].level or gaugings[i].flow != gaugings[j].flow
    }
  }
}

spec fn are_repeats_of(repeats: [Gauging], counted: [Gauging]) -> Bool {
  every repeat in repeats {
    any twin in counted { twin.level == repeat.level and twin.flow == repeat.flow }
  }
}

// The curve bends at each of the given levels, which may be in any order.
pub fn Rating.of(gaugings: [Gauging], zero_level: F64, given_levels: [F64] = []) -> Rating {
  require given_levels.all(level => level > zero_level)

  // Each gauging is used, set aside or a repeat, exactly once, and none is changed or made up.
  claim if succeeds {
    is_permutation(result.used + result.set_aside + result.repeats, gaugings)
  }

  claim if succeeds {
    are_repeats_of(result.repeats, result.used + result.set_aside)
  }

  claim if succeeds { result.curve.zero_level == zero_level }

  // The range that isn't marked as extrapolated begins and ends at levels that were really gauged.
  claim if succeeds { was_gauged(result.curve.lowest(), gaugings) }
  claim if succeeds { was_gauged(result.curve.highest(), gaugings) }

  // Each level that was given is a breakpoint, exactly, and no other is let off its test.
  claim if succeeds {
    every level in given_levels { result.curve.breakpoints().has(level) }
  }

  claim if succeeds {
    every level in result.given_levels { given_levels.has(level) }
  }

  (distinct, repeats) = split_off_repeats(gaugings)
  sorted_levels = in_order(given_levels)
  stretches.check_counts(points_of(distinct), sorted_levels, zero_level)
  if level_count(points_of(distinct)) < least_levels { fail RatingError.too_few }

  pass = sift_around_thin(distinct, sorted_levels, zero_level)
  (sifted, thin) = (pass.sifted, pass.thin)
  (used, set_aside, found) = (sifted.used, sifted.set_aside, sifted.breaks)
  prove is_permutation(used + set_aside + repeats, distinct + repeats)
  prove is_permutation(used + set_aside + repeats, gaugings)
  prove every kept in used { was_gauged(kept.level, gaugings) }
  built = Built.curve(curve_for(sifted, thin, sorted_levels, zero_level)) catch StopsRising(top) {
    Built.stops_rising(top)
  }

  // Given breakpoints can leave no room for the bend where flow stops rising, which hides it or
  // moves it. So unless it's at one of them, it's looked for without them, and that level is named.
  stops_at_given = built is :stops_rising(top) and given_levels.has(top.level)
  if not given_levels.is_empty() and not stops_at_given { check_for_plateau(distinct, zero_level) }
  curve = match take built {
    :curve(rising) => rising
    :stops_rising(top) => fail top
  }

  if not keeps_given(curve, found, sorted_levels) {
    panic("the curve has just the given breakpoints untested")
  }

  prove was_gauged(used[0].level, gaugings) and was_gauged(used[used.size - 1].level, gaugings)
  prove was_gauged(curve.lowest(), gaugings) and was_gauged(curve.highest(), gaugings)
  Rating { curve, breaks: found, given_levels: sorted_levels, thin, used, set_aside, repeats }
}

// A refusal for backwater is held back until it's known which level to name.
type Built = curve(Curve) | stops_rising(StopsRising)

// Fails if flow stops rising when the gaugings are rated with no given breakpoints.
fn check_for_plateau(gaugings: [Gauging], zero_level: F64) {
  sifted = sift(gaugings, [])
  _ = nodes_through(sifted.used, knots_of(sifted.breaks), [], zero_level, sifted.splitting_missed)
}

// A repeated level counts once.
fn in_order(given_levels: [F64]) -> List<F64> {
  claim every level in given_levels { level.is_nan() or result.has(level) }
  claim every level in result { level.is_nan() or given_levels.has(level) }

  var levels = given_levels.sorted_by(level => level)
  levels.dedup()
  levels
}

spec fn was_gauged(level: F64, gaugings: [Gauging]) -> Bool {
  opaque
  any gauging in gaugings { gauging.level == level }
}

// Returns the first gauging with each level and flow, in order of those, and then all the others.
fn split_off_repeats(gaugings: [Gauging]) -> (List<Gauging>, List<Gauging>) {
  claim is_permutation(result.0 + result.1, gaugings)
  claim are_ascending(result.0)
  claim are_repeats_of(result.1, result.0)

  sorted = gaugings.sorted_by(gauging => (gauging.level, gauging.flow))
  var distinct = List<Gauging>(), repeats = List<Gauging>()
  for at, gauging in sorted {
    invariant is_permutation(distinct + repeats, sorted[..at])

    if distinct.last() is some(last) and last.level == gauging.level and last.flow == gauging.flow {
      repeats.push(gauging)
    } else {
      distinct.push(gauging)
    }
  }

  (distinct, repeats)
}

pub fn Rating.points(self) -> List<Point> { points_of(@used) }
pub fn Rating.knots(self) -> List<F64> { knots_of(@breaks) }

pub fn Rating.is_thin(self, segment: Size) -> Bool {
  (segment == 0 and @thin.low > 0) or (segment == @breaks.size and @thin.high > 0)
}
