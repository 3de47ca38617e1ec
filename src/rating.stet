// Turns gaugings into a rating curve.
import ./breaks { Break, are_earned, knots_of }
import ./building { bends_within, curve_for, least_levels, nodes_through }
import ./curve { Curve }
import ./ends
import ./fit { Point }
import ./gaugings { Gauging, points_of }
import ./log_scale { knots_at, level_count }
import ./refusals { RatingError, StopsRising }
import ./search { least_segment_levels }
import ./slips
import ./strays
import ./stretches
import ./thin { Thin }

// `used` is in order of level, and `breaks` has the evidence for each of the curve's breakpoints.
// `given_levels` has the breakpoints that the gauger gave, in order.
// Each of the `repeats` has the same level and flow as a gauging that's used or set aside.
pub type Rating {
  pub readonly curve: Curve,
  pub readonly breaks: List<Break>,
  pub readonly given_levels: List<F64>,
  pub readonly thin: Thin,
  pub readonly used: List<Gauging>,
  pub readonly set_aside: List<Gauging>,
  pub readonly repeats: List<Gauging>,
}
  // The measured range is just the span of the gaugings that are used, so no stray can stretch it.
  claim any gauging in @used { gauging.level == @curve.lowest() }
  claim any gauging in @used { gauging.level == @curve.highest() }
  claim every gauging in @used { @curve.lowest() <= gauging.level <= @curve.highest() }
  // No measurement counts twice, so leaving one out leaves no twin behind to speak for it.
  claim are_distinct(@used)
  // The curve bends at each given level, exactly, and just those breaks are let off their test.
  claim keeps_given(@curve, @breaks, @given_levels)
  // It bends nowhere else but at breaks that earned their place among the gaugings that are used,
  // apart from those in thin segments.
  claim are_earned_within(@thin, @breaks, @used, knots_at(@given_levels, @curve.zero_level))
  claim bends_within(@thin, @curve, @breaks, @used)

fn keeps_given(curve: Curve, found: [Break], given_levels: [F64]) -> Bool {
  levels = curve.breakpoints()
  if levels.size != found.size { return false }
  for i, level in levels {
    if (found[i].chance is none) != given_levels.has(level) { return false }
  }

  given_levels.all(level => levels.has(level))
}

spec fn are_earned_within(thin: Thin, found: [Break], used: [Gauging], given_knots: [F64]) -> Bool {
  thin.fits(used.size, found.size)
    and thin.fits(used.size, given_knots.size)
    and (thin.low == 0 or found[0].chance is none)
    and (thin.high == 0 or found[found.size - 1].chance is none)
    and are_earned(thin.inner(found), points_of(thin.rest(used)), thin.inner(given_knots))
}

spec fn are_distinct(gaugings: [Gauging]) -> Bool {
  every j in 0..gaugings.size {
    every i in 0..j {
      gaugings[i].level != gaugings[j].level or gaugings[i].flow != gaugings[j].flow
    }
  }
}

spec fn are_repeats_of(repeats: [Gauging], counted: [Gauging]) -> Bool {
  every repeat in repeats {
    any twin in counted { twin.level == repeat.level and twin.flow == repeat.flow }
  }
}

// The curve bends at each of the given levels, which may be in any order.
pub fn Rating.of(gaugings: [Gauging], zero_level: F64, given_levels: [F64] = []) -> Rating {
  require given_levels.all(level => level > zero_level)

  // Each gauging is used, set aside or a repeat, exactly once, and none is changed or made up.
  claim if succeeds {
    is_permutation(result.used + result.set_aside + result.repeats, gaugings)
  }

  claim if succeeds {
    are_repeats_of(result.repeats, result.used + result.set_aside)
  }

  claim if succeeds { result.curve.zero_level == zero_level }

  // The range that isn't marked as extrapolated begins and ends at levels that were really gauged.
  claim if succeeds { was_gauged(result.curve.lowest(), gaugings) }
  claim if succeeds { was_gauged(result.curve.highest(), gaugings) }

  // Each level that was given is a breakpoint, exactly, and no other is let off its test.
  claim if succeeds {
    every level in given_levels { result.curve.breakpoints().has(level) }
  }

  claim if succeeds {
    every level in result.given_levels { given_levels.has(level) }
  }

  (distinct, repeats) = split_off_repeats(gaugings)
  sorted_levels = in_order(given_levels)
  stretches.check_counts(points_of(distinct), sorted_levels, zero_level)
  if level_count(points_of(distinct)) < least_levels { fail RatingError.too_few }

  (sifted, thin) = sift_around_thin(distinct, sorted_levels, zero_level)
  (used, set_aside, found) = (sifted.used, sifted.set_aside, sifted.breaks)
  prove is_permutation(used + set_aside + repeats, distinct + repeats)
  prove is_permutation(used + set_aside + repeats, gaugings)
  prove every kept in used { was_gauged(kept.level, gaugings) }
  curve = curve_for(sifted, thin, sorted_levels, zero_level) catch StopsRising(top) {
    if not given_levels.is_empty() and not given_levels.has(top.level) {
      check_for_plateau(distinct, zero_level)
    }

    fail top
  }

  if not given_levels.is_empty() { check_for_plateau(distinct, zero_level) }
  if not keeps_given(curve, found, sorted_levels) {
    panic("the curve has just the given breakpoints untested")
  }

  prove was_gauged(used[0].level, gaugings) and was_gauged(used[used.size - 1].level, gaugings)
  prove was_gauged(curve.lowest(), gaugings) and was_gauged(curve.highest(), gaugings)
  Rating { curve, breaks: found, given_levels: sorted_levels, thin, used, set_aside, repeats }
}

// Given breakpoints can leave no room for the bend where flow stops rising, which hides it or moves
// it. So this looks for that bend without them.
fn check_for_plateau(gaugings: [Gauging], zero_level: F64) {
  sifted = sift(gaugings, [])
  _ = nodes_through(sifted.used, knots_of(sifted.breaks), [], zero_level, sifted.splitting_missed)
}

// A repeated level counts once.
fn in_order(given_levels: [F64]) -> List<F64> {
  claim every level in given_levels { level.is_nan() or result.has(level) }
  claim every level in result { level.is_nan() or given_levels.has(level) }

  var levels = given_levels.sorted_by(level => level)
  levels.dedup()
  levels
}

// The gaugings that are used, the strays, and what `breaks.find` makes of those used.
pub data Sifted {
  used: List<Gauging>,
  set_aside: List<Gauging>,
  breaks: List<Break>,
  splitting_missed: Bool,
}

// Sifts the gaugings as if the thin stretches weren't there. If strays leave another stretch thin,
// those in it stay listed, and the rest is sifted afresh without it. If that leaves the other end
// thin too, the first is sifted again without that, so neither has a say in the other's strays.
fn sift_around_thin(gaugings: [Gauging], given_levels: [F64], zero_level: F64) -> (Sifted, Thin) {
  claim if succeeds { is_permutation(result.0.used + result.0.set_aside, gaugings) }
  claim if succeeds { not are_ascending(gaugings) or are_ascending(result.0.used) }
  claim if succeeds {
    are_earned_within(result.1, result.0.breaks, result.0.used, knots_at(given_levels, zero_level))
  }

  given_knots = knots_at(given_levels, zero_level)
  var listed = low_strays_alone(gaugings, given_knots), both_had_a_say = false
  loop {
    kept = gaugings.filter(gauging => not listed.has(gauging))
    thin = Thin.of(points_of(kept), given_knots)
    rest = sift(thin.rest(kept), thin.inner(given_knots))
    prove not are_ascending(gaugings) or are_ascending(kept)
    proof stays_ascending(kept, thin.low, kept.size - thin.high, rest.used, rest.set_aside)
    used = kept[..thin.low] + rest.used + kept[kept.size - thin.high..]
    stretches.check_counts(points_of(used), given_levels, zero_level)
    thinned = Thin.of(points_of(used), given_knots)
    if thinned == thin {
      low = given_knots.first_items(min(thin.low, 1)).map(knot => Break.given(knot))
      high = given_knots.last_items(min(thin.high, 1)).map(knot => Break.given(knot))
      set_aside = rest.set_aside + gaugings.filter(gauging => listed.has(gauging))
      return (Sifted { ..rest, used, set_aside, breaks: low + rest.breaks + high }, thin)
    }

    if both_had_a_say { listed.clear() }
    both_had_a_say = thin == Thin { low: 0, high: 0 }
    settled = if both_had_a_say and thinned.low > 0 { Thin { ..thinned, high: 0 } } else { thinned }
    listed.append(rest.set_aside.filter(stray => settled.covers(stray.point, given_knots)))
  }
}

// Strays in two short end stretches can hide each other. So this sifts without the highest stretch,
// and returns the lowest one's strays if they leave it thin.
fn low_strays_alone(gaugings: [Gauging], given_knots: [F64]) -> List<Gauging> {
  if given_knots.size < 2 { return [] }
  counts = stretches.level_counts(points_of(gaugings), given_knots)
  are_short = [counts[0], counts[given_knots.size]].all(
    count => least_segment_levels <= count < 2 * least_segment_levels
  )
  if not are_short { return [] }

  top = given_knots.size - 1
  sifted = sift(gaugings.filter(gauging => gauging.point.x <= given_knots[top]), given_knots[..top])
  if Thin.of(points_of(sifted.used), given_knots[..top]).low == 0 { return [] }
  sifted.set_aside.filter(stray => stray.point.x <= given_knots[0])
}

// Slips go first, so that they can't hide anything else. If the highest or lowest gaugings spoil
// the fit, this starts again without them. They may have made true gaugings look like strays, so
// those get another hearing.
fn sift(gaugings: [Gauging], given_knots: [F64]) -> Sifted {
  claim if succeeds { is_permutation(result.used + result.set_aside, gaugings) }
  claim if succeeds { not are_ascending(gaugings) or are_ascending(result.used) }
  claim if succeeds {
    are_earned(result.breaks, points_of(result.used), given_knots)
  }

  gauged = points_of(gaugings)
  slipped = slips.find(gauged, given_knots)
  kept = gaugings.filter(gauging => not slipped.has(gauging.point))
  var start = 0, end = kept.size
  loop {
    middle = split_off_strays(kept[start..end], given_knots)
    knots = knots_of(middle.breaks)
    bounds = ends.find_spoilers(points_of(middle.used), knots, given_knots, gauged) else {
      set_aside = kept[..start]
        + middle.set_aside
        + kept[end..]
        + gaugings.filter(gauging => slipped.has(gauging.point))
      return Sifted { ..middle, set_aside }
    }

    start = max(start, kept.partition_point(gauging => gauging.point.x <= bounds.below))
    end = min(end, kept.partition_point(gauging => gauging.point.x < bounds.above))
  }
}

// Sets strays aside one at a time, and starts afresh after each, so they have no say in the curve.
fn split_off_strays(gaugings: [Gauging], given_knots: [F64]) -> Sifted {
  claim if succeeds { is_permutation(result.used + result.set_aside, gaugings) }
  claim if succeeds { not are_ascending(gaugings) or are_ascending(result.used) }
  claim if succeeds {
    are_earned(result.breaks, points_of(result.used), given_knots)
  }

  var used = copy gaugings, set_aside = List<Gauging>()
  loop {
    // Setting a stray aside loses no gauging, and leaves the others in order.
    invariant is_permutation(used + set_aside, gaugings)
    invariant not are_ascending(gaugings) or are_ascending(used)

    points = points_of(used)
    found = breaks.find(points, given_knots)
    knots = knots_of(found.breaks)
    stray = strays.next_stray(points, knots, given_knots, tries_mistyped: true) else return Sifted {
      used,
      set_aside,
      breaks: found.breaks,
      splitting_missed: found.splitting_missed,
    }

    set_aside.extend(used[stray.start..stray.end])
    used.remove_range(stray.start, stray.end)
  }
}

spec fn was_gauged(level: F64, gaugings: [Gauging]) -> Bool {
  opaque
  any gauging in gaugings { gauging.level == level }
}

// Returns the first gauging with each level and flow, in order of those, and then all the others.
fn split_off_repeats(gaugings: [Gauging]) -> (List<Gauging>, List<Gauging>) {
  claim is_permutation(result.0 + result.1, gaugings)
  claim are_ascending(result.0)
  claim are_repeats_of(result.1, result.0)

  sorted = gaugings.sorted_by(gauging => (gauging.level, gauging.flow))
  var distinct = List<Gauging>(), repeats = List<Gauging>()
  for at, gauging in sorted {
    invariant is_permutation(distinct + repeats, sorted[..at])

    if distinct.last() is some(last) and last.level == gauging.level and last.flow == gauging.flow {
      repeats.push(gauging)
    } else {
      distinct.push(gauging)
    }
  }

  (distinct, repeats)
}

spec fn are_ascending(gaugings: [Gauging]) -> Bool {
  every j in 0..gaugings.size {
    every i in 0..j { is_before(gaugings[i], gaugings[j]) }
  }
}

// Taking strays out of the middle leaves the whole in order.
proof fn stays_ascending(all: [Gauging], start: Int, end: Int, used: [Gauging], strays: [Gauging]) {
  require 0 <= start <= end <= all.size
  require is_permutation(used + strays, all[start..end])
  require not are_ascending(all[start..end]) or are_ascending(used)
  claim not are_ascending(all) or are_ascending(all[..start] + used + all[end..])
}

spec fn is_before(a: Gauging, b: Gauging) -> Bool {
  a.level < b.level or (a.level == b.level and a.flow < b.flow)
}

pub fn Rating.points(self) -> List<Point> { points_of(@used) }
pub fn Rating.knots(self) -> List<F64> { knots_of(@breaks) }

pub fn Rating.is_thin(self, segment: Size) -> Bool {
  (segment == 0 and @thin.low > 0) or (segment == @breaks.size and @thin.high > 0)
}
