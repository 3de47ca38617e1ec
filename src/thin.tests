import random
import ./gaugings
import ./rating { Rating }
import ./regression { Regression }
import ./rivers { QuickRegression, River }
import ./support
import ./zero

// Between its lowest and highest breaks, the compound river has another at 0.2.
const river = rivers.compound
const usual = River { ..river, low: -0.2, high: 1.3 }
const drought = River { ..river, high: -0.3 }
const flood = River { ..river, low: 1.8 }

// Returns gaugings at one to three levels, with one or two at each, that scatter by 5%.
fn gauge_thinly(beyond: River, edit rng: random.Rng) -> List<Gauging> {
  beyond.gauge(rng.between(1, 3), 0.0, rng.below(1_000_000)).flat_map(
    exact => List.filled_by(
      rng.between(1, 2),
      _ => river.gauging(1, exact.level, exact.flow * (0.05 * rng.normal()).exp()),
    )
  )
}

test "the rest is rated just as it is without the thin segments"
    with Regression = QuickRegression {} {
  set_time_limit(120s)
  seed = each(0..60)
  var rng = random.new(seed), many = usual.gauge(rng.between(20, 40), 0.02, seed)
  level = usual.level_at(rng.float())
  many.push(river.gauging(99, level, river.flow(level) * [0.5, 1.0, 2.0][rng.below(3)]))
  inner: List<F64> = if rng.chance(0.5) { [0.2] } else { [] }
  (has_low, has_high) = each((true, false), (false, true), (true, true))
  var few = List<Gauging>(), given_levels = copy inner
  for (is_gauged, beyond, breakpoint) in [(has_low, drought, -0.25), (has_high, flood, 1.4)] {
    if not is_gauged { continue }
    few.append(gauge_thinly(beyond, edit rng))
    given_levels.push(breakpoint)
  }

  without = Rating.of(many, river.zero, inner)
  rating = Rating.of(many + few, river.zero, given_levels)
  expect rating.thin.inner(rating.curve.breakpoints()) == without.curve.breakpoints()
  expect rating.set_aside == without.set_aside
  expect few.all(gauging => rating.used.has(gauging))
  expect zero.rival_level(rating) == zero.rival_level(without)
  for step in 0..=33 {
    at = -0.25 + 0.05 * F64(step)
    expect rating.curve.log_flow(at).is_near(without.curve.log_flow(at), 1e-12)
  }

  thinless = support.of_segments(without)
  for i, segment in support.of_segments(rating) {
    expect segment.count == thinless[i].count
    expect segment.exponent_error.is_near(thinless[i].exponent_error, 1e-12)
  }
}

// A line through the join is the least-squares one just when tilting it doesn't help.
test "a thin segment has the exponent that fits its gaugings best" (seed: u32)
    with Regression = QuickRegression {} {
  var rng = random.new(seed)
  (beyond, level) = each((drought, -0.25), (flood, 1.4))
  few = gauge_thinly(beyond, edit rng)
  curve = Rating.of(usual.gauge(20, 0.0, seed) + few, river.zero, [level]).curve
  moment = few.sum(
    each => (each.point.y - curve.log_flow(each.level)) * (each.point.x - curve.log_depth(level))
  )
  expect moment.is_near(0.0, 1e-9)
}

test "none of a thin segment's gaugings is a stray, however far off it is" {
  typo = river.gauging(99, 2.5, 10.0 * river.flow(2.5))
  rating = Rating.of(usual.gauge(30, 0.02, 1) + flood.gauge(2, 0.0, 1) + [typo], river.zero, [1.4])
  expect rating.set_aside.is_empty() and rating.thin.high == 3
}

test "a stray that leaves a stretch thin is listed, and the rating is as it is without it"
    with Regression = QuickRegression {} {
  set_time_limit(120s)
  seed = each(0..150)
  var rng = random.new(seed)
  (beyond, given_level) = each((drought, -0.25), (flood, 1.4))
  var few = beyond.gauge(4, 0.02, seed)
  spoiled = few.remove(rng.below(4))
  factor = rivers.draw_gross_factor(edit rng)
  stray = river.gauging(99, spoiled.level, spoiled.flow * factor)
  honest = usual.gauge(rng.between(20, 60), 0.02, seed) + few
  rating = Rating.of(honest + [stray], river.zero, [given_level])
  expect rating.set_aside.has(stray)
  expect rating.curve.nodes == Rating.of(honest, river.zero, [given_level]).curve.nodes
}

test "a wrong zero level gets the same advice beside thin segments, if that's below their gaugings" {
  (lowest, advice) = each<(F64, F64?)>((0.180_01, none), (0.2, none), (0.200_01, 0.2), (0.25, 0.2))
  all = rivers.plain.gauge(40, 0.0, 1).map(each => Gauging(each.line, each.level, each.flow, 0.17))
  wild = [Gauging(98, lowest, 0.001, 0.17), Gauging(99, 6.0, 900.0, 0.17)]
  expect zero.rival_level(Rating.of(all + wild, 0.17, [0.3, 4.0])) == advice
}

// Only one of the four can be listed, and the stray draws the curve far from its true neighbor.
test "the true gauging beside a stray isn't listed in its place" {
  (levels, factor) = each(([1.5, 3.0, 3.476, 3.484], 18.0), ([1.6, 1.7, 3.292, 3.448], 0.08))
  few = levels.map(level => river.gauging(1, level, river.flow(level)))
  stray = river.gauging(99, levels[2], few[2].flow * factor)
  gaugings = usual.gauge(40, 0.02, 1) + [few[0], few[1], stray, few[3]]
  expect Rating.of(gaugings, river.zero, [1.4]).set_aside == [stray]
}

// Returns gaugings at four or five levels, of which one is out by a factor of 1.15 to 10.
fn gauge_with_stray(beyond: River, edit rng: random.Rng) -> List<Gauging> {
  var few = beyond.gauge([4, 4, 4, 5][rng.below(4)], 0.02, rng.below(1_000_000))
  spoiled = few.remove(rng.below(few.size))
  factor = rivers.draw_factor(1.15, 10.0, edit rng)
  few + [river.gauging(99, spoiled.level, spoiled.flow * factor)]
}

fn expect_same_flows(rating: Rating, without: Rating, levels: [F64]) {
  for level in levels {
    expect rating.curve.log_flow(level).is_near(without.curve.log_flow(level), 1e-12)
  }
}

test "with a bad gauging at each end, a thin segment changes no flow beyond its breakpoint"
    with Regression = QuickRegression {} {
  set_time_limit(120s)
  var rng = random.new(each(0..200))
  low = gauge_with_stray(drought, edit rng)
  high = gauge_with_stray(flood, edit rng)
  middle = River { ..usual, high: 0.2 }.gauge(15, 0.02, rng.below(1_000_000))
    + River { ..usual, low: 0.2 }.gauge(5, 0.02, rng.below(1_000_000))
  rating = Rating.of(low + middle + high, river.zero, [-0.25, 0.2, 1.4])
  without_low = Rating.of(middle + high, river.zero, [0.2, 1.4])
  without_high = Rating.of(low + middle, river.zero, [-0.25, 0.2])
  if rating.thin.low > 0 {
    expect_same_flows(rating, without_low, [-0.2, 1.0, 2.0, 4.0])
  }

  if rating.thin.high > 0 {
    expect_same_flows(rating, without_high, [-0.42, -0.3, -0.2, 1.0])
  }

  // Nor do the two hide each other, if each is found by itself.
  if without_low.thin.high > 0 and without_high.thin.low > 0 {
    expect rating.thin.low > 0 and rating.thin.high > 0
  }
}

// With both ends in the fit, a low gauging is just far enough off to be a stray.
test "an end's stray gets another hearing if the other end turns out thin" {
  file = """
    -0.418,0.1459 -0.378,0.332 -0.355,0.4475 -0.333,0.5329 -0.187,1.812 -0.151,2.342 -0.067,4.094
    -0.025,5.235 0.041,7.48 0.109,10.07 0.289,16.43 0.489,22.99 0.577,24.49 0.839,32.71 1.088,40.19
    2.062,111 2.584,179.3 2.789,218.7 3.371,268.8
    """.replace(" ", "\n")
  all = gaugings.parse(file, river.zero)
  rating = Rating.of(all, river.zero, [-0.25, 0.2, 1.4])
  expect rating.set_aside == [all[18]] and rating.thin == Thin { low: 0, high: 3 }
  expect_same_flows(rating, Rating.of(all[..15], river.zero, [-0.25, 0.2]), [-0.4, -0.3, -0.2, 1.0])
}
