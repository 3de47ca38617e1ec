// Strays that are found one at a time. Those that hide each other are in slips.tests and
// ends.tests, and those that leave a stretch thin are in thin.tests. Whether scatter fakes a break
// is a matter of chance, so the seeds are fixed.
import random
import ./fixtures { rate_csv }
import ./rating { Rating }
import ./refusals { NotRisingBeside }
import ./regression { Regression }
import ./rivers { QuickRegression, River, Sample, bending_at, bent_rivers, draw_sample, rate }
import ./stretches { TooFewBeside }

// ---- A bad flow at any level

test "honest gaugings are all used" {
  river = each(rivers.plain, rivers.weir_and_flood)
  expect rate(river, river.gauge(40, each(0.0, 0.03, 0.1), each(0..5))).set_aside.is_empty()
}

test "a mistyped flow is set aside, and leaves the curve exactly as it is without it" {
  set_time_limit(120s)
  river = each(rivers.plain, rivers.weir, rivers.flood, rivers.compound)
  honest = river.gauge(30, 0.02, 1)
  level = honest[each(0, 1, 8, 15, 22, 28, 29)].level
  stray = river.gauging(99, level, river.flow(level) * each(0.001, 0.5, 2.0, 10.0))
  rating = rate(river, honest + [stray])
  expect rating.set_aside == [stray]
  expect rating.curve.nodes == rate(river, honest).curve.nodes
  expect rating.breaks.size == river.changes.size
}

test "a stray that hides a break among 14 gaugings is found" {
  var gaugings = rivers.weir.gauge(14, 0.01, 1)
  index = each(0..14)
  gaugings[index] =
    rivers.weir.gauging(99, gaugings[index].level, gaugings[index].flow * each(0.7, 1.4))
  rating = rate(rivers.weir, gaugings)
  expect rating.set_aside == [gaugings[index]] and rating.breaks.size == 1
}

test "two strays are both set aside" {
  river = rivers.flood
  typos = [
    river.gauging(98, 0.5, river.flow(0.5) * 10.0),
    river.gauging(99, 2.5, river.flow(2.5) / 2.0),
  ]
  rating = rate(river, river.gauge(40, 0.02, 1) + typos)
  expect rating.set_aside == typos and rating.breaks.size == 1
}

test "among four gaugings, none is called a stray" {
  gaugings = rivers.plain.gauge(3, 0.0, 1) + [rivers.plain.gauging(4, 1.0, 500.0)]
  expect rate(rivers.plain, gaugings).set_aside.is_empty()
}

test "four others are enough to show a stray" {
  stray = rivers.plain.gauging(5, 1.0, 500.0)
  expect rate(rivers.plain, rivers.plain.gauge(4, 0.0, 1) + [stray]).set_aside == [stray]
}

test "one bad gauging, at any level and of any size, gives no river more breaks than it has"
    with Regression = QuickRegression {} {
  set_time_limit(120s)
  Sample { river, honest, stray } = draw_sample(each(0..2000))
  expect Rating.of(honest + [stray], river.zero).breaks.size <= river.changes.size
}

test "one bad gauging adds no break to a river whose breakpoint is given"
    with Regression = QuickRegression {} {
  set_time_limit(120s)
  seed = each(0..400)
  Sample { river, honest, stray } = draw_sample(seed)
  known = river.changes.map(change => change.level)
  given_level = if known.is_empty() { 1.0 } else { known[seed % known.size] }
  gaugings = honest + [stray]
  rating = Rating.of(gaugings, river.zero, [given_level]) catch e {
    // A few chance visits may leave one side empty, or with just the stray, which is then used.
    // In one sample, a thin segment is just 14 mm high, and scatter makes its flow fall.
    counts = [
      honest.count(each => each.level < given_level),
      honest.count(each => each.level > given_level),
    ]
    expect (counts.has(0) or seed == 52) and e is TooFewBeside(_) | NotRisingBeside(_)
    return
  }

  expect rating.breaks.size <= max(known.size, 1)
}

test "with any of its breakpoints given, a river's stray is listed and leaves the curve as it was"
    with Regression = QuickRegression {} {
  set_time_limit(120s)
  seed = each(0..100)
  var rng = random.new(seed)
  river = each(bent_rivers)
  given_levels =
    rng.sample(river.changes, rng.between(1, river.changes.size)).map(change => change.level)
  honest = river.gauge(rng.between(30, 60), 0.03 * rng.float(), seed)
  level = river.level_at(1.6 * rng.float() - 0.3)
  factor = rivers.draw_gross_factor(edit rng)
  stray = river.gauging(99, level, river.flow(level) * factor)
  rating = Rating.of(honest + [stray], river.zero, given_levels)
  expect rating.curve.nodes == Rating.of(honest, river.zero, given_levels).curve.nodes
  expect rating.set_aside.has(stray) and rating.breaks.size == river.changes.size
}

// ---- A bad flow in a drought, a flood or a wide gap

test "a drought or flood gauging that's out by a factor of 2 to 20 leaves the curve as it was"
    with Regression = QuickRegression {} {
  set_time_limit(120s)
  seed = each(0..250)
  var rng = random.new(seed)
  river = each(rivers.weir, rivers.flood, rivers.weir_and_flood, rivers.compound)
  honest = river.gauge(rng.between(30, 60), 0.03 * rng.float(), seed)
  level = river.level_at(if rng.chance(0.5) { -0.3 * rng.float() } else { 1.0 + 0.3 * rng.float() })
  factor = rivers.draw_gross_factor(edit rng)
  stray = river.gauging(99, level, river.flow(level) * factor)
  rating = Rating.of(honest + [stray], river.zero)
  expect rating.curve.nodes == Rating.of(honest, river.zero).curve.nodes
  expect rating.set_aside.has(stray) and rating.breaks.size == river.changes.size
}

test "a stray can't split a real break in two, on either side of a gap in the gaugings" {
  Sample { river, honest, stray } = draw_sample(21954)
  tripled = river.gauging(99, stray.level, 3.08 * river.flow(stray.level))
  rating = Rating.of(honest + [tripled], river.zero)
  expect rating.breaks.size == river.changes.size
  expect rating.set_aside == [tripled]
}

fn expect_no_say(river: River, levels: [F64], stray_level: F64, factor: F64) {
  honest = levels.map(level => river.gauging(1, level, river.flow(level)))
  stray = river.gauging(99, stray_level, river.flow(stray_level) * factor)
  rating = rate(river, honest + [stray])
  expect rating.curve.breakpoints() == rate(river, honest).curve.breakpoints()
  expect rating.set_aside == [stray]
}

test "a bad drought gauging doesn't swap a real break for a false one" {
  low: List<F64> = [-0.387, -0.385, -0.381, -0.343, -0.284, -0.269, -0.245, -0.171, -0.128]
  high: List<F64> = [0.223, 0.282, 0.304, 0.359, 0.395, 0.399, 0.478, 0.613, 0.658, 1.417, 1.436]
  expect_no_say(rivers.compound, low + high, -0.484, 14.0)
}

test "a bad drought gauging doesn't hide a break that the others show" {
  low: List<F64> = [0.353, 0.354, 0.355, 0.358, 0.37, 0.375, 0.401, 0.412, 0.436, 0.442, 0.449]
  middle: List<F64> = [0.452, 0.549, 0.577, 0.588, 0.613, 0.762, 0.929, 1.13, 1.202, 1.534, 1.549]
  high: List<F64> = [1.662, 1.701, 1.782, 2.246, 2.645, 2.744, 2.931, 3.012]
  expect_no_say(rivers.flood, low + middle + high, 0.249, 0.375)
}

test "a bad drought gauging adds no break where low water scatters five times as much"
    with Regression = QuickRegression {} {
  set_time_limit(120s)
  river = rivers.weir
  seed = each(0..400)
  var rng = random.new(seed)
  low = River { ..river, high: 0.48 }.gauge_on_visits(6, 6, 0.1, edit rng)
  honest = low + River { ..river, low: 0.48 }.gauge(30, 0.02, seed)
  stray = river.gauging(99, 0.25, river.flow(0.25) * if rng.chance(0.5) { 0.1 } else { 4.0 })
  has_extra = rate(river, honest + [stray]).breaks.size > max(rate(river, honest).breaks.size, 1)

  // In these two, the lowest true gaugings happen to bend toward the stray, and nearly prove it.
  expect has_extra == (seed == 130 or seed == 363)
}

test "a flow that's 30% low, alone in a wide gap, doesn't hide the break that's there" {
  honest = """
    0.396,0.4289 0.439,0.6125 0.486,0.8388 0.502,0.9359 0.519,1.032 0.524,1.023 0.559,1.247
    0.564,1.327 0.588,1.498 0.596,1.52 0.607,1.498 1.513,9.179 1.52,9.5 1.531,9.17 1.558,9.566
    1.567,9.79 1.611,9.776 1.793,11.32 1.931,12.24
    """.replace(" ", "\n")
  rating = rate(rivers.weir, gaugings.parse(honest + "\n1.176,4.664", rivers.weir.zero))
  expect rating.curve.breakpoints() == [1.067]
  expect rating.set_aside.map(stray => stray.level) == [1.176]
}

test "a bad gauging between two bunches never costs the river a break"
    with Regression = QuickRegression {} {
  set_time_limit(120s)
  var rng = random.new(each(0..300))
  river = bending_at(0.7, each(1.1, 2.6))
  honest = River { ..river, high: 0.66 }.gauge_on_visits(30, rng.between(8, 24), 0.02, edit rng)
    + River { ..river, low: 1.9, high: 2.0 }.gauge_on_visits(30, rng.between(5, 10), 0.02, edit rng)
  level = (0.7 + 1.1 * rng.float()).round_to(3)
  stray = river.gauging(99, level, river.flow(level) * [0.33, 0.5, 2.0, 3.0][rng.below(4)])
  expect rate(river, honest + [stray]).breaks.size >= rate(river, honest).breaks.size
}

test "a halved flow among five true flood gaugings isn't excused as borrowed" {
  river = rivers.flood
  floods =
    [2.0, 2.011, 2.037, 2.282, 3.358].map(level => river.gauging(1, level, river.flow(level)))
  seed = each(0..10)
  honest = River { ..river, high: 1.4 }.gauge(35, 0.04, seed) + floods
  stray = river.gauging(99, 2.176, river.flow(2.176) / 2.0)

  // In one sample the true gaugings don't prove the break, and the floods' misfit hides the stray.
  expect rate(river, honest).breaks.is_empty() == (seed == 7)
  expect rate(river, honest + [stray]).set_aside.has(stray) == (seed != 7)
}

// ---- Several rows at one level

test "a stray that's entered twice puts no break in a single curve" {
  honest = """
    0.386,0.3891 0.447,0.6285 0.522,1.003 0.539,1.162 0.657,1.907 0.688,2.07 0.802,3.245 0.835,3.607
    1.143,7.37 1.207,8.111 1.373,10.65 1.655,15.67 2.022,23.11 2.302,30.59 2.596,37.24 2.69,40.45
    """.replace(" ", "\n")
  rating = rate_csv(honest + "\n0.295,0.3468".repeat(2), 0.2)
  expect rating.curve.breakpoints().is_empty()
  expect rating.set_aside.map(stray => stray.level) == [0.295]
}

// Returns two to twelve rows at the stray's level, whose flows differ by rounding or by a few
// percent.
fn entered_again(river: River, stray: Gauging, edit rng: random.Rng) -> List<Gauging> {
  spread = if rng.chance(0.7) { 0.001 } else { 0.03 }
  List.filled_by(
    [2, 2, 3, 5, 12][rng.below(5)],
    _ => river.gauging(99, stray.level, stray.flow * (spread * rng.normal()).exp()),
  )
}

test "bad rows at one level, however many and however far off, give no river more breaks than it has"
    with Regression = QuickRegression {} {
  set_time_limit(120s)
  seed = each(0..400)
  var rng = random.new(seed)
  Sample { river, honest, stray } = draw_sample(seed)
  rows = entered_again(river, stray, edit rng)
  expect Rating.of(honest + rows, river.zero).breaks.size <= river.changes.size
}

test "rows at one level that are out by a factor of 2 to 20 are all listed, and no others are"
    with Regression = QuickRegression {} {
  set_time_limit(120s)
  seed = each(0..50)
  var rng = random.new(seed)
  river = each(rivers.plain, rivers.weir, rivers.flood, rivers.weir_and_flood)
  honest = river.gauge(rng.between(20, 40), 0.03 * rng.float(), seed)
  level = if rng.chance(0.3) {
    honest[rng.below(honest.size)].level
  } else {
    river.level_at(1.6 * rng.float() - 0.3)
  }

  factor = rivers.draw_gross_factor(edit rng)
  rows = entered_again(river, river.gauging(99, level, river.flow(level) * factor), edit rng)
  expect Rating.of(honest + rows, river.zero).used == Rating.of(honest, river.zero).used
}

test "four flood levels that are each gauged several times keep their break, and are all used"
    with Regression = QuickRegression {} {
  set_time_limit(120s)
  seed = each(0..100)
  var rng = random.new(seed)
  river = rivers.flood
  floods = River { ..river, low: 1.9, high: 5.0 }.gauge(4, 0.0, seed).flat_map(
    exact => List.filled_by(
      rng.between(1, 4),
      _ => river.gauging(1, exact.level, exact.flow * (0.02 * rng.normal()).exp()),
    )
  )
  rating = Rating.of(River { ..river, high: 1.75 }.gauge(20, 0.02, seed) + floods, river.zero)
  expect rating.breaks.size == 1 and rating.set_aside.is_empty()
}

// ---- A mistyped level

test "a mistyped level is set aside, and doesn't stretch the measured range" {
  honest = rivers.weir.gauge(30, 0.02, 1)
  stray = rivers.weir.gauging(99, each(0.201, 15.0), rivers.weir.flow(1.5))
  rating = rate(rivers.weir, honest + [stray])
  expect rating.set_aside == [stray] and rating.breaks.size == 1
  expect rating.curve.read(stray.level).is_extrapolated
}

// Draws four to twelve gaugings, over a narrow range or a wide one.
fn gauge_briefly(seed: Int, edit rng: random.Rng) -> List<Gauging> {
  (low, high) = each((0.9, 1.3), (0.5, 2.0), (2.2, 3.0))
  River { ..rivers.plain, low, high }.gauge(rng.between(4, 12), 0.05, seed)
}

test "a level that's ten times out never stretches the measured range, even among a few gaugings"
    with Regression = QuickRegression {} {
  seed = each(0..150)
  var rng = random.new(seed)
  river = rivers.plain
  honest = gauge_briefly(seed, edit rng)
  level = honest[0].level + rng.float() * (honest[honest.size - 1].level - honest[0].level)
  typed = if level > 2.2 and rng.chance(0.5) { level / 10.0 } else { level * 10.0 }
  rating = rate(river, honest + [river.gauging(99, typed, river.flow(level))])
  expect rating.curve.nodes == rate(river, honest).curve.nodes
  expect rating.curve.read(typed).is_extrapolated
}

test "a true lone flood or drought is used, however far it is from a few other gaugings"
    with Regression = QuickRegression {} {
  seed = each(0..150)
  var rng = random.new(seed)
  river = rivers.plain
  honest = gauge_briefly(seed, edit rng)
  level = if rng.chance(0.5) { 4.0 + 10.0 * rng.float() } else { 0.21 + 0.1 * rng.float() }
  lone = river.gauging(99, level, river.flow(level))
  expect rate(river, honest + [lone]).used.has(lone)
}
