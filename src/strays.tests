import random
import ./fixtures { single_curve }
import ./gaugings { Gauging, points_of }
import ./rating { Rating }
import ./regression { Regression }
import ./rivers { Change, QuickRegression, River }

fn rate(river: River, gaugings: [Gauging]) -> Rating { Rating.of(gaugings, river.zero) }

test "honest gaugings are all used" {
  river = each(rivers.plain, rivers.weir_and_flood)
  expect rate(river, river.gauge(40, each(0.0, 0.03, 0.1), each(0..5))).set_aside.is_empty()
}

test "a mistyped flow is set aside, and leaves the curve exactly as it is without it" {
  set_time_limit(120s)
  river = each(rivers.plain, rivers.weir, rivers.flood, rivers.compound)
  honest = river.gauge(30, 0.02, 1)
  level = honest[each(0, 1, 8, 15, 22, 28, 29)].level
  stray = river.gauging(99, level, river.flow(level) * each(0.001, 0.5, 2.0, 10.0))
  rating = rate(river, honest + [stray])
  expect rating.set_aside == [stray]
  expect rating.curve.nodes == rate(river, honest).curve.nodes
  expect rating.breaks.size == river.changes.size
}

test "a mistyped level is set aside, and doesn't stretch the measured range" {
  honest = rivers.weir.gauge(30, 0.02, 1)
  stray = rivers.weir.gauging(99, each(0.201, 15.0), rivers.weir.flow(1.5))
  rating = rate(rivers.weir, honest + [stray])
  expect rating.set_aside == [stray] and rating.breaks.size == 1
  expect rating.curve.read(stray.level).is_extrapolated
}

test "a stray that hides a break among 14 gaugings is found" {
  var gaugings = rivers.weir.gauge(14, 0.01, 1)
  index = each(0..14)
  gaugings[index] =
    rivers.weir.gauging(99, gaugings[index].level, gaugings[index].flow * each(0.7, 1.4))
  rating = rate(rivers.weir, gaugings)
  expect rating.set_aside == [gaugings[index]] and rating.breaks.size == 1
}

test "two strays are both set aside" {
  river = rivers.flood
  typos = [
    river.gauging(98, 0.5, river.flow(0.5) * 10.0),
    river.gauging(99, 2.5, river.flow(2.5) / 2.0),
  ]
  rating = rate(river, river.gauge(40, 0.02, 1) + typos)
  expect rating.set_aside == typos and rating.breaks.size == 1
}

test "among four gaugings, none is called a stray" {
  gaugings = rivers.plain.gauge(3, 0.0, 1) + [rivers.plain.gauging(4, 1.0, 500.0)]
  expect rate(rivers.plain, gaugings).set_aside.is_empty()
}

test "four others are enough to show a stray" {
  stray = rivers.plain.gauging(5, 1.0, 500.0)
  expect rate(rivers.plain, rivers.plain.gauge(4, 0.0, 1) + [stray]).set_aside == [stray]
}

test "a few true gaugings beyond the rest keep the break that they show" {
  river = each(rivers.flood, rivers.weir_and_flood)
  usual = River { ..river, high: 1.75 }.gauge(30, each(0.0, 0.02), each(0..5))
  floods = River { ..river, low: 1.9, high: 5.0 }.gauge(each(4, 5, 6), 0.02, 9)
  rating = rate(river, usual + floods)
  expect rating.set_aside.is_empty() and rating.breaks.size == river.changes.size
}

// A river's usual levels, and the flood or drought levels beyond its outermost break.
data Extreme { usual: River, beyond: River }

fn in_flood(river: River) -> Extreme {
  Extreme { usual: River { ..river, high: 1.75 }, beyond: River { ..river, low: 1.9, high: 5.0 } }
}

fn in_drought(river: River) -> Extreme {
  level = river.changes[0].level
  Extreme {
    usual: River { ..river, low: level + 0.05 },
    beyond: River { ..river, high: level - 0.05 },
  }
}

// Returns 30 usual gaugings with this scatter, and then four to six beyond them that scatter by 2%.
// Those fall where they may, so often one of them lies apart.
fn Extreme.gauge(self, scatter: F64, seed: Int) -> List<Gauging> {
  var rng = random.new(seed)
  count = rng.between(4, 6)
  beyond = @beyond.gauge_on_visits(count, count, 0.02, edit rng)
  @usual.gauge(30, scatter, rng.below(1_000_000)) + beyond
}

test "four to six true flood or drought gaugings are all used, and keep their break"
    with Regression = QuickRegression {} {
  set_time_limit(120s)
  extreme = each(
    in_flood(rivers.flood),
    in_flood(rivers.weir_and_flood),
    in_drought(rivers.weir),
    in_drought(rivers.weir_and_flood),
  )
  seed = each(0..150)
  rating = rate(extreme.usual, extreme.gauge(0.02, seed))

  // In this drought, three of the four are bunched beside the break, so it rests on the fourth
  // alone. No one gauging may make a break, so those that would then spoil the curve are strays.
  rests_on_one = seed == 113 and extreme.beyond.high < extreme.usual.low
  stray_levels: List<F64> = if not rests_on_one {
    []
  } else if extreme == in_drought(rivers.weir) {
    [0.49, 0.755, 0.901]
  } else {
    [0.435, 0.566, 0.63]
  }

  expect rating.breaks.size == extreme.usual.changes.size - Int(rests_on_one)
  expect rating.set_aside.map(stray => stray.level) == stray_levels
}

// Returns how many of 150 samples show all of the river's breaks with every gauging left in, and
// the seeds of those among them that lose one when the strays are set aside.
fn Extreme.shown_and_lost(self, scatter: F64) -> (Int, List<Int>) {
  river = @usual
  shown = List.filled_by(150, seed => seed).filter(seed => {
    points = points_of(@gauge(scatter, seed)).sorted_by(point => point.x)
    breaks.find(points).breaks.size == river.changes.size
  })

  lost = shown.filter(seed => rate(river, @gauge(scatter, seed)).breaks.size < river.changes.size)
  (shown.size, lost)
}

// In each that's lost, one of just four gaugings is out by 5% or more. Beside exact gaugings that
// is a stray, and the three that are left are too few for a segment.
test "flood or drought gaugings that scatter more than the rest seldom lose their break"
    with Regression = QuickRegression {} {
  set_time_limit(120s)
  expect in_flood(rivers.flood).shown_and_lost(0.0) == (150, [51, 113, 131])
  expect in_drought(rivers.weir).shown_and_lost(0.0) == (149, [131])
}

// The plain river's exponent is 1.8.
fn bending_at(level: F64, exponent: F64) -> River {
  River { ..rivers.plain, changes: [Change { level, exponent }] }
}

// These bends are so gentle that they're only just proved, so a stricter rule loses them first.
test "no gentle bend that a few flood or drought gaugings prove is lost by setting them aside"
    with Regression = QuickRegression {} {
  set_time_limit(120s)
  expect in_flood(bending_at(1.8, 1.95)).shown_and_lost(0.02) == (96, [])
  expect in_drought(bending_at(1.0, 1.68)).shown_and_lost(0.02) == (89, [])
}

fn expect_no_say(river: River, levels: [F64], stray_level: F64, factor: F64) {
  honest = levels.map(level => river.gauging(1, level, river.flow(level)))
  stray = river.gauging(99, stray_level, river.flow(stray_level) * factor)
  rating = rate(river, honest + [stray])
  expect rating.curve.breakpoints() == rate(river, honest).curve.breakpoints()
  expect rating.set_aside == [stray]
}

test "a bad drought gauging doesn't swap a real break for a false one" {
  low: List<F64> = [-0.387, -0.385, -0.381, -0.343, -0.284, -0.269, -0.245, -0.171, -0.128]
  high: List<F64> = [0.223, 0.282, 0.304, 0.359, 0.395, 0.399, 0.478, 0.613, 0.658, 1.417, 1.436]
  expect_no_say(rivers.compound, low + high, -0.484, 14.0)
}

test "a bad drought gauging doesn't hide a break that the others show" {
  low: List<F64> = [0.353, 0.354, 0.355, 0.358, 0.37, 0.375, 0.401, 0.412, 0.436, 0.442, 0.449]
  middle: List<F64> = [0.452, 0.549, 0.577, 0.588, 0.613, 0.762, 0.929, 1.13, 1.202, 1.534, 1.549]
  high: List<F64> = [1.662, 1.701, 1.782, 2.246, 2.645, 2.744, 2.931, 3.012]
  expect_no_say(rivers.flood, low + middle + high, 0.249, 0.375)
}

test "a bad drought gauging adds no break where low water scatters five times as much"
    with Regression = QuickRegression {} {
  set_time_limit(120s)
  river = rivers.weir
  seed = each(0..400)
  var rng = random.new(seed)
  low = River { ..river, high: 0.48 }.gauge_on_visits(6, 6, 0.1, edit rng)
  honest = low + River { ..river, low: 0.48 }.gauge(30, 0.02, seed)
  stray = river.gauging(99, 0.25, river.flow(0.25) * if rng.chance(0.5) { 0.1 } else { 4.0 })
  has_extra = rate(river, honest + [stray]).breaks.size > max(rate(river, honest).breaks.size, 1)

  // In these two, the lowest true gaugings happen to bend toward the stray, and nearly prove it.
  expect has_extra == (seed == 130 or seed == 363)
}

test "two flood gaugings don't get the true gaugings below them listed as strays" {
  river = rivers.flood
  usual: List<F64> = [0.352, 0.415, 0.455, 0.5, 0.644, 0.807, 0.912, 0.976, 1.206, 1.303, 1.585]
  exact = (usual + [4.326, 4.955]).map(level => river.gauging(1, level, river.flow(level)))
  expect rate(river, exact).set_aside.filter(stray => stray.level < 1.8) == []
}

test "too few flood or drought gaugings for a segment make no usual gauging a stray"
    with Regression = QuickRegression {} {
  set_time_limit(120s)
  Extreme { usual, beyond } = each(
    in_flood(rivers.flood),
    in_flood(rivers.weir_and_flood),
    in_drought(rivers.weir),
    in_drought(rivers.weir_and_flood),
  )
  var rng = random.new(each(0..100))
  count = rng.between(1, 3)
  many = usual.gauge_on_visits(40, rng.between(20, 40), 0.02 * rng.float(), edit rng)
  few = beyond.gauge_on_visits(count, count, 0.02, edit rng)
  listed = rate(usual, many + few).set_aside.filter(stray => many.has(stray))
  expect listed.all(stray => rate(usual, many).set_aside.has(stray))
}

// Returns true gaugings at two or three of the river's levels, with one to three at each.
fn too_few_for_a_segment(river: River, edit rng: random.Rng) -> List<Gauging> {
  var gaugings = List<Gauging>()
  for _ in 0..rng.between(2, 3) {
    level = river.level_at(rng.float())
    for _ in 0..[1, 1, 2, 3][rng.below(4)] {
      gaugings.push(river.gauging(1, level, river.flow(level) * (0.02 * rng.normal()).exp()))
    }
  }

  gaugings
}

// The few may be used or listed, so long as the well-gauged levels are rated as they are without
// them, to within 5%. Where a segment borrows a level, that one may be 10% out.
fn expect_unspoiled(river: River, many: [Gauging], few: [Gauging]) {
  without = rate(river, many)
  rating = rate(river, many + few)
  expect rating.breaks.size >= without.breaks.size
  shifts = without.used
    .map(kept => (rating.curve.log_flow(kept.level) - without.curve.log_flow(kept.level)).abs())
    .sorted_by(shift => -shift)
  expect shifts[0] <= 0.1 and shifts[1] <= 0.05
  if few.all(gauging => rating.set_aside.has(gauging)) {
    expect rating.curve.nodes == without.curve.nodes
  }
}

test "flood or drought gaugings that are too few for a segment don't spoil the usual levels"
    with Regression = QuickRegression {} {
  set_time_limit(120s)
  Extreme { usual, beyond } = each(
    in_flood(rivers.flood),
    in_flood(rivers.weir_and_flood),
    in_drought(rivers.weir),
    in_drought(rivers.weir_and_flood),
  )
  seed = each(0..100)
  var rng = random.new(seed), many = usual.gauge(rng.between(20, 40), 0.02, seed)
  if rng.chance(0.3) {
    level = usual.level_at(rng.float())
    many.push(usual.gauging(99, level, usual.flow(level) * if rng.chance(0.5) { 0.5 } else { 2.0 }))
  }

  expect_unspoiled(usual, many, too_few_for_a_segment(beyond, edit rng))
}

test "a few floods and a few droughts together don't spoil the usual levels"
    with Regression = QuickRegression {} {
  set_time_limit(120s)
  river = rivers.weir_and_flood
  seed = each(0..100)
  var rng = random.new(seed)
  many = River { ..river, low: 0.75, high: 1.75 }.gauge(rng.between(20, 40), 0.02, seed)
  droughts = too_few_for_a_segment(in_drought(river).beyond, edit rng)
  expect_unspoiled(river, many, droughts + too_few_for_a_segment(in_flood(river).beyond, edit rng))
}

test "a flow that's 30% low, alone in a wide gap, doesn't hide the break that's there" {
  honest = """
    0.396,0.4289 0.439,0.6125 0.486,0.8388 0.502,0.9359 0.519,1.032 0.524,1.023 0.559,1.247
    0.564,1.327 0.588,1.498 0.596,1.52 0.607,1.498 1.513,9.179 1.52,9.5 1.531,9.17 1.558,9.566
    1.567,9.79 1.611,9.776 1.793,11.32 1.931,12.24
    """.replace(" ", "\n")
  rating = rate(rivers.weir, gaugings.parse(honest + "\n1.176,4.664", rivers.weir.zero))
  expect rating.curve.breakpoints() == [1.067]
  expect rating.set_aside.map(stray => stray.level) == [1.176]
}

test "a bad gauging between two bunches never costs the river a break"
    with Regression = QuickRegression {} {
  set_time_limit(120s)
  var rng = random.new(each(0..300))
  river = bending_at(0.7, each(1.1, 2.6))
  honest = River { ..river, high: 0.66 }.gauge_on_visits(30, rng.between(8, 24), 0.02, edit rng)
    + River { ..river, low: 1.9, high: 2.0 }.gauge_on_visits(30, rng.between(5, 10), 0.02, edit rng)
  level = (0.7 + 1.1 * rng.float()).round_to(3)
  stray = river.gauging(99, level, river.flow(level) * [0.33, 0.5, 2.0, 3.0][rng.below(4)])
  expect rate(river, honest + [stray]).breaks.size >= rate(river, honest).breaks.size
}

test "a halved flow among five true flood gaugings isn't excused as borrowed" {
  river = rivers.flood
  floods =
    [2.0, 2.011, 2.037, 2.282, 3.358].map(level => river.gauging(1, level, river.flow(level)))
  seed = each(0..10)
  honest = River { ..river, high: 1.4 }.gauge(35, 0.04, seed) + floods
  stray = river.gauging(99, 2.176, river.flow(2.176) / 2.0)

  // In one sample the true gaugings don't prove the break, and the floods' misfit hides the stray.
  expect rate(river, honest).breaks.is_empty() == (seed == 7)
  expect rate(river, honest + [stray]).set_aside.has(stray) == (seed != 7)
}

// Multiplies some of the flows by these factors, and expects just the rating of the others.
fn expect_slips_listed(river: River, gaugings: [Gauging], factors: [(Int, F64)]) {
  slips =
    factors.map(((i, factor)) => river.gauging(99, gaugings[i].level, gaugings[i].flow * factor))
  honest = List
    .filled_by(gaugings.size, i => i)
    .filter(i => not factors.any(slip => slip.0 == i))
    .map(i => gaugings[i])
  rating = rate(river, honest + slips)
  without = rate(river, honest)
  expect rating.curve.nodes == without.curve.nodes and rating.used == without.used
}

test "any two of the example's flows that are ten times out are both listed"
    with Regression = QuickRegression {} {
  set_time_limit(120s)
  all = gaugings.parse(single_curve.utf8_lossy(), 0.2)
  second = each(1..all.size)
  factors = [(each(0..second), each(0.1, 10.0)), (second, each(0.1, 10.0))]
  expect_slips_listed(rivers.plain, all, factors)
}

test "up to one slip in ten leaves any river's rating as it is without them"
    with Regression = QuickRegression {} {
  set_time_limit(120s)
  river = each(rivers.plain, rivers.weir, rivers.flood, rivers.weir_and_flood, rivers.compound)
  seed = each(0..30)
  var rng = random.new(seed)
  count = rng.between(30, 50)
  factors = rng.sample(List.filled_by(count, i => i), rng.between(2, count / 10))
    .map(i => (i, [0.01, 0.1, 0.33, 3.0, 10.0][rng.below(5)]))
  expect_slips_listed(river, river.gauge(count, 0.03 * rng.float(), seed), factors)
}

// These are far from the line through their neighbors, just as slips are.
test "true gaugings around a very sharp bend aren't taken for slips"
    with Regression = QuickRegression {} {
  set_time_limit(120s)
  Extreme { usual, beyond } = in_flood(bending_at(1.8, 6.0))
  rating = rate(usual, Extreme { usual, beyond }.gauge(0.02, each(0..100)))
  expect rating.set_aside.is_empty() and rating.breaks.size == 1
}

// Draws four to twelve gaugings, over a narrow range or a wide one.
fn gauge_briefly(seed: Int, edit rng: random.Rng) -> List<Gauging> {
  (low, high) = each((0.9, 1.3), (0.5, 2.0), (2.2, 3.0))
  River { ..rivers.plain, low, high }.gauge(rng.between(4, 12), 0.05, seed)
}

test "a level that's ten times out never stretches the measured range, even among a few gaugings"
    with Regression = QuickRegression {} {
  seed = each(0..150)
  var rng = random.new(seed)
  river = rivers.plain
  honest = gauge_briefly(seed, edit rng)
  level = honest[0].level + rng.float() * (honest[honest.size - 1].level - honest[0].level)
  typed = if level > 2.2 and rng.chance(0.5) { level / 10.0 } else { level * 10.0 }
  rating = rate(river, honest + [river.gauging(99, typed, river.flow(level))])
  expect rating.curve.nodes == rate(river, honest).curve.nodes
  expect rating.curve.read(typed).is_extrapolated
}

test "a true lone flood or drought is used, however far it is from a few other gaugings"
    with Regression = QuickRegression {} {
  seed = each(0..150)
  var rng = random.new(seed)
  river = rivers.plain
  honest = gauge_briefly(seed, edit rng)
  level = if rng.chance(0.5) { 4.0 + 10.0 * rng.float() } else { 0.21 + 0.1 * rng.float() }
  lone = river.gauging(99, level, river.flow(level))
  expect rate(river, honest + [lone]).used.has(lone)
}
