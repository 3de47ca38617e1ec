// Floods and droughts at a few levels beyond a break: enough for a segment, or too few. Whether
// scatter fakes or hides a break is a matter of chance, so the seeds are fixed.
import random
import ./breaks
import ./fixtures { rate_csv }
import ./regression { Regression }
import ./rivers { Extreme, QuickRegression, River, bending_at, in_drought, in_flood, rate }

test "a few true gaugings beyond the rest keep the break that they show" {
  river = each(rivers.flood, rivers.weir_and_flood)
  usual = River { ..river, high: 1.75 }.gauge(30, each(0.0, 0.02), each(0..5))
  floods = River { ..river, low: 1.9, high: 5.0 }.gauge(each(4, 5, 6), 0.02, 9)
  rating = rate(river, usual + floods)
  expect rating.set_aside.is_empty() and rating.breaks.size == river.changes.size
}

test "four to six true flood or drought gaugings are all used, and keep their break"
    with Regression = QuickRegression {} {
  set_time_limit(120s)
  extreme = each(
    in_flood(rivers.flood),
    in_flood(rivers.weir_and_flood),
    in_drought(rivers.weir),
    in_drought(rivers.weir_and_flood),
  )
  seed = each(0..150)
  rating = rate(extreme.usual, extreme.gauge(0.02, seed))

  // In this drought, three of the four are bunched beside the break, so it rests on the fourth
  // alone. No one gauging may make a break, so those that would then spoil the curve are strays.
  rests_on_one = seed == 113 and extreme.beyond.high < extreme.usual.low
  stray_levels: List<F64> = if not rests_on_one {
    []
  } else if extreme == in_drought(rivers.weir) {
    [0.49, 0.755, 0.901]
  } else {
    [0.435, 0.566, 0.63]
  }

  expect rating.breaks.size == extreme.usual.changes.size - Int(rests_on_one)
  expect rating.set_aside.map(stray => stray.level) == stray_levels
}

// Returns how many of 150 samples show all of the river's breaks with every gauging left in, and
// the seeds of those among them that lose one when the strays are set aside.
fn Extreme.shown_and_lost(self, scatter: F64) -> (Int, List<Int>) {
  river = @usual
  shown = List.filled_by(150, seed => seed).filter(seed => {
    points = points_of(@gauge(scatter, seed)).sorted_by(point => point.x)
    breaks.find(points).breaks.size == river.changes.size
  })

  lost = shown.filter(seed => rate(river, @gauge(scatter, seed)).breaks.size < river.changes.size)
  (shown.size, lost)
}

// In each that's lost, one of just four gaugings is out by 5% or more. Beside exact gaugings that
// is a stray, and the three that are left are too few for a segment.
test "flood or drought gaugings that scatter more than the rest seldom lose their break"
    with Regression = QuickRegression {} {
  set_time_limit(120s)
  expect in_flood(rivers.flood).shown_and_lost(0.0) == (150, [51, 113, 131])
  expect in_drought(rivers.weir).shown_and_lost(0.0) == (149, [131])
}

// These bends are so gentle that they're only just proved, so a stricter rule loses them first.
test "no gentle bend that a few flood or drought gaugings prove is lost by setting them aside"
    with Regression = QuickRegression {} {
  set_time_limit(120s)
  expect in_flood(bending_at(1.8, 1.95)).shown_and_lost(0.02) == (96, [])
  expect in_drought(bending_at(1.0, 1.68)).shown_and_lost(0.02) == (89, [])
}

test "two flood gaugings don't get the true gaugings below them listed as strays" {
  river = rivers.flood
  usual: List<F64> = [0.352, 0.415, 0.455, 0.5, 0.644, 0.807, 0.912, 0.976, 1.206, 1.303, 1.585]
  exact = (usual + [4.326, 4.955]).map(level => river.gauging(1, level, river.flow(level)))
  expect rate(river, exact).set_aside.filter(stray => stray.level < 1.8) == []
}

test "too few flood or drought gaugings for a segment make no usual gauging a stray"
    with Regression = QuickRegression {} {
  set_time_limit(120s)
  Extreme { usual, beyond } = each(
    in_flood(rivers.flood),
    in_flood(rivers.weir_and_flood),
    in_drought(rivers.weir),
    in_drought(rivers.weir_and_flood),
  )
  var rng = random.new(each(0..100))
  count = rng.between(1, 3)
  many = usual.gauge_on_visits(40, rng.between(20, 40), 0.02 * rng.float(), edit rng)
  few = beyond.gauge_on_visits(count, count, 0.02, edit rng)
  listed = rate(usual, many + few).set_aside.filter(stray => many.has(stray))
  expect listed.all(stray => rate(usual, many).set_aside.has(stray))
}

// Returns true gaugings at two or three of the river's levels, with one to three at each.
fn too_few_for_a_segment(river: River, edit rng: random.Rng) -> List<Gauging> {
  var gaugings = List<Gauging>()
  for _ in 0..rng.between(2, 3) {
    level = river.level_at(rng.float())
    for _ in 0..[1, 1, 2, 3][rng.below(4)] {
      gaugings.push(river.gauging(1, level, river.flow(level) * (0.02 * rng.normal()).exp()))
    }
  }

  gaugings
}

// The few may be used or listed, so long as the well-gauged levels are rated as they are without
// them, to within 5%. Where a segment borrows a level, that one may be 10% out.
fn expect_unspoiled(river: River, many: [Gauging], few: [Gauging]) {
  without = rate(river, many)
  rating = rate(river, many + few)
  expect rating.breaks.size >= without.breaks.size
  shifts = without.used
    .map(kept => (rating.curve.log_flow(kept.level) - without.curve.log_flow(kept.level)).abs())
    .sorted_by(shift => -shift)
  expect shifts[0] <= 0.1 and shifts[1] <= 0.05
  if few.all(gauging => rating.set_aside.has(gauging)) {
    expect rating.curve.nodes == without.curve.nodes
  }
}

test "flood or drought gaugings that are too few for a segment don't spoil the usual levels"
    with Regression = QuickRegression {} {
  set_time_limit(120s)
  Extreme { usual, beyond } = each(
    in_flood(rivers.flood),
    in_flood(rivers.weir_and_flood),
    in_drought(rivers.weir),
    in_drought(rivers.weir_and_flood),
  )
  seed = each(0..100)
  var rng = random.new(seed), many = usual.gauge(rng.between(20, 40), 0.02, seed)
  if rng.chance(0.3) {
    level = usual.level_at(rng.float())
    many.push(usual.gauging(99, level, usual.flow(level) * if rng.chance(0.5) { 0.5 } else { 2.0 }))
  }

  expect_unspoiled(usual, many, too_few_for_a_segment(beyond, edit rng))
}

test "a few floods and a few droughts together don't spoil the usual levels"
    with Regression = QuickRegression {} {
  set_time_limit(120s)
  river = rivers.weir_and_flood
  seed = each(0..100)
  var rng = random.new(seed)
  many = River { ..river, low: 0.75, high: 1.75 }.gauge(rng.between(20, 40), 0.02, seed)
  droughts = too_few_for_a_segment(in_drought(river).beyond, edit rng)
  expect_unspoiled(river, many, droughts + too_few_for_a_segment(in_flood(river).beyond, edit rng))
}

// Without its lowest four, the two that are left of the six would bend the curve by themselves.
test "setting droughts aside puts no break in a single curve that scatters at low water" {
  gaugings = """
    0.339,0.234 0.341,0.2511 0.342,0.2024 0.345,0.2374 0.388,0.4968 0.445,0.7387 0.6,1.539
    0.609,1.687 0.732,2.552 0.744,2.67 0.79,3.106 0.894,4.047 0.947,4.809 0.964,4.899 1.077,6.192
    1.081,6.363 1.165,7.801 1.281,9.142 1.412,11.36 1.443,11.58 1.495,12.88 1.541,13.46 1.79,18.81
    1.86,20.12 1.989,22.45 1.997,23.62 2.04,23.97 2.102,24.47 2.286,30.39 2.383,32.18 2.542,36.08
    2.648,40.24 2.653,39.66 3.154,55.59 3.362,63.17 3.469,69.57
    """.replace(" ", "\n")
  expect rate_csv(gaugings, 0.2).curve.breakpoints().is_empty()
}

// The lowest flood is 10% low, so it's on the curve below, and all five above it are off that.
test "six floods that scatter widely aren't set aside three at a time" {
  gaugings = """
    0.36,0.2911 0.364,0.3125 0.377,0.3489 0.395,0.428 0.396,0.4304 0.402,0.4463 0.415,0.5074
    0.445,0.6343 0.455,0.7051 0.49,0.8869 0.492,0.9082 0.538,1.153 0.613,1.669 0.64,1.847
    0.641,1.912 0.697,2.267 0.721,2.397 0.789,3.158 0.816,3.335 0.822,3.439 0.838,3.638
    1.163,7.595 1.233,8.607 1.248,8.763 1.269,8.941 1.273,8.96 1.364,10.45 1.416,11.6 1.56,13.6
    1.674,16.12 1.934,21.63 2.206,37.26 2.27,44.73 2.885,98.68 3.802,266.6 4.554,465.6
    """.replace(" ", "\n")
  rating = rate_csv(gaugings, 0.2)
  expect rating.curve.breakpoints() == [1.858] and rating.set_aside.is_empty()
}
