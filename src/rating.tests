import random
import ./gaugings
import ./refusals { NotRisingBeside }
import ./regression { Regression }
import ./rivers { QuickRegression, River }
import ./stretches { TooFewBeside }

fn rate(text: Str, zero_level: F64 = 0.0) -> Rating {
  Rating.of(gaugings.parse(text, zero_level), zero_level)
}

test "an exact power law is recovered, from gaugings in any order" {
  curve = rate("5,48\n2,3\n3,12\n", 1.0).curve
  expect curve.lowest() == 2.0 and curve.highest() == 5.0
  expect curve.line(0).slope.is_near(2.0, 1e-12)
  expect curve.line(0).intercept.exp().is_near(3.0, 1e-12)
}

test "fewer than three levels are refused" {
  expect rate(each("", "level,flow", "1,1", "1,1\n1,2\n2,3\n2,4")) fails RatingError.too_few
}

test "flow that falls or stays the same is refused" {
  expect rate(
    each("1,3\n2,2\n3,1", "1,7\n2,7\n3,7", "1,7\n2,7\n3,7.001")
  ) fails RatingError.not_rising
}

test "a zero level on the wrong datum is refused if the coefficient can't be written" {
  expect rate("1000.1,1\n1000.2,4\n1000.3,9") fails RatingError.out_of_range
}

test "a river with breaks gets its own equations back" {
  river = rivers.compound
  curve = Rating.of(river.gauge(60, 0.0, 1), river.zero).curve
  expect curve.breakpoints() == [-0.25, 0.2, 1.4]
  for i, exponent in [1.5, 2.6, 1.2, 2.8] { expect curve.line(i).slope.is_near(exponent, 1e-4) }
  for level in [-0.4, -0.25, 0.0, 1.0, 3.0] {
    expect (curve.read(level).flow / river.flow(level)).is_near(1.0, 1e-4)
  }
}

data Sample { river: River, honest: List<Gauging>, stray: Gauging }

// Draws a river, its gaugings, and a stray whose flow is out by a factor of 1.1 to 20, either way.
// Drought, the usual levels and flood are about equally likely places for it.
fn draw_sample(seed: Int) -> Sample {
  var rng = random.new(seed)
  all = [rivers.plain, rivers.weir, rivers.flood, rivers.weir_and_flood, rivers.compound]
  river = all[rng.below(all.size)]
  visits = if rng.chance(0.5) { rng.between(4, 8) } else { 40 }
  honest = river.gauge_on_visits(visits, rng.between(20, 40), 0.05 * rng.float(), edit rng)
  shares = [-0.4 * rng.float(), rng.float(), 1.0 + 0.4 * rng.float()]
  level = river.level_at(shares[rng.below(shares.size)])
  factor = rivers.draw_factor(1.1, 20.0, edit rng)
  Sample { river, honest, stray: river.gauging(99, level, river.flow(level) * factor) }
}

// Whether scatter fakes a break is a matter of chance, so the seeds are fixed.
test "one bad gauging, at any level and of any size, gives no river more breaks than it has"
    with Regression = QuickRegression {} {
  set_time_limit(120s)
  Sample { river, honest, stray } = draw_sample(each(0..2000))
  expect Rating.of(honest + [stray], river.zero).breaks.size <= river.changes.size
}

test "one bad gauging adds no break to a river whose breakpoint is given"
    with Regression = QuickRegression {} {
  set_time_limit(120s)
  seed = each(0..400)
  Sample { river, honest, stray } = draw_sample(seed)
  known = river.changes.map(change => change.level)
  given_level = if known.is_empty() { 1.0 } else { known[seed % known.size] }
  gaugings = honest + [stray]
  rating = Rating.of(gaugings, river.zero, [given_level]) catch e {
    // A few chance visits may leave one side empty, or with just the stray, which is then used.
    // In one sample, a thin segment is just 14 mm high, and scatter makes its flow fall.
    counts = [
      honest.count(each => each.level < given_level),
      honest.count(each => each.level > given_level),
    ]
    expect (counts.has(0) or seed == 52) and e is TooFewBeside(_) | NotRisingBeside(_)
    return
  }

  expect rating.breaks.size <= max(known.size, 1)
}

test "a drought or flood gauging that's out by a factor of 2 to 20 leaves the curve as it was"
    with Regression = QuickRegression {} {
  set_time_limit(120s)
  seed = each(0..250)
  var rng = random.new(seed)
  river = each(rivers.weir, rivers.flood, rivers.weir_and_flood, rivers.compound)
  honest = river.gauge(rng.between(30, 60), 0.03 * rng.float(), seed)
  level = river.level_at(if rng.chance(0.5) { -0.3 * rng.float() } else { 1.0 + 0.3 * rng.float() })
  factor = rivers.draw_gross_factor(edit rng)
  stray = river.gauging(99, level, river.flow(level) * factor)
  rating = Rating.of(honest + [stray], river.zero)
  expect rating.curve.nodes == Rating.of(honest, river.zero).curve.nodes
  expect rating.set_aside.has(stray) and rating.breaks.size == river.changes.size
}

test "a stray can't split a real break in two, on either side of a gap in the gaugings" {
  Sample { river, honest, stray } = draw_sample(21954)
  tripled = river.gauging(99, stray.level, 3.08 * river.flow(stray.level))
  rating = Rating.of(honest + [tripled], river.zero)
  expect rating.breaks.size == river.changes.size
  expect rating.set_aside == [tripled]
}

// Looking for strays tries more curves, and each is one more chance for scatter to fake a break.
test "a single curve gets a single segment, after the search for strays too"
    with Regression = QuickRegression {} {
  set_time_limit(120s)
  var rng = random.new(each(0..1000))
  visits = if rng.chance(0.5) { rng.between(4, 8) } else { 60 }
  honest = rivers.plain.gauge_on_visits(visits, rng.between(8, 60), 0.1 * rng.float(), edit rng)
  expect Rating.of(honest, rivers.plain.zero).curve.segment_count() == 1
}

test "a stray that's entered twice puts no break in a single curve" {
  honest = """
    0.386,0.3891 0.447,0.6285 0.522,1.003 0.539,1.162 0.657,1.907 0.688,2.07 0.802,3.245 0.835,3.607
    1.143,7.37 1.207,8.111 1.373,10.65 1.655,15.67 2.022,23.11 2.302,30.59 2.596,37.24 2.69,40.45
    """.replace(" ", "\n")
  rating = rate(honest + "\n0.295,0.3468".repeat(2), 0.2)
  expect rating.curve.breakpoints().is_empty()
  expect rating.set_aside.map(stray => stray.level) == [0.295]
}

// Returns two to twelve rows at the stray's level, whose flows differ by rounding or by a few
// percent.
fn entered_again(river: River, stray: Gauging, edit rng: random.Rng) -> List<Gauging> {
  spread = if rng.chance(0.7) { 0.001 } else { 0.03 }
  List.filled_by(
    [2, 2, 3, 5, 12][rng.below(5)],
    _ => river.gauging(99, stray.level, stray.flow * (spread * rng.normal()).exp()),
  )
}

test "bad rows at one level, however many and however far off, give no river more breaks than it has"
    with Regression = QuickRegression {} {
  set_time_limit(120s)
  seed = each(0..400)
  var rng = random.new(seed)
  Sample { river, honest, stray } = draw_sample(seed)
  rows = entered_again(river, stray, edit rng)
  expect Rating.of(honest + rows, river.zero).breaks.size <= river.changes.size
}

test "rows at one level that are out by a factor of 2 to 20 are all listed, and no others are"
    with Regression = QuickRegression {} {
  set_time_limit(120s)
  seed = each(0..50)
  var rng = random.new(seed)
  river = each(rivers.plain, rivers.weir, rivers.flood, rivers.weir_and_flood)
  honest = river.gauge(rng.between(20, 40), 0.03 * rng.float(), seed)
  level = if rng.chance(0.3) {
    honest[rng.below(honest.size)].level
  } else {
    river.level_at(1.6 * rng.float() - 0.3)
  }

  factor = rivers.draw_gross_factor(edit rng)
  rows = entered_again(river, river.gauging(99, level, river.flow(level) * factor), edit rng)
  expect Rating.of(honest + rows, river.zero).used == Rating.of(honest, river.zero).used
}

test "four flood levels that are each gauged several times keep their break, and are all used"
    with Regression = QuickRegression {} {
  set_time_limit(120s)
  seed = each(0..100)
  var rng = random.new(seed)
  river = rivers.flood
  floods = River { ..river, low: 1.9, high: 5.0 }.gauge(4, 0.0, seed).flat_map(
    exact => List.filled_by(
      rng.between(1, 4),
      _ => river.gauging(1, exact.level, exact.flow * (0.02 * rng.normal()).exp()),
    )
  )
  rating = Rating.of(River { ..river, high: 1.75 }.gauge(20, 0.02, seed) + floods, river.zero)
  expect rating.breaks.size == 1 and rating.set_aside.is_empty()
}

test "flows that are rounded to the same few values put no break in a single curve" {
  low = "0.26,0.01\n".repeat(6) + "0.27,0.02\n".repeat(2) + "0.28,0.02\n".repeat(4)
  levels = List.filled_by(60, i => (0.2 + 0.09 * 1.06.powi(i)).round_to(2))
  rest = levels.map(level => "{level},{(2.0 * (level - 0.2).pow(1.8)).to_fixed(2)}\n").join("")
  expect rate(low + rest, 0.2).curve.breakpoints().is_empty()
}

test "entering any of the gaugings again changes nothing in the rating"
    with Regression = QuickRegression {} {
  seed = each(0..100)
  var rng = random.new(seed)
  Sample { river, honest, stray } = draw_sample(seed)
  gaugings = honest + [stray]
  again = rng.sample(gaugings + gaugings + gaugings, rng.between(1, 2 * gaugings.size))
    .map(first => river.gauging(first.line + 100, first.level, first.flow))
  once = Rating.of(gaugings, river.zero)
  repeated = Rating.of(gaugings + again, river.zero)
  expect repeated.curve.nodes == once.curve.nodes
  expect repeated.breaks.map(found => found.chance) == once.breaks.map(found => found.chance)
  expect repeated.used == once.used and repeated.set_aside == once.set_aside
}

// Without its lowest four, the two that are left of the six would bend the curve by themselves.
test "setting droughts aside puts no break in a single curve that scatters at low water" {
  gaugings = """
    0.339,0.234 0.341,0.2511 0.342,0.2024 0.345,0.2374 0.388,0.4968 0.445,0.7387 0.6,1.539
    0.609,1.687 0.732,2.552 0.744,2.67 0.79,3.106 0.894,4.047 0.947,4.809 0.964,4.899 1.077,6.192
    1.081,6.363 1.165,7.801 1.281,9.142 1.412,11.36 1.443,11.58 1.495,12.88 1.541,13.46 1.79,18.81
    1.86,20.12 1.989,22.45 1.997,23.62 2.04,23.97 2.102,24.47 2.286,30.39 2.383,32.18 2.542,36.08
    2.648,40.24 2.653,39.66 3.154,55.59 3.362,63.17 3.469,69.57
    """.replace(" ", "\n")
  expect rate(gaugings, 0.2).curve.breakpoints().is_empty()
}

// The lowest flood is 10% low, so it's on the curve below, and all five above it are off that.
test "six floods that scatter widely aren't set aside three at a time" {
  gaugings = """
    0.36,0.2911 0.364,0.3125 0.377,0.3489 0.395,0.428 0.396,0.4304 0.402,0.4463 0.415,0.5074
    0.445,0.6343 0.455,0.7051 0.49,0.8869 0.492,0.9082 0.538,1.153 0.613,1.669 0.64,1.847
    0.641,1.912 0.697,2.267 0.721,2.397 0.789,3.158 0.816,3.335 0.822,3.439 0.838,3.638
    1.163,7.595 1.233,8.607 1.248,8.763 1.269,8.941 1.273,8.96 1.364,10.45 1.416,11.6 1.56,13.6
    1.674,16.12 1.934,21.63 2.206,37.26 2.27,44.73 2.885,98.68 3.802,266.6 4.554,465.6
    """.replace(" ", "\n")
  rating = rate(gaugings, 0.2)
  expect rating.curve.breakpoints() == [1.858] and rating.set_aside.is_empty()
}
