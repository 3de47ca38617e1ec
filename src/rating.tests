import random
import ./fixtures { rate_csv }
import ./regression { Regression }
import ./rivers { QuickRegression, Sample, draw_sample }

test "an exact power law is recovered, from gaugings in any order" {
  curve = rate_csv("5,48\n2,3\n3,12\n", 1.0).curve
  expect curve.lowest() == 2.0 and curve.highest() == 5.0
  expect curve.line(0).slope.is_near(2.0, 1e-12)
  expect curve.line(0).intercept.exp().is_near(3.0, 1e-12)
}

test "fewer than three levels are refused" {
  expect rate_csv(each("", "level,flow", "1,1", "1,1\n1,2\n2,3\n2,4")) fails RatingError.too_few
}

test "flow that falls or stays the same is refused" {
  expect rate_csv(
    each("1,3\n2,2\n3,1", "1,7\n2,7\n3,7", "1,7\n2,7\n3,7.001")
  ) fails RatingError.not_rising
}

test "a zero level on the wrong datum is refused if the coefficient can't be written" {
  expect rate_csv("1000.1,1\n1000.2,4\n1000.3,9") fails RatingError.out_of_range
}

test "a river with breaks gets its own equations back" {
  river = rivers.compound
  curve = Rating.of(river.gauge(60, 0.0, 1), river.zero).curve
  expect curve.breakpoints() == [-0.25, 0.2, 1.4]
  for i, exponent in [1.5, 2.6, 1.2, 2.8] { expect curve.line(i).slope.is_near(exponent, 1e-4) }
  for level in [-0.4, -0.25, 0.0, 1.0, 3.0] {
    expect (curve.read(level).flow / river.flow(level)).is_near(1.0, 1e-4)
  }
}

// Looking for strays tries more curves, and each is one more chance for scatter to fake a break.
test "a single curve gets a single segment, after the search for strays too"
    with Regression = QuickRegression {} {
  set_time_limit(120s)
  var rng = random.new(each(0..1000))
  visits = if rng.chance(0.5) { rng.between(4, 8) } else { 60 }
  honest = rivers.plain.gauge_on_visits(visits, rng.between(8, 60), 0.1 * rng.float(), edit rng)
  expect Rating.of(honest, rivers.plain.zero).curve.segment_count() == 1
}

test "flows that are rounded to the same few values put no break in a single curve" {
  low = "0.26,0.01\n".repeat(6) + "0.27,0.02\n".repeat(2) + "0.28,0.02\n".repeat(4)
  levels = List.filled_by(60, i => (0.2 + 0.09 * 1.06.powi(i)).round_to(2))
  rest = levels.map(level => "{level},{(2.0 * (level - 0.2).pow(1.8)).to_fixed(2)}\n").join("")
  expect rate_csv(low + rest, 0.2).curve.breakpoints().is_empty()
}

test "entering any of the gaugings again changes nothing in the rating"
    with Regression = QuickRegression {} {
  seed = each(0..100)
  var rng = random.new(seed)
  Sample { river, honest, stray } = draw_sample(seed)
  gaugings = honest + [stray]
  again = rng.sample(gaugings + gaugings + gaugings, rng.between(1, 2 * gaugings.size))
    .map(first => river.gauging(first.line + 100, first.level, first.flow))
  once = Rating.of(gaugings, river.zero)
  repeated = Rating.of(gaugings + again, river.zero)
  expect repeated.curve.nodes == once.curve.nodes
  expect repeated.breaks.map(found => found.chance) == once.breaks.map(found => found.chance)
  expect repeated.used == once.used and repeated.set_aside == once.set_aside
}
