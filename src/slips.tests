// Several flows that are far out, in the same river.
import random
import ./fixtures { single_curve }
import ./gaugings { Gauging }
import ./regression { Regression }
import ./rivers { Extreme, QuickRegression, River, bending_at, in_flood, rate }

// Multiplies some of the flows by these factors, and expects just the rating of the others.
fn expect_slips_listed(river: River, gaugings: [Gauging], factors: [(Int, F64)]) {
  slips =
    factors.map(((i, factor)) => river.gauging(99, gaugings[i].level, gaugings[i].flow * factor))
  honest = List
    .filled_by(gaugings.size, i => i)
    .filter(i => not factors.any(slip => slip.0 == i))
    .map(i => gaugings[i])
  rating = rate(river, honest + slips)
  without = rate(river, honest)
  expect rating.curve.nodes == without.curve.nodes and rating.used == without.used
}

test "any two of the example's flows that are ten times out are both listed"
    with Regression = QuickRegression {} {
  set_time_limit(120s)
  all = gaugings.parse(single_curve.utf8_lossy(), 0.2)
  second = each(1..all.size)
  factors = [(each(0..second), each(0.1, 10.0)), (second, each(0.1, 10.0))]
  expect_slips_listed(rivers.plain, all, factors)
}

test "up to one slip in ten leaves any river's rating as it is without them"
    with Regression = QuickRegression {} {
  set_time_limit(120s)
  river = each(rivers.plain, rivers.weir, rivers.flood, rivers.weir_and_flood, rivers.compound)
  seed = each(0..30)
  var rng = random.new(seed)
  count = rng.between(30, 50)
  factors = rng.sample(List.filled_by(count, i => i), rng.between(2, count / 10))
    .map(i => (i, [0.01, 0.1, 0.33, 3.0, 10.0][rng.below(5)]))
  expect_slips_listed(river, river.gauge(count, 0.03 * rng.float(), seed), factors)
}

// These are far from the line through their neighbors, just as slips are.
test "true gaugings around a very sharp bend aren't taken for slips"
    with Regression = QuickRegression {} {
  set_time_limit(120s)
  Extreme { usual, beyond } = in_flood(bending_at(1.8, 6.0))
  rating = rate(usual, Extreme { usual, beyond }.gauge(0.02, each(0..100)))
  expect rating.set_aside.is_empty() and rating.breaks.size == 1
}
