import random
import ./gaugings
import ./log_scale { level_count }
import ./regression { Regression }
import ./rivers { QuickRegression }

test "one segment's figures are those of a textbook regression" {
  // The logarithms are x = 0, 1, 2 and y = 0, 1.3, 2, so the residuals are -0.1, 0.2 and -0.1.
  text = "1,1\n{1.0.exp()},{1.3.exp()}\n{2.0.exp()},{2.0.exp()}"
  [only] = of_segments(Rating.of(gaugings.parse(text, 0.0), 0.0)) else panic("there's one segment")
  expect only.count == 3
  expect only.scatter.is_near(0.06.sqrt(), 1e-9)
  expect only.exponent_error.is_near(0.03.sqrt(), 1e-9)
  expect only.flow_error.is_near(0.05.sqrt(), 1e-9)
}

fn grade_of(count: Size, scatter: F64, flow_error: F64) -> Grade? {
  Support { count, scatter, flow_error, exponent_error: 0.0 }.grade()
}

test grade_of {
  8, 0.1, 0.025  => :good
  7, 0.01, 0.01  => :fair
  50, 0.11, 0.01 => :fair
  50, 0.01, 0.03 => :fair
  4, 0.01, 0.01  => none
  50, 0.21, 0.01 => none
  50, 0.01, 0.06 => none
}

test "the true break and exponents are usually within the stated margins" {
  river = each(rivers.weir, rivers.flood)
  change = river.changes[0]
  var bracketed = 0, within_two_errors = 0
  for seed in 0..60 {
    rating = Rating.of(river.gauge(40, 0.04, seed), river.zero)
    (low, high) = bracket(rating, 0)
    if low <= change.level <= high { bracketed += 1 }
    error = of_segments(rating)[1].exponent_error
    if rating.curve.line(1).slope.is_near(change.exponent, 2.0 * error) { within_two_errors += 1 }
  }

  expect bracketed >= 57 and within_two_errors >= 54
}

test "exact gaugings bracket a break between the two nearest" {
  rating = Rating.of(rivers.flood.gauge(20, 0.0, 1), rivers.flood.zero)
  above = rating.used.partition_point(gauging => gauging.level < 1.8)
  expect bracket(rating, 0) == (rating.used[above - 1].level, rating.used[above].level)
  expect of_segments(rating).map(segment => segment.count) == [above, 20 - above]
}

// Rounding the first two of these knots to 1.8 would take them past the gauging that's beside them.
test "a segment counts the gaugings up to and including its breakpoint, as that's printed" {
  (bend, beside) = each((1.7996, 1.8), (1.8004, 1.8002), (1.8, 1.8))
  river = rivers.River { ..rivers.flood, changes: [rivers.Change { level: bend, exponent: 3.2 }] }
  rating =
    Rating.of(river.gauge(20, 0.0, 1) + [river.gauging(21, beside, river.flow(beside))], river.zero)
  [breakpoint] = rating.curve.breakpoints() else panic("there's one break")
  below = rating.used.count(gauging => gauging.level <= breakpoint)
  expect of_segments(rating).map(segment => segment.count) == [below, 21 - below]
}

// Works out each segment's figures from its printed range and equation, as the gauger could.
fn expect_support_as_printed(rating: Rating) {
  curve = rating.curve
  var rows = List<(Size, F64, F64)>()
  for i in 0..curve.segment_count() {
    (from, to) = (curve.nodes[i].level, curve.nodes[i + 1].level)
    own = rating.used.filter(each => (i == 0 or from < each.level) and each.level <= to)
    expect level_count(gaugings.points_of(own)) >= 3
    mean_x = own.sum(each => each.point.x) / F64(own.size)
    rows.push(
      (
        own.size,
        own.sum(each => (each.flow / curve.read(each.level).flow).ln().powi(2)),
        own.sum(each => (each.point.x - mean_x).powi(2)),
      )
    )
  }

  overall = max(rows.sum(row => row.1) / F64(rows.sum(row => row.0 - 2)), 1e-4)
  for i, segment in of_segments(rating) {
    (count, error, xx) = rows[i]
    own = error / F64(count - 2)
    expect segment.count == count and segment.scatter.is_near(own.sqrt(), 1e-9)
    expect segment.exponent_error.is_near((max(own, overall) / xx).sqrt(), 1e-9)
  }
}

// A knot is often within rounding of one of the gaugings that crowd around the bend.
test "a segment's figures are all those of the gaugings in its printed range"
    with Regression = QuickRegression {} {
  seed = each(0..100)
  var rng = random.new(seed)
  river = each(rivers.flood, rivers.weir_and_flood)
  crowd = rivers.River { ..river, low: 1.78, high: 1.82 }.gauge(20, 0.003, seed)
  expect_support_as_printed(Rating.of(river.gauge(30, 0.005 * rng.float(), seed) + crowd, 0.2))
}

// Rounding the knot to 1.8 would leave the top segment too few gaugings to show any scatter.
test "a breakpoint isn't rounded past half of a short segment's gaugings" {
  river = rivers.River { ..rivers.flood, changes: [rivers.Change { level: 1.7996, exponent: 3.2 }] }
  top = [1.7998, 1.8, 3.0, 4.0].map(level => river.gauging(1, level, river.flow(level)))
  rating = Rating.of(rivers.River { ..river, high: 1.7 }.gauge(20, 0.0, 1) + top, river.zero)
  expect rating.breaks.size == 1
  expect_support_as_printed(rating)
}
