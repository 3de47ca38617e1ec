// Backwater, and other stretches where flow doesn't rise. These tests read the command's messages.
import random
import server/scenarios
import ./fixtures { number }
import ./gaugings { Gauging }
import ./main { expect_refusal, refusal, report_file }
import ./regression { Regression }
import ./rivers { Change, QuickRegression, River }

test "flow that falls or stays flat at the six highest levels is refused" with scenarios {
  (river, level) = each(("backwater-falling", 1.824), ("backwater-flat", 1.608))
  expect_refusal(
    report_file("{river}.csv"),
    "",
    "flow stops rising above about level {level}, so rate the gaugings below that",
  )
}

test "flow that stops rising right above a given breakpoint is refused at that level"
    with scenarios {
  expect_refusal(
    report_file(each("backwater-falling.csv", "backwater-flat.csv")),
    "--break 1.7",
    "flow stops rising above about level 1.7, so rate the gaugings below that",
  )
}

// Returns the level above which flow is said to stop rising, or none if the gaugings are rated.
fn refused_above(gaugings: [Gauging], given_levels: [F64] = []) -> F64? {
  message = try refusal(gaugings, given_levels)
  expect message.starts_with("flow stops rising above about level ")
  number(message.words().list()[6].trim_suffix(","))
}

// Above 1.8, the river's flow follows this exponent. It may have a weir's break lower down.
fn backed_up(exponent: F64, edit rng: random.Rng) -> River {
  river = if rng.chance(0.5) { rivers.plain } else { rivers.weir }
  River { ..river, changes: river.changes + [Change { level: 1.8, exponent }] }
}

// Gauges the usual levels, and `count` high ones. Half of the time, there's also a stray.
fn gauge_to_top(river: River, count: Size, edit rng: random.Rng) -> List<Gauging> {
  usual = River { ..river, high: 1.75 }.gauge(rng.between(20, 40), 0.015, rng.below(1_000_000))
  top = River { ..river, low: 2.1, high: 5.0 }.gauge(count, 0.015, rng.below(1_000_000))
  if rng.chance(0.5) { return usual + top }
  level = river.level_at(0.5 + 0.7 * rng.float())
  factor = [0.1, 0.5, 2.0, 10.0][rng.below(4)]
  usual + top + [river.gauging(99, level, river.flow(level) * factor)]
}

test "flow that stops rising at four or more of the highest levels is refused, near that bend"
    with Regression = QuickRegression {} {
  set_time_limit(120s)
  var rng = random.new(each(0..100))
  river = backed_up(each(0.0, -0.1, -0.6), edit rng)
  level = refused_above(gauge_to_top(river, rng.between(4, 10), edit rng))
  expect level is some(bend) and bend.is_near(1.8, 0.2)
}

test "flow that still rises, however slowly, isn't refused, even with a stray"
    with Regression = QuickRegression {} {
  set_time_limit(120s)
  var rng = random.new(each(0..100))
  river = backed_up(each(0.25, 0.5, 1.1), edit rng)
  expect refused_above(gauge_to_top(river, rng.between(4, 10), edit rng)) is none
}

test "flow that stops rising at only two or three levels isn't refused"
    with Regression = QuickRegression {} {
  seed = each(0..50)
  var rng = random.new(seed)
  river = backed_up(each(0.0, -0.6), edit rng)
  top = River { ..river, low: 2.1, high: 5.0 }.gauge(rng.between(2, 3), 0.015, seed)
  expect refused_above(River { ..river, high: 1.75 }.gauge(30, 0.015, seed) + top) is none
}

test "a flat stretch isn't refused if flow rises again at four or more levels above it"
    with Regression = QuickRegression {} {
  seed = each(0..50)
  river = River {
    ..rivers.plain,
    changes: [Change { level: 1.2, exponent: 0.0 }, Change { level: 2.0, exponent: 2.5 }],
  }

  top = River { ..river, low: 2.2, high: 5.0 }.gauge(each(4, 5, 6), 0.015, seed)
  expect refused_above(River { ..river, high: 2.0 }.gauge(30, 0.015, seed) + top) is none
}

// Few gaugings lie between 1.5 and the bend, so there's seldom room for a breakpoint at the bend.
test "flow that stops rising is refused too if a breakpoint is given, at that bend or below it"
    with Regression = QuickRegression {} {
  set_time_limit(120s)
  var rng = random.new(each(0..40))
  river = backed_up(each(0.0, -0.6), edit rng)
  gaugings = gauge_to_top(river, rng.between(4, 10), edit rng)
  expect refused_above(gaugings, [each(1.0, 1.5, 1.8)]) is some(bend) and bend.is_near(1.8, 0.31)
}

test "flow that rises slowly above a given breakpoint isn't refused, even with a stray"
    with Regression = QuickRegression {} {
  set_time_limit(120s)
  var rng = random.new(each(0..40))
  river = backed_up(each(0.25, 0.5), edit rng)
  expect refusal(gauge_to_top(river, rng.between(4, 10), edit rng), [1.8]) is none
}

test "a flat stretch beside a given breakpoint is refused, with the lowest such level"
    with Regression = QuickRegression {} {
  river = River {
    ..rivers.plain,
    changes: [
      Change { level: 0.8, exponent: each(0.0, -0.3) },
      Change { level: 1.5, exponent: 2.5 },
    ],
  }

  given_levels = each<List<F64>>([1.5, 0.8], [1.5], [0.8])
  expect refusal(river.gauge(40, 0.0, each(0..5)), given_levels)
    == "flow doesn't rise beside the breakpoint at level {given_levels[given_levels.size - 1]}"
}
