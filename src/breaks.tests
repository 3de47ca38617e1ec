// Whether scatter fakes a break is a matter of chance, so these tests use fixed seeds.
import random
import ./gaugings { points_of }
import ./regression { Regression }
import ./rivers { QuickRegression, River }

fn knots_found(points: [Point]) -> List<F64> { find_knots(points.sorted_by(point => point.x), []) }

fn has_breaks_of(river: River, points: [Point], tolerance: F64) -> Bool {
  found = knots_found(points)
  known = river.knots()
  found.size == known.size and known.all(knot => found.any(near => near.is_near(knot, tolerance)))
}

test "exact gaugings give the exact breaks" {
  river = each(rivers.plain, rivers.weir, rivers.flood, rivers.weir_and_flood, rivers.compound)
  expect has_breaks_of(river, points_of(river.gauge(each(30, 80), 0.0, 1)), 1e-4)
}

test "gaugings that scatter by 2% give each break to within 15% of its depth" {
  river = each(rivers.weir, rivers.flood, rivers.weir_and_flood, rivers.compound)
  expect has_breaks_of(river, points_of(river.gauge(60, 0.02, each(0..10))), 0.15)
}

test "a single curve gets no break" {
  gaugings = rivers.plain.gauge(each(8, 15, 40, 150), each(0.005, 0.03, 0.2), each(0..20))
  expect knots_found(points_of(gaugings)).is_empty()
}

// How far a stray is off, in its logarithm: from 10% to a factor of 1,000.
const stray_sizes: List<F64> = [-7.0, -1.0, -0.3, -0.1, 0.1, 0.3, 1.0, 7.0]

test "one wrong flow or level, anywhere, puts no break in a single curve" {
  var points = points_of(rivers.plain.gauge(20, each(0.0, 0.03), 1))
  edit stray = points[each(0..20)]
  if each(true, false) { stray.y += each(stray_sizes) } else { stray.x += each(stray_sizes) }
  expect knots_found(points).is_empty()
}

test "one wrong flow, anywhere, adds no break to a river that has one" {
  var points = points_of(each(rivers.weir, rivers.flood).gauge(30, 0.01, 1))
  points[each(0..30)].y += each(stray_sizes)
  expect knots_found(points).size <= 1
}

test "a bend that only the highest gauging shows is no break" {
  river = River { ..rivers.plain, changes: [rivers.Change { level: 3.5, exponent: 4.0 }] }
  gaugings = river.gauge(30, 0.01, 1) + [river.gauging(31, 6.0, river.flow(6.0))]
  expect knots_found(points_of(gaugings)).is_empty()
}

test "a spare knot doesn't take a real break with it" {
  river = each(rivers.weir_and_flood, rivers.compound)
  expect has_breaks_of(river, points_of(river.gauge(200, 0.01, each(0..20))), 0.05)
}

// Gauges five to eight levels in each segment, wherever they fall in a part of it.
fn gauge_with_gaps(river: River, scatter: F64, edit rng: random.Rng) -> List<Point> {
  edges = [river.low] + river.changes.map(change => change.level) + [river.high]
  var points = List<Point>()
  for i in 1..edges.size {
    whole = River { ..river, low: edges[i - 1], high: edges[i] }
    start = 0.5 * rng.float()
    gauged = River { ..river, low: whole.level_at(start), high: whole.level_at(start + 0.5) }
    count = rng.between(5, 8)
    points.append(points_of(gauged.gauge_on_visits(count, count, scatter, edit rng)))
  }

  points.sorted_by(point => point.x)
}

// Returns how many samples prove all of the river's breaks to a judge who's told where to look, and
// the seeds of those among them in which the search misses one.
fn shown_and_missed(river: River, scatter: F64) -> (Int, List<Int>) {
  var shown = 0, missed = List<Int>()
  for seed in 0..300 {
    var rng = random.new(seed)
    points = gauge_with_gaps(river, scatter, edit rng)
    knots = settle(points, river.knots())
    if List
        .filled_by(knots.size, i => judge(points, knots, [], i).chance)
        .any(each => each > 0.01) {
      continue
    }

    shown += 1
    if find(points).breaks.size < knots.size { missed.push(seed) }
  }

  (shown, missed)
}

test "breaks that pass the test are found, wherever the gaps in the gaugings are"
    with Regression = QuickRegression {} {
  set_time_limit(120s)
  expect shown_and_missed(rivers.weir_and_flood, 0.0) == (293, [])
  expect shown_and_missed(rivers.weir_and_flood, 0.02) == (234, [])
  expect shown_and_missed(rivers.compound, 0.0) == (300, [])

  // In this one, a knot settles a little way from its best place, where it just fails, at 1.2%.
  expect shown_and_missed(rivers.compound, 0.02) == (263, [156])
}

test "there's no break beside a stretch where flow doesn't rise, if it rises again above" {
  river = River {
    ..rivers.plain,
    changes: [
      rivers.Change { level: 1.0, exponent: each(0.0, -0.5) },
      rivers.Change { level: 2.0, exponent: 1.8 },
    ],
  }

  found = knots_found(points_of(river.gauge(40, 0.0, 1)))
  expect not found.any(knot => river.knots().any(known => known.is_near(knot, 1e-4)))
}

test "the bend where flow stops rising for good is found" {
  river = River {
    ..rivers.plain,
    changes: [rivers.Change { level: 2.0, exponent: each(0.0, -0.5) }],
  }

  expect has_breaks_of(river, points_of(river.gauge(40, 0.0, 1)), 1e-4)
}

test "a single curve that scatters five times as much at low water seldom gets a break" {
  var faked = 0
  for seed in 0..300 {
    noisy = rivers.plain.gauge(40, 0.1, seed)[..8] + rivers.plain.gauge(40, 0.02, seed)[8..]
    if not knots_found(points_of(noisy)).is_empty() { faked += 1 }
  }

  expect faked <= 3
}

// The F test as a textbook has it, by really fitting both curves again without each point. It
// leaves out the allowance for the scatter near the knot, which can only raise a chance.
fn plain_worst_chance(points: [Point], knot: F64) -> F64 {
  freedom = F64(points.size - 5)
  var worst = 0.0
  for i in 0..points.size {
    others = points[..i] + points[i + 1..]
    bent = Joined.fit(others, [knot]).error
    f = (Joined.fit(others, []).error - bent) / 2.0 / max(bent / freedom, 1e-4)
    worst = max(worst, F64(points.size) * (1.0 + 2.0 * f / freedom).pow(-freedom / 2.0))
  }

  worst
}

// The claims and the code share `chance_without`, so only this would notice a slip in it.
test "a gentle bend is a break only if it passes a plain F test without each gauging in turn" {
  river = River { ..rivers.plain, changes: [rivers.Change { level: 1.0, exponent: 1.92 }] }
  var break_count = 0, equal_count = 0
  for seed in 0..100 {
    points = points_of(river.gauge(20, 0.02, seed))
    [found] = find(points).breaks else continue
    chance = found.chance else panic("the break was tested")
    plain = plain_worst_chance(points, found.knot)
    expect plain <= 0.01 and plain <= chance * (1.0 + 1e-6)
    break_count += 1
    if (plain / chance).is_near(1.0, 1e-6) { equal_count += 1 }
  }

  // About half of these bends are proved, and often the allowance makes no difference.
  expect break_count == 42 and equal_count == 25
}

test "a break needs gaugings at eight levels" {
  count = each(7, 8)
  points = List.filled_by(count, i => Point { x: F64(i), y: max(F64(i), 3.0 * F64(i) - 7.0) })
  expect knots_found(points).size == count - 7
}

test "a given knot stays where it is, untested, even where there's no bend" {
  given_knots = [each(-1.0, 0.0, 0.5)]
  [only] = find(points_of(rivers.plain.gauge(40, 0.02, each(0..20))), given_knots).breaks
    else panic("there's one break")
  expect only.knot == given_knots[0] and only.chance is none
}

test "the other breaks are still found, on either side of a given one" {
  river = rivers.compound
  given_knot = river.knots()[each(0..3)]
  found = find(points_of(river.gauge(60, 0.02, each(0..10))), [given_knot]).breaks
  expect found.size == 3
  for i, knot in river.knots() {
    expect found[i].knot.is_near(knot, if knot == given_knot { 0.0 } else { 0.15 })
    expect (found[i].chance is none) == (knot == given_knot)
  }
}

test "a break needs four levels between it and a given one" {
  count = each(3, 4)
  points = List.filled_by(20, i => Point { x: F64(i), y: max(F64(i), 3.0 * F64(i) - 19.0) })
  given_knot = each(9.5 - F64(count), 9.5 + F64(count))
  knots = find_knots(points, [given_knot])
  expect knots.has(given_knot) and knots.any(knot => knot.is_near(9.5, 1e-9)) == (count == 4)
  for segment in 0..=knots.size { expect between(points, knots, segment, segment).size >= 4 }
}

test "one wrong flow, anywhere, adds no break to a given one" {
  river = each(rivers.weir, rivers.flood)
  var points = points_of(river.gauge(30, 0.01, 1))
  points[each(0..30)].y += each(stray_sizes)
  expect find(points, river.knots()).breaks.size == 1
}
