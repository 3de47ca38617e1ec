// Finds stray gaugings, one at a time. Left in, a stray would bend the equations and could hide a
// real break, or even make a false one if it lies apart. Points are always in order of x.
//
// The rules, in the order that they're tried, and the bad gauging that each one catches:
// 1. `row_that_distorts_knots`: a lone flood or drought, which the curve has bent to meet.
// 2. `row_off_the_curve`: the ordinary stray, which is further off than scatter explains.
// 3. `row_that_hides_a_break`: one that's only plain on a curve with the break that it hides.
// 4. `likeliest_in_short_stretch`: the real stray, where one of those has blamed its neighbor.
// 5. `row_at_bad_level`: several bad rows at one level, which vouch for each other.
// 6. `row_with_mistyped_level`: the highest or lowest, if its flow has stayed behind its level.
//
// The first of rules 1 to 3 that finds a row names it, and rules 4 and 5 may then overrule that.
// Rule 6 is only tried if there's nothing else. Bad gaugings that hide each other at several levels
// are for `slips`, which comes before these rules, and `ends`, which comes after them.
import ./breaks { Break, are_earned, find_knots, knots_of, suspect_count }
import ./chance { chance_in_search, in_any_of, significance }
import ./fit { Point }
import ./gaugings { Gauging, are_ascending, points_of }
import ./join { Joined }
import ./leverage { Span, heavy_levels, isolated }
import ./log_scale { level_count }
import ./miss { Miss, least_other_levels }
import ./search { join_quickly, least_segment_levels, settle, split_recursively }
import ./stretches

// The gaugings that are used, the strays, and what `breaks.find` makes of those used.
pub data Sifted {
  used: List<Gauging>,
  set_aside: List<Gauging>,
  breaks: List<Break>,
  splitting_missed: Bool,
}

// Sets strays aside one at a time, and starts afresh after each, so they have no say in the curve.
// Rule 6 is only tried with `tries_mistyped`.
pub fn split_off(gaugings: [Gauging], given_knots: [F64], tries_mistyped: Bool) -> Sifted {
  claim if succeeds { is_permutation(result.used + result.set_aside, gaugings) }
  claim if succeeds { not are_ascending(gaugings) or are_ascending(result.used) }
  claim if succeeds {
    are_earned(result.breaks, points_of(result.used), given_knots)
  }

  var used = copy gaugings, set_aside = List<Gauging>()
  loop {
    // Setting a stray aside loses no gauging.
    invariant is_permutation(used + set_aside, gaugings)

    // It leaves the others in order.
    invariant not are_ascending(gaugings) or are_ascending(used)

    points = points_of(used)
    found = breaks.find(points, given_knots)
    knots = knots_of(found.breaks)
    stray = next_stray(points, knots, given_knots, tries_mistyped) else return Sifted {
      used,
      set_aside,
      breaks: found.breaks,
      splitting_missed: found.splitting_missed,
    }

    set_aside.extend(used[stray.start..stray.end])
    used.remove_range(stray.start, stray.end)
  }
}

// Returns one stray, given the knots of the breaks that were found with it left in. Those include
// the given knots. It has several rows if it was entered again with nearly the same flow.
fn next_stray(points: [Point], knots: [F64], given_knots: [F64], tries_mistyped: Bool) -> Span? {
  if stretches.has_short(points, given_knots) { return none }

  var row = row_that_distorts_knots(points, knots, given_knots)
  if row is none { row = row_off_the_curve(points, knots, given_knots) }
  if row is none { row = row_that_hides_a_break(points, knots, given_knots) }
  if row is some(blamed) {
    row = likeliest_in_short_stretch(points, blamed, knots, given_knots)
  }

  row = row_at_bad_level(points, knots, given_knots, rival: row) else row
  if row is none and tries_mistyped { row = row_with_mistyped_level(points, knots) }
  with_copies(points, try row, knots)
}

// Rule 1. The knots move to meet a point that lies apart, so it can fit well and still be a stray.
// These points come first because such a stray makes its neighbors look like the strays.
fn row_that_distorts_knots(points: [Point], knots: [F64], given_knots: [F64]) -> Size? {
  for suspect in isolated(points, knots) {
    if distorts_knots(points, suspect, knots, given_knots) { return suspect }
  }

  none
}

// Compares the knots with those that the other points find by themselves. One more point may tip a
// bend that they nearly prove, but it can't make one that they don't show, or spoil their curve.
fn distorts_knots(points: [Point], index: Size, knots: [F64], given_knots: [F64]) -> Bool {
  others = points[..index] + points[index + 1..]
  their_knots = find_knots(others, given_knots)
  is_far_off = is_stray(points, index, their_knots, given_knots)
  if is_far_off and spoils_fit(points, knots, Joined.fit(others, their_knots)) { return true }
  their_knots.size < knots.size
    and not breaks.nearly_prove(others, knots, given_knots, their_knots, is_wary: is_far_off)
}

// Rule 2.
fn row_off_the_curve(points: [Point], knots: [F64], given_knots: [F64]) -> Size? {
  for suspect in suspects(points, knots) {
    if is_stray(points, suspect, knots, given_knots) { return suspect }
  }

  none
}

// Rule 3. A stray and a break can hide each other, since each makes the scatter look larger. A lone
// stray can fit well, because a knot has been proposed just to meet it.
fn row_that_hides_a_break(points: [Point], knots: [F64], given_knots: [F64]) -> Size? {
  proposed = split_recursively(points, given_knots)
  lone = isolated(points, proposed)
  loneliest_and_ends = lone.filter(i => i == lone[0] or i == 0 or i == points.size - 1)
  for suspect in suspects(points, proposed) + loneliest_and_ends {
    revealed = find_knots(points[..suspect] + points[suspect + 1..], given_knots)
    if revealed.size > knots.size and is_stray(points, suspect, revealed, given_knots) {
      return suspect
    }
  }

  none
}

// Rule 4. In a stretch with no room for a knot, the curve tilts to meet a stray, which makes a true
// point look like one. Without that point there may be too few left to judge, so the likely ones
// compete with the one that's `blamed`. In any other stretch, that one stands.
fn likeliest_in_short_stretch(
  points: [Point],
  blamed: Size,
  knots: [F64],
  given_knots: [F64],
) -> Size {
  if given_knots.is_empty() { return blamed }
  stretch = given_knots.count(knot => knot < points[blamed].x)
  if stretches.level_counts(points, given_knots)[stretch] >= 2 * least_segment_levels {
    return blamed
  }

  var best = blamed, least_error = fit_without(points, blamed, given_knots).error
  for suspect in suspects(points, knots) {
    without = fit_without(points, suspect, given_knots)
    if without.error < least_error and is_stray(points, suspect, without.knots, given_knots) {
      best = suspect
      least_error = without.error
    }
  }

  best
}

// Rule 5. Rows at one level vouch for each other, so they're judged by the other levels alone.
// `rival` is the row that the earlier rules found.
fn row_at_bad_level(points: [Point], knots: [F64], given_knots: [F64], rival: Size?) -> Size? {
  // A level that isn't heavy can't make another look like a stray, so it can wait its turn.
  var levels = heavy_levels(points, knots)
  if rival is none {
    for index in suspects(points, knots) {
      level = Span.at_level(points, points[index].x)
      if level.end - level.start > 1 { levels.push_unique(level) }
    }
  }

  for level in levels {
    if worst_row_if_off(points, level, knots, given_knots, rival) is some(row) { return row }
  }

  none
}

// Judges the level's worst row as if it were alone there. A stray elsewhere can make it look bad,
// so it also has to spoil the fit more than `rival` does.
fn worst_row_if_off(
  points: [Point],
  level: Span,
  knots: [F64],
  given_knots: [F64],
  rival: Size?,
) -> Size? {
  (below, rows, above) =
    (points[..level.start], points[level.start..level.end], points[level.end..])
  others = below + above
  if level_count(others) < least_other_levels { return none }
  if not may_vouch(rows, others, knots, given_knots) { return none }
  is_heavy = heavy_levels(points, knots).has(level)
  theirs = Joined.fit(others, if is_heavy { find_knots(others, given_knots) } else { copy knots })
  worst = try rows.find_max_by(row => (row.y - theirs.at(row.x)).abs())
  alone = below + [rows[worst]] + above
  is_off = is_stray(alone, level.start, theirs.knots, given_knots)
    and (spoils_fit(alone, knots, theirs) or is_stray(alone, level.start, knots, given_knots))
  if not is_off { return none }
  if rival is some(row)
      and alone.find(points[row]) is some(index)
      and fit_without(alone, index, given_knots).error < theirs.error {
    return none
  }

  level.start + worst
}

// The bar is low on purpose, since the curves below are only rough.
const worth_judging = 0.5

// Finding the others' breaks is slow, so this first asks whether two rows are off the curve with
// the knots so far, or the one with all that splitting proposes. One alone is for rules 1 to 3.
fn may_vouch(rows: [Point], others: [Point], knots: [F64], given_knots: [F64]) -> Bool {
  [copy knots, split_recursively(others, given_knots)].any(start => {
    rough = join_quickly(others, settle(others, start, given_knots))
    chances = rows.map(row => in_any_of(others.size, Miss.of(row, others, rough).chance()))
    chances.count(chance => chance <= worth_judging) >= 2
  })
}

// Rule 6. A mistyped level lies far beyond the others, where a few close gaugings say too little
// about the curve to prove it a stray. But its flow has stayed behind, as no true flood's or
// drought's does: it's this many times short of their curve, and rises less steeply than a river's.
const mistyped_factor = 2.0
const mistyped_exponent = 0.5

fn row_with_mistyped_level(points: [Point], knots: [F64]) -> Size? {
  for (index, outward) in [(points.size - 1, 1.0), (0, -1.0)] {
    point = points[index]
    others = points.filter(other => other.x != point.x)
    if level_count(others) < least_other_levels { continue }
    joined = Joined.fit(others, knots)
    edge = others[min(index, others.size - 1)].x
    expected = outward * (joined.at(point.x) - joined.at(edge))
    actual = outward * (point.y - joined.at(edge))
    if min(expected, expected - actual) >= mistyped_factor.ln()
        and actual < mistyped_exponent * (point.x - edge).abs() {
      return index
    }
  }

  none
}

// A row is a copy of a stray if it differs by at most this share of the stray's miss.
const most_copy_share = 0.5

fn with_copies(points: [Point], index: Size, knots: [F64]) -> Span {
  // Each search for a stray sets something aside, so the searching ends.
  claim if succeeds { result.start <= index < result.end <= points.size }

  stray = points[index]
  level = Span.at_level(points, stray.x)
  if level.end - level.start == 1 { return Span { start: index, end: index + 1 } }
  joined = Joined.fit(points[..level.start] + points[level.end..], knots)
  reach = most_copy_share * (stray.y - joined.at(stray.x)).abs()
  var start = index, end = index + 1
  while start > level.start and points[start - 1].y.is_near(stray.y, reach) { start -= 1 }
  while end < level.end and points[end].y.is_near(stray.y, reach) { end += 1 }
  Span { start, end }
}

fn suspects(points: [Point], knots: [F64]) -> List<Int> {
  Joined.fit(points, knots).worst_fitted(points).first_items(suspect_count)
}

fn fit_without(points: [Point], index: Size, given_knots: [F64]) -> Joined {
  others = points[..index] + points[index + 1..]
  Joined.fit(others, find_knots(others, given_knots))
}

// A true point can be far from the others' curve just because they misplace a knot or miss one.
// But then all the points fit their own knots about as well as the others fit theirs.
fn spoils_fit(points: [Point], knots: [F64], without_one: Joined) -> Bool {
  gain = Joined.fit(points, knots).error - without_one.error
  freedom = points.size - 1 - without_one.parameter_count()
  chance_in_search(points.size, gain, without_one.error, freedom) <= significance
}

// Asks whether a point is further from the other points' curve than their scatter can explain.
fn is_stray(points: [Point], index: Size, knots: [F64], given_knots: [F64]) -> Bool {
  others = points[..index] + points[index + 1..]
  if level_count(others) < least_other_levels { return false }

  miss = Miss.of(points[index], others, Joined.fit(others, knots))
  if not miss.is_too_far(points.size) { return false }

  // The inner points may bend too, and the scatter that they get from losing the knot is no excuse.
  inner = miss_if_borrowed(points, index, knots, given_knots) else return true
  inner.overall > 2.0 * miss.overall
    or Miss { ..inner, nearby: min(inner.nearby, miss.nearby) }.is_too_far(points.size)
}

// Two or three flood or drought levels are too few for a segment, so theirs borrows points from
// across the real break, and fits those badly. If this could be such a point, returns how far it is
// from the curve of the points on its inner side. Nothing is borrowed across a given knot.
fn miss_if_borrowed(points: [Point], index: Size, knots: [F64], given_knots: [F64]) -> Miss? {
  (first, last) = (try knots.first(), try knots.last())
  (below, point, above) = (points[..index], points[index], points[index + 1..])
  if point.x > last
      and not given_knots.has(last)
      and 2 <= level_count(above) < least_segment_levels {
    Miss.of(point, below, Joined.fit(below, knots[..knots.size - 1]))
  } else if point.x <= first
      and not given_knots.has(first)
      and 2 <= level_count(below) < least_segment_levels {
    Miss.of(point, above, Joined.fit(above, knots[1..]))
  } else {
    none
  }
}
