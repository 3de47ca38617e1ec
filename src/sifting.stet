// Sorts the gaugings into those that are used and the strays. It runs the searches of `slips`,
// `strays` and `ends` in turn, and keeps thin segments out of them.
import ./breaks { Break, are_earned }
import ./ends
import ./gaugings { Gauging, are_ascending, points_of }
import ./log_scale { knots_at }
import ./search { least_segment_levels }
import ./slips
import ./strays { Sifted }
import ./stretches
import ./thin { Thin }

// Sifts the gaugings as if the thin stretches weren't there. If strays leave another stretch thin,
// those in it stay listed, and the rest is sifted afresh without it. If that leaves the other end
// thin too, the first is sifted again without that, so neither has a say in the other's strays.
pub fn sift_around_thin(
  gaugings: [Gauging],
  given_levels: [F64],
  zero_level: F64,
) -> (Sifted, Thin) {
  claim if succeeds { is_permutation(result.0.used + result.0.set_aside, gaugings) }
  claim if succeeds { not are_ascending(gaugings) or are_ascending(result.0.used) }
  claim if succeeds {
    are_earned_within(result.1, result.0.breaks, result.0.used, knots_at(given_levels, zero_level))
  }

  given_knots = knots_at(given_levels, zero_level)
  var listed = low_strays_alone(gaugings, given_knots), both_had_a_say = false
  loop {
    kept = gaugings.filter(gauging => not listed.has(gauging))
    thin = Thin.of(points_of(kept), given_knots)
    rest = sift(thin.rest(kept), thin.inner(given_knots))
    prove not are_ascending(gaugings) or are_ascending(kept)
    proof stays_ascending(kept, thin.low, kept.size - thin.high, rest.used, rest.set_aside)
    used = kept[..thin.low] + rest.used + kept[kept.size - thin.high..]
    stretches.check_counts(points_of(used), given_levels, zero_level)
    thinned = Thin.of(points_of(used), given_knots)
    if thinned == thin {
      low = given_knots.first_items(min(thin.low, 1)).map(knot => Break.given(knot))
      high = given_knots.last_items(min(thin.high, 1)).map(knot => Break.given(knot))
      set_aside = rest.set_aside + gaugings.filter(gauging => listed.has(gauging))
      return (Sifted { ..rest, used, set_aside, breaks: low + rest.breaks + high }, thin)
    }

    if both_had_a_say { listed.clear() }
    both_had_a_say = thin == Thin { low: 0, high: 0 }
    settled = if both_had_a_say and thinned.low > 0 { Thin { ..thinned, high: 0 } } else { thinned }
    listed.append(rest.set_aside.filter(stray => settled.covers(stray.point, given_knots)))
  }
}

// Strays in two short end stretches can hide each other. So this sifts without the highest stretch,
// and returns the lowest one's strays if they leave it thin.
fn low_strays_alone(gaugings: [Gauging], given_knots: [F64]) -> List<Gauging> {
  if given_knots.size < 2 { return [] }
  counts = stretches.level_counts(points_of(gaugings), given_knots)
  are_short = [counts[0], counts[given_knots.size]].all(
    count => least_segment_levels <= count < 2 * least_segment_levels
  )
  if not are_short { return [] }

  top = given_knots.size - 1
  sifted = sift(gaugings.filter(gauging => gauging.point.x <= given_knots[top]), given_knots[..top])
  if Thin.of(points_of(sifted.used), given_knots[..top]).low == 0 { return [] }
  sifted.set_aside.filter(stray => stray.point.x <= given_knots[0])
}

// Slips go first, so that they can't hide anything else. If the highest or lowest gaugings spoil
// the fit, this starts again without them. They may have made true gaugings look like strays, so
// those get another hearing.
pub fn sift(gaugings: [Gauging], given_knots: [F64]) -> Sifted {
  claim if succeeds { is_permutation(result.used + result.set_aside, gaugings) }
  claim if succeeds { not are_ascending(gaugings) or are_ascending(result.used) }
  claim if succeeds {
    are_earned(result.breaks, points_of(result.used), given_knots)
  }

  gauged = points_of(gaugings)
  slipped = slips.find(gauged, given_knots)
  kept = gaugings.filter(gauging => not slipped.has(gauging.point))
  var start = 0, end = kept.size
  loop {
    middle = strays.split_off(kept[start..end], given_knots, tries_mistyped: true)
    bounds = ends.find_spoilers(middle, given_knots, gauged) else {
      set_aside = kept[..start]
        + middle.set_aside
        + kept[end..]
        + gaugings.filter(gauging => slipped.has(gauging.point))
      return Sifted { ..middle, set_aside }
    }

    start = max(start, kept.partition_point(gauging => gauging.point.x <= bounds.below))
    end = min(end, kept.partition_point(gauging => gauging.point.x < bounds.above))
  }
}

pub spec fn are_earned_within(
  thin: Thin,
  found: [Break],
  used: [Gauging],
  given_knots: [F64],
) -> Bool {
  thin.fits(used.size, found.size)
    and thin.fits(used.size, given_knots.size)
    and (thin.low == 0 or found[0].chance is none)
    and (thin.high == 0 or found[found.size - 1].chance is none)
    and are_earned(thin.inner(found), points_of(thin.rest(used)), thin.inner(given_knots))
}

// Taking strays out of the middle leaves the whole in order.
proof fn stays_ascending(all: [Gauging], start: Int, end: Int, used: [Gauging], strays: [Gauging]) {
  require 0 <= start <= end <= all.size
  require is_permutation(used + strays, all[start..end])
  require not are_ascending(all[start..end]) or are_ascending(used)
  claim not are_ascending(all) or are_ascending(all[..start] + used + all[end..])
}
