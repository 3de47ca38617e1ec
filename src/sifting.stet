// Sorts the gaugings into those that are used and the strays. It runs the searches of `slips`,
// `strays` and `ends` in turn, and keeps thin segments out of them.
import ./breaks { Break, are_earned }
import ./ends
import ./gaugings { Gauging, are_ascending, points_of }
import ./log_scale { knots_at }
import ./search { least_segment_levels }
import ./slips
import ./strays { Sifted }
import ./stretches
import ./thin { Thin }

// Sifts the gaugings as if the thin stretches weren't there. Strays can leave an end thin. Those
// stay listed, and the rest is sifted afresh without that end. Two ends that both turn out thin may
// have no say in each other's strays, so this goes on until a pass thins no further end.
pub fn sift_around_thin(gaugings: [Gauging], given_levels: [F64], zero_level: F64) -> Pass {
  claim if succeeds { result.is_of(gaugings, knots_at(given_levels, zero_level)) }

  // An end may be thin as it was gauged, or the low one may turn thin with the high one left out.
  // That end has no more say, and only the other is left to decide.
  low_strays = low_strays_without_high(gaugings, knots_at(given_levels, zero_level))
  if not low_strays.is_empty() or has_thin_end(gaugings, given_levels, zero_level) {
    return decide_other_end(gaugings, low_strays, given_levels, zero_level)
  }

  // Otherwise both ends take part.
  with_both = Pass.of(gaugings, [], given_levels, zero_level)
  if with_both.thins_no_end() { return with_both }

  // Leave out the end that turned thin, or the low one if both did.
  first_strays = if with_both.low_strays.is_empty() {
    with_both.high_strays
  } else {
    with_both.low_strays
  }

  without_first = Pass.of(gaugings, first_strays, given_levels, zero_level)
  if without_first.thins_no_end() { return without_first }

  // The second end is thin too, but it had a say in the first one's strays. So those are put back,
  // and the first end is decided again without it.
  decide_other_end(gaugings, without_first.end_strays(), given_levels, zero_level)
}

fn has_thin_end(gaugings: [Gauging], given_levels: [F64], zero_level: F64) -> Bool {
  Thin.of(points_of(gaugings), knots_at(given_levels, zero_level)) != Thin { low: 0, high: 0 }
}

// One end is thin without the `listed` strays. If the other turns thin too, the middle is sifted by
// itself.
fn decide_other_end(
  gaugings: [Gauging],
  listed: [Gauging],
  given_levels: [F64],
  zero_level: F64,
) -> Pass {
  claim if succeeds { result.is_of(gaugings, knots_at(given_levels, zero_level)) }

  pass = Pass.of(gaugings, listed, given_levels, zero_level)
  if pass.thins_no_end() { return pass }
  Pass.of(gaugings, listed + pass.end_strays(), given_levels, zero_level)
}

// One sifting of all the gaugings, in which the `thin` ones had no part. If its strays leave
// another end thin, `low_strays` or `high_strays` has those in that end.
pub type Pass {
  pub readonly sifted: Sifted,
  pub readonly thin: Thin,
  low_strays: List<Gauging>,
  high_strays: List<Gauging>,
}

// The `listed` gaugings are taken to be strays, and an end that's thin without them is left out.
fn Pass.of(gaugings: [Gauging], listed: [Gauging], given_levels: [F64], zero_level: F64) -> Pass {
  claim if succeeds { result.is_of(gaugings, knots_at(given_levels, zero_level)) }

  given_knots = knots_at(given_levels, zero_level)
  kept = gaugings.filter(gauging => not listed.has(gauging))
  thin = Thin.of(points_of(kept), given_knots)
  rest = sift(thin.rest(kept), thin.inner(given_knots))
  prove not are_ascending(gaugings) or are_ascending(kept)
  proof stays_ascending(kept, thin.low, kept.size - thin.high, rest.used, rest.set_aside)
  used = kept[..thin.low] + rest.used + kept[kept.size - thin.high..]
  stretches.check_counts(points_of(used), given_levels, zero_level)

  low = given_knots.first_items(min(thin.low, 1)).map(knot => Break.given(knot))
  high = given_knots.last_items(min(thin.high, 1)).map(knot => Break.given(knot))
  set_aside = rest.set_aside + gaugings.filter(gauging => listed.has(gauging))
  thinned = Thin.of(points_of(used), given_knots)
  Pass {
    sifted: Sifted { ..rest, used, set_aside, breaks: low + rest.breaks + high },
    thin,
    low_strays: rest.set_aside.filter(stray => thinned.low_covers(stray.point, given_knots)),
    high_strays: rest.set_aside.filter(stray => thinned.high_covers(stray.point, given_knots)),
  }
}

fn Pass.end_strays(self) -> List<Gauging> { @low_strays + @high_strays }
fn Pass.thins_no_end(self) -> Bool { @low_strays.is_empty() and @high_strays.is_empty() }

// No gauging is lost, those that are used stay in order, and the breaks are earned among them.
pub spec fn Pass.is_of(self, gaugings: [Gauging], given_knots: [F64]) -> Bool {
  is_permutation(@sifted.used + @sifted.set_aside, gaugings)
    and (not are_ascending(gaugings) or are_ascending(@sifted.used))
    and are_earned_within(@thin, @sifted.breaks, @sifted.used, given_knots)
}

// Strays in two short end stretches can hide each other. So this sifts without the highest stretch,
// and returns the lowest one's strays if they leave it thin.
fn low_strays_without_high(gaugings: [Gauging], given_knots: [F64]) -> List<Gauging> {
  if given_knots.size < 2 { return [] }
  counts = stretches.level_counts(points_of(gaugings), given_knots)
  are_short = [counts[0], counts[given_knots.size]].all(
    count => least_segment_levels <= count < 2 * least_segment_levels
  )
  if not are_short { return [] }

  top = given_knots.size - 1
  sifted = sift(gaugings.filter(gauging => gauging.point.x <= given_knots[top]), given_knots[..top])
  if Thin.of(points_of(sifted.used), given_knots[..top]).low == 0 { return [] }
  sifted.set_aside.filter(stray => stray.point.x <= given_knots[0])
}

// Slips go first, so that they can't hide anything else. If the highest or lowest gaugings spoil
// the fit, this starts again without them. They may have made true gaugings look like strays, so
// those get another hearing.
pub fn sift(gaugings: [Gauging], given_knots: [F64]) -> Sifted {
  claim if succeeds { is_permutation(result.used + result.set_aside, gaugings) }
  claim if succeeds { not are_ascending(gaugings) or are_ascending(result.used) }
  claim if succeeds {
    are_earned(result.breaks, points_of(result.used), given_knots)
  }

  gauged = points_of(gaugings)
  slipped = slips.find(gauged, given_knots)
  kept = gaugings.filter(gauging => not slipped.has(gauging.point))
  var start = 0, end = kept.size
  loop {
    middle = strays.split_off(kept[start..end], given_knots, tries_mistyped: true)
    bounds = ends.find_spoilers(middle, given_knots, gauged) else {
      set_aside = kept[..start]
        + middle.set_aside
        + kept[end..]
        + gaugings.filter(gauging => slipped.has(gauging.point))
      return Sifted { ..middle, set_aside }
    }

    start = max(start, kept.partition_point(gauging => gauging.point.x <= bounds.below))
    end = min(end, kept.partition_point(gauging => gauging.point.x < bounds.above))
  }
}

pub spec fn are_earned_within(
  thin: Thin,
  found: [Break],
  used: [Gauging],
  given_knots: [F64],
) -> Bool {
  thin.fits(used.size, found.size)
    and thin.fits(used.size, given_knots.size)
    and (thin.low == 0 or found[0].chance is none)
    and (thin.high == 0 or found[found.size - 1].chance is none)
    and are_earned(thin.inner(found), points_of(thin.rest(used)), thin.inner(given_knots))
}

// Taking strays out of the middle leaves the whole in order.
proof fn stays_ascending(all: [Gauging], start: Int, end: Int, used: [Gauging], strays: [Gauging]) {
  require 0 <= start <= end <= all.size
  require is_permutation(used + strays, all[start..end])
  require not are_ascending(all[start..end]) or are_ascending(used)
  claim not are_ascending(all) or are_ascending(all[..start] + used + all[end..])
}
