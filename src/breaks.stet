// Judges which of the proposed knots earn their place. Points are always in order of x. The
// given knots are among those of every curve, and each has points at two levels on either side.
import ./chance {
  Chance, chance_in_search, chance_of_gain, in_any_of, nearly_significant, significance, variance,
}
import ./fit { Point }
import ./join { Joined, between }
import ./leverage { heavy_levels }
import ./plateau { least_exponent }
import ./search { join_quickly, least_segment_levels, settle, split_recursively, fuller_proposals }

// `chance` is how likely scatter alone is to give such a bend, once the gauging that does most for
// it has been left out. It's none for a break that was given, which isn't tested.
pub type Break { pub readonly knot: F64, pub readonly chance: Chance?, trial: ProofOnly<Trial?> }
  // This is written out, so that a change to `significance` can't loosen it.
  claim if @chance is some(chance) { chance <= 0.01 }

pub fn Break.given(knot: F64) -> Break { Break { knot, chance: none, trial: proof_only(none) } }

// The test that `knots[index]` was put to, which only proofs keep. `bent` and `rival` are fitted to
// the nearby segments with and without that knot. Whichever of their points is left out, scatter
// alone has at most this chance of giving `bent` its lead.
type Trial {
  points: List<Point>,
  knots: List<F64>,
  given_knots: List<F64>,
  index: Int,
  bent: Joined,
  rival: Joined,
  chance: F64,
}
  claim 0 <= @index < @knots.size
  claim survives_leaving_out(@points, @knots, @given_knots, @index, @bent, @rival, @chance)

// This cuts out the knot's neighborhood for itself, so that a slip in `Neighborhood` can't hide.
spec fn survives_leaving_out(
  points: [Point],
  knots: [F64],
  given_knots: [F64],
  index: Int,
  bent: Joined,
  rival: Joined,
  chance: F64,
) -> Bool {
  require 0 <= index < knots.size

  first = max(index - 1, 0)
  last = min(index + 2, knots.size)
  nearby = between(points, knots, first, last)
  bent.is_fit_of(nearby, knots[first..last])
    and rival.is_fit_of(
      nearby,
      settle(nearby, knots[first..index] + knots[index + 1..last], given_knots),
    )
    and every point in nearby {
      Contest.of(nearby, bent, rival).chance_without(point) <= chance
    }
}

// Each break was given, or was tried on these very points, at its own knot, with the others where
// they are now.
pub spec fn are_earned(found: [Break], points: [Point], given_knots: [F64]) -> Bool {
  every i in 0..found.size {
    is_earned(found[i], points, found.map(each => each.knot), given_knots, i)
  }
}

spec fn is_earned(
  found: Break,
  points: [Point],
  knots: [F64],
  given_knots: [F64],
  index: Int,
) -> Bool {
  if found.chance is some(chance) {
    not given_knots.has(found.knot)
      and is_trial_of(found.trial, points, knots, given_knots, index, chance)
  } else {
    given_knots.has(found.knot)
  }
}

spec fn is_trial_of(
  kept: Trial?,
  points: [Point],
  knots: [F64],
  given_knots: [F64],
  index: Int,
  chance: F64,
) -> Bool {
  kept is some(trial)
    and identical(trial.points, points)
    and identical(trial.knots, knots)
    and identical(trial.given_knots, given_knots)
    and trial.index == index
    and trial.chance == chance
}

// `gain` is how much the knot cuts the error, and `knots_without` is where the others go without
// it.
type Verdict { chance: Chance, gain: F64, knots_without: List<F64>, trial: ProofOnly<Trial?> }

// `splitting_missed` says that it took the second search to find all of these breaks.
pub data Finding { breaks: List<Break>, splitting_missed: Bool }

// Judges the knots that splitting proposes, and then any others that might show more breaks.
pub fn find(points: [Point], given_knots: [F64] = []) -> Finding {
  claim if succeeds { are_earned(result.breaks, points, given_knots) }

  by_splitting = keep_earned(points, split_recursively(points, given_knots), given_knots)
  var found = Finding { breaks: by_splitting, splitting_missed: false }
  loop {
    more = find_more(points, knots_of(found.breaks), given_knots) else return found
    found = Finding { breaks: more, splitting_missed: true }
  }
}

pub fn find_knots(points: [Point], given_knots: [F64]) -> List<F64> {
  knots_of(find(points, given_knots).breaks)
}

pub fn knots_of(found: [Break]) -> List<F64> { found.map(each => each.knot) }

fn find_more(points: [Point], knots: [F64], given_knots: [F64]) -> List<Break>? {
  claim if succeeds and result is some(more) { are_earned(more, points, given_knots) }

  for proposed in fuller_proposals(points, knots, given_knots) {
    more = keep_earned(points, proposed, given_knots)
    if more.size > knots.size { return more }
  }

  none
}

// Of the knots that don't earn their place, drops the one that will be missed least, until there
// are none. They go one at a time because a real break fails too while a spare knot could replace
// it. Flow has to rise on both sides of a break, except where it stops rising for good or beside a
// given knot. Those gaugings are refused later, and dropping the break would hide the reason.
fn keep_earned(points: [Point], proposed: [F64], given_knots: [F64]) -> List<Break> {
  claim if succeeds { are_earned(result, points, given_knots) }

  var knots = copy proposed
  loop {
    knots = settle(points, knots, given_knots)
    joined = Joined.fit(points, knots)
    first_flat = plateau.first_knot(points, joined, given_knots) else knots.size
    var found = List<Break>(), rejected = List<Verdict>()
    for i, knot in knots {
      invariant found.size + rejected.size == i
      invariant every j in 0..found.size { rejected.size > 0 or identical(found[j].knot, knots[j]) }
      invariant every j in 0..found.size {
        rejected.size > 0 or is_earned(found[j], points, knots, given_knots, j)
      }

      if given_knots.has(knot) {
        found.push(Break.given(knot))
        continue
      }

      verdict = judge(points, knots, given_knots, i)
      is_wanted = i >= first_flat
        or (may_stay(joined, given_knots, i) and may_stay(joined, given_knots, i + 1))
      if verdict.chance <= significance
          and is_wanted
          and not rests_on_a_level(points, knots, given_knots, i) {
        found.push(Break { knot, chance: verdict.chance, trial: verdict.trial })
      } else {
        rejected.push(verdict)
      }
    }

    weakest = rejected.min_by(verdict => verdict.gain) else return found
    knots = weakest.knots_without
  }
}

fn may_stay(joined: Joined, given_knots: [F64], segment: Size) -> Bool {
  ends = joined.knots[max(segment - 1, 0)..min(segment + 1, joined.knots.size)]
  joined.segments[segment].line().slope >= least_exponent or ends.any(knot => given_knots.has(knot))
}

// The part of the curve in which a knot is judged: the segments that it and its neighbors touch.
// `knots` has the knot and those neighbors, and `below` and `above` have all the others.
type Neighborhood {
  points: [Point],
  knots: [F64],
  neighbors: List<F64>,
  below: [F64],
  above: [F64],
}

fn Neighborhood.of(points: [Point], knots: [F64], index: Size) -> Neighborhood {
  first = max(index - 1, 0)
  last = min(index + 2, knots.size)
  Neighborhood {
    points: between(points, knots, first, last),
    knots: knots[first..last],
    neighbors: knots[first..index] + knots[index + 1..last],
    below: knots[..first],
    above: knots[last..],
  }
}

// Compares the curve with ones that lack this knot. The knot's neighbors may move to take over its
// work, so that two knots can't both get credit for one bend.
fn judge(points: [Point], knots: [F64], given_knots: [F64], index: Size) -> Verdict {
  claim if succeeds {
    is_trial_of(result.trial, points, knots, given_knots, index, result.chance)
  }

  around = Neighborhood.of(points, knots, index)
  nearby = around.points
  bent = Joined.fit(nearby, around.knots)
  rival = Joined.fit(nearby, settle(nearby, around.neighbors, given_knots))
  var chance = Contest.of(nearby, bent, rival).worst_chance(nearby)
  spec least = chance
  prove survives_leaving_out(points, knots, given_knots, index, bent, rival, least)

  // A stray can drag the neighbors off a real break, and any curve would beat that rival. So
  // they're also placed without each likely stray. One that lies apart can fit too well to be
  // suspected here, and rule 1 in `strays` catches that kind.
  for suspect in bent.worst_fitted(nearby).first_items(suspect_count) {
    invariant least <= chance

    if chance > significance { break }
    others = nearby[..suspect] + nearby[suspect + 1..]
    undragged = Joined.fit(nearby, settle(others, around.neighbors, given_knots))
    chance = max(chance, Contest.of(nearby, bent, undragged).worst_chance(nearby))
  }

  prove survives_leaving_out(points, knots, given_knots, index, bent, rival, chance)
  spec trial = Trial { points, knots, given_knots, index, bent, rival, chance }
  knots_without = around.below + rival.knots + around.above
  Verdict { chance, gain: rival.error - bent.error, knots_without, trial: proof_only(trial) }
}

// Rows at one level may all be one stray, and leaving out one of them leaves the rest to speak for
// it. So if the level is heavy, the other levels have to nearly prove the break.
fn rests_on_a_level(points: [Point], knots: [F64], given_knots: [F64], index: Size) -> Bool {
  around = Neighborhood.of(points, knots, index)
  beside = between(points, knots, index, index + 1)
  heavy_levels(beside, [knots[index]]).any(level => {
    others = around.points.filter(point => point.x != beside[level.start].x)
    bent = join_quickly(others, around.knots)
    gain = join_quickly(others, settle(others, around.neighbors, given_knots)).error - bent.error
    freedom = others.size - bent.parameter_count()
    chance_in_search(others.size, gain, bent.error, freedom) > nearly_significant
  })
}

// A stray in the shortest segment spoils the fit of all its points, so any of them may look worst.
pub const suspect_count = least_segment_levels

// Asks whether the points nearly prove each of some knots that were found with one more point. The
// knots have to beat each curve with one of them dropped, and the `fewer` found without that point.
// `is_wary` allows for the scatter near each knot, as `judge` does. With a point gone, a short
// segment says little about that, so always allowing for it would lose real breaks.
pub fn nearly_prove(
  points: [Point],
  knots: [F64],
  given_knots: [F64],
  fewer: [F64],
  is_wary: Bool,
) -> Bool {
  bent = Joined.fit(points, knots)
  freedom = points.size - bent.parameter_count()
  var rivals = List<List<F64>>()
  for i, knot in knots {
    if not given_knots.has(knot) {
      rivals.push(settle(points, knots[..i] + knots[i + 1..], given_knots))
    }
  }

  rivals.push(fewer)
  for rival_knots in rivals {
    rival = Joined.fit(points, rival_knots)
    chance = if is_wary {
      Contest.of(points, bent, rival).chance(rival.error, bent.error, freedom)
    } else {
      chance_in_search(points.size, rival.error - bent.error, bent.error, freedom)
    }

    if chance > nearly_significant { return false }
  }

  true
}

// A curve with a knot against a rival without it, both fitted to the same `count` points.
type Contest { bent: read Joined, rival: read Joined, count: Size, local: LocalScatter }

// Gaugings often scatter more at low water or in floods, and the average scatter would make a
// chance bend there look real. So this is the scatter just where two curves differ, and `freedom`
// is about how many gaugings it rests on (Satterthwaite, 1946).
type LocalScatter { variance: F64, freedom: Int }

fn Contest.of(points: [Point], bent: Joined, rival: Joined) -> Contest {
  var weighted = 0.0, total = 0.0, total_of_squares = 0.0
  for point in points {
    weight = (bent.at(point.x) - rival.at(point.x)).powi(2)
    weighted += weight * (bent.miss(point) else F64.infinity()).powi(2)
    total += weight
    total_of_squares += weight * weight
  }

  // If the curves are the same, this is 0 / 0, and there's nothing to test.
  freedom = (total * total / total_of_squares).ceil().to_int() else 0
  Contest {
    bent,
    rival,
    count: points.size,
    local: LocalScatter { variance: weighted / total, freedom },
  }
}

// A stray can't speak for a break, since the test is made with each point left out in turn, and
// the worst result counts.
fn Contest.worst_chance(self, points: [Point]) -> Chance {
  claim every point in points { @chance_without(point) <= result }
  claim result == 0.0 or any point in points { @chance_without(point) == result }

  var worst: Chance = 0.0
  for point in points {
    chance = @chance_without(point)
    if chance > worst { worst = chance }
  }

  worst
}

fn Contest.chance_without(self, point: Point) -> Chance {
  before = @rival.error_without(point) else return 1.0
  after = @bent.error_without(point) else return 1.0
  @chance(before, after, @count - 1 - @bent.parameter_count())
}

// How likely scatter alone is to let the knot cut the error from `before` to `after`.
fn Contest.chance(self, before: F64, after: F64, freedom: Int) -> Chance {
  scatter = max(variance(after, freedom), @local.variance)

  // The first allows for having searched for the knot, and the second for how little may be known
  // about the scatter near it.
  max(
    in_any_of(@count, chance_of_gain(before - after, scatter, freedom)),
    chance_of_gain(before - after, scatter, @local.freedom),
  )
}
