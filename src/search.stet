// Proposes knots. It tries every place, so it works from running sums and doesn't call Python.
// What it proposes still has to be judged. Points are always in order of x. A list of knots
// includes the given ones, which are those of the gauger's own breakpoints.
import ./chance { chance_in_search, chance_of_gain, variance }
import ./fit { Point }
import ./join { Joined, between, pulls_from_above }
import ./log_scale { by_level, level_count }
import ./sums { Sums }

// A segment needs two levels for its line, one to test the line, and one that may be a stray.
pub const least_segment_levels = 4

// The bar is low on purpose, and a split below it is still followed this many levels further. Until
// every break is found, the missing ones look like scatter, and no single bend helps a zigzag much.
const worth_trying = 0.05
const look_ahead = 2

pub data Candidate { knot: F64, error: F64 }

// Splits each stretch between the given knots, allowing for the pull of the other stretches.
pub fn split_recursively(points: [Point], given_knots: [F64] = []) -> List<F64> {
  stretches = segment_sums(points, given_knots)
  from_above = pulls_from_above(stretches, given_knots)
  var knots = List<F64>(), from_below = Sums {}
  for i, stretch in stretches {
    knots.append(split(between(points, given_knots, i, i), from_below, from_above[i], look_ahead))
    knot = given_knots.get(i) else break
    knots.push(knot)
    from_below = from_below.plus(stretch).pull_at(knot)
  }

  knots
}

// Splits the points where one bend fits them best, and then does the same to each side.
fn split(points: [Point], from_below: Sums, from_above: Sums, patience: Int) -> List<F64> {
  best = best_knot(points, from_below, from_above) else return []
  freedom = points.size - 4
  gain = from_below.plus(Sums.of(points)).plus(from_above).error() - best.error
  is_promising = chance_of_gain(gain, variance(best.error, freedom), freedom) <= worth_trying
  if not is_promising and patience == 0 { return [] }

  knots = [best.knot]
  patience_left = if is_promising { patience } else { patience - 1 }
  below = split(between(points, knots, 0, 0), from_below, Sums {}, patience_left)
  above = split(between(points, knots, 1, 1), Sums {}, from_above, patience_left)
  if is_promising or below.size + above.size > 0 { below + knots + above } else { [] }
}

// Knots for separate lines, and the total error of those lines.
type Partition { knots: List<F64>, error: F64 }

// In a zigzag, this many breaks can all be lost together.
const most_missed = 3

// Where a river has several breaks, the one bend that fits best may be at none of them, and then no
// split of either side finds them. So this places all of a stretch's knots at once. Returns the
// lists with more knots than `found` that are worth judging.
pub fn fuller_proposals(points: [Point], found: [F64], given_knots: [F64]) -> List<List<F64>> {
  var proposals = List<List<F64>>()
  for i in 0..=given_knots.size {
    stretch = between(points, given_knots, i, i)
    below = found.first_items(found.count(knot => i > 0 and knot <= given_knots[i - 1]))
    above = found.last_items(found.count(knot => i < given_knots.size and knot >= given_knots[i]))
    own = found[below.size..found.size - above.size]
    error = segment_sums(stretch, own).sum(sums => sums.error())
    for partition in partitions(stretch, own.size + most_missed) {
      added = partition.knots.size - own.size
      if not is_worth_adding(stretch.size, own.size, added, error, partition.error) { continue }

      // Separate lines can jump to meet strays, so the gain has to outlast joining them.
      knots = settle(points, below + partition.knots + above, given_knots)
      (before, after) = (join_quickly(points, found).error, join_quickly(points, knots).error)
      if is_worth_adding(points.size, found.size, added, before, after) { proposals.push(knots) }
    }
  }

  proposals
}

// Asks whether each of the added knots does its share, in cutting the error from `before` to
// `after`.
fn is_worth_adding(
  point_count: Size,
  knot_count: Size,
  added: Int,
  before: F64,
  after: F64,
) -> Bool {
  if added < 1 { return false }
  freedom = point_count - 2 * (knot_count + added + 1)
  chance_in_search(point_count, (before - after) / F64(added), after, freedom) <= worth_trying
}

// A long stretch is only cut at about this many of its levels, since the knots are settled later.
const most_cuts = 40

// Some neighboring levels, of which the highest is at `top`.
type Block { sums: Sums, level_count: Size, top: F64 }

fn Block.of(levels: [[Point]]) -> Block {
  var sums = Sums {}
  for level in levels { sums = sums.plus(Sums.of(level)) }
  Block { sums, level_count: levels.size, top: levels[levels.size - 1][0].x }
}

// Returns the best partition with each number of knots up to `most_knots` that there's room for
// (Bellman, 1961).
fn partitions(points: [Point], most_knots: Size) -> List<Partition> {
  levels = by_level(points)
  if levels.size < 2 * least_segment_levels { return [] }
  blocks = levels.chunks(levels.size.ceil_div(most_cuts)).map(block => Block.of(block))

  // `errors[start][count - 1]` is that of a line through so many blocks.
  errors = List.filled_by(blocks.size, start => {
    var total = Sums {}, level_total = 0
    List.filled_by(blocks.size - start, i => {
      total = total.plus(blocks[start + i].sums)
      level_total += blocks[start + i].level_count
      if level_total < least_segment_levels { F64.infinity() } else { total.error() }
    })
  })

  // `best[last]` is for the blocks up to that one, and gains a knot in each round.
  var best = errors[0].map(error => Partition { knots: [], error }), found = List<Partition>()
  for _ in 0..most_knots {
    best = List.filled_by(blocks.size, last => {
      var cut = 0, least = F64.infinity()
      for i in 0..last {
        error = best[i].error + errors[i + 1][last - i - 1]
        if error < least { (cut, least) = (i, error) }
      }

      Partition { knots: best[cut].knots + [blocks[cut].top], error: least }
    })

    whole = best[blocks.size - 1]
    if not whole.error.is_finite() { break }
    found.push(whole)
  }

  found
}

// Each round lowers the error, so stopping at this limit only leaves the knots a little less exact.
const most_rounds = 50

// Moves each knot in turn to its best place between its neighbors, until none of them moves.
pub fn settle(points: [Point], start: [F64], given_knots: [F64] = []) -> List<F64> {
  claim result.size == start.size
  claim every i in 0..start.size {
    not given_knots.has(start[i]) or identical(result[i], start[i])
  }

  var knots = copy start
  for _ in 0..most_rounds {
    from_above = pulls_from_above(segment_sums(points, knots), knots)
    var from_below = Sums {}, has_moved = false
    for i in 0..knots.size {
      if not given_knots.has(knots[i])
          and best_knot(between(points, knots, i, i + 1), from_below, from_above[i + 1])
            is some(best) {
        if not best.knot.is_near(knots[i], 1e-5) { has_moved = true }
        knots[i] = best.knot
      }

      from_below = from_below.plus(Sums.of(between(points, knots, i, i))).pull_at(knots[i])
    }

    if not has_moved { break }
  }

  knots
}

// Returns the lowest and highest knots that fit two segments' points about as well as `knot` does,
// which is to within two standard errors. These may leave a side too short to be a segment.
pub fn plausible_knots(points: [Point], knot: F64) -> (F64, F64) {
  error = join_quickly(points, [knot]).error
  most_error = error + 4.0 * variance(error, points.size - 4)
  var low = knot, high = knot
  for candidate in candidates(points, Sums {}, Sums {}, 2) {
    if candidate.error > most_error { continue }
    low = min(low, candidate.knot)
    high = max(high, candidate.knot)
  }

  (low, high)
}

// Counts the levels that are below one of the knots, and above it, wherever it plausibly is. A
// segment with too few of those has borrowed the rest from across the real break.
pub fn own_levels(points: [Point], knots: [F64], index: Size) -> (Size, Size) {
  nearby = between(points, knots, index, index + 1)
  (low, high) = plausible_knots(nearby, knots[index])
  (
    level_count(nearby.filter(point => point.x < low)),
    level_count(nearby.filter(point => point.x > high)),
  )
}

// Like `Joined.fit`, but without Python.
pub fn join_quickly(points: [Point], knots: [F64]) -> Joined {
  Joined.of(segment_sums(points, knots), knots)
}

fn segment_sums(points: [Point], knots: [F64]) -> List<Sums> {
  List.filled_by(knots.size + 1, segment => Sums.of(between(points, knots, segment, segment)))
}

fn best_knot(points: [Point], from_below: Sums, from_above: Sums = Sums {}) -> Candidate? {
  candidates(points, from_below, from_above, least_segment_levels)
    .min_by(candidate => candidate.error)
}

// Lists the places where one knot could be best, with `least_levels` on each side. Between two
// neighboring levels, that's where the two sides' lines cross, or else at a level (Hudson, 1966).
fn candidates(
  points: [Point],
  from_below: Sums,
  from_above: Sums,
  least_levels: Size,
) -> List<Candidate> {
  levels = by_level(points).map(same => Sums.of(same))
  var above = List.filled(levels.size + 1, from_above)
  for i, level in reverse levels { above[i] = above[i + 1].plus(level) }

  var found = List<Candidate>(), below = from_below
  for i, level in levels {
    below = below.plus(level)
    if i + 1 < least_levels or levels.size - (i + 1) < least_levels { continue }
    found.push(Candidate.at(level.mean_x, below, above[i + 1]))
    low = below.line()
    high = above[i + 1].line()
    crossing = (high.intercept - low.intercept) / (low.slope - high.slope)
    if level.mean_x < crossing < levels[i + 1].mean_x {
      found.push(Candidate.at(crossing, below, above[i + 1]))
    }
  }

  found
}

fn Candidate.at(knot: F64, below: Sums, above: Sums) -> Candidate {
  Candidate { knot, error: below.error() + above.plus(below.pull_at(knot)).error() }
}
