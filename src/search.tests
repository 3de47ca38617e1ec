import ./gaugings { points_of }
import ./rivers

test "an exact single curve isn't split" {
  expect split_recursively(points_of(rivers.plain.gauge(40, 0.0, 1))).is_empty()
}

// Two knots may straddle one break, a segment's width apart, until the judge drops one of them.
test "a knot is proposed near each of an exact river's breaks" {
  river = each(rivers.weir, rivers.flood, rivers.weir_and_flood, rivers.compound)
  points = points_of(river.gauge(80, 0.0, 1))
  proposed = settle(points, split_recursively(points))
  segment_width = points[least_segment_levels].x - points[0].x
  for knot in river.knots() {
    expect proposed.any(found => found.is_near(knot, segment_width))
  }
}

test "knots settle on the true breaks, from a poor start" {
  knots = settle(points_of(rivers.weir_and_flood.gauge(40, 0.0, 1)), [-1.2, 0.0])
  for i, knot in rivers.weir_and_flood.knots() { expect knots[i].is_near(knot, 1e-4) }
}

test "no place on a fine grid beats the best knot" (seed: u32) { compare_with_grid(seed) }
test "the best knot is found when two low gaugings share a level" { compare_with_grid(35_222_209) }

// The grid covers the places that leave four levels on each side.
fn compare_with_grid(seed: u32) {
  points = points_of(rivers.weir.gauge(16, 0.2, seed))
  best = best_knot(points, Sums {}) else panic("there's room for a knot")
  expect Joined.fit(points, [best.knot]).error.is_near(best.error, 1e-9)
  var levels = points.map(point => point.x)
  levels.dedup()
  for step in 0..200 {
    knots = [levels[3] + (levels[levels.size - 5] - levels[3]) * F64(step) / 200.0]
    expect Joined.of(segment_sums(points, knots), knots).error >= best.error - 1e-9
  }
}

test "repeated gaugings at one level count as one level" {
  points = List.filled_by(70, i => Point { x: F64(i / 10), y: F64(max(i / 10, 3)) })
  expect split_recursively(points).is_empty()
}
