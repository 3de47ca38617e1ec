import random

const knots: List<F64> = [0.95, 2.0, 3.33]

fn scattered_points(seed: u32) -> List<Point> {
  var rng = random.new(seed)
  List.filled_by(24, i => Point { x: F64(i) / 5.0, y: F64(i) / 3.0 + rng.normal() })
}

test "lines that cross at the knot are left as Python fitted them" {
  points = List.filled_by(8, i => Point { x: F64(i), y: max(F64(i), 3.0 * F64(i) - 7.0) })
  joined = Joined.fit(points, [3.5])
  expect joined.segments[0].line().slope.is_near(1.0, 1e-12)
  expect joined.segments[1].line().slope.is_near(3.0, 1e-12)
  expect joined.error.is_near(0.0, 1e-12)
}

test "the lines meet at each knot" (seed: u32) {
  joined = Joined.fit(scattered_points(seed), knots)
  for i, knot in knots {
    expect joined.segments[i].line().at(knot).is_near(joined.segments[i + 1].line().at(knot), 1e-10)
  }
}

// A curve is the least-squares one just when its residuals cancel against each way of changing it:
// lifting it, tilting it, and bending it at a knot.
test "the joined curve is the least-squares one" (seed: u32) {
  points = scattered_points(seed)
  joined = Joined.fit(points, knots)
  expect points.sum(point => point.y - joined.at(point.x)).is_near(0.0, 1e-9)
  for bend in knots + [0.0] {
    moment = points.sum(point => (point.y - joined.at(point.x)) * max(point.x - bend, 0.0))
    expect moment.is_near(0.0, 1e-9)
  }

  expect joined.error.is_near(points.sum(point => (point.y - joined.at(point.x)).powi(2)), 1e-9)
}

test "leaving a point out agrees with fitting the rest again" (seed: u32) {
  points = scattered_points(seed)
  joined = Joined.fit(points, knots)
  for i, point in points {
    refitted = Joined.fit(points[..i] + points[i + 1..], knots)
    expect joined.error_without(point) is some(error) and error.is_near(refitted.error, 1e-9)
  }
}

test "a point that the line rests on can't be left out" {
  points = [Point { x: 0.0, y: 0.0 }, Point { x: 0.0, y: 0.1 }, Point { x: 1.0, y: 2.0 }]
  expect Joined.fit(points, []).error_without(points[2]) is none
}
