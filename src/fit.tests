import random

// Their least-squares line is y = 1.5 x + 1.5.
const three: List<Point> = [
  Point { x: 0.0, y: 1.0 },
  Point { x: 1.0, y: 4.0 },
  Point { x: 2.0, y: 4.0 },
]

test "Python fits the least-squares line" {
  expect Fit.of(three).line == Line { slope: 1.5, intercept: 1.5 }
}

test "Python's own error is a failure" {
  expect Fit.of([Point { x: 1.0, y: 1.0 }, Point { x: 1.0, y: 2.0 }]) fails :no_answer
}

test "a coefficient that isn't finite is refused" {
  bad = each(F64.nan(), F64.infinity(), -F64.infinity())
  Regression.least_squares.answer_next(
    each(Line { slope: bad, intercept: 1.5 }, Line { slope: 1.5, intercept: bad })
  )
  expect Fit.of(three) fails :not_finite
}

test "a line that's off by more than rounding is refused" {
  Regression.least_squares.answer_next(
    each(
      Line { slope: 1.5, intercept: 1.500_000_000_001 },
      Line { slope: 1.5, intercept: 1.499_999_999_999 },
      Line { slope: 1.0, intercept: 2.0 },  // This goes through the center, with the wrong slope.
      Line { slope: 1e308, intercept: -1e308 },  // This overflows the tolerance.
    )
  )
  expect Fit.of(three) fails :unbalanced
}

test "a right line is accepted at any scale" (seed: u32) {
  var rng = random.new(seed)
  center = 1400.0 * (rng.float() - 0.5)
  width = 10.0.pow(2.0 - 12.0 * rng.float())
  scatter = 10.0.pow(2.0 - 18.0 * rng.float())
  var points = List<Point>()
  for i in 0..rng.between(2, 200) {
    x = center + width * F64(i)
    points.push(Point { x, y: 2.0 * x + scatter * rng.normal() })
  }

  expect Fit.of(points) succeeds
}
