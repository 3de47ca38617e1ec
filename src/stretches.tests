import random
import ./gaugings { Gauging }
import ./rating { Rating }
import ./regression { Regression }
import ./rivers { QuickRegression, bent_rivers }

// Flow is the square of the level, at each whole level up to `top`.
fn square(top: Size) -> List<Gauging> {
  List.filled_by(top, i => Gauging(i + 1, F64(i + 1), F64(i + 1).powi(2), 0.0))
}

// Returns the given level that has too few gaugings beside it, or none if they're rated.
fn too_few_beside(gaugings: [Gauging], given_levels: [F64]) -> F64? {
  _ = Rating.of(gaugings, 0.0, given_levels) catch TooFewBeside(beside) { return beside.level }
  none
}

test "a gauging that's exactly on a given breakpoint belongs below it" {
  expect too_few_beside(square(12), [4.0, 8.0]) is none
  expect too_few_beside(square(12), [4.0, 7.999]) == 4.0
}

test "a gauging has to lie strictly beyond each outermost given level" {
  expect too_few_beside(square(12), [1.001, 11.999]) is none
  for level in [0.5, 1.0, 12.0, 13.0] { expect too_few_beside(square(12), [level]) == level }
}

test "some stretch has to have four levels" {
  expect too_few_beside(square(each(0, 2, 5, 6)), [3.5]) == 3.5
  expect too_few_beside(square(7), [3.5]) is none
}

test "the lowest level that's concerned is named" {
  expect too_few_beside(square(12), [20.0, 0.5]) == 0.5
  expect too_few_beside(square(12), [30.0, 4.5, 20.0]) == 20.0
  expect too_few_beside(square(12), [9.5, 1.5, 8.5, 7.5]) == 7.5
}

test "a stretch between two given levels is counted without its strays" {
  var gaugings = square(12)
  gaugings[5] = Gauging(6, 6.0, 360.0, 0.0)
  expect too_few_beside(gaugings, [4.5, 8.5]) == 4.5
}

test "a given level is a breakpoint exactly, however many digits it has" (seed: u32)
    with Regression = QuickRegression {} {
  var rng = random.new(seed)
  river = bent_rivers[rng.below(bent_rivers.size)]
  level = river.level_at(0.3 + 0.4 * rng.float()) + 0.001 * rng.float()
  expect Rating.of(river.gauge(40, 0.0, seed), river.zero, [level]).curve.breakpoints().has(level)
}
