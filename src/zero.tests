import ./gaugings { Gauging }
import ./rivers { River }

// Flow is 8 (level - real_zero)^1.8 at 30 levels from `lowest` up, which are read to `places`.
fn advice(real_zero: F64, given_zero: F64, lowest: F64, places: Int) -> F64? {
  exact = List.filled_by(30, i => {
    level = (lowest + 0.2 * (1.1.powi(i) - 1.0)).round_to(places)
    Gauging(i + 1, level, 8.0 * (level - real_zero).pow(1.8), given_zero)
  })

  rival_level(Rating.of(exact, given_zero))
}

test "the level is rounded to as many places as the gauged levels have" {
  expect advice(0.213_46, 0.15, 0.35, 2) == 0.21
  expect advice(0.213_46, 0.15, 0.35, 3) == 0.213
  expect advice(0.213_46, 0.15, 0.35, 4) == 0.2135
}

test "the level may be below the datum, or far above it" {
  expect advice(-0.5, -0.45, -0.4, 3) == -0.5
  expect advice(100.2, 100.0, 100.35, 3) == 100.2
}

test "a level just below the datum isn't written as -0" {
  expect advice(-0.001, -0.06, 0.15, 2).map(level => "{level}") == "0"
}

test "rounding doesn't take the level up to the lowest gauging" {
  rating = Rating.of(gaugings.parse("0.35,1\n0.5,4\n0.65,9", 0.2), 0.2)
  expect rounded(0.346, rating) == 0.34
}

test "a level that would equal the rating's own gets more places, until it differs" {
  text = "0.35,1\n0.5,4\n0.65,9"
  rating = Rating.of(gaugings.parse(text, 0.2), 0.2)
  expect rounded(0.204_1, rating) == 0.204
  expect rounded(0.199_96, rating) == 0.199_96
  expect rounded(0.206, rating) == 0.21
  expect rounded(0.346_2, Rating.of(gaugings.parse(text, 0.34), 0.34)) == 0.346
}

test "a zero level that's out by less than the gauge can show gets advice that differs from it" {
  exact = List.filled_by(30, i => {
    level = (0.24 + 0.01 * F64(i) + 0.0001 * F64(i).powi(3)).round_to(2)
    Gauging(i + 1, level, 8.0 * (level - 0.204).pow(1.8), 0.2)
  })

  expect rival_level(Rating.of(exact, 0.2)) == 0.204
}

test "the right level gets no advice" { expect advice(0.2, 0.2, 0.35, 3) is none }

// Rates exact gaugings as if flow stopped 3 cm lower than it does.
fn rate_wrongly(river: River, given_levels: [F64]) -> Rating {
  exact = river.gauge(40, 0.0, 1).map(each => Gauging(each.line, each.level, each.flow, 0.17))
  Rating.of(exact, 0.17, given_levels)
}

test "a given breakpoint isn't dropped, even if another zero level would make it needless" {
  found = rate_wrongly(rivers.plain, [])
  rating = rate_wrongly(rivers.plain, found.curve.breakpoints())
  expect rating.curve.breakpoints() == found.curve.breakpoints()
  expect rival_level(found) == 0.2 and rival_level(rating) is none
}

test "a false break beside a given one gets advice" {
  rating = rate_wrongly(each(rivers.plain, rivers.flood), [1.8])
  expect rating.breaks.size > 1 and rival_level(rating) == 0.2
}

test "a given breakpoint doesn't move to stand in for a real break" {
  rating = Rating.of(rivers.flood.gauge(40, 0.0, 1), 0.2, [each(0.7, 1.2)])
  expect rating.breaks.size == 2 and rival_level(rating) is none
}
