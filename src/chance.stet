// The one statistical test that the program uses: could scatter alone explain an improvement?

pub type Chance = F64 where 0.0 <= it <= 1.0

// No gauging is taken to be better than 1%. Otherwise, in very tidy data, the rounding of the last
// digit would look like a break or a stray.
pub const least_scatter = 0.01

// A break or a stray is believed when scatter alone would fake it at most this often, counting all
// the places where it was looked for.
pub const significance = 0.01

// Something is nearly proved when scatter alone would fake it at most this often.
pub const nearly_significant = 0.05

// The variance of a gauging's ln(flow), from a fit's error and its degrees of freedom.
pub fn variance(error: F64, freedom: Int) -> F64 {
  max(error / F64(freedom), least_scatter * least_scatter)
}

// The chance that two useless parameters would cut the error by `gain`, if each gauging has the
// variance `scatter`, measured with `freedom` degrees of freedom. This is the tail of the F
// distribution, which has a closed form when its first degree of freedom is 2.
pub fn chance_of_gain(gain: F64, scatter: F64, freedom: Int) -> Chance {
  ratio = gain / scatter
  if freedom < 1 or not (ratio > 0.0) { return 1.0 }
  (1.0 + ratio / F64(freedom)).pow(F64(-freedom) / 2.0)
}

// A bound on the chance that at least one of several tries comes out that well (Bonferroni's).
pub fn in_any_of(tries: Size, chance: Chance) -> Chance { min(F64(tries) * chance, 1.0) }

// The chance that scatter alone gives such a gain at any of several tries, where the scatter is
// judged by the `error` that the better fit leaves.
pub fn chance_in_search(tries: Size, gain: F64, error: F64, freedom: Int) -> Chance {
  in_any_of(tries, chance_of_gain(gain, variance(error, freedom), freedom))
}

// From printed tables, F(2, 10) is above 4.103 with chance 5%, and F(2, 30) above 5.390 with 1%.
expect chance_of_gain(2.0 * 4.103, 1.0, 10).is_near(0.05, 1e-4)
expect chance_of_gain(2.0 * 5.390, 1.0, 30).is_near(0.01, 1e-4)

expect chance_of_gain(1e-9, variance(0.0, 30), 30) > 0.99
expect chance_of_gain(-1.0, 2.0, 30) == 1.0
expect chance_of_gain(1.0, F64.nan(), 30) == 1.0
expect chance_of_gain(1.0, 1.0, 0) == 1.0
