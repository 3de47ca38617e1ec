// Invented rivers, whose breaks are known, for the other tests to gauge.
import random
import ./fit { Point }
import ./gaugings { Gauging }
import ./rating { Rating }
import ./regression { Line, Regression }
import ./sums { Sums }

// Above `level`, flow follows the new exponent.
pub data Change { level: F64, exponent: F64 }

// Below its first change, flow is 8 (level - zero)^exponent.
pub data River { zero: F64, low: F64, high: F64, exponent: F64, changes: List<Change> = [] }

pub const plain = River { zero: 0.2, low: 0.35, high: 3.5, exponent: 1.8 }

// A weir drowns, and passes less water for each rise.
pub const weir = River { ..plain, changes: [Change { level: 1.0, exponent: 1.1 }] }

// The river tops its banks.
pub const flood = River { ..plain, changes: [Change { level: 1.8, exponent: 3.2 }] }

pub const weir_and_flood = River {
  ..plain,
  changes: [Change { level: 0.7, exponent: 1.1 }, Change { level: 1.8, exponent: 3.0 }],
}

// A notch fills, the weir drowns, and the river tops its banks, below the gauge's datum at first.
pub const compound = River {
  zero: -0.5,
  low: -0.42,
  high: 4.0,
  exponent: 1.5,
  changes: [
    Change { level: -0.25, exponent: 2.6 },
    Change { level: 0.2, exponent: 1.2 },
    Change { level: 1.4, exponent: 2.8 },
  ],
}

pub const bent_rivers: List<River> = [weir, flood, weir_and_flood, compound]

pub fn River.flow(self, level: F64) -> F64 {
  var flow = 8.0 * (level - @zero).pow(@exponent), exponent = @exponent
  for change in @changes {
    if level <= change.level { break }
    flow *= ((level - @zero) / (change.level - @zero)).pow(change.exponent - exponent)
    exponent = change.exponent
  }

  flow
}

pub fn River.knots(self) -> List<F64> { @changes.map(change => (change.level - @zero).ln()) }

pub fn River.gauging(self, line: Size, level: F64, flow: F64) -> Gauging {
  Gauging(line, level, flow, @zero) catch _ { panic("the river is flowing") }
}

// Returns gaugings in order of level, read to the millimeter, and mostly at low water as real ones
// are. `scatter` is the standard deviation of ln(flow), so 0.03 is about 3%.
pub fn River.gauge(self, count: Size, scatter: F64, seed: Int) -> List<Gauging> {
  var rng = random.new(seed)
  List.filled_by(count, i => {
    level = @level_at((F64(i) + rng.float()) / F64(count))
    @gauging(i + 1, level, @flow(level) * (scatter * rng.normal()).exp())
  })
}

// Like `gauge`, but the levels are in no order, and are bunched around those of a few chance
// visits.
pub fn River.gauge_on_visits(
  self,
  visits: Size,
  count: Size,
  scatter: F64,
  edit rng: random.Rng,
) -> List<Gauging> {
  shares = List.filled_by(visits, _ => rng.float())
  List.filled_by(count, i => {
    level = @level_at(shares[i % visits] + 0.01 * rng.normal())
    @gauging(i + 1, level, @flow(level) * (scatter * rng.normal()).exp())
  })
}

// On the logarithmic scale, `share` is 0 at the river's low level and 1 at its high one.
pub fn River.level_at(self, share: F64) -> F64 {
  (@zero + (@low - @zero) * ((@high - @zero) / (@low - @zero)).pow(share)).round_to(3)
}

pub fn rate(river: River, gaugings: [Gauging]) -> Rating { Rating.of(gaugings, river.zero) }

// The plain river's exponent is 1.8.
pub fn bending_at(level: F64, exponent: F64) -> River {
  River { ..plain, changes: [Change { level, exponent }] }
}

// A river's usual levels, and the flood or drought levels beyond its outermost break.
pub data Extreme { usual: River, beyond: River }

pub fn in_flood(river: River) -> Extreme {
  Extreme { usual: River { ..river, high: 1.75 }, beyond: River { ..river, low: 1.9, high: 5.0 } }
}

pub fn in_drought(river: River) -> Extreme {
  level = river.changes[0].level
  Extreme {
    usual: River { ..river, low: level + 0.05 },
    beyond: River { ..river, high: level - 0.05 },
  }
}

// Returns 30 usual gaugings with this scatter, and then four to six beyond them that scatter by 2%.
// Those fall where they may, so often one of them lies apart.
pub fn Extreme.gauge(self, scatter: F64, seed: Int) -> List<Gauging> {
  var rng = random.new(seed)
  count = rng.between(4, 6)
  beyond = @beyond.gauge_on_visits(count, count, 0.02, edit rng)
  @usual.gauge(30, scatter, rng.below(1_000_000)) + beyond
}

// What a bad flow is multiplied by, to be out by a factor of 2 to 20, either way.
pub fn draw_gross_factor(edit rng: random.Rng) -> F64 {
  (2.0 * 10.0.pow(rng.float())).powi(if rng.chance(0.5) { 1 } else { -1 })
}

// The same for a factor of `least` to `most`, but with the small errors far more likely.
pub fn draw_factor(least: F64, most: F64, edit rng: random.Rng) -> F64 {
  log_error = least.ln() * (most.ln() / least.ln()).pow(rng.float())
  (if rng.chance(0.5) { log_error } else { -log_error }).exp()
}

pub data Sample { river: River, honest: List<Gauging>, stray: Gauging }

// Draws a river, its gaugings, and a stray whose flow is out by a factor of 1.1 to 20, either way.
// Drought, the usual levels and flood are about equally likely places for it.
pub fn draw_sample(seed: Int) -> Sample {
  var rng = random.new(seed)
  all = [plain, weir, flood, weir_and_flood, compound]
  river = all[rng.below(all.size)]
  visits = if rng.chance(0.5) { rng.between(4, 8) } else { 40 }
  honest = river.gauge_on_visits(visits, rng.between(20, 40), 0.05 * rng.float(), edit rng)
  shares = [-0.4 * rng.float(), rng.float(), 1.0 + 0.4 * rng.float()]
  level = river.level_at(shares[rng.below(shares.size)])
  factor = draw_factor(1.1, 20.0, edit rng)
  Sample { river, honest, stray: river.gauging(99, level, river.flow(level) * factor) }
}

// Stands in for Python in tests that rate hundreds of rivers, where its calls take most of the
// time.
pub data QuickRegression {}

pub QuickRegression is Regression {
  fn least_squares(self, xs: [F64], ys: [F64]) -> Line {
    Sums.of(List.filled_by(xs.size, i => Point { x: xs[i], y: ys[i] })).line()
  }
}
