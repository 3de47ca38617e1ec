import random
import ./curve { Node }
import ./fixtures { number }
import ./gaugings { Gauging }
import ./lookup { LookupError, Request }
import ./refusals { NotRisingBeside, RatingError, StopsRising }
import ./regression { Regression }
import ./rivers { QuickRegression, River }
import ./stretches { TooFewBeside }

// Works out a printed row such as "1  0.35  0.7  flow = 8.1 * (level - 0.2)^1.8" at a level.
fn printed_flow(row: Str, level: F64) -> F64 {
  words = row.words().list()
  (zero, some(exponent)) = words[9].cut_text(")^") else panic("the row has an exponent")
  depth = if words[8] == "-" { level - number(zero) } else { level + number(zero) }
  number(words[5]) * depth.pow(number(exponent))
}

test "the equations, as they're printed, meet at the printed breakpoints" (seed: u32) {
  river = each(rivers.weir_and_flood, rivers.compound)
  expect_equations_meet(Rating.of(river.gauge(60, 0.02, seed), river.zero).curve)
}

test "the printed equations meet at given breakpoints too, wherever those are" (seed: u32)
    with Regression = QuickRegression {} {
  var rng = random.new(seed)
  river = each(rivers.weir_and_flood, rivers.compound)
  gaugings = river.gauge(40, 0.0, seed)
  given_levels = [rng.between(1, 15), rng.between(24, 38)].map(i => gaugings[i].level)
  curve = Rating.of(gaugings, river.zero, given_levels).curve
  expect given_levels.all(level => curve.breakpoints().has(level))
  expect_equations_meet(curve)
}

test "a steep flood segment's equation meets the one below, with levels in millimeters" {
  nodes: List<Node> = [
    Node { level: 356.0, log_flow: -1.3 },
    Node { level: 1800.0, log_flow: 2.9 },
    Node { level: 3295.0, log_flow: 10.9 },
  ]
  expect_equations_meet(Curve.through(nodes, 200.0) else panic("it rises"))
}

test "the printed equations meet, in any units and however steep they are" (seed: u32) {
  var rng = random.new(seed), depth = 10.0.pow(8.0 * rng.float() - 4.0)
  var nodes: List<Node> = [Node { level: 1.0 + depth, log_flow: 5.0 * rng.normal() }]
  for i in 0..rng.between(2, 4) {
    rise = 0.1 + rng.float()
    exponent = 0.1 * 300.0.pow(rng.float())
    depth *= rise.exp()
    nodes.push(Node { level: 1.0 + depth, log_flow: nodes[i].log_flow + exponent * rise })
  }

  expect_equations_meet(Curve.through(nodes, 1.0) else panic("it rises"))
}

fn expect_equations_meet(curve: Curve) {
  text = equations(curve)
  rows = text.lines().filter(line => line.contains("flow ="))
  for i in 1..rows.size {
    level = number(rows[i].words().list()[1])
    expect (printed_flow(rows[i - 1], level) / printed_flow(rows[i], level)).is_near(1.0, 1e-4)
    expect (printed_flow(rows[i], level) / curve.read(level).flow).is_near(1.0, 1e-4)
  }
}

test "the order of the gaugings makes no difference" (seed: u32) {
  var gaugings = rivers.weir.gauge(30, 0.05, seed), rng = random.new(seed)
  in_order = report_on(gaugings, rivers.weir.zero)
  rng.shuffle(edit gaugings)
  expect report_on(gaugings, rivers.weir.zero) == in_order
}

fn report_on(gaugings: [Gauging], zero_level: F64, given_levels: [F64] = []) -> Text {
  rating = Rating.of(gaugings, zero_level, given_levels)
  report(rating, Lookup.of(rating.curve, Request {}))
}

const zero_warning_start =
  "Check --zero: fewer breakpoints fit these gaugings about as well if flow stops at level "

// Rates the gaugings afresh with this zero level. Returns how many breakpoints the report has, and
// the level that it suggests instead.
fn breaks_and_advice(gaugings: [Gauging], zero_level: F64) -> (Size, F64?) {
  shifted = gaugings.map(each => Gauging(each.line, each.level, each.flow, zero_level))
  rating = Rating.of(shifted, zero_level)
  text = report(rating, Lookup.of(rating.curve, Request {}))
  expect text.contains("with no flow at level {zero_level}\n")
  (_, after) = text.cut_text(zero_warning_start)
  (rating.breaks.size, after.map(rest => number(rest.cut_text(".\n\nEquations").0)))
}

// Returns how many of 100 samples get a false break from a zero level that's 1 to 8 cm out, and the
// seeds of those among them that get no warning.
fn faked_and_missed(river: River) -> (Int, List<Int>) {
  var faked = 0, missed = List<Int>()
  for seed in 0..100 {
    var rng = random.new(seed)
    gaugings = river.gauge(rng.between(20, 40), 0.02 * rng.float(), seed)
    error = F64(rng.between(1, 8) * if rng.chance(0.5) { 1 } else { -1 }) / 100.0
    (count, advice) = breaks_and_advice(gaugings, river.zero + error)
    if count <= river.changes.size { continue }
    faked += 1
    if advice is some(level) {
      expect level.is_near(river.zero, 0.02)
      expect breaks_and_advice(gaugings, level).0 == river.changes.size
    } else {
      missed.push(seed)
    }
  }

  (faked, missed)
}

test "a false break from a wrong zero level gets a warning, whose level takes the break away"
    with Regression = QuickRegression {} {
  set_time_limit(120s)
  expect faked_and_missed(rivers.plain) == (90, [35, 36])
  expect faked_and_missed(rivers.weir) == (36, [35, 36])
  expect faked_and_missed(rivers.flood) == (69, [])
}

test "clear real breaks get no warning" with Regression = QuickRegression {} {
  set_time_limit(120s)
  river = each(rivers.weir, rivers.flood, rivers.weir_and_flood, rivers.compound)
  gaugings = river.gauge(40, each(0.0, 0.02), each(0..20))
  expect breaks_and_advice(gaugings, river.zero) == (river.changes.size, none)
}

// Ways to get from one gauging to the next.
type Oddity = ordinary | repeat | next_float | flat | falling | leap | wild_flow | wild_level

test "odd gaugings are rated or refused, and never crash or fail Python's checks" (seed: u32) {
  set_time_limit(120s)
  try_odd_gaugings(seed)
}

test "a departure too large for a percentage is still labeled" { try_odd_gaugings(40) }

test "odd gaugings with given breakpoints are rated or refused too" (seed: u32) {
  set_time_limit(120s)
  try_odd_gaugings(seed, 1 + Int(seed) % 2)
}

fn try_odd_gaugings(seed: u32, given_count: Size = 0) {
  var rng = random.new(seed)
  for _ in 0..10 {
    var gaugings = List<Gauging>(), level = 10.0.powi(rng.between(-3, 3)), flow = 1.0
    oddities = rng.sample(Oddity.all, rng.between(1, 3))
    for line in 1..rng.between(3, 40) {
      match if rng.chance(0.3) { Oddity.ordinary } else { oddities[rng.below(oddities.size)] } {
        :ordinary => {
          level *= 1.1
          flow *= 1.2
        }
        :repeat => {}
        :next_float => {
          level = level.nextafter(F64.infinity())
          flow *= 1.1
        }
        :flat => level *= 1.1
        :falling => {
          level *= 1.1
          flow /= 1.1
        }
        :leap => {
          level *= 1.001
          flow *= 100.0
        }
        :wild_flow => gaugings.push(Gauging(line, level, 10.0.powi(rng.between(-300, 300)), 0.0))
        :wild_level => gaugings.push(Gauging(line, 10.0.powi(rng.between(-300, 300)), flow, 0.0))
      }

      gaugings.push(Gauging(line, level, flow, 0.0))
    }

    given_levels = List.filled_by(given_count, _ => {
      gauged = gaugings[rng.below(gaugings.size)].level
      [gauged, gauged.nextafter(0.0), 1.01 * gauged][rng.below(3)]
    })

    text = report_on(gaugings, 0.0, given_levels) catch e {
      expect e is RatingError(_) | StopsRising(_) | LookupError(_)
        or (given_count > 0 and e is TooFewBeside(_) | NotRisingBeside(_))
      continue
    }

    expect not text.contains("NaN") and not text.contains("inf")
  }
}
