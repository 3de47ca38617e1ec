// The lookup table. Its rows hold the numbers as they're printed, so its claims cover rounding too.
import ./curve { Curve, Reading }
import ./numbers { significant }

pub type Step = F64 where it > 0.0, "has to be above zero"

// What's left out is chosen to cover the measured range in round steps.
pub data Request { from: F64? = none, to: F64? = none, step: Step? = none }

pub data Row { level: F64, reading: Reading }

// Levels are written to `places` decimal places, and flows to `digits` significant digits.
pub data Lookup { rows: List<Row>, places: Places, digits: Int }
pub type Places = Int where 0 <= it <= 100

pub table LookupError | message: Str {
  backward            | "--from is above --to"
  too_long            | "the table would have over a million rows, so choose a larger --step"
  too_fine            | "the table's rows can't be told apart, so choose a larger --step"
  too_high            | "the table's flows are too large to work out, so choose a lower --to"
}

const most_rows = 1_000_000
const usual_rows = 20.0
pub const usual_digits = 4

pub fn Lookup.of(curve: Curve, request: Request) -> Lookup {
  // There are rows, and each has the curve's flow at its level, rounded as it's printed.
  claim if succeeds { result.rows.size > 0 and 4 <= result.digits <= 17 }
  claim if succeeds {
    every row in result.rows {
      significant(curve.read(row.level).flow, result.digits).to_float() is some(flow)
        and identical(flow, row.reading.flow)
    }
  }

  claim if succeeds {
    every row in result.rows {
      row.reading.is_extrapolated == not (curve.lowest() <= row.level <= curve.highest())
    }
  }

  claim if succeeds {
    every i in 1..result.rows.size {
      result.rows[i - 1].level < result.rows[i].level
        and (result.rows[i].level <= curve.zero_level
          or result.rows[i - 1].reading.flow < result.rows[i].reading.flow)
    }
  }

  (levels, places) = choose_levels(curve, request)

  // A fine step needs more digits, or neighboring rows would show the same flow.
  for digits in usual_digits..=17 {
    var rows = List<Row>()
    for level in levels {
      reading = curve.read(level)
      flow = significant(reading.flow, digits).to_float() else fail LookupError.too_high
      rows.push(Row { level, reading: Reading { ..reading, flow } })
    }

    if rises(rows, curve.zero_level) { return Lookup { rows, places, digits } }
  }

  fail LookupError.too_fine
}

fn rises(rows: [Row], zero_level: F64) -> Bool {
  for i in 1..rows.size {
    if not (rows[i - 1].level < rows[i].level) { return false }
    is_dry = rows[i].level <= zero_level
    if not (is_dry or rows[i - 1].reading.flow < rows[i].reading.flow) { return false }
  }

  true
}

// Division can land just short of a whole number of steps, as 0.3 / 0.1 does.
const slack = 1e-6

fn choose_levels(curve: Curve, request: Request) -> (List<F64>, Places) {
  high = request.to else max(curve.highest(), request.from else curve.highest())
  low = request.from else min(curve.lowest(), high)
  if low > high { fail LookupError.backward }
  if low == high { return ([low], places_of(low)) }

  step = request.step else round_step((high - low) / usual_rows)
  places = max(places_of(step), places_of(request.from else 0.0))
  start = request.from else (low / step + slack).floor() * step

  // The table stops short of a level that was asked for, and goes past the top of the measured
  // range.
  steps = (high - start) / step
  whole_steps = if request.to is none { (steps - slack).ceil() } else { (steps + slack).floor() }
  last = whole_steps.to_int(0, most_rows - 1) else fail LookupError.too_long
  var levels = List<F64>()
  for i in 0..=last {
    level = (start + F64(i) * step).to_fixed(places).to_float() else fail LookupError.too_high
    levels.push(level + 0.0)  // This turns -0 into 0.
  }

  (levels, places)
}

// Returns 1, 2 or 5 times a power of ten, and no less than `least`.
fn round_step(least: F64) -> F64 {
  if least == 0.0 { fail LookupError.too_fine }
  power = least.log10().floor().to_int() else fail LookupError.too_high
  for digit in [1, 2, 5] {
    if F64.from_decimal(digit, power) >= least { return F64.from_decimal(digit, power) }
  }

  F64.from_decimal(10, power)
}

fn places_of(number: F64) -> Places {
  (_, power) = number.decimal_digits() else fail LookupError.too_high
  Places.of(max(-power, 0)) else fail LookupError.too_fine
}
