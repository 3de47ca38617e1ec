// Small things that the tests of several modules share. Invented rivers are in rivers.tests.
import ./curve { Curve, Node }
import ./gaugings
import ./rating { Rating }

pub const single_curve: [u8] = embed "../examples/single-curve.csv"

// Flow is level^2, measured from 0.3 to 2.45.
pub fn square() -> Curve {
  nodes = [0.3, 2.45].map(level => Node { level, log_flow: 2.0 * level.ln() })
  Curve.through(nodes, 0.0) else panic("it rises")
}

pub fn number(word: Str) -> F64 { word.to_float() else panic("{word} isn't a number") }

pub fn rate_csv(text: Str, zero_level: F64 = 0.0) -> Rating {
  Rating.of(gaugings.parse(text, zero_level), zero_level)
}
