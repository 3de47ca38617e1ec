// Asks Python's statistics.linear_regression for a straight line. regression.py answers the port.
// Its answers are unchecked, so the rest of the program gets its lines from fit.stet.
import glue

pub data Line { slope: F64, intercept: F64 }

pub fn Line.at(self, x: F64) -> F64 { @intercept + @slope * x }

pub port Regression {
  least_squares(xs: [F64], ys: [F64]) readonly -> Line fails glue.LibraryError
}
