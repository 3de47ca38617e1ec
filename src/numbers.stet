// Writes numbers for people to read.
import printf

// Writes at least this many significant digits, with an exponent only for an extreme number.
pub fn significant(number: F64, digits: Int) -> Text {
  require 1 <= digits <= 17

  if number == 0.0 { return "0" }
  if number == F64.infinity() { return "too large" }
  if number.abs().log10().floor().to_int(-6, 14) is some(power) {
    return number.to_fixed(max(digits - 1 - power, 0))
  }

  printf.format_double(number, 'e', digits - 1)
}

test significant {
  0.0, 4       => "0"
  1.5, 4       => "1.500"
  0.012_346, 4 => "0.01235"
  123_456.7, 4 => "123457"
  -2.0, 2      => "-2.0"
  1.5e-20, 3   => "1.50e-20"
}

expect significant(1e200 * 1e200, 4) == "too large"

// Like `significant`, but with zeros in place of any further digits before the decimal point.
pub fn just_significant(number: F64, digits: Int) -> Text {
  require 1 <= digits <= 17

  written = if number.abs() < F64.from_decimal(1, digits) {
    significant(number, digits)
  } else {
    printf.format_double(number, 'e', digits - 1)
  }

  // Rounding can carry into a new digit, as 9.9996 does, so this writes the rounded number afresh.
  significant(written.to_float() else number, digits)
}

test just_significant {
  0.0, 4            => "0"
  1.5, 4            => "1.500"
  10.125, 4         => "10.13"
  9.999_6, 4        => "10.00"
  0.000_999_96, 4   => "0.001000"
  9999.6, 4         => "10000"
  123_456.7, 4      => "123500"
  1.234_56e20, 4    => "1.235e+20"
  F64.infinity(), 4 => "too large"
}
