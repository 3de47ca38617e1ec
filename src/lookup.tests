import ./fixtures { square }

fn levels(request: Request) -> List<F64> { Lookup.of(square(), request).rows.map(row => row.level) }

test "by default, round steps cover the measured range" {
  lookup = Lookup.of(square(), Request {})
  expect lookup.rows.size == 13 and lookup.places == 1 and lookup.digits == 4
  expect lookup.rows[0]
    == Row { level: 0.2, reading: Reading { flow: 0.04, is_extrapolated: true } }
  expect lookup.rows[11]
    == Row { level: 2.4, reading: Reading { flow: 5.76, is_extrapolated: false } }
  expect lookup.rows[12]
    == Row { level: 2.6, reading: Reading { flow: 6.76, is_extrapolated: true } }
}

test "the rows are at the levels that were asked for" {
  expect levels(Request { from: 0.0, to: 0.3, step: 0.1 }) == [0.0, 0.1, 0.2, 0.3]
  expect levels(Request { from: 0.25, to: 2.0, step: 1.0 }) == [0.25, 1.25]
  expect levels(Request { from: -0.3, to: 0.1, step: 0.1 }) == [-0.3, -0.2, -0.1, 0.0, 0.1]
  expect levels(Request { step: 1.0 }) == [0.0, 1.0, 2.0, 3.0]
  expect levels(Request { to: 0.5, step: 0.1 }) == [0.3, 0.4, 0.5]
  expect levels(Request { from: 1.234, to: 1.234 }) == [1.234]
  expect levels(Request { from: 7.0 }) == [7.0]
  expect levels(Request { to: 0.1 }) == [0.1]
}

test "a row at the very end of the measured range isn't marked, though 49 * 0.05 is above 2.45" {
  rows = Lookup.of(square(), Request { from: 0.0, to: 2.5, step: 0.05 }).rows
  measured = rows.filter(row => not row.reading.is_extrapolated).map(row => row.level)
  expect measured.first() == 0.3 and measured.last() == 2.45
}

test "a fine step gets enough digits to show the rise" {
  lookup = Lookup.of(square(), Request { from: 2.0, to: 2.000_02, step: 0.000_01 })
  expect lookup.rows.map(row => row.reading.flow) == [4.0, 4.000_04, 4.000_08]
}

test "a table that can't be made is refused" {
  expect levels(Request { from: 2.0, to: 1.0 }) fails LookupError.backward
  expect levels(Request { step: 1e-9 }) fails LookupError.too_long
  expect levels(Request { from: 0.0, to: 1e6, step: 1.0 }) fails LookupError.too_long
  expect levels(Request {
    from: 1.0,
    to: 1.0.nextafter(2.0),
    step: 1e-17,
  }) fails LookupError.too_fine

  expect levels(Request { to: 1e200 }) fails LookupError.too_high
}
