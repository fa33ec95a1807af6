import ../pgm { Shape }

// Returns the sum of the codes in the last row of greens, when recent errors have been small.
fn last_row_error(level_at: fn(Int, Int) -> Int) -> Int {
  var plane = Plane(Shape { width: 40, height: 9, depth: 2 }, 0)
  for y in 0..9 {
    for i in 0..20 { plane.row(y)[i] = u16(level_at(2 * i + y % 2, y)) }
    mosaic.fill_margins(edit plane.padded_row(y), 20)
  }

  var errors = RecentErrors(plane.stride()), expected = Forecast(20)
  var codes = List.filled(20, u16(0))
  for _ in 0..20 { errors.add_row(codes) }
  forecast_row(plane, 8, errors, edit expected)
  expected.find_codes(plane.row(8), plane.row(8)[0], 65_535, edit codes)
  codes.sum(code => Int(code))
}

fn dark_or_bright(is_bright: Bool) -> Int {
  if is_bright { 9000 } else { 500 }
}

test "a flat area is predicted exactly, however bright it is" (level: u16) {
  expect last_row_error((_, _) => level) == 0
}

test "a sharp edge is followed exactly, upright or on either diagonal" {
  slope = each(-1, 0, 1)
  column = each(19, 20)
  expect last_row_error((x, y) => dark_or_bright(x > column + slope * (y - 8))) == 0
}

test "level stripes are followed exactly" { expect last_row_error((_, y) => 100 * y * y) == 0 }
