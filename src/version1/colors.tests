import random
import ../pgm { Shape }

// Returns the largest code in the last row of other colors, when recent errors have been small.
// The first two columns and the last two are left out, since they lack neighbors.
fn worst_code(green_at: fn(Int, Int) -> Int, color_at: fn(Int, Int) -> Int) -> u16 {
  var planes = Mosaic(Shape { width: 40, height: 8, depth: 2 }, 1)
  for y in 0..8 {
    for i in 0..20 {
      planes.greens.row(y)[i] = u16(green_at(2 * i + 1 - y % 2, y))
      planes.colors.row(y)[i] = u16(color_at(2 * i + y % 2, y))
    }

    mosaic.fill_margins(edit planes.greens.padded_row(y), 20)
    mosaic.fill_margins(edit planes.colors.padded_row(y), 20)
  }

  var history = History(planes.colors.stride()), expected = Forecast(20)
  var codes = List.filled(20, u16(0))
  for _ in 0..20 { history.errors.add_row(codes) }
  for y in [4, 6] { history.forecast_row(planes, y, edit expected) }
  expected.find_codes(planes.colors.row(6), 0, 65_535, edit codes)
  codes[2..18].max() else 0
}

test "a flat area is predicted exactly, whatever its color" (green: u16, color: u16) {
  expect worst_code((_, _) => green, (_, _) => color) == 0
}

test "an edge that no red has reached yet is foreseen from the greens" {
  // Red is half as strong as green, so it jumps by 4,000.
  expect worst_code(
    (_, y) => if y < 5 { 2000 } else { 10_000 },
    (_, y) => if y < 5 { 1000 } else { 5000 },
  ) < 20
}

test "detail that's random from one column to the next is foreseen from the greens" {
  var rng = random.new(1)
  light = List.filled_by(41, _ => 2000 + 2 * rng.below(4000))
  expect worst_code((x, _) => light[x], (x, _) => light[x] / 2) < 200
}

test "green is estimated along an edge, and not across it" {
  var estimate = [F32(0)]
  interpolate([1000], [1000, 9000], [1000], edit estimate)
  expect 1000.0 <= estimate[0] < 1050.0
}
