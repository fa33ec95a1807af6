import random

// Returns the codes of the last row of reds, and checks that each row's codes give its ranks back.
fn last_codes(
  width: Width,
  green_at: fn(Int, Int) -> Int,
  red_at: fn(Int, Int) -> Int,
) -> List<u16> {
  var known = Greens(width, 1, [94; 64])
  var packing = Colors(width, 0, [94; 64])
  var unpacking = Colors(width, 0, [94; 64])
  layout = packing.layout
  var codes = List.filled(layout.span(), u16(0))
  for y in 0..40 {
    known.next_row()
    for x in known.first_column()..width by 2 {
      known.row.steps()[layout.place(x / 2)] = u16(green_at(x, y))
    }

    known.find_codes(edit codes)
    if y % 2 == 0 { continue }

    packing.next_row()
    unpacking.next_row()
    for i in 0..layout.size {
      packing.row.steps()[layout.place(i)] = u16(red_at(2 * i, y - 1))
    }

    packing.find_codes(known, edit codes)
    layout.fill_padding(edit codes, 0)
    unpacking.find_ranks(known, codes)
    expect unpacking.row.steps() == packing.row.steps()

    // The coders would find the scales, which here say that the noise is about 10 ranks.
    packing.scales.find_row((_, edit row) => row.fill(24_000))
    unpacking.scales.find_row((_, edit row) => row.fill(24_000))
  }

  List.filled_by(layout.size, i => codes[layout.place(i)])
}

type SmallWidth = Int where 2 <= it <= 300

test "any ranks come back from their codes" (width: SmallWidth, highest: u16, seed: u16) {
  var rng = random.new(seed)
  ranks = List.filled_by(40 * width, _ => rng.below(Int(highest) + 1))
  _ = last_codes(width, (x, y) => ranks[y * width + x], (x, y) => ranks[y * width + x])
}

test "a flat area is predicted exactly, whatever its color" (green: u16, red: u16) {
  expect last_codes(20, (_, _) => green, (_, _) => red).all(code => code == 0)
}

test "a rise that no red has reached yet is foreseen from the greens, however strong red is" {
  quarters = each(1, 2, 5)

  // From one row of reds to the next, they rise by at least 40.
  codes = last_codes(1280, (_, y) => 2000 + 80 * y, (_, y) => (2000 + 80 * y) * quarters / 4)
  expect codes.all(code => code <= 2)
}

test "green is estimated along an edge, and not across it" {
  level = List.filled(lane_count, u16(1000))
  var estimates = List.filled(lane_count, u16(0))
  interpolate(level, level + List.filled(lane_count, u16(9000)), level, edit estimates)
  expect estimates == level
}
