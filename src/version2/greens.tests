import random

// Returns the codes of a strip's greens, a row at a time, and checks that they give the ranks back.
fn codes_of(width: Width, height: Size, rank_at: fn(Int, Int) -> Int) -> List<List<u16>> {
  var packing = Greens(width, 1, [94; 64])
  var unpacking = Greens(width, 1, [94; 64])
  var rows = List<List<u16>>()
  for y in 0..height {
    packing.next_row()
    unpacking.next_row()
    layout = packing.layout()
    for i in 0..layout.size {
      packing.row.steps()[layout.place(i)] = u16(rank_at(2 * i + packing.first_column(), y))
    }

    var codes = List.filled(layout.span(), u16(0))
    packing.find_codes(edit codes)
    layout.fill_padding(edit codes, 0)
    unpacking.find_ranks(codes)
    expect unpacking.row.steps() == packing.row.steps()

    // The coders would find the scales, which here say that there's little noise.
    packing.scales.find_row((_, edit row) => row.fill(12_288))
    unpacking.scales.find_row((_, edit row) => row.fill(12_288))
    rows.push(List.filled_by(layout.size, i => codes[layout.place(i)]))
  }

  rows
}

type SmallWidth = Int where 2 <= it <= 300

test "any ranks come back from their codes" (width: SmallWidth, highest: u16, seed: u16) {
  var rng = random.new(seed)
  _ = codes_of(width, 6, (_, _) => rng.below(Int(highest) + 1))
}

test "ranks come back when every other row is one value shorter" {
  var rng = random.new(1)
  _ = codes_of(each(255, 257, 301), 12, (_, _) => rng.below(40))
}

test "a flat area is predicted exactly, after its first value" {
  rows = codes_of(300, 5, (_, _) => 900)
  expect rows.flatten() == [u16(1800)] + List.filled(749, u16(0))
}

test "whichever way stripes run, following them beats averaging the four neighbors" {
  (across, down) = each((1, 0), (1, 1), (1, -1), (0, 1))
  var missed = 0
  for y, row in codes_of(5120, 22, (x, y) => stripes(across * x + down * y)) {
    if y >= 11 { missed += row.sum(code => Int(code) / 2) }
  }

  var averaging_missed = 0
  for y in 11..22 {
    for x in (y + 1) % 2..5120 by 2 {
      around = [(-2, 0), (-1, -1), (0, -2), (1, -1)].sum(((dx, dy)) => {
        stripes(across * (x + dx) + down * (y + dy))
      })

      averaging_missed += (stripes(across * x + down * y) - around / 4).abs()
    }
  }

  expect missed < averaging_missed * 2 / 3
}

fn stripes(distance: Int) -> Int {
  if distance.floor_mod(22) < 11 { 500 } else { 9000 }
}
