// Finds which diagonal of a Bayer mosaic has the greens.
//
// A green is nearly equal to its diagonal neighbors, while a red seldom is to the blues around it.
// Each place gets one vote, since in a sum a few sharp edges would outweigh the rest. A wrong
// answer only makes a frame pack less well.

import ./pgm { Depth, Shape }

// The first or the second column.
pub type Parity = Int where 0 <= it <= 1

pub type Votes { balance: i128 }

pub fn Votes.new() -> Votes { Votes { balance: 0 } }

// Takes two rows of a frame of this shape, of which the first is an even one.
pub fn Votes.add(edit self, rows: [u8], shape: Shape) {
  require rows.size == 2 * shape.row_bytes()

  (upper, lower) = (rows[..shape.row_bytes()], rows[shape.row_bytes()..])
  var balance = 0
  for x in 0..shape.width - 2 by 2 {
    balance += (
      contrast(upper, lower, x, shape.depth) - contrast(lower, upper, x, shape.depth)
    ).sign()
  }

  @balance += balance
}

// The column of the first green in row 0.
pub fn Votes.green_corner(self) -> Parity {
  if @balance < 0 { 0 } else { 1 }
}

// How far columns x and x + 2 of one row are from the pixel between them in the other.
inline fn contrast(outer: [u8], inner: [u8], x: Size, depth: Depth) -> Int {
  middle = level_in(inner, x + 1, depth)
  (level_in(outer, x, depth) - middle).abs() + (level_in(outer, x + 2, depth) - middle).abs()
}

inline fn level_in(row: [u8], x: Size, depth: Depth) -> Int {
  if depth == 1 { row[x] } else { row.load_be16(2 * x) }
}
