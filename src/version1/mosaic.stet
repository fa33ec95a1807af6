// Holds a strip's ranks as two planes: its greens, and its other colors.
//
// Greens lie on a checkerboard, so each row of pixels gives half of them to each plane. Even rows
// of the second plane have one color and odd rows the other. Which is red doesn't matter.

import ../bayer { Parity, Votes }
import ../damage { Damage }
import ../levels { Levels, Uncounted }
import ../pgm { Depth, Shape, Side }

// Each row is stored with copies of its end values around it, so that predictors can look past the
// sides without a test.
pub const margin = 2

// `width` and `height` are the strip's. `corner` is the column of the plane's first pixel in row 0.
pub type Plane {
  values: List<u16>,
  pub readonly width: Side,
  pub readonly height: Side,
  pub readonly corner: Parity,
} where values.size == stride_for(width) * height

pub fn Plane.new(shape: Shape, corner: Parity) -> Plane {
  claim result.width == shape.width, result.height == shape.height, result.corner == corner

  values = List.filled(stride_for(shape.width) * shape.height, u16(0))
  Plane { values, width: shape.width, height: shape.height, corner }
}

fn stride_for(width: Side) -> Size { width.ceil_div(2) + 2 * margin }

// The size of a row with its margins. If the width is odd, every other right margin is one longer.
pub fn Plane.stride(self) -> Size { stride_for(@width) }

pub fn Plane.first_column(self, y: Size) -> Parity { (y + @corner) % 2 }
pub fn Plane.row_size(self, y: Size) -> Size { (@width + 1 - @first_column(y)) / 2 }

// The number of values above row y.
pub fn Plane.size_above(self, y: Size) -> Size {
  require y <= @height

  y * (@width / 2) + if @width % 2 == 0 { 0 } else { (y + 1 - @corner) / 2 }
}

pub fn Plane.padded_row(self, y: Size) -> edit [u16] {
  require y < @height

  @values.chunk(y, @stride())
}

pub fn Plane.row(self, y: Size) -> edit [u16] {
  require y < @height

  start = y * @stride() + margin
  @values[start..start + @row_size(y)]
}

// Fills the margins of a padded row that holds `size` values.
pub inline fn fill_margins<T: Plain>(edit row: [T], size: Size) {
  require size + 2 * margin <= row.size

  if size == 0 { return }
  (first, last) = (row[margin], row[margin + size - 1])
  row[..margin].fill(first)
  row[margin + size..].fill(last)
}

pub data Mosaic { greens: Plane, colors: Plane }
  where colors.width == greens.width,
    colors.height == greens.height,
    colors.corner == 1 - greens.corner

pub fn Mosaic.has_shape(self, shape: Shape) -> Bool {
  @greens.width == shape.width and @greens.height == shape.height
}

// `green_corner` is the column of the first green in row 0.
pub fn Mosaic.new(shape: Shape, green_corner: Parity) -> Mosaic {
  claim result.has_shape(shape)

  Mosaic { greens: Plane(shape, green_corner), colors: Plane(shape, 1 - green_corner) }
}

pub fn Mosaic.load(edit self, pixels: [u8], shape: Shape, levels: Levels) fails Uncounted {
  require @has_shape(shape), pixels.size == shape.byte_count()

  for y in 0..shape.height {
    row = pixels.chunk(y, shape.row_bytes())
    load_row(row, shape.depth, @greens.first_column(y), levels, edit @greens.row(y))
    load_row(row, shape.depth, @colors.first_column(y), levels, edit @colors.row(y))
  }

  levels.check_counted(@greens.values)
  levels.check_counted(@colors.values)
}

fn load_row(pixels: [u8], depth: Depth, first: Parity, levels: Levels, edit ranks: [u16]) {
  require depth * (2 * ranks.size + first - 1) <= pixels.size

  if depth == 1 {
    for i in 0..ranks.size { ranks[i] = levels.ranks[pixels[2 * i + first]] }
  } else {
    for i in 0..ranks.size { ranks[i] = levels.ranks[pixels.load_be16(4 * i + 2 * first)] }
  }
}

// Fails if a rank has no level.
pub fn Mosaic.store(self, edit pixels: [u8], shape: Shape, levels: Levels) fails Damage {
  require @has_shape(shape), pixels.size == shape.byte_count()

  for y in 0..shape.height {
    edit row = pixels.chunk(y, shape.row_bytes())
    store_row(edit row, shape.depth, @greens.first_column(y), levels, @greens.row(y))
    store_row(edit row, shape.depth, @colors.first_column(y), levels, @colors.row(y))
  }
}

fn store_row(edit pixels: [u8], depth: Depth, first: Parity, levels: Levels, ranks: [u16])
    fails Damage {
  require depth * (2 * ranks.size + first - 1) <= pixels.size

  for i, rank in ranks {
    level = levels.by_rank.get(rank) else fail :malformed
    if depth == 1 {
      pixels[2 * i + first] = u8.of(level) else fail :malformed
    } else {
      pixels.store_be16(4 * i + 2 * first, level)
    }
  }
}

// Finds the column of the first green in row 0, from a sample of the rows.
pub fn find_green_corner(pixels: [u8], shape: Shape) -> Parity {
  require pixels.size == shape.byte_count()

  step = 2 * (shape.width * shape.height).ceil_div(1 << 16)
  var votes = Votes()
  for y in 0..shape.height - 1 by step {
    votes.add(pixels[y * shape.row_bytes()..(y + 2) * shape.row_bytes()], shape)
  }

  votes.green_corner()
}
