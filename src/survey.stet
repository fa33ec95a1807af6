// The first pass over a frame's file, which finds what has to be known before any strip is packed.

import cores
import ./bayer { Parity, Votes }
import ./levels { Census, Levels }
import ./pgm { Outline }
import ./source { Source }

// Reads little more than the header, which comments can make as long as they like.
pub fn read_outline(file: Source) -> Outline {
  var size = min(4096, file.size)
  loop {
    return pgm.read_outline(file.bytes(0, size), file.size) catch pgm.Problem(problem) {
      if problem is not :bad_header or size == file.size { fail problem }
      size = min(16 * size, file.size)
      continue
    }
  }
}

// Pixels are counted in parts of this many bytes, each on a thread. It's even, as the size of the
// pieces that are read is, so that no pixel is cut in two.
const part_size = 4 << 20

pub fn find_levels(file: Source, outline: Outline) -> Levels {
  part_count = outline.shape.byte_count().ceil_div(part_size)
  starts = List.filled_by(part_count, part => outline.pixels_start + part * part_size)
  nothing: Census = levels.empty_census()
  census = cores.fold(
    starts,
    :any_order,
    nothing,
    start => {
      var occurs: Census = levels.empty_census()
      file.each_piece(start, min(start + part_size, outline.pixels_end), pixels => {
        levels.count(edit occurs, pixels, outline.shape.depth)
      })

      occurs
    },
    (edit all, take part) => levels.merge(edit all, part),
  )

  Levels(census)
}

// Returns the column of the first green, from up to 16 pairs of rows from all over the frame.
pub fn find_green_corner(file: Source, outline: Outline) -> Parity {
  shape = outline.shape
  var votes = Votes()
  for y in 0..shape.height - 1 by 2 * shape.height.ceil_div(32) {
    start = outline.pixels_start + y * shape.row_bytes()
    votes.add(file.bytes(start, start + 2 * shape.row_bytes()), shape)
  }

  votes.green_corner()
}
