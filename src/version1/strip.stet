// Packs one strip of rows, which depends on no other: first all its greens, and then the rest.
//
// A packed strip is one byte for the column of its first green, and then its residuals.

import ../bayer { Parity }
import ./colors
import ../damage { Damage, max_pixels_per_byte }
import ./forecast { Forecast, RecentErrors }
import ./greens
import ../levels { Levels, Uncounted }
import ./mosaic { Mosaic }
import ../pgm { Shape }
import ./residuals

// About the most bytes that packing or unpacking takes. The whole strip is held, with margins for
// each row and a forecast for each column.
pub fn memory_for(shape: Shape) -> Size {
  20 * shape.pixel_count() + 20 * shape.height + 40 * shape.width
}

// `shape` is the strip's own. Fails if it has a level that isn't among `levels`.
pub fn pack(pixels: [u8], shape: Shape, levels: Levels) -> List<u8> fails Uncounted {
  require pixels.size == shape.byte_count(), not levels.by_rank.is_empty()
  claim if succeeds { max_pixels_per_byte * result.size >= shape.pixel_count() }

  corner = mosaic.find_green_corner(pixels, shape)
  var planes = Mosaic(shape, corner), writer = residuals.Writer()
  planes.load(pixels, shape, levels)
  top_rank = levels.top_rank()
  walk(edit planes, (expected, before, edit ranks, edit codes, done) => {
    invariant writer.total() == done

    expected.find_codes(ranks, before, top_rank, edit codes)
    writer.put_row(expected.contexts[..codes.size], codes)
  })

  var packed: List<u8> = [u8(corner)]
  writer.finish(edit packed)
  packed
}

pub fn unpack(packed: [u8], shape: Shape, levels: Levels, edit pixels: [u8]) fails Damage {
  require pixels.size == shape.byte_count(), not levels.by_rank.is_empty()

  first = packed.first() else fail :malformed
  corner = Parity.of(first) else fail :malformed
  var planes = Mosaic(shape, corner), reader = residuals.Reader(packed[1..])
  top_rank = levels.top_rank()
  walk(edit planes, (expected, before, edit ranks, edit codes, _) => {
    reader.read_row(expected.contexts[..codes.size], edit codes)
    expected.find_ranks(codes, before, top_rank, edit ranks)
  })

  if not reader.is_at_end() { fail :malformed }
  planes.store(edit pixels, shape, levels)
}

// Makes each row's forecast, in the order of the format. Packing and unpacking share this, so they
// can't disagree. `code_row` gets the forecast, a stand-in for the rank before the row, and the
// row's ranks and codes. It has to leave both of those filled in. Last comes the number of codes
// before the row, which only `pack`'s proof uses.
inline fn walk<E>(
  edit planes: Mosaic,
  code_row: fn(Forecast, u16, edit [u16], edit [u16], Int) fails E,
) fails E {
  stride = planes.greens.stride()
  var expected = Forecast(stride), codes = List.filled(stride, u16(0))

  var green_errors = RecentErrors(stride)
  for y in 0..planes.greens.height {
    size = planes.greens.row_size(y)
    greens.forecast_row(planes.greens, y, green_errors, edit expected)
    before = if y < 1 { 0 } else { planes.greens.padded_row(y - 1)[0] }
    done = planes.greens.size_above(y)
    code_row(expected, before, edit planes.greens.row(y), edit codes[..size], done)
    mosaic.fill_margins(edit planes.greens.padded_row(y), size)
    green_errors.add_row(codes[..size])
  }

  var histories = [colors.History(stride), colors.History(stride)]
  for y in 0..planes.colors.height {
    size = planes.colors.row_size(y)
    edit history = histories[y % 2]
    history.forecast_row(planes, y, edit expected)
    before = if y < 2 { 0 } else { planes.colors.padded_row(y - 2)[0] }
    done = planes.greens.size_above(planes.greens.height) + planes.colors.size_above(y)
    code_row(expected, before, edit planes.colors.row(y), edit codes[..size], done)
    mosaic.fill_margins(edit planes.colors.padded_row(y), size)
    history.errors.add_row(codes[..size])
  }
}
