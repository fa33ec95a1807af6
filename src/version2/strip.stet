// Packs one strip of rows, which depends on no other. The greens go first: each row of reds or
// blues follows the row of greens below it. So only a few rows are ever held.
//
// A packed strip is a byte for the column of its first green, a byte for each lane's seed, and then
// the encoder's blocks. If that would be larger than its pixels, it's a 2 and then those pixels.

must only panic explicitly

import crc
import ../bayer { Parity }
import ../coding
import ../damage { Damage }
import ../levels { Levels, Uncounted, level_count }
import ../pgm { Shape }
import ./colors { Colors }
import ./decoder { Decoder }
import ./encoder { Encoder, usual_block_size }
import ./greens { Greens }
import ./lanes { Layout, lane_count }
import ./odds { Seeds }

const stored: u8 = 2

// Pixels come and go in pieces of about this many bytes, which stay in a core's own cache.
const usual_piece_size = 128 * 1024

// Whether a strip of this shape can be packed at all.
pub fn fits(shape: Shape) -> Bool { shape.depth == 2 and 2 <= shape.width <= lanes.max_width }

// Only tests pass other sizes than the usual ones. The size of a block is part of the format.
pub data Sizes { block: Size = usual_block_size, piece: Size = usual_piece_size }
  where 0 < block <= usual_block_size

// Returns the CRC-32 of the pixels, and the packed strip. `read` has to fill its buffer with the
// strip's pixels from an offset. Fails if one has a level that isn't among `levels`.
pub fn pack<E>(
  shape: Shape,
  corner: Parity,
  levels: Levels,
  sizes: Sizes = Sizes {},
  read: fn(Size, edit [u8]) fails E,
) -> (u32, List<u8>) fails E | Uncounted {
  require fits(shape)

  var piece = Piece(shape, sizes.piece)
  read(0, edit piece.pixels(0))
  seeds = find_seeds(piece.row(0), shape, levels)
  var output = concat([[u8(corner)], seeds]), checksum = u32(0)
  output.reserve(shape.byte_count())
  var planes = Planes(shape, corner, seeds), coder = Encoder(planes.codes.size, sizes.block, output)
  for y in 0..shape.height {
    if piece.starts_at(y) {
      if y > 0 { read(y * shape.row_bytes(), edit piece.pixels(y)) }
      checksum = crc.crc32(checksum, piece.pixels(y))
    }

    planes.greens.next_row()
    planes.colors[y % 2].next_row()
    planes.load(y, piece.row(y), levels.ranks)
    planes.pack_greens(levels, edit coder)
    if y > 0 { planes.pack_colors(y - 1, levels, edit coder) }
  }

  planes.greens.pass_last_row()
  planes.pack_colors(shape.height - 1, levels, edit coder)
  var packed = coder.finish()
  if packed.size <= shape.byte_count() { return (checksum, packed) }

  packed.truncate(1 + shape.byte_count())
  packed[0] = stored
  read(0, edit packed[1..])
  (crc.crc32(0, packed[1..]), packed)
}

// Sees how well each lane's part of the first row follows from the west.
fn find_seeds(row: [u8], shape: Shape, levels: Levels) -> Seeds {
  require fits(shape), row.size >= shape.row_bytes()

  band = 2 * Layout(shape.width, 0).steps
  var seeds: Seeds = [0; lane_count]
  for lane, edit seed in seeds {
    var bits = 0, count = 0
    for x in max(lane * band, 2)..min((lane + 1) * band, shape.width) {
      (rank, west) = (levels.ranks[row.load_be16(2 * x)], levels.ranks[row.load_be16(2 * x - 4)])
      bits += coding.code_of(rank, west).bit_width()
      count += 1
    }

    seed = odds.seed_for(bits, count)
  }

  seeds
}

// Passes the pixels to `put` in order, with their offsets in the strip, and returns their CRC-32.
pub fn unpack<E>(
  packed: [u8],
  shape: Shape,
  levels: Levels,
  sizes: Sizes = Sizes {},
  put: fn(Size, [u8]) fails E | Damage,
) -> u32 fails E | Damage {
  require fits(shape)

  first = packed.first() else fail Damage.malformed
  if first == stored and packed.size == 1 + shape.byte_count() {
    put(0, packed[1..])
    return crc.crc32(0, packed[1..])
  }

  // A rank that has no level becomes 0, which the checksum catches.
  var by_rank = List.filled(level_count, u16(0)), checksum = u32(0)
  by_rank[..levels.by_rank.size].copy_from(levels.by_rank)

  corner = Parity.of(first) else fail Damage.malformed
  var seeds: Seeds = [0; lane_count]
  seeds.copy_from(packed.slice(1, 1 + lane_count) else fail Damage.malformed)
  var planes = Planes(shape, corner, seeds), piece = Piece(shape, sizes.piece)
  var coder = Decoder(planes.codes.size, sizes.block, packed[1 + lane_count..])
  planes.unpack_greens(edit coder)
  for y in 0..shape.height {
    if y + 1 < shape.height {
      planes.unpack_greens(edit coder)
    } else {
      planes.greens.pass_last_row()
    }

    planes.unpack_colors(y, edit coder)
    planes.store(y, edit piece.row(y), by_rank)
    if y + 1 == shape.height or piece.starts_at(y + 1) {
      put(y.round_down(piece.row_count) * shape.row_bytes(), piece.pixels(y))
      checksum = crc.crc32(checksum, piece.pixels(y))
    }
  }

  coder.finish()
  checksum
}

// Holds `row_count` rows of a strip's pixels. A row's padding runs over into the next row, or into
// spare bytes after the last.
type Piece { shape: Shape, row_count: Size, bytes: List<u8> }
  where fits(shape),
    0 < row_count <= shape.height,
    bytes.size == (row_count - 1) * shape.row_bytes() + 4 * lanes.span_for(shape.width)

fn Piece.new(shape: Shape, size: Size) -> Piece {
  require fits(shape)
  claim result.shape == shape

  row_count = min(max(size / shape.row_bytes(), 1), shape.height)
  spare = 4 * Layout(shape.width, 0).span() - shape.row_bytes()
  Piece { shape, row_count, bytes: List.filled(row_count * shape.row_bytes() + spare, 0) }
}

fn Piece.starts_at(self, y: Size) -> Bool { y % @row_count == 0 }
fn Piece.row(self, y: Size) -> edit [u8] { @bytes[y % @row_count * @shape.row_bytes()..] }

// All the pixels of the piece that has row y.
fn Piece.pixels(self, y: Size) -> edit [u8] {
  require y < @shape.height

  @bytes[..min(@row_count, @shape.height - y.round_down(@row_count)) * @shape.row_bytes()]
}

// Even rows have one of the other colors, and odd rows the other. `codes` is scratch space.
type Planes { greens: Greens, colors: [Colors; 2], codes: List<u16> }
  where greens.span() == codes.size,
    colors[0].layout.span() == codes.size,
    colors[1].layout.span() == codes.size

fn Planes.span(self) -> Size { @codes.size }

fn Planes.new(shape: Shape, corner: Parity, seeds: Seeds) -> Planes {
  require fits(shape)
  claim result.span() == lanes.span_for(shape.width)

  Planes {
    greens: Greens(shape.width, corner, seeds),
    colors: [Colors(shape.width, 1 - corner, seeds), Colors(shape.width, corner, seeds)],
    codes: List.filled(Layout(shape.width, 0).span(), 0),
  }
}

fn Planes.pack_greens(edit self, levels: Levels, edit coder: Encoder) fails Uncounted {
  require coder.span() == @span()
  proved require coder.is_between_rows()
  claim @span() == old @span(), coder.span() == @span(), coder.is_between_rows()

  @greens.find_codes(edit @codes)
  levels.check_counted(@greens.row.steps())
  coder.put_row(edit @codes, edit @greens.scales)
}

fn Planes.pack_colors(edit self, y: Size, levels: Levels, edit coder: Encoder) fails Uncounted {
  require coder.span() == @span()
  proved require coder.is_between_rows()
  claim @span() == old @span(), coder.span() == @span(), coder.is_between_rows()

  edit color = @colors[y % 2]
  color.find_codes(@greens, edit @codes)
  levels.check_counted(color.row.steps())
  coder.put_row(edit @codes, edit color.scales)
}

fn Planes.unpack_greens(edit self, edit coder: Decoder) fails Damage {
  require coder.span() == @span()
  claim @span() == old @span(), coder.span() == @span()

  @greens.next_row()
  coder.read_row(edit @codes, edit @greens.scales)
  @greens.find_ranks(@codes)
}

fn Planes.unpack_colors(edit self, y: Size, edit coder: Decoder) fails Damage {
  require coder.span() == @span()
  claim @span() == old @span(), coder.span() == @span()

  edit color = @colors[y % 2]
  color.next_row()
  coder.read_row(edit @codes, edit color.scales)
  color.find_ranks(@greens, @codes)
}

// The greens have to be at row y.
fn Planes.load(edit self, y: Size, pixels: [u8], ranks: [u16]) {
  require pixels.size >= 4 * @span(), ranks.size == level_count
  claim @span() == old @span()

  edit color = @colors[y % 2]
  if color.first_column == 0 {
    deal(pixels, ranks, edit color.row.steps(), edit @greens.row.steps())
  } else {
    deal(pixels, ranks, edit @greens.row.steps(), edit color.row.steps())
  }
}

// The greens have to be at the row below y.
fn Planes.store(self, y: Size, edit pixels: [u8], by_rank: [u16]) {
  require pixels.size >= 4 * @span(), by_rank.size == level_count

  color = @colors[y % 2]
  if color.first_column == 0 {
    collect(edit pixels, by_rank, color.row.steps(), @greens.one_up.steps())
  } else {
    collect(edit pixels, by_rank, @greens.one_up.steps(), color.row.steps())
  }
}

// Deals the ranks of a row's even and odd columns into their lanes.
simd fn deal(pixels: [u8], ranks: [u16], edit even: [u16], edit odd: [u16]) {
  require ranks.size == level_count, odd.size == even.size, pixels.size >= 4 * even.size

  steps = even.size / lane_count
  for step in 0..steps {
    for lane in 0..lane_count {
      pair = pixels.load_be32(4 * (lane * steps + step))
      even[lane_count * step + lane] = ranks[pair >> 16]
      odd[lane_count * step + lane] = ranks[pair & 0xffff]
    }
  }
}

// Undoes `deal`.
simd fn collect(edit pixels: [u8], by_rank: [u16], even: [u16], odd: [u16]) {
  require by_rank.size == level_count, odd.size == even.size, pixels.size >= 4 * even.size

  steps = even.size / lane_count
  for step in 0..steps {
    for lane in 0..lane_count {
      place = lane_count * step + lane
      pair = (u32(by_rank[even[place]]) << 16) | u32(by_rank[odd[place]])
      pixels.store_be32(4 * (lane * steps + step), pair)
    }
  }
}
