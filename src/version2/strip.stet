// Packs one strip of rows, which depends on no other. The greens go first: each row of reds or
// blues follows the row of greens below it. So only a few rows are ever held.
//
// A packed strip is a byte for the column of its first green, a byte for each lane's seed, and then
// the encoder's blocks. If that would be larger than its pixels, it's a 2 and then those pixels.

import crc
import ../bayer { Parity }
import ../coding
import ../damage { Damage, max_pixels_per_byte }
import ../levels { Levels, Uncounted, level_count }
import ../pgm { Outline, Shape }
import ../source { Source }
import ../written { Written }
import ./colors { Colors }
import ./decoder { Decoder }
import ./encoder { Encoder, usual_block_size }
import ./greens { Greens }
import ./lanes { Layout, lane_count }
import ./odds { Seeds }

// The first byte of a strip whose pixels aren't coded.
const uncoded_mark: u8 = 2

// Pixels come and go in pieces of about this many bytes, which stay in a core's own cache.
const usual_piece_size = 128 * 1024

// Whether a strip of this shape can be packed at all.
pub fn fits(shape: Shape) -> Bool { shape.depth == 2 and 2 <= shape.width <= lanes.max_width }

// Only tests pass other sizes than the usual ones. The size of a block is part of the format.
pub data Chunking { block: Size = usual_block_size, piece: Size = usual_piece_size }
  where 0 < block <= usual_block_size

// Returns the CRC-32 of the pixels, and the packed strip. `strip` says where in the file they lie.
// Fails if one has a level that isn't among `levels`.
pub fn pack(
  raw: Source,
  strip: Outline,
  corner: Parity,
  levels: Levels,
  chunking: Chunking = Chunking {},
) -> (u32, List<u8>) {
  require fits(strip.shape), strip.pixels_end <= raw.size
  claim if succeeds {
    raw.has_checksum(strip.pixels_start, strip.pixels_end, result.0)
      and max_pixels_per_byte * result.1.size >= strip.shape.pixel_count()
  }

  shape = strip.shape
  var piece = Piece(shape, chunking.piece)
  raw.read(strip.pixels_start, edit piece.rows(piece.row_count))
  seeds = find_seeds(piece.row(0), shape, levels)
  var output = concat([[u8(corner)], seeds]), checksum = u32(0)
  output.reserve(shape.byte_count())
  var planes = Planes(shape, corner, seeds)
  var coder = Encoder(planes.codes.size, chunking.block, output)
  var top: Size = 0
  proof crc.crc32_of_concatenation(0, [], [])
  while top < shape.height {
    invariant top <= shape.height, piece.shape == shape
    invariant coder.total == max(2 * top - 1, 0) * planes.span(),
      planes.span() == lanes.span_for(shape.width)
    invariant raw.has_checksum(
      strip.pixels_start,
      strip.pixels_start + top * shape.row_bytes(),
      checksum,
    )
    invariant every bytes: List<u8> {
      if top == 0 and raw.holds(bytes) {
        piece.rows(piece.row_count)
          == bytes[strip.pixels_start..][..piece.row_count * shape.row_bytes()]
      }
    }

    count = min(piece.row_count, shape.height - top)
    at = strip.pixels_start + top * shape.row_bytes()
    if top > 0 { raw.read(at, edit piece.rows(count)) }
    checksum = crc.crc32(checksum, piece.rows(count))
    spec end = at + count * shape.row_bytes()
    prove every bytes: List<u8> {
      if raw.holds(bytes) { checksum == crc.crc32_of(0, bytes[strip.pixels_start..end]) }
    } by {
      prove piece.rows(count) == bytes[at..end]
      prove bytes[strip.pixels_start..end] == bytes[strip.pixels_start..at] + bytes[at..end]
      crc.crc32_of_concatenation(0, bytes[strip.pixels_start..at], bytes[at..end])
    }

    for y in top..top + count {
      invariant coder.total == max(2 * y - 1, 0) * planes.span(),
        planes.span() == lanes.span_for(shape.width)

      planes.greens.next_row()
      planes.colors[y % 2].next_row()
      planes.load(y, piece.row(y - top), levels.ranks)
      planes.pack_greens(levels, edit coder)
      if y > 0 { planes.pack_colors(y - 1, levels, edit coder) }
    }

    top += count
  }

  planes.greens.pass_last_row()
  planes.pack_colors(shape.height - 1, levels, edit coder)
  prove coder.total == 2 * shape.height * planes.span(), 2 * planes.span() >= shape.width
  prove coder.total >= shape.pixel_count() by {
    mul_monotonic(shape.width, 2 * planes.span(), shape.height)
  }

  var packed = coder.finish()
  if packed.size <= shape.byte_count() { return (checksum, packed) }

  packed.truncate(1 + shape.byte_count())
  packed[0] = uncoded_mark
  raw.read(strip.pixels_start, edit packed[1..])
  (crc.crc32(0, packed[1..]), packed)
}

// Sees how well each lane's part of the first row follows from the west.
fn find_seeds(row: [u8], shape: Shape, levels: Levels) -> Seeds {
  require fits(shape), row.size >= shape.row_bytes()

  band = 2 * Layout(shape.width, 0).steps
  var seeds: Seeds = [0; lane_count]
  for lane, edit seed in seeds {
    var bits = 0, count = 0
    for x in max(lane * band, 2)..min((lane + 1) * band, shape.width) {
      (rank, west) = (levels.ranks[row.load_be16(2 * x)], levels.ranks[row.load_be16(2 * x - 4)])
      bits += coding.code_of(rank, west).bit_width()
      count += 1
    }

    seed = odds.seed_for(bits, count)
  }

  seeds
}

// Adds the pixels to `output`, which passes them to `put`.
pub fn unpack<E>(
  packed: [u8],
  shape: Shape,
  levels: Levels,
  edit output: Written,
  chunking: Chunking = Chunking {},
  put: fn(Size, [u8]) fails E | Damage,
) fails E | Damage {
  require fits(shape)
  claim output.start == old output.start
  claim if succeeds { output.end == old output.end + shape.byte_count() }

  first = packed.first() else fail Damage.malformed
  if first == uncoded_mark and packed.size == 1 + shape.byte_count() {
    return output.add(packed[1..], put)
  }

  // A rank that has no level becomes 0, which the checksum catches.
  var by_rank = List.filled(level_count, u16(0))
  by_rank[..levels.by_rank.size].copy_from(levels.by_rank)

  corner = Parity.of(first) else fail Damage.malformed
  var seeds: Seeds = [0; lane_count]
  seeds.copy_from(packed.slice(1, 1 + lane_count) else fail Damage.malformed)
  var planes = Planes(shape, corner, seeds), piece = Piece(shape, chunking.piece)
  var coder = Decoder(planes.codes.size, chunking.block, packed[1 + lane_count..])
  planes.unpack_greens(edit coder)
  var top: Size = 0
  while top < shape.height {
    invariant top <= shape.height, output.end == old output.end + top * shape.row_bytes()

    count = min(piece.row_count, shape.height - top)
    for y in top..top + count {
      if y + 1 < shape.height {
        planes.unpack_greens(edit coder)
      } else {
        planes.greens.pass_last_row()
      }

      planes.unpack_colors(y, edit coder)
      planes.store(y, edit piece.row(y - top), by_rank)
    }

    output.add(piece.rows(count), put)
    top += count
  }

  coder.finish()
}

// Holds `row_count` rows of a strip's pixels. A row's padding runs over into the next row, or into
// spare bytes after the last.
type Piece { shape: Shape, row_count: Size, bytes: List<u8> }
  where fits(shape),
    0 < row_count <= shape.height,
    bytes.size == (row_count - 1) * shape.row_bytes() + 4 * lanes.span_for(shape.width)

fn Piece.new(shape: Shape, size: Size) -> Piece {
  require fits(shape)
  claim result.shape == shape

  row_count = min(max(size / shape.row_bytes(), 1), shape.height)
  spare = 4 * Layout(shape.width, 0).span() - shape.row_bytes()
  Piece { shape, row_count, bytes: List.filled(row_count * shape.row_bytes() + spare, 0) }
}

fn Piece.row(self, index: Size) -> edit [u8] {
  require index < @row_count

  @bytes[index * @shape.row_bytes()..]
}

// The pixels of its first rows.
fn Piece.rows(self, count: Size) -> edit [u8] {
  require count <= @row_count

  @bytes[..count * @shape.row_bytes()]
}

// Even rows have one of the other colors, and odd rows the other. `codes` is scratch space.
type Planes { greens: Greens, colors: [Colors; 2], codes: List<u16> }
  where greens.span() == codes.size,
    colors[0].layout.span() == codes.size,
    colors[1].layout.span() == codes.size

fn Planes.span(self) -> Size { @codes.size }

fn Planes.new(shape: Shape, corner: Parity, seeds: Seeds) -> Planes {
  require fits(shape)
  claim result.span() == lanes.span_for(shape.width)

  Planes {
    greens: Greens(shape.width, corner, seeds),
    colors: [Colors(shape.width, 1 - corner, seeds), Colors(shape.width, corner, seeds)],
    codes: List.filled(Layout(shape.width, 0).span(), 0),
  }
}

fn Planes.pack_greens(edit self, levels: Levels, edit coder: Encoder) fails Uncounted {
  require coder.span() == @span()
  proved require coder.is_between_rows()
  claim @span() == old @span(), coder.span() == @span(), coder.is_between_rows()
  claim if succeeds { coder.total == old coder.total + @span() }

  @greens.find_codes(edit @codes)
  levels.check_counted(@greens.row.steps())
  coder.put_row(edit @codes, edit @greens.scales)
}

fn Planes.pack_colors(edit self, y: Size, levels: Levels, edit coder: Encoder) fails Uncounted {
  require coder.span() == @span()
  proved require coder.is_between_rows()
  claim @span() == old @span(), coder.span() == @span(), coder.is_between_rows()
  claim if succeeds { coder.total == old coder.total + @span() }

  edit color = @colors[y % 2]
  color.find_codes(@greens, edit @codes)
  levels.check_counted(color.row.steps())
  coder.put_row(edit @codes, edit color.scales)
}

fn Planes.unpack_greens(edit self, edit coder: Decoder) fails Damage {
  require coder.span() == @span()
  claim @span() == old @span(), coder.span() == @span()

  @greens.next_row()
  coder.read_row(edit @codes, edit @greens.scales)
  @greens.find_ranks(@codes)
}

fn Planes.unpack_colors(edit self, y: Size, edit coder: Decoder) fails Damage {
  require coder.span() == @span()
  claim @span() == old @span(), coder.span() == @span()

  edit color = @colors[y % 2]
  color.next_row()
  coder.read_row(edit @codes, edit color.scales)
  color.find_ranks(@greens, @codes)
}

// The greens have to be at row y.
fn Planes.load(edit self, y: Size, pixels: [u8], ranks: [u16]) {
  require pixels.size >= 4 * @span(), ranks.size == level_count
  claim @span() == old @span()

  edit color = @colors[y % 2]
  if color.first_column == 0 {
    deal(pixels, ranks, edit color.row.steps(), edit @greens.row.steps())
  } else {
    deal(pixels, ranks, edit @greens.row.steps(), edit color.row.steps())
  }
}

// The greens have to be at the row below y.
fn Planes.store(self, y: Size, edit pixels: [u8], by_rank: [u16]) {
  require pixels.size >= 4 * @span(), by_rank.size == level_count

  color = @colors[y % 2]
  if color.first_column == 0 {
    collect(edit pixels, by_rank, color.row.steps(), @greens.one_up.steps())
  } else {
    collect(edit pixels, by_rank, @greens.one_up.steps(), color.row.steps())
  }
}

// The level in a row's even or odd column, for the value that's stored at a place.
spec fn level_for(pixels: [u8], span: Int, place: Int, column: Int) -> Int {
  at = 4 * (place % lane_count * (span / lane_count) + place / lane_count) + 2 * column
  256 * (pixels.get(at) else 0) + (pixels.get(at + 1) else 0)
}

spec fn is_dealt(pixels: [u8], ranks: [u16], even: [u16], odd: [u16], count: Int) -> Bool {
  every place in 0..count {
    even.get(place) == ranks.get(level_for(pixels, even.size, place, 0))
      and odd.get(place) == ranks.get(level_for(pixels, even.size, place, 1))
  }
}

spec fn is_collected(pixels: [u8], by_rank: [u16], even: [u16], odd: [u16], count: Int) -> Bool {
  by_rank.size == level_count
    and count <= even.size
    and odd.size == even.size
    and every place in 0..count {
      level_for(pixels, even.size, place, 0) == by_rank[even[place]]
        and level_for(pixels, even.size, place, 1) == by_rank[odd[place]]
    }
}

// A pixel comes back to its own column, if its level was counted. `by_rank` starts with those of
// `levels`.
pub proof fn pixels_come_back(
  pixels: [u8],
  back: [u8],
  levels: Levels,
  by_rank: [u16],
  even: [u16],
  odd: [u16],
) {
  require levels.by_rank.is_prefix_of(by_rank)
  require is_dealt(pixels, levels.ranks, even, odd, even.size),
    is_collected(back, by_rank, even, odd, even.size)
  claim every place in 0..even.size {
    every column in 0..2 {
      level = level_for(pixels, even.size, place, column)
      if levels.keeps(level) { level_for(back, even.size, place, column) == level }
    }
  }
}

// Deals the ranks of a row's even and odd columns into their lanes.
simd fn deal(pixels: [u8], ranks: [u16], edit even: [u16], edit odd: [u16]) {
  require ranks.size == level_count, odd.size == even.size, pixels.size >= 4 * even.size
  proved require even.size % lane_count == 0
  claim is_dealt(pixels, ranks, even, odd, even.size)

  steps = even.size / lane_count
  for step in 0..steps {
    for lane in 0..lane_count {
      pair = pixels.load_be32(4 * (lane * steps + step))
      even[lane_count * step + lane] = ranks[pair >> 16]
      odd[lane_count * step + lane] = ranks[pair & 0xffff]
    }
  }
}

// Undoes `deal`.
simd fn collect(edit pixels: [u8], by_rank: [u16], even: [u16], odd: [u16]) {
  require by_rank.size == level_count, odd.size == even.size, pixels.size >= 4 * even.size
  proved require even.size % lane_count == 0
  claim is_collected(pixels, by_rank, even, odd, even.size)

  steps = even.size / lane_count
  for step in 0..steps {
    for lane in 0..lane_count {
      invariant is_collected(pixels, by_rank, even, odd, lane_count * step + lane)

      place = lane_count * step + lane
      pair = (u32(by_rank[even[place]]) << 16) | u32(by_rank[odd[place]])
      pixels.store_be32(4 * (lane * steps + step), pair)
    }
  }
}
