// Packs a whole PGM file, with its strips on separate threads, and unpacks it again.
//
// In a packed file, a *block* is a varint for its size and then that many bytes:
//
//   4 bytes   "RPK" and the format's version
//   block     the PGM file's header
//   block     whatever followed its pixels
//   block     a bitmap of the levels that occur
//   varint    the number of rows in each strip but the last
//   for each strip,
//     4 bytes   the CRC-32 of its original pixels, little-endian
//     block     the packed strip
//   4 bytes   the CRC-32 of everything above

import cores
import crc
import cursor
import leb128
import ./damage { Damage }
import ./levels { Levels }
import ./pgm { Outline, Shape, Side }
import ./source { Source }
import ./survey
import ./version1/residuals
import ./version1/strip as version1
import ./version2/strip as version2

const magic = "RPK"

// The versions differ only in how a strip is packed.
table Version | byte: u8 {
  one         | 1
  two         | 2
}

// Version 2 is several times as fast. But it has only 16-bit pixels, and would waste room on a
// frame that's too small to fill its lanes.
fn version_for(shape: Shape) -> Version {
  if version2.fits(shape) and shape.width >= 1024 and shape.height >= 16 { :two } else { :one }
}

// Each strip has to learn the picture afresh, and has nothing above its first rows. At this size
// that costs little, and a frame still has enough strips to share out.
const strip_pixels = 1 << 20
const min_strip_rows = 16

// Passes `put` each piece of the packed file in order, with its offset, and returns the file's
// size. The strips depend on the frame alone and never on the threads, so the result doesn't
// either.
pub fn pack<E: Copy>(
  raw: Source,
  outline: Outline,
  put: concurrent fn(Size, [u8]) fails E,
) -> Size {
  strip_rows = max(strip_pixels.ceil_div(outline.shape.width), min_strip_rows)
  pack_as(raw, outline, version_for(outline.shape), strip_rows, put)
}

fn pack_as<E: Copy>(
  raw: Source,
  outline: Outline,
  version: Version,
  strip_rows: Side,
  put: concurrent fn(Size, [u8]) fails E,
) -> Size {
  shape = outline.shape
  found = survey.find_levels(raw, outline)
  corner = if version is :two { survey.find_green_corner(raw, outline) } else { 0 }

  var front = concat([magic, [version.byte]]), written = Written {}
  cursor.put_length_prefixed(edit front, raw.bytes(0, outline.pixels_start))
  cursor.put_length_prefixed(edit front, raw.bytes(outline.pixels_end, raw.size))
  cursor.put_length_prefixed(edit front, found.bitmap())
  leb128.put(edit front, u64(strip_rows))
  written.add(front, put)

  indexes = List.filled_by(shape.height.ceil_div(strip_rows), index => index)
  written = cores.fold(
    indexes,
    :in_order,
    written,
    index => {
      (part, y) = (strip_shape(shape, strip_rows, index), index * strip_rows)
      start = outline.pixels_start + y * shape.row_bytes()
      match version {
        :one => {
          pixels = raw.bytes(start, start + part.byte_count())
          (crc.crc32(0, pixels), version1.pack(pixels, part, found))
        }
        :two => version2.pack(part, (corner + y) % 2, found, read: (at, edit piece) => {
          raw.read(start + at, edit piece)
        })
      }
    },
    (edit so_far, take strip) => so_far.add_strip(strip.0, strip.1, put),
  )

  checksum = written.checksum
  written.add(checksum.le_bytes(), put)
  written.size
}

// The size and the checksum of the part of a packed file that has been written.
type Written { size: Size = 0, checksum: u32 = 0 }

fn Written.add<E>(edit self, bytes: [u8], put: fn(Size, [u8]) fails E) {
  put(@size, bytes)
  @size += bytes.size
  @checksum = crc.crc32(@checksum, bytes)
}

fn Written.add_strip<E>(edit self, checksum: u32, bytes: [u8], put: fn(Size, [u8]) fails E) {
  var lead = checksum.le_bytes().list()
  leb128.put(edit lead, u64(bytes.size))
  @add(lead, put)
  @add(bytes, put)
}

fn strip_shape(whole: Shape, strip_rows: Side, index: Size) -> Shape {
  Shape { ..whole, height: min(strip_rows, whole.height - index * strip_rows) }
}

// A packed file whose checksum is right. `raw_size` is the size of the file that was packed.
pub type Contents {
  version: Version,
  header: List<u8>,
  trailer: List<u8>,
  levels: Levels,
  strips: List<PackedStrip>,
  pub readonly raw_size: Size,
}

// Its bytes are `from..to` in the packed file, and its pixels start at `raw_start` in the other.
type PackedStrip { shape: Shape, checksum: u32, from: Size, to: Size, raw_start: Size }

// Reads the whole file, and keeps all but the strips' bytes.
pub fn read_contents(packed: Source) -> Contents {
  if packed.bytes(0, min(magic.size, packed.size)) != magic.bytes { fail Damage.not_packed }
  if packed.size < 8 { fail Damage.bad_checksum }

  // Whatever else is wrong, a wrong checksum is the likelier cause.
  var input = Input { packed, end: packed.size - 4 }
  contents = parse_contents(edit input) catch Damage(damage) {
    input.finish()
    fail damage
  }

  input.finish()
  contents
}

fn parse_contents(edit input: Input) -> Contents {
  byte = input.bytes(magic.size + 1)[magic.size]
  version = Version.all.first_where(known => known.byte == byte) else fail Damage.newer_version
  header = input.block()
  trailer = input.block()
  found = Levels.from_bitmap(input.block()) else fail Damage.malformed
  strip_rows = Side.of(input.varint()) else fail Damage.malformed
  (shape, header_size) = pgm.read_header(header) catch _ { fail Damage.malformed }
  if header_size != header.size { fail Damage.malformed }
  if version is :two and not version2.fits(shape) { fail Damage.malformed }

  var strips = List<PackedStrip>()
  for index in 0..shape.height.ceil_div(strip_rows) {
    part = strip_shape(shape, strip_rows, index)
    checksum = input.bytes(4).load_le32(0)
    size = input.varint()
    input.skip(size)

    // This comes before any memory is set aside for the pixels.
    if size < part.width * part.height / residuals.max_codes_per_byte { fail Damage.malformed }
    raw_start = header.size + index * strip_rows * shape.row_bytes()
    strips.push(PackedStrip {
      shape: part,
      checksum,
      from: input.at - size,
      to: input.at,
      raw_start,
    })
  }

  if input.at != input.end { fail Damage.malformed }
  raw_size = header.size + shape.byte_count() + trailer.size
  Contents { version, header, trailer, levels: found, strips, raw_size }
}

// Reads a packed file up to its last checksum, at `end`, and works out what that should be.
type Input { packed: read Source, end: Size, at: Size = 0, checksum: u32 = 0 } where at <= end

fn Input.bytes(edit self, count: Size) -> List<u8> {
  if count > @end - @at { fail Damage.malformed }
  bytes = @packed.bytes(@at, @at + count)
  @checksum = crc.crc32(@checksum, bytes)
  @at += count
  bytes
}

fn Input.skip(edit self, count: Size) {
  if count > @end - @at { fail Damage.malformed }
  var checksum = @checksum
  @packed.each_piece(@at, @at + count, piece => { checksum = crc.crc32(checksum, piece) })
  @checksum = checksum
  @at += count
}

fn Input.varint(edit self) -> Size {
  ahead = @packed.bytes(@at, min(@at + leb128.max_size, @end))
  var input = cursor.new(ahead)
  number = input.varint_size() catch _ { fail Damage.malformed }
  @checksum = crc.crc32(@checksum, ahead[..input.position()])
  @at += input.position()
  number
}

fn Input.block(edit self) -> List<u8> {
  size = @varint()
  @bytes(size)
}

fn Input.finish(edit self) {
  @skip(@end - @at)
  if @checksum != @packed.bytes(@end, @end + 4).load_le32(0) { fail Damage.bad_checksum }
}

// Passes `put` each piece of the file that was packed, with its offset, from any core and in any
// order. The pieces can't be trusted until this has succeeded.
pub fn unpack<E: Copy>(packed: Source, contents: Contents, put: concurrent fn(Size, [u8]) fails E) {
  put(0, contents.header)
  _ = cores.map(contents.strips, part => {
    bytes = packed.bytes(part.from, part.to)
    checksum = match contents.version {
      :one => {
        var pixels = List.filled(part.shape.byte_count(), u8(0))
        version1.unpack(bytes, part.shape, contents.levels, edit pixels)
        put(part.raw_start, pixels)
        crc.crc32(0, pixels)
      }
      :two => version2.unpack(bytes, part.shape, contents.levels, put: (at, piece) => {
        put(part.raw_start + at, piece)
      })
    }

    if checksum != part.checksum { fail Damage.wrong_pixels }
  })

  put(contents.raw_size - contents.trailer.size, contents.trailer)
}

data Differs {}

// Whether `raw` is the file that was packed.
pub fn unpacks_to(packed: Source, contents: Contents, raw: Source) -> Bool {
  if contents.raw_size != raw.size { return false }
  unpack(packed, contents, (at, piece) => {
    if raw.bytes(at, at + piece.size) != piece { fail Differs {} }
  }) catch Differs(_) {
    return false
  }

  true
}
