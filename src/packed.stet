// Packs a whole PGM file, with its strips on separate threads, and unpacks it again.
//
// In a packed file, a *block* is a varint for its size and then that many bytes:
//
//   4 bytes   "RPK" and the format's version
//   block     the PGM file's header
//   block     whatever followed its pixels
//   block     a bitmap of the levels that occur
//   varint    the number of rows in each strip but the last
//   for each strip,
//     4 bytes   the CRC-32 of its original pixels, little-endian
//     block     the packed strip
//   4 bytes   the CRC-32 of everything above

import crc
import cursor
import leb128
import parallel
import ./bayer { Parity, Votes }
import ./damage { Damage }
import ./levels { Levels }
import ./pgm { Frame, Shape, Side }
import ./version1/residuals
import ./version1/strip as version1
import ./version2/strip as version2

const magic = "RPK"

// The versions differ only in how a strip is packed.
table Version | byte: u8 {
  one         | 1
  two         | 2
}

// Version 2 is several times as fast. But it has only 16-bit pixels, and would waste room on a
// frame that's too small to fill its lanes.
fn version_for(shape: Shape) -> Version {
  if version2.fits(shape) and shape.width >= 1024 and shape.height >= 16 { :two } else { :one }
}

// Each strip has to learn its odds afresh, and has nothing above its first rows. At this size that
// costs little, and a frame still has enough strips to share out.
const strip_pixels = 1 << 20
const min_strip_rows = 16

// The strips depend on the frame alone and never on the threads, so the result doesn't either.
pub fn pack(file: [u8]) -> List<u8> fails pgm.Problem {
  frame = pgm.read_frame(file)
  strip_rows = max(strip_pixels.ceil_div(frame.shape.width), min_strip_rows)
  pack_frame(frame, strip_rows, version_for(frame.shape))
}

fn pack_frame(frame: Frame, strip_rows: Side, version: Version) -> List<u8> {
  shape = frame.shape
  found = Levels(levels.take_census(frame.pixels, shape.depth))
  corner = if version is :two { find_green_corner(frame) } else { 0 }
  strips = parallel.filled_by(shape.height.ceil_div(strip_rows), index => {
    part = strip_shape(shape, strip_rows, index)
    start = index * strip_rows * shape.row_bytes()
    pixels = frame.pixels[start..start + part.byte_count()]
    match version {
      :one => (crc.crc32(0, pixels), version1.pack(pixels, part, found))
      :two => version2.pack(
        part,
        (corner + index * strip_rows) % 2,
        found,
        read: (at, edit piece) => { piece.copy_from(pixels[at..at + piece.size]) },
      )
    }
  })

  var output = concat([magic, [version.byte]])
  cursor.put_length_prefixed(edit output, frame.header)
  cursor.put_length_prefixed(edit output, frame.trailer)
  cursor.put_length_prefixed(edit output, found.bitmap())
  leb128.put(edit output, u64(strip_rows))
  output.reserve(strips.sum(part => part.1.size + 16))
  for (checksum, bytes) in strips {
    output.put_le32(checksum)
    cursor.put_length_prefixed(edit output, bytes)
  }

  output.put_le32(crc.crc32(0, output))
  output
}

// Looks at up to 16 pairs of rows, from all over the frame.
fn find_green_corner(frame: Frame) -> Parity {
  shape = frame.shape
  var votes = Votes()
  for y in 0..shape.height - 1 by 2 * shape.height.ceil_div(32) {
    votes.add(frame.pixels[y * shape.row_bytes()..(y + 2) * shape.row_bytes()], shape)
  }

  votes.green_corner()
}

fn strip_shape(whole: Shape, strip_rows: Side, index: Size) -> Shape {
  Shape { ..whole, height: min(strip_rows, whole.height - index * strip_rows) }
}

// Returns the file that was packed, byte for byte.
pub fn unpack(packed: [u8]) -> List<u8> fails Damage {
  contents = read_contents(checked_body(packed)) catch e {
    fail match e {
      Damage(damage) => damage
      cursor.Error(_) | pgm.Problem(_) => Damage.malformed
    }
  }

  start = contents.header.size
  end = start + contents.shape.byte_count()
  var file = List.filled(end + contents.trailer.size, u8(0))
  file[..start].copy_from(contents.header)
  file[end..].copy_from(contents.trailer)

  strip_bytes = contents.strips[0].shape.byte_count()
  file[start..end].parallel_chunks(strip_bytes, (offset, edit pixels) => {
    part = contents.strips[offset / strip_bytes]
    checksum = match contents.version {
      :one => {
        version1.unpack(part.bytes, part.shape, contents.levels, edit pixels)
        crc.crc32(0, pixels)
      }
      :two => version2.unpack(part.bytes, part.shape, contents.levels, put: (at, piece) => {
        pixels[at..at + piece.size].copy_from(piece)
      })
    }

    if checksum != part.checksum { fail Damage.wrong_pixels }
  })

  file
}

// Returns what's between "RPK" and the last checksum.
fn checked_body(packed: [u8]) -> [u8] fails Damage {
  if not packed.starts_with(magic) { fail :not_packed }
  if packed.size < 8 { fail :bad_checksum }
  end = packed.size - 4
  if crc.crc32(0, packed[..end]) != packed.load_le32(end) { fail :bad_checksum }
  packed[magic.size..end]
}

type PackedStrip { shape: Shape, checksum: u32, bytes: [u8] }

type Contents {
  version: Version,
  header: [u8],
  trailer: [u8],
  shape: Shape,
  levels: Levels,
  strips: List<PackedStrip>,
}

fn read_contents(body: [u8]) -> Contents {
  var input = cursor.new(body)
  byte = input.u8()
  version = Version.all.first_where(known => known.byte == byte) else fail Damage.newer_version
  header = input.length_prefixed()
  trailer = input.length_prefixed()
  found = Levels.from_bitmap(input.length_prefixed()) else fail Damage.malformed
  strip_rows = Side.of(input.varint_size()) else fail Damage.malformed
  (shape, header_size) = pgm.read_header(header)
  if header_size != header.size { fail Damage.malformed }
  if version is :two and not version2.fits(shape) { fail Damage.malformed }

  var strips = List<PackedStrip>()
  for index in 0..shape.height.ceil_div(strip_rows) {
    part = strip_shape(shape, strip_rows, index)
    checksum = input.le32()
    bytes = input.length_prefixed()

    // This comes before any memory is set aside for the pixels.
    least = part.width * part.height / residuals.max_codes_per_byte
    if bytes.size < least { fail Damage.malformed }
    strips.push(PackedStrip { shape: part, checksum, bytes })
  }

  if not input.is_at_end() { fail Damage.malformed }
  Contents { version, header, trailer, shape, levels: found, strips }
}
