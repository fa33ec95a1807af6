// Packs a whole PGM file, with its strips on separate threads, and unpacks it again.
//
// In a packed file, a *block* is a varint for its size and then that many bytes:
//
//   4 bytes   "RPK" and the format's version
//   block     the PGM file's header
//   block     whatever followed its pixels
//   block     a bitmap of the levels that occur
//   varint    the number of rows in each strip but the last
//   for each strip,
//     4 bytes   the CRC-32 of its original pixels, little-endian
//     block     the packed strip
//   4 bytes   the CRC-32 of everything above

import cores
import crc
import cursor
import leb128
import ./bayer { Parity }
import ./damage { Damage, max_pixels_per_byte }
import ./levels { Levels }
import ./pgm { Outline, Shape, Side }
import ./source { Source }
import ./survey
import ./version1/strip as version1
import ./version2/strip as version2
import ./written { Written, make_up }

const magic = "RPK"

// The versions differ only in how a strip is packed. 0 is taken by stored.stet.
table Version | byte: u8 {
  one         | 1
  two         | 2
}

// Version 2 is several times as fast. But it has only 16-bit pixels, and would waste room on a
// frame that's too small to fill its lanes.
fn version_for(shape: Shape) -> Version {
  if version2.fits(shape) and shape.width >= 1024 and shape.height >= 16 { :two } else { :one }
}

// Each strip has to learn the picture afresh, and has nothing above its first rows. At this size
// that costs little, and a frame still has enough strips to share out.
const strip_pixels = 1 << 20
const min_strip_rows = 16

fn strip_rows_for(shape: Shape) -> Side { max(strip_pixels.ceil_div(shape.width), min_strip_rows) }

fn min_packed_size(strip: Shape) -> Size { strip.pixel_count() / max_pixels_per_byte }

// Passes `put` each piece of the packed file in order, with its offset, and returns the file's
// size. The strips depend on the frame alone and never on the threads, so the result doesn't
// either.
pub fn pack<E: Copy>(raw: Source, outline: Outline, put: concurrent fn(Size, [u8]) fails E) -> Size
    uses files.read, tasks {
  require outline.pixels_end <= raw.size

  // Nothing here can ask how many threads there are, or anything else that varies between runs.
  claim never uses tasks except [cores.map, cores.fold]

  // The frame's shape alone decides how it's cut and coded.
  claim before pack_as(_, _, version, strip_rows) {
    version == version_for(outline.shape) and strip_rows == strip_rows_for(outline.shape)
  }

  pack_as(raw, outline, version_for(outline.shape), strip_rows_for(outline.shape), put)
}

fn pack_as<E: Copy>(
  raw: Source,
  outline: Outline,
  version: Version,
  strip_rows: Side,
  put: concurrent fn(Size, [u8]) fails E,
) -> Size {
  require outline.pixels_end <= raw.size, version is :one or version2.fits(outline.shape)

  found = survey.find_levels(raw, outline)
  if found.by_rank.is_empty() { panic("a frame has a pixel") }
  var written = Written(0)
  written.add(front_of(raw, outline, version, found, strip_rows), put)

  written = pack_strips(raw, outline, version, strip_rows, found, written, put).written
  checksum = written.checksum
  written.add(checksum.le_bytes(), put)
  written.end
}

spec fn block_of(bytes: [u8]) -> [u8] { leb128.encoding(bytes.size) + bytes }

// Returns all that comes before the strips.
fn front_of(
  raw: Source,
  outline: Outline,
  version: Version,
  found: Levels,
  strip_rows: Side,
) -> List<u8> uses files.read {
  require outline.pixels_end <= raw.size

  // Every byte that isn't a pixel is kept.
  claim every file: List<u8> {
    if succeeds and raw.holds(file) {
      result
        == magic.bytes
          + [version.byte]
          + block_of(file[..outline.pixels_start])
          + block_of(file[outline.pixels_end..])
          + block_of(found.bitmap())
          + leb128.encoding(strip_rows)
    }
  }

  // They're held as they're read, and again in the result.
  raw.room.check_held(2 * (raw.size - outline.shape.byte_count()))
  var front = copy magic.bytes
  front.push(version.byte)
  cursor.put_length_prefixed(edit front, raw.bytes(0, outline.pixels_start))
  cursor.put_length_prefixed(edit front, raw.bytes(outline.pixels_end, raw.size))
  cursor.put_length_prefixed(edit front, found.bitmap())
  leb128.put(edit front, u64(strip_rows))
  front
}

// A packed file that's being written, and where its strips so far came from.
type Packing { written: Written, strips: ProofOnly<List<Outline>> = proof_only([]) }

fn pack_strips<E: Copy>(
  raw: Source,
  outline: Outline,
  version: Version,
  strip_rows: Side,
  found: Levels,
  take written: Written,
  put: concurrent fn(Size, [u8]) fails E,
) -> Packing {
  require outline.pixels_end <= raw.size, not found.by_rank.is_empty()
  require version is :one or version2.fits(outline.shape)

  // Each strip is written once, and in order, whichever thread finishes first.
  claim if succeeds {
    result.strips.size == outline.strip_count(strip_rows) and every index, strip in result.strips {
      strip.pixels_start == outline.strip_start(strip_rows, index)
        and strip.pixels_end == outline.strip_start(strip_rows, index + 1)
    }
  }

  corner = if version is :two { survey.find_green_corner(raw, outline) } else { 0 }
  strips = List.filled_by(outline.strip_count(strip_rows), index => {
    (outline.strip(strip_rows, index), Parity((corner + index * strip_rows) % 2))
  })

  cores.fold(
    strips,
    :in_order,
    Packing { written },
    ((strip, first_green)) => (strip, pack_strip(raw, strip, version, first_green, found)),
    (edit so_far, take made) => so_far.add_strip(made.0, made.1.0, made.1.1, put),
  )
}

fn Packing.add_strip<E>(
  edit self,
  strip: Outline,
  checksum: u32,
  bytes: [u8],
  put: fn(Size, [u8]) fails E,
) {
  claim if succeeds { @strips == old @strips + [strip] }

  var lead = checksum.le_bytes().list()
  leb128.put(edit lead, u64(bytes.size))
  @written.add(lead, put)
  @written.add(bytes, put)
  @strips = proof_only(@strips + [strip])
}

// Returns the strip's checksum and its bytes. Version 1 finds its own first green. All that it may
// do is read, so it can't learn which thread it's on, or how many there are.
fn pack_strip(
  raw: Source,
  strip: Outline,
  version: Version,
  first_green: Parity,
  found: Levels,
) -> (u32, List<u8>) uses files.read {
  require strip.pixels_end <= raw.size, not found.by_rank.is_empty()
  require version is :one or version2.fits(strip.shape)

  // The checksum is of the pixels as they lie in the file, so `check` can tell if they come back.
  // And the strip is never so small that it would be refused.
  claim if succeeds {
    raw.has_checksum(strip.pixels_start, strip.pixels_end, result.0)
      and result.1.size >= min_packed_size(strip.shape)
  }

  match version {
    :one => {
      raw.room.check_strip(version1.memory_for(strip.shape))
      pixels = raw.bytes(strip.pixels_start, strip.pixels_end)
      (crc.crc32(0, pixels), version1.pack(pixels, strip.shape, found))
    }
    :two => version2.pack(raw, strip, first_green, found)
  }
}

// A packed file whose checksum is right. `raw_size` is the size of the file that was packed.
pub type PackedFrame {
  version: Version,
  header: List<u8>,
  trailer: List<u8>,
  levels: Levels,
  strips: List<PackedStrip>,
  pub readonly raw_size: Size,
  packed_size: Size,
}
  claim not @levels.by_rank.is_empty()
  claim every strip in @strips {
    strip.to <= @packed_size and (@version is :one or version2.fits(strip.raw.shape))
  }

  // The header, the strips and the trailer make up the file.
  claim every index, strip in @strips { strip.raw.pixels_start == end_of(@header, @strips, index) }
  claim @raw_size == end_of(@header, @strips, @strips.size) + @trailer.size

// Where the header and this many of the strips end, in the file that was packed.
spec fn end_of(header: [u8], strips: [PackedStrip], count: Int) -> Int {
  if 0 < count <= strips.size { strips[count - 1].raw.pixels_end } else { header.size }
}

// Its bytes are `from..to` in the packed file, and `raw` says where its pixels go in the other.
type PackedStrip { raw: Outline, checksum: u32, from: Size, to: Size } where from <= to

// About how many bytes are held for each strip, until its file has been unpacked.
const strip_overhead = 256

// Reads the whole file, and keeps all but the strips' bytes.
pub fn PackedFrame.read(packed: Source) -> PackedFrame {
  if packed.bytes(0, min(magic.size, packed.size)) != magic.bytes { fail Damage.not_packed }
  if packed.size < 8 { fail Damage.bad_checksum }

  // Whatever else is wrong, a wrong checksum is the likelier cause.
  var input = Input { packed, end: packed.size - 4 }
  frame = parse_frame(edit input) catch Damage(damage) {
    input.finish()
    fail damage
  }

  input.finish()
  for strip in frame.strips {
    packed.room.check_strip(strip.to - strip.from)
    if frame.version is :one {
      packed.room.check_strip(version1.memory_for(strip.raw.shape))
    }
  }

  frame
}

fn parse_frame(edit input: Input) -> PackedFrame {
  byte = input.bytes(magic.size + 1)[magic.size]
  version = Version.all.first_where(known => known.byte == byte) else fail Damage.newer_version
  header = input.block()
  trailer = input.block()
  found = Levels.from_bitmap(input.block()) else fail Damage.malformed
  strip_rows = Side.of(input.varint()) else fail Damage.malformed
  (shape, header_size) = pgm.read_header(header) catch _ { fail Damage.malformed }
  if header_size != header.size { fail Damage.malformed }
  if version is :two and not version2.fits(shape) { fail Damage.malformed }

  pixels_end = header.size + shape.byte_count()
  outline = Outline { shape, pixels_start: header.size, pixels_end }
  var strips = List<PackedStrip>()
  for index in 0..outline.strip_count(strip_rows) {
    invariant strips.size == index
    invariant end_of(header, strips, index) == outline.strip_start(strip_rows, index)

    raw = outline.strip(strip_rows, index)
    checksum = input.bytes(4).load_le32(0)
    size = input.varint()
    from = input.at
    input.skip(size)

    // This comes before any memory is set aside for the pixels.
    if size < min_packed_size(raw.shape) { fail Damage.malformed }

    input.packed.room.check_held(header.size + trailer.size + strip_overhead * index)
    strips.push(PackedStrip { raw, checksum, from, to: input.at })
  }

  if input.at != input.end { fail Damage.malformed }
  (raw_size, packed_size) = (pixels_end + trailer.size, input.packed.size)
  PackedFrame { version, header, trailer, levels: found, strips, raw_size, packed_size }
}

// Reads a packed file up to its last checksum, at `end`, and works out what that should be.
type Input { packed: read Source, end: Size, at: Size = 0, checksum: u32 = 0 }
  where at <= end, end + 4 == packed.size

fn Input.bytes(edit self, count: Size) -> List<u8> {
  claim if succeeds { result.size == count }

  if count > @end - @at { fail Damage.malformed }
  bytes = @packed.bytes(@at, @at + count)
  @checksum = crc.crc32(@checksum, bytes)
  @at += count
  bytes
}

fn Input.skip(edit self, count: Size) {
  claim if succeeds { @at == old @at + count }

  if count > @end - @at { fail Damage.malformed }
  var checksum = @checksum
  @packed.each_piece(@at, @at + count, piece => { checksum = crc.crc32(checksum, piece) })
  @checksum = checksum
  @at += count
}

fn Input.varint(edit self) -> Size {
  ahead = @packed.bytes(@at, min(@at + leb128.max_size, @end))
  var input = cursor.new(ahead)
  number = input.varint_size() catch _ { fail Damage.malformed }
  @checksum = crc.crc32(@checksum, ahead[..input.position()])
  @at += input.position()
  number
}

fn Input.block(edit self) -> List<u8> {
  size = @varint()
  if size > @end - @at { fail Damage.malformed }

  // The blocks before it are still held.
  @packed.room.check_held(@at + size)
  @bytes(size)
}

fn Input.finish(edit self) {
  @skip(@end - @at)
  if @checksum != @packed.bytes(@end, @end + 4).load_le32(0) { fail Damage.bad_checksum }
}

// Passes `put` each piece of the file that was packed, with its offset, from any core and in any
// order. The pieces can't be trusted until this has succeeded. Returns the stretches that they
// made.
pub fn unpack<E: Copy>(
  packed: Source,
  frame: PackedFrame,
  put: concurrent fn(Size, [u8]) fails E,
) -> List<Written> {
  // Every byte of the file is written, and none twice.
  claim if succeeds { make_up(result, frame.raw_size) }

  if frame.packed_size != packed.size { panic("the frame was read from this file") }
  var header = Written(0), trailer = Written(frame.raw_size - frame.trailer.size)
  header.add(frame.header, put)
  strips = unpack_strips(packed, frame, put)
  trailer.add(frame.trailer, put)
  all = [header] + strips + [trailer]
  prove every index in 0..all.size - 1 {
    all[index].end == end_of(frame.header, frame.strips, index)
      and all[index + 1].start == end_of(frame.header, frame.strips, index)
  }

  all
}

fn unpack_strips<E: Copy>(
  packed: Source,
  frame: PackedFrame,
  put: concurrent fn(Size, [u8]) fails E,
) -> List<Written> {
  require frame.packed_size == packed.size
  claim if succeeds {
    result.size == frame.strips.size
      and every index in 0..result.size { fills(result[index], frame.strips[index]) }
  }

  cores.map(frame.strips, strip => {
    written = unpack_strip(packed, frame, strip, put)
    prove fills(written, strip)
    written
  })
}

// Whether it fills just the strip's own place, with pixels that have the original's checksum.
spec fn fills(written: Written, strip: PackedStrip) -> Bool {
  written.start == strip.raw.pixels_start
    and written.end == strip.raw.pixels_end
    and crc.crc32_of(0, written.bytes) == strip.checksum
}

fn unpack_strip<E>(
  packed: Source,
  frame: PackedFrame,
  strip: PackedStrip,
  put: fn(Size, [u8]) fails E,
) -> Written {
  require strip.to <= packed.size, frame.version is :one or version2.fits(strip.raw.shape)
  claim if succeeds { fills(result, strip) }

  (bytes, shape) = (packed.bytes(strip.from, strip.to), strip.raw.shape)
  var written = Written(strip.raw.pixels_start)
  match frame.version {
    :one => {
      var pixels = List.filled(shape.byte_count(), u8(0))
      version1.unpack(bytes, shape, frame.levels, edit pixels)
      written.add(pixels, put)
    }
    :two => version2.unpack(bytes, shape, frame.levels, edit written, put: put)
  }

  if written.checksum != strip.checksum { fail Damage.wrong_pixels }
  written
}
