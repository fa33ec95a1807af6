import tasks
import ./camera
import ./contents { Contents }
import ./frames { Frame, Sketch, SmallSide }
import ./in_memory { Output, Pieces }
import ./memory { Room, TooLarge }
import ./version1/mosaic
import ./version1/plain

const small = Sketch { width: 7, height: 6, depth: 2, scene: :highlights, seed: 1 }

// A packed file with two strips and a trailer.
fn small_packed(version: Version) -> List<u8> {
  pack_frame(concat([small.file(), "end"]), 4, version)
}

fn pack_frame(file: [u8], strip_rows: Side, version: Version) -> List<u8> {
  raw = Source.of(file)
  outline = survey.read_outline(raw)
  with Output = Pieces {} {
    _ = pack_as(raw, outline, version, strip_rows, (at, piece) => Output.put(at, piece))
    Output.all()
  }
}

// Mends the last checksum, as someone who forged a file would.
fn resealed(take packed: List<u8>) -> List<u8> {
  end = packed.size - 4
  packed.store_le32(end, crc.crc32(0, packed[..end]))
  packed
}

test "a file comes back byte for byte, however its strips are cut" (
  sketch: Sketch,
  trailer: List<u8>,
  strip_rows: SmallSide,
) {
  file = sketch.file() + trailer
  frame = frames.read(file)
  expect in_memory.unpack(pack_frame(file, strip_rows, :one)) == file
  if version2.fits(frame.shape) {
    expect in_memory.unpack(pack_frame(file, strip_rows, :two)) == file
  }
}

test "the camera's frame comes back, with its masked border and blown highlights" {
  (width, height, version) = each((120, 80, 1), (1023, 24, 1), (1024, 15, 1), (1024, 24, 2))
  file = camera.shoot(width, height, 1)
  packed = in_memory.pack(file)
  expect packed[3] == version and in_memory.unpack(packed) == file
}

test "the widest frames come back, on either side of version 2's limit" {
  set_time_limit(120s)
  (width, version) = each((65_536, 2), (65_537, 1))
  shape = Shape { width, height: 17, depth: 2 }
  file = frames.file_of(shape, frames.scene_pixels(shape, :ramp, 1))
  packed = in_memory.pack(file)
  expect packed[3] == version and in_memory.unpack(packed) == file
}

test "in version 2, each strip knows where its greens are, even if it starts on an odd row" {
  file = camera.shoot(700, 63, 1)
  packed = pack_frame(file, 21, :two)
  strips = PackedFrame.read(Source.of(packed)).strips
  expect strips.map(part => packed[part.from]) == [1, 0, 1]
}

// Either diagonal gives a valid strip, so the plain packer is told which was chosen.
fn pack_plainly(frame: Frame, strip_rows: Side) -> List<u8> {
  shape = frame.shape
  values = frame.pixels.chunks(shape.depth).map(bytes => Int(bytes.be16(0) else bytes[0]))
  corners = frame.pixels.chunks(strip_rows * shape.row_bytes()).map(pixels => {
    mosaic.find_green_corner(pixels, Shape { ..shape, height: pixels.size / shape.row_bytes() })
  })

  picture = plain.Picture { width: shape.width, height: shape.height, levels: values }
  plain.pack(frame.header, picture, shape.depth, strip_rows, corners)
}

test "the packed file is the plain packer's, byte for byte" (
  sketch: Sketch,
  strip_rows: SmallSide,
) {
  file = sketch.file()
  frame = frames.read(file)
  expect pack_frame(file, strip_rows, :one) == pack_plainly(frame, strip_rows)
}

test "the camera's frames are packed to the plain packer's bytes" {
  file = camera.shoot(each(90, 91), 60, 2)
  frame = frames.read(file)
  expect pack_frame(file, 41, :one) == pack_plainly(frame, 41)
}

test "a strip that's long enough to forget its oldest tokens has the plain packer's bytes" {
  set_time_limit(120s)
  shape = Shape { width: 300, height: 200, depth: 1 }
  file = frames.file_of(shape, frames.draw(shape, (x, y) => if y < 190 { 9 } else { x * y % 3 }))
  frame = frames.read(file)
  expect pack_frame(file, 200, :one) == pack_plainly(frame, 200)
}

test "comments are kept, and so are values above the header's highest" {
  file = concat(["P5 # ISO 800\n2\t1 1000\r", [u8(0xff), 0xff, 0, 0]])
  expect in_memory.unpack(in_memory.pack(file)) == file
}

test "missing levels cost nothing but their place in the bitmap" {
  shape = Shape { width: 40, height: 40, depth: 2 }
  dense = frames.draw(shape, (x, y) => (x * x + 7 * y * y) % 64)
  sparse = frames.draw(shape, (x, y) => (x * x + 7 * y * y) % 64 * 8)
  expect in_memory.pack(frames.file_of(shape, sparse)).size
    == in_memory.pack(frames.file_of(shape, dense)).size + 56
}

test "any changed byte is noticed" {
  packed = small_packed(each(Version.all))
  for position in 0..packed.size {
    var damaged = copy packed
    damaged[position] ^= u8(1) << (position % 8)
    if position < 3 {
      expect in_memory.unpack(damaged) fails Damage.not_packed
    } else {
      expect in_memory.unpack(damaged) fails Damage.bad_checksum
    }
  }
}

test "a packed file that's cut short, or has more after it, is refused" {
  packed = small_packed(each(Version.all))
  for size in 3..packed.size {
    expect in_memory.unpack(packed[..size]) fails Damage.bad_checksum
  }

  expect in_memory.unpack(packed + [0]) fails Damage.bad_checksum
}

test "a backup stands for its own file, and not for one that differs in any byte" {
  file = concat([small.file(), "end"])
  packed = Source.of(small_packed(each(Version.all)))
  contents = Contents.read(packed)
  expect contents.unpacks_to(packed, Source.of(file))
  for position in 0..file.size {
    var other = copy file
    other[position] ^= 1
    expect not contents.unpacks_to(packed, Source.of(other))
    expect not contents.unpacks_to(packed, Source.of(file[..position]))
  }
}

test "a later version of the format is refused as such" {
  var packed = small_packed(each(Version.all))
  packed[3] = 3
  expect in_memory.unpack(resealed(packed)) fails Damage.newer_version
}

test "a forged file is refused, or has the right pixels" (changes: List<(u16, u8)>) {
  var forged = small_packed(each(Version.all))
  for (position, byte) in changes { forged[position % forged.size] = byte }
  file = in_memory.unpack(resealed(forged)) catch _ { return }
  expect frames.read(file).pixels == small.pixels()
}

test "a strip that decodes to other pixels than the original's is refused" {
  var packed = small_packed(each(Version.all))
  checksum = crc.crc32(0, small.pixels()[..4 * 14])
  position = packed.find_bytes(checksum.le_bytes()) else panic("the first strip has a checksum")
  packed[position] ^= 1
  expect in_memory.unpack(resealed(packed)) fails Damage.wrong_pixels
}

test "a tiny file can't ask for a huge frame" {
  packed = pack_frame("P5 00000000000001 1 255\nx", 1, :one)
  forged = resealed(packed.replace("00000000000001", "99999999999999"))
  expect in_memory.unpack(forged) fails Damage.malformed
}

// The limit also has space for what any file takes, such as its tables of levels.
const tight_room = Room(1 << 20, 1 << 20)
const tight_limits = tasks.Limits { memory: 6 << 20 }

type Doublings = Int where 0 <= it <= 23

// The ways for a file to be large.
type Growth = width | strip_rows | strip_count | header | trailer

// A frame is two pixels, until one of these has been doubled some times.
data Grown { growth: Growth, doublings: Doublings }

fn Grown.factor(self, growth: Growth) -> Size {
  if growth == @growth { 1 << @doublings } else { 1 }
}

fn Grown.strip_count(self) -> Size { @factor(:strip_count).ceil_div(64) }

fn Grown.strip(self) -> Shape {
  Shape { width: 1 + @factor(:width), height: @factor(:strip_rows), depth: 2 }
}

fn Grown.header(self) -> Text {
  "P5{" ".repeat(@factor(:header))}{@strip().width} {@strip().height * @strip_count()} 65535\n"
}

fn zeros(count: Size) -> List<u8> { List.filled(count, 0) }

test "a forged backup is refused within its room, whatever in it is large" (doublings: Doublings) {
  set_time_limit(120s)
  grown = Grown { growth: each(Growth.all), doublings }
  var forged = concat([magic, [each(Version.all).byte]])
  for block in [copy grown.header().bytes, zeros(grown.factor(:trailer)), [1]] {
    cursor.put_length_prefixed(edit forged, block)
  }

  leb128.put(edit forged, u64(grown.strip().height))
  for _ in 0..grown.strip_count() {
    forged.put_le32(0)
    cursor.put_length_prefixed(edit forged, zeros(1 + min_packed_size(grown.strip())))
  }

  file = Source.of(resealed(forged + zeros(4)), tight_room)
  expect tasks.isolated(limits: tight_limits, () => {
    _ = unpack(file, PackedFrame.read(file), (_, _) => {}) catch _ { return true }
    false
  })
}

test "a frame is packed within its room, or refused if it's large" (doublings: Doublings) {
  set_time_limit(120s)
  grown = Grown { growth: each(Growth.all), doublings }
  rest = zeros(grown.strip().byte_count() * grown.strip_count() + grown.factor(:trailer))
  file = Source.of(concat([grown.header(), rest]), tight_room)
  is_packed = tasks.isolated(limits: tight_limits, () => {
    _ = pack(file, survey.read_outline(file), (_, _) => {}) catch TooLarge(_) { return false }
    true
  })

  expect is_packed or file.size > 30_000
}

test "a camera's strips have room on any machine" {
  room = Room.within(64 << 20, 256)
  for width in 1..=65_536 {
    height = strip_rows_for(Shape { width, height: 1, depth: 2 })
    expect room.check_strip(version1.memory_for(Shape { width, height, depth: 2 })) succeeds
  }
}

test "version 2 can't have a frame that its strips don't take" {
  var packed = pack_frame(each("P5 2 1 255\nxy", "P5 1 1 256\nxy"), 1, :one)
  packed[3] = 2
  expect in_memory.unpack(resealed(packed)) fails Damage.malformed
}

// Never make these files again. They stand for the backups that people already have.
const golden_version1: [u8] = embed "golden/version-1.rpk"
const golden_version2: [u8] = embed "golden/version-2.rpk"

test "a saved backup in the format's version 1 still unpacks" {
  expect crc.crc32(0, in_memory.unpack(golden_version1)) == 0xeebbb4b5
}

test "a saved backup in the format's version 2 still unpacks" {
  expect golden_version2[3] == 2 and crc.crc32(0, in_memory.unpack(golden_version2)) == 0xf1f68dd4
}

test "the packed file is the same in whatever order its strips finish" {
  version = each(Version.all)
  file = camera.shoot(40, 12, 1)
  expected = pack_frame(file, 2, version)
  simulate(only: [], () => {
    packed = pack_frame(file, 2, version)
    expect packed == expected and in_memory.unpack(packed) == file
  })
}
