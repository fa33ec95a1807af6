import ./camera
import ./frames { Sketch, SmallSide }
import ./version1/mosaic
import ./version1/plain

const small = Sketch { width: 7, height: 6, depth: 2, scene: :highlights, seed: 1 }

// A packed file with two strips and a trailer.
fn small_packed(version: Version) -> List<u8> {
  pack_frame(pgm.read_frame(concat([small.file(), "end"])), 4, version)
}

// Collects the pieces that the cores unpack.
type Pieces { bytes: List<u8> }

locked port Restored = Pieces { put, all }

fn Pieces.put(edit self, at: Size, piece: [u8]) { @bytes[at..at + piece.size].copy_from(piece) }
fn Pieces.all(self) -> List<u8> { @bytes }

fn unpacked(bytes: [u8]) -> List<u8> {
  packed = Source.of(bytes)
  contents = read_contents(packed)
  with Restored = Pieces { bytes: List.filled(contents.raw_size, 0) } {
    unpack(packed, contents, (at, piece) => Restored.put(at, piece))
    Restored.all()
  }
}

// Mends the last checksum, as someone who forged a file would.
fn resealed(take packed: List<u8>) -> List<u8> {
  end = packed.size - 4
  packed.store_le32(end, crc.crc32(0, packed[..end]))
  packed
}

test "a file comes back byte for byte, however its strips are cut" (
  sketch: Sketch,
  trailer: List<u8>,
  strip_rows: SmallSide,
) {
  file = sketch.file() + trailer
  frame = pgm.read_frame(file)
  expect unpacked(pack_frame(frame, strip_rows, :one)) == file
  if version2.fits(frame.shape) { expect unpacked(pack_frame(frame, strip_rows, :two)) == file }
}

test "the camera's frame comes back, with its masked border and blown highlights" {
  (width, height, version) = each((120, 80, 1), (1023, 24, 1), (1024, 15, 1), (1024, 24, 2))
  file = camera.shoot(width, height, 1)
  packed = pack(file)
  expect packed[3] == version and unpacked(packed) == file
}

test "in version 2, each strip knows where its greens are, even if it starts on an odd row" {
  file = camera.shoot(700, 63, 1)
  packed = pack_frame(pgm.read_frame(file), 21, :two)
  contents = read_contents(Source.of(packed))
  expect contents.strips.map(part => packed[part.from]) == [1, 0, 1]
}

// Either diagonal gives a valid strip, so the plain packer is told which was chosen.
fn pack_plainly(frame: Frame, strip_rows: Side) -> List<u8> {
  shape = frame.shape
  values = frame.pixels.chunks(shape.depth).map(bytes => Int(bytes.be16(0) else bytes[0]))
  corners = frame.pixels.chunks(strip_rows * shape.row_bytes()).map(pixels => {
    mosaic.find_green_corner(pixels, Shape { ..shape, height: pixels.size / shape.row_bytes() })
  })

  picture = plain.Picture { width: shape.width, height: shape.height, levels: values }
  plain.pack(frame.header, picture, shape.depth, strip_rows, corners)
}

test "the packed file is the plain packer's, byte for byte" (
  sketch: Sketch,
  strip_rows: SmallSide,
) {
  file = sketch.file()
  frame = pgm.read_frame(file)
  expect pack_frame(frame, strip_rows, :one) == pack_plainly(frame, strip_rows)
}

test "it is for the camera's frames too" {
  file = camera.shoot(each(90, 91), 60, 2)
  frame = pgm.read_frame(file)
  expect pack_frame(frame, 41, :one) == pack_plainly(frame, 41)
}

test "and for a strip that's long enough to forget its oldest tokens" {
  set_time_limit(120s)
  shape = Shape { width: 300, height: 200, depth: 1 }
  file = frames.file_of(shape, frames.draw(shape, (x, y) => if y < 190 { 9 } else { x * y % 3 }))
  frame = pgm.read_frame(file)
  expect pack_frame(frame, 200, :one) == pack_plainly(frame, 200)
}

test "comments are kept, and so are values above the header's highest" {
  file = concat(["P5 # ISO 800\n2\t1 1000\r", [u8(0xff), 0xff, 0, 0]])
  expect unpacked(pack(file)) == file
}

test "missing levels cost nothing but their place in the bitmap" {
  shape = Shape { width: 40, height: 40, depth: 2 }
  dense = frames.draw(shape, (x, y) => (x * x + 7 * y * y) % 64)
  sparse = frames.draw(shape, (x, y) => (x * x + 7 * y * y) % 64 * 8)
  expect pack(frames.file_of(shape, sparse)).size == pack(frames.file_of(shape, dense)).size + 56
}

test "any changed byte is noticed" {
  packed = small_packed(each(Version.all))
  for position in 0..packed.size {
    var damaged = copy packed
    damaged[position] ^= u8(1) << (position % 8)
    if position < 3 {
      expect unpacked(damaged) fails Damage.not_packed
    } else {
      expect unpacked(damaged) fails Damage.bad_checksum
    }
  }
}

test "so is a file that's cut short, or has more after it" {
  packed = small_packed(each(Version.all))
  for size in 3..packed.size { expect unpacked(packed[..size]) fails Damage.bad_checksum }
  expect unpacked(packed + [0]) fails Damage.bad_checksum
}

test "a later version of the format is refused as such" {
  var packed = small_packed(each(Version.all))
  packed[3] = 3
  expect unpacked(resealed(packed)) fails Damage.newer_version
}

test "a forged file is refused, or has the right pixels" (changes: List<(u16, u8)>) {
  var forged = small_packed(each(Version.all))
  for (position, byte) in changes { forged[position % forged.size] = byte }
  file = unpacked(resealed(forged)) catch _ { return }
  expect pgm.read_frame(file).pixels == small.pixels()
}

test "a strip that decodes to other pixels than the original's is refused" {
  var packed = small_packed(each(Version.all))
  checksum = crc.crc32(0, small.pixels()[..4 * 14])
  position = packed.find_bytes(checksum.le_bytes()) else panic("the first strip has a checksum")
  packed[position] ^= 1
  expect unpacked(resealed(packed)) fails Damage.wrong_pixels
}

test "a tiny file can't ask for a huge frame" {
  frame = pgm.read_frame("P5 1 1 255\nx")
  forged = pack_frame(Frame { ..frame, header: "P5 99999999999999 1 255\n" }, 1, :one)
  expect unpacked(forged) fails Damage.malformed
}

test "version 2 can't have a frame that its strips don't take" {
  var packed = pack_frame(pgm.read_frame(each("P5 2 1 255\nxy", "P5 1 1 256\nxy")), 1, :one)
  packed[3] = 2
  expect unpacked(resealed(packed)) fails Damage.malformed
}

// Never make these files again. They stand for the backups that people already have.
const first_release: [u8] = embed "golden/version-1.rpk"
const second_release: [u8] = embed "golden/version-2.rpk"

test "a backup from the first release still unpacks" {
  expect crc.crc32(0, unpacked(first_release)) == 0xeebbb4b5
}

test "so does one from the second" {
  expect second_release[3] == 2 and crc.crc32(0, unpacked(second_release)) == 0xf1f68dd4
}
