import ../camera
import ../frames { Scene, Sketch }
import ./plain

type Width = Int where 2 <= it <= 600
type Height = Int where 1 <= it <= 9

data Case { width: Width, height: Height, scene: Scene, seed: u16, corner: Parity, sizes: [u16; 2] }

fn Case.shape(self) -> Shape { Shape { width: @width, height: @height, depth: 2 } }
fn Case.pixels(self) -> List<u8> { frames.scene_pixels(@shape(), @scene, @seed) }

// The strip lies in a file between some other bytes.
fn pack_pixels(
  pixels: [u8],
  shape: Shape,
  corner: Parity,
  found: Levels,
  chunking: Chunking = Chunking {},
) -> (u32, List<u8>) {
  strip = Outline { shape, pixels_start: 3, pixels_end: 3 + pixels.size }
  pack(Source.of(concat(["top", pixels, "end"])), strip, corner, found, chunking)
}

// Checks that the strip comes back, and that its bytes are the plain packer's. Returns them.
fn try_strip(pixels: [u8], shape: Shape, corner: Parity, chunking: Chunking) -> List<u8> {
  found = frames.levels_of(pixels, 2)
  (checksum, packed) = pack_pixels(pixels, shape, corner, found, chunking)
  expect checksum == crc.crc32(0, pixels)

  var back = List<u8>(), output = Written(0)
  unpack(packed, shape, found, edit output, chunking, (at, piece) => {
    expect at == back.size
    back.extend(piece)
  })

  expect back == pixels and output.checksum == checksum

  ranks = pixels.chunks(2).map(pair => found.by_rank.partition_point(n => n < pair.load_be16(0)))
  coded =
    plain.Strip { width: shape.width, height: shape.height, ranks }.pack(corner, chunking.block)
  expect packed == if coded.size <= pixels.size { coded } else { concat([[u8(2)], pixels]) }
  packed
}

test "a strip comes back exactly, and has the plain packer's bytes" (case: Case) {
  chunking = Chunking { block: 1 + case.sizes[0] % 4096, piece: case.sizes[1] % 4096 }
  _ = try_strip(case.pixels(), case.shape(), case.corner, chunking)
}

fn try_in_shape(case: Case, width: Size, height: Size) {
  shape = Shape { width, height, depth: 2 }
  _ = try_strip(frames.scene_pixels(shape, case.scene, case.seed), shape, case.corner, Chunking {})
}

type WideWidth = Int where 1024 <= it <= lanes.max_width

test "a strip as wide as a camera's comes back" (width: WideWidth, case: Case) {
  set_time_limit(120s)

  // Half of the widths are at or beside a multiple of 128, where the bands get one step longer.
  near_step = min(width.round_up(128) + case.seed % 3 - 1, lanes.max_width)
  try_in_shape(case, if case.seed % 2 == 0 { width } else { near_step }, 3)
}

type TallHeight = Int where 16 <= it <= 1024

test "a strip as tall as any that's packed comes back" (height: TallHeight, case: Case) {
  set_time_limit(120s)
  try_in_shape(case, 250 + case.width % 10, height)
}

test "a strip of several blocks comes back, and their size is part of the format" {
  set_time_limit(120s)
  (width, height) = each((1024, 330), (6000, 56), (camera.max_side, 6))
  frame = frames.read(camera.shoot(width, height, 3))
  expect try_strip(frame.pixels, frame.shape, 1, Chunking {})[0] == 1
  expect Chunking {}.block == 163_840
}

test "the camera's frames come back, whatever is left of their last band" {
  (width, corner) = each((511, 0), (512, 1), (513, 1), (630, 1))
  frame = frames.read(camera.shoot(width, 30, 2))
  packed = try_strip(frame.pixels, frame.shape, corner, Chunking { block: 8000, piece: 5000 })
  expect packed[0] == corner
}

test "a strip that has all 65,536 levels, and the largest errors, comes back" {
  set_time_limit(120s)
  shape = Shape { width: 1024, height: 72, depth: 2 }
  pixels = frames.draw(shape, (x, y) => {
    if y < 64 { 1024 * y + x } else { (x * x * x + 7919 * x * y) % 65_536 }
  })

  expect frames.levels_of(pixels, 2).by_rank.size == 65_536
  expect try_strip(pixels, shape, 0, Chunking {})[0] == 0
}

test "noise is left uncoded" {
  shape = Shape { width: 40, height: 9, depth: 2 }
  pixels = frames.scene_pixels(shape, :noise, 1)
  expect try_strip(pixels, shape, 0, Chunking {}) == concat([[uncoded_mark], pixels])
}

test "no bytes make unpacking panic" (case: Case, changes: List<(u16, u8)>) {
  pixels = case.pixels()
  found = frames.levels_of(pixels, 2)
  var packed = pack_pixels(pixels, case.shape(), case.corner, found).1, output = Written(0)
  for (position, byte) in changes { packed[position % packed.size] = byte }
  unpack(packed, case.shape(), found, edit output, put: (_, _) => {}) catch _ { return }
}

test "a level that wasn't counted is refused" {
  shape = Shape { width: 5, height: 3, depth: 2 }
  var pixels = frames.draw(shape, (_, _) => 7)
  found = frames.levels_of(pixels, 2)
  pixels.store_be16(2 * each(0..15), 8)
  expect pack_pixels(pixels, shape, 0, found) fails Uncounted {}
}
