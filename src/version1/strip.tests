import ../frames { Scene, Sketch }

fn round_trip(pixels: [u8], shape: Shape) -> List<u8> {
  found = frames.levels_of(pixels, shape.depth)
  var back = List.filled(pixels.size, u8(0))
  unpack(pack(pixels, shape, found), shape, found, edit back)
  back
}

test "a strip comes back exactly" (sketch: Sketch) {
  expect round_trip(sketch.pixels(), sketch.shape()) == sketch.pixels()
}

test "a strip of each of the smallest shapes comes back" {
  sketch = Sketch { width: each(1..=5), height: each(1..=5), depth: 2, scene: :noise, seed: 1 }
  expect round_trip(sketch.pixels(), sketch.shape()) == sketch.pixels()
}

test "a strip that has all 65,536 levels, in no order, comes back" {
  shape = Shape { width: 256, height: 256, depth: 2 }
  pixels = frames.draw(shape, (x, y) => {
    n = 256 * y + x
    n * (n + 1) / 2 % 65_536
  })

  expect frames.levels_of(pixels, 2).by_rank.size == 65_536
  expect round_trip(pixels, shape) == pixels
}

test "a level that wasn't counted is refused" {
  var pixels = List.filled(12, u8(7))
  found = frames.levels_of(pixels, 1)
  pixels[each(0..12)] = 8
  expect pack(pixels, Shape { width: 3, height: 4, depth: 1 }, found) fails Uncounted {}
}
