// Frames for the tests of several modules.
import random
import ./levels { Levels }
import ./pgm { Depth, Shape }

pub type SmallSide = Int where 1 <= it <= 24

// What a generated frame shows. `extremes` has only the lowest and highest levels.
pub type Scene = flat | ramp | noise | extremes | highlights

pub data Sketch { width: SmallSide, height: SmallSide, depth: Depth, scene: Scene, seed: u16 }

pub fn Sketch.shape(self) -> Shape { Shape { width: @width, height: @height, depth: @depth } }

pub fn Sketch.pixels(self) -> List<u8> { scene_pixels(@shape(), @scene, @seed) }

pub fn scene_pixels(shape: Shape, scene: Scene, seed: u16) -> List<u8> {
  var rng = random.new(seed)
  white = if shape.depth == 1 { 255 } else { 65_535 }
  draw(shape, (x, y) => match scene {
    :flat => seed % (white + 1)
    :ramp => (seed + 7 * x + 3 * y + rng.below(3)) % (white + 1)
    :noise => rng.below(white + 1)
    :extremes => white * rng.below(2)
    :highlights => if x < 2 {
      rng.below(4)
    } else {
      min(white / 20 * (x + y) + rng.below(9), white)
    }
  })
}

pub fn Sketch.file(self) -> List<u8> { file_of(@shape(), @pixels()) }

pub fn draw(shape: Shape, level_at: fn(Int, Int) -> Int) -> List<u8> {
  var pixels = List<u8>()
  for y in 0..shape.height {
    for x in 0..shape.width {
      level = level_at(x, y)
      if shape.depth == 1 { pixels.push(u8(level)) } else { pixels.put_be16(u16(level)) }
    }
  }

  pixels
}

pub fn file_of(shape: Shape, pixels: [u8]) -> List<u8> {
  white = if shape.depth == 1 { 255 } else { 65_535 }
  concat(["P5\n{shape.width} {shape.height}\n{white}\n", pixels])
}

pub data Frame { shape: Shape, header: [u8], pixels: [u8], trailer: [u8] }

pub fn read(file: [u8]) -> Frame {
  pgm.Outline { shape, pixels_start, pixels_end } = pgm.read_outline(file, file.size)
  (header, trailer) = (file[..pixels_start], file[pixels_end..])
  Frame { shape, header, pixels: file[pixels_start..pixels_end], trailer }
}

pub fn levels_of(pixels: [u8], depth: Depth) -> Levels {
  var occurs: levels.Census = levels.empty_census()
  levels.count(edit occurs, pixels, depth)
  Levels(occurs)
}
