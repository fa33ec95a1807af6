import ../camera
import ../frames

const three_by_two = Shape { width: 3, height: 2, depth: 1 }

fn levels_of(pixels: [u8]) -> Levels { frames.levels_of(pixels, 1) }

test "pixels are dealt to the planes as ranks, and come back" {
  pixels: List<u8> = [10, 20, 30, 40, 50, 60]
  var planes = Mosaic(three_by_two, 1)
  planes.load(pixels, three_by_two, levels_of(pixels))
  expect planes.greens.row(0) == [1] and planes.greens.row(1) == [3, 5]
  expect planes.colors.row(0) == [0, 2] and planes.colors.row(1) == [4]

  var back = List.filled(6, u8(0))
  planes.store(edit back, three_by_two, levels_of(pixels))
  expect back == pixels
  expect planes.store(edit back, three_by_two, levels_of([1, 2, 3, 4, 5])) fails Damage.malformed
}

test "margins repeat the ends of a row" {
  var row: List<u16> = [0, 0, 7, 8, 0, 0, 0]
  fill_margins(edit row, 2)
  expect row == [7, 7, 7, 8, 8, 8, 8]
}

test "the greens are found on either diagonal" {
  file = camera.shoot(90, 61, each(1..=4))
  pixels = frames.read(file).pixels
  shape = Shape { width: 90, height: 60, depth: 2 }
  expect find_green_corner(pixels[..shape.byte_count()], shape) == 1
  expect find_green_corner(pixels[shape.row_bytes()..], shape) == 0
}
