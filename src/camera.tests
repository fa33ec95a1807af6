import ./pgm
import ./frames

test "a frame has a masked border, blown highlights and missing levels" {
  file = shoot(120, 80, 1)
  frame = frames.read(file)
  expect frame.shape == pgm.Shape { width: 120, height: 80, depth: 2 }

  values = frame.pixels.chunks(2).map(pair => pair.load_be16(0))
  expect values[..120 * border].all(value => 490 <= value <= 530)
  expect values.count(value => value == white_level) > 20
  expect values.all(value => value % 3 != 2)
}

test "the seed chooses the frame" {
  expect shoot(40, 30, 1) == shoot(40, 30, 1) and shoot(40, 30, 1) != shoot(40, 30, 2)
}
