import ./camera
import ./memory

test "a header is read whole, however long it is" {
  header = "P5 #{"x".repeat(each(0, 4083, 4084, 4085, 4090, 100_000))}\n2 1 255\n"
  outline = read_outline(Source.of(concat([header, "ab and more"])))
  expect outline.pixels_start == header.size and outline.pixels_end == header.size + 2
}

test "a header that never ends is refused" {
  expect read_outline(Source.of(concat(["P5 #", "x".repeat(100_000)]))) fails pgm.Problem.bad_header
}

test "a large file that only begins like a frame isn't held in memory" {
  file = Source.of(concat(["P5 is a", "x".repeat(100_000)]), memory.Room(4096, 4096))
  expect read_outline(file) fails pgm.Problem.bad_header
}

test "a level that occurs once is found at either end of each part and piece" {
  set_time_limit(120s)
  count = min_part_size / 2 + 2
  var pixels = List.filled(2 * count, u8(0))
  for index, at in [
    0,
    source.piece_size - 2,
    source.piece_size,
    min_part_size - 2,
    min_part_size,
    min_part_size + 2,
  ] {
    pixels.store_be16(at, u16(1000 + index))
  }

  file = Source.of(concat(["P5 {count} 1 65535\n", pixels, "trailer"]))
  expect find_levels(file, read_outline(file)).by_rank == [0, 1000, 1001, 1002, 1003, 1004, 1005]
}

test "the greens are found on either diagonal" {
  pixels = camera.shoot(90, 61, each(1..=4)).last_items(180 * 61).list()
  skipped = each(0, 1)
  file = Source.of(concat(["P5 90 60 16383\n", pixels[180 * skipped..]]))
  expect find_green_corner(file, read_outline(file)) == 1 - skipped
}
