import ./frames

fn levels_in(values: [u16]) -> Levels {
  frames.levels_of(values.flat_map(value => value.be_bytes().list()), 2)
}

test "the gaps between levels are closed" {
  levels = levels_in([520, 512, 65_535, 516, 512, 0])
  expect levels.by_rank == [0, 512, 516, 520, 65_535]
  expect levels.by_rank.map(level => levels.ranks[level]) == [0, 1, 2, 3, 4]
}

test "the levels are exactly those that occur" (values: List<u16>) {
  var expected = values.sorted()
  expected.dedup()
  expect levels_in(values).by_rank == expected
}

test "pixels of one byte" {
  expect frames.levels_of([255, 3, 3, 9], 1).by_rank == [3, 9, 255]
}

test "a level that wasn't counted is told from any that was" (values: List<u16>, other: u16) {
  levels = levels_in(values)
  levels.check_counted(values.map(level => levels.ranks[level]))
  if not values.has(other) {
    expect levels.check_counted([levels.ranks[other]]) fails Uncounted {}
  }
}

test "when every level occurs, each is its own rank" {
  levels = Levels(List.filled(level_count, true))
  expect levels.by_rank == levels.ranks and levels.ranks[65_535] == 65_535
  expect Levels.from_bitmap(levels.bitmap()) == levels
}

test "the bitmap, worked by hand" {
  expect levels_in([0, 2, 17]).bitmap() == [0b101, 0, 0b10]
  expect Levels.from_bitmap([0, 0]) is none
  expect Levels.from_bitmap(List.filled(8193, u8(1))) is none
}

test "a bitmap reads back" (first: u16, rest: List<u16>) {
  levels = levels_in([first] + rest)
  expect Levels.from_bitmap(levels.bitmap()) == levels
}
