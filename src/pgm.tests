import ./frames

test "a file is split into its header, pixels and trailer" {
  frame = frames.read("P5 3 1 16383\naabbccextra")
  expect frame.shape == Shape { width: 3, height: 1, depth: 2 }
  expect frame.header == "P5 3 1 16383\n".bytes
  expect frame.pixels == "aabbcc".bytes and frame.trailer == "extra".bytes
}

test "a pixel takes two bytes once the highest value is 256" {
  expect read_header("P5 1 1 255\n").0.depth == 1
  expect read_header("P5 1 1 256\n").0.depth == 2
  expect read_header("P5 1 1 65535\n").0.depth == 2
}

test "comments and any white space may be between the numbers" {
  header = each("P5\n# one\n#two\r 2\t\t1#three\n255\n", "P5#\n002 1 255# last\n")
  expect read_header(header) == (Shape { width: 2, height: 1, depth: 1 }, header.size)
}

test "pixels that look like white space or a comment are still pixels" {
  expect frames.read("P5 3 1 255\n\n# ").pixels == "\n# ".bytes
}

test "what isn't a whole frame is refused" {
  expect frames.read(each("", "P", "P2 1 1 255\n7", "P6 1 1 255\nrgb")) fails :not_pgm
  expect frames.read("P5 2 2 255\nabc") fails :cut_short
  expect frames.read("P5 99999999999999 99999999999999 255\n") fails :cut_short
}

test "a malformed header is refused" {
  header = each(
    "P5",
    "P51 1 255\n",
    "P5 0 1 255\n",
    "P5 1 -1 255\n",
    "P5 1 1 0\n",
    "P5 1 1 65536\n",
    "P5 1 1 255",
    "P5 1 1 255x",
    "P5 1 1 # never ends",
    "P5 99999999999999999999 1 255\n",
  )

  expect read_header(header) fails :bad_header
}

type Gap = space | tab | line | comment | odd_comment

fn text_of(gaps: [Gap]) -> Text {
  gaps.map(gap => [" ", "\t", "\r\n", "# 12 34\n", "##P5\r"][Int(gap)]).join("")
}

// Packing reads the header from some of the file, and unpacking reads it by itself.
test "a header reads the same whatever follows it, and no part of one is taken for the whole" (
  gaps: [List<Gap>; 3],
  has_last_comment: Bool,
  after: List<u8>,
) {
  last = if has_last_comment { "# 5\n" } else { " " }
  header = "P5{text_of(gaps[0])} 120{text_of(gaps[1])} 34{text_of(gaps[2])} 2550{last}"
  expected = (Shape { width: 120, height: 34, depth: 2 }, header.size)
  expect read_header(header) == expected and read_header(concat([header, after])) == expected
  for size in 2..header.size {
    expect read_header(header.bytes[..size]) fails :bad_header
    expect may_go_on(header.bytes[..size])
  }
}
