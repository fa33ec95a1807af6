// Reads the header of a binary PGM file (P5), which is how a frame arrives.
//
// The header is "P5", the width, the height and the highest value, with white space or comments
// between them and one byte of white space after them. The pixels follow a row at a time. Each
// takes one byte if the highest value is under 256, and otherwise two, with the high byte first.

must not panic

// No file can be larger, so this only keeps the arithmetic from overflowing.
const max_bytes = 1 << 48

pub type Side = Int where 1 <= it <= max_bytes
pub type Depth = Int where 1 <= it <= 2

// `depth` is the number of bytes in a pixel.
pub data Shape { width: Side, height: Side, depth: Depth } where width * height * depth <= max_bytes

pub fn Shape.row_bytes(self) -> Side { @width * @depth }
pub fn Shape.byte_count(self) -> Side { @width * @height * @depth }
pub fn Shape.pixel_count(self) -> Side { @width * @height }

// A file has its header before `pixels_start`, and a trailer from `pixels_end` on. Those are kept
// so that it can be rebuilt exactly.
pub data Outline { shape: Shape, pixels_start: Size, pixels_end: Size }
  where pixels_end == pixels_start + shape.byte_count()

// The pixels are cut into strips that have `rows` rows, apart from the last.
pub fn Outline.strip_count(self, rows: Side) -> Side { @shape.height.ceil_div(rows) }

// Says where one strip's pixels lie in the file.
pub fn Outline.strip(self, rows: Side, index: Size) -> Outline {
  require index < @strip_count(rows)
  claim result.shape.width == @shape.width, result.shape.depth == @shape.depth
  claim result.pixels_start == @strip_start(rows, index)
  claim result.pixels_end == @strip_start(rows, index + 1)
  claim @pixels_start <= result.pixels_start, result.pixels_end <= @pixels_end

  shape = Shape { ..@shape, height: min(rows, @shape.height - index * rows) }
  pixels_start = @pixels_start + index * rows * @shape.row_bytes()
  Outline { shape, pixels_start, pixels_end: pixels_start + shape.byte_count() }
}

// Where a strip starts, and the one before it ends. So the strips leave no hole and don't overlap.
pub spec fn Outline.strip_start(self, rows: Side, index: Int) -> Int {
  claim if index == 0 { result == @pixels_start }
  claim if index == @strip_count(rows) { result == @pixels_end }

  @pixels_start + min(index * rows, @shape.height) * @shape.width * @shape.depth
}

pub table Problem | message: Str {
  not_pgm         | "it isn't a binary PGM (P5) file"
  bad_header      | "its PGM header is malformed"
  cut_short       | "it has fewer pixels than its header says"
}

// Takes as much of the start of a file as is at hand. If that ends inside the header, it fails with
// `bad_header`.
pub fn read_outline(start: [u8], file_size: Size) -> Outline fails Problem {
  claim if succeeds { result.pixels_end <= file_size }

  (shape, pixels_start) = read_header(start)
  if shape.byte_count() > file_size - pixels_start { fail :cut_short }
  Outline { shape, pixels_start, pixels_end: pixels_start + shape.byte_count() }
}

// Returns the shape, and the offset of the first pixel.
pub fn read_header(file: [u8]) -> (Shape, Size) fails Problem {
  claim if succeeds { result.1 <= file.size }

  if not file.starts_with("P5") { fail :not_pgm }
  (width, after_width) = read_number(file, 2)
  (height, after_height) = read_number(file, after_width)
  (highest, after_highest) = read_number(file, after_height)
  if highest > 65_535 { fail :bad_header }

  last = skip_comment(file, after_highest)
  if last >= file.size or not blank.has(file[last]) { fail :bad_header }

  depth: Depth = if highest < 256 { 1 } else { 2 }
  if i128(width) * height * depth > max_bytes { fail :cut_short }
  (Shape { width, height, depth }, last + 1)
}

// Whether these bytes could be the start of a longer header. A video that happens to begin with
// "P5" needn't be read any further.
pub fn may_go_on(start: [u8]) -> Bool {
  var at = min(2, start.size)
  loop {
    next = start.skip(start.skip(skip_comment(start, at), blank), digits)
    if next == at { return at == start.size }
    at = next
  }
}

const blank = ascii_set(" \t\n\r\u{b}\u{c}")
const line_end = ascii_set("\n\r")
const digits = ascii_set("0123456789")

// Reads some white space and then a positive number, and returns it with the offset after it.
fn read_number(file: [u8], from: Size) -> (Side, Size) fails Problem {
  require from <= file.size
  claim if succeeds { result.1 <= file.size }

  var start = from
  loop {
    next = file.skip(skip_comment(file, start), blank)
    if next == start { break }
    start = next
  }

  if start == from { fail :bad_header }
  end = file.skip(start, digits)
  number = file[start..end].parse_digits(10) else fail :bad_header
  (Side.of(number) else fail :bad_header, end)
}

// If a comment starts at `from`, returns the offset of its line's end.
fn skip_comment(file: [u8], from: Size) -> Size {
  require from <= file.size
  claim from <= result <= file.size

  if file.get(from) == '#' { from + file[from..].find_in_or_end(line_end) } else { from }
}
