// A slow and plain packer, which goes a pixel at a time and shares no code with the real one. It's
// the reference for the format: the two have to give the same bytes.
import crc

pub data Picture { width: Int, height: Int, levels: List<Int> }

// Packs a picture, given the parts of its file and the column of each strip's first green.
pub fn pack(
  header: [u8],
  picture: Picture,
  depth: Int,
  strip_rows: Int,
  corners: [Int],
) -> List<u8> {
  var occurring = picture.levels.sorted()
  occurring.dedup()
  var bitmap = List.filled(occurring[occurring.size - 1] / 8 + 1, u8(0))
  for level in occurring { bitmap[level / 8] += u8(1 << (level % 8)) }

  var output = concat(["RPK", [u8(1)], block(header), block([]), block(bitmap), varint(strip_rows)])
  for index, part in picture.levels.chunks(strip_rows * picture.width).list() {
    original =
      part.flat_map(level => if depth == 1 { [u8(level)] } else { u16(level).be_bytes().list() })
    ranks = part.map(level => occurring.partition_point(other => other < level))
    strip = Strip {
      width: picture.width,
      height: part.size / picture.width,
      ranks,
      top: occurring.size - 1,
    }

    output.put_le32(crc.crc32(0, original))
    output.extend(block(strip.pack(corners[index])))
  }

  output.put_le32(crc.crc32(0, output))
  output
}

fn varint(n: Int) -> List<u8> {
  if n < 128 { [u8(n)] } else { [u8(128 + n % 128)] + varint(n / 128) }
}

fn block(bytes: [u8]) -> List<u8> { concat([varint(bytes.size), bytes]) }

type Strip { width: Int, height: Int, ranks: List<Int>, top: Int }

// `share_w` is the western neighbor's part of the prediction, and `offset` is added to the blend.
type Guess { from_above: F32, share_w: F32, offset: F32, expected_code: F32 }

fn Strip.pack(self, corner: Int) -> List<u8> {
  var coder = Coder.new()
  for is_green in [true, false] {
    // A row of greens follows on from the row above, and any other from the row above that.
    back = if is_green { 1 } else { 2 }
    var errors = List.filled(back, List.filled(@width + 1, F32(16)))
    for y in 0..@height {
      first = (y + corner + Int(not is_green)) % 2
      var west = if y < back { 0 } else { @at((first + back) % 2, y - back).to_int_clamped() }
      var codes = List<Int>()
      for x in first..@width by 2 {
        error = smoothed(errors[y % back], x / 2)
        guess = if y < back {
          Guess { from_above: 0.0, share_w: 1.0, offset: 0.0, expected_code: 16.0 }
        } else if is_green {
          @guess_green(x, y, error)
        } else {
          @guess_color(x, y, error)
        }

        rank = @ranks[y * @width + x]
        miss = (rank - guess.predict(west).clamp(0, @top) + 32_768).floor_mod(65_536) - 32_768
        codes.push(if miss < 0 { -2 * miss - 1 } else { 2 * miss })
        coder.put(context_of(guess.expected_code), codes[x / 2])
        west = rank
      }

      coder.end_row()
      edit averages = errors[y % back]
      for i in 0..averages.size {
        if i < codes.size {
          averages[i] = 0.625 * averages[i] + 0.375 * (F32(codes[i]) + 0.25)
        } else if not codes.is_empty() {
          averages[i] = averages[i - 1]
        }
      }
    }
  }

  concat([[u8(corner)], coder.finish()])
}

fn smoothed(errors: [F32], i: Int) -> F32 {
  near = [-2, -1, 0, 1, 2].map(step => errors[(i + step).clamp(0, errors.size - 1)])
  0.25 * (near[1] + near[2] + near[3]) + 0.125 * (near[0] + near[4])
}

// The nearest column inside the strip that has the same color as x, if there is one.
fn Strip.inside(self, x: Int) -> Int? {
  var column = x
  while column >= @width { column -= 2 }
  while column < 0 { column += 2 }
  if column < @width { column } else { none }
}

fn Strip.at(self, x: Int, y: Int) -> F32 {
  if @inside(x) is some(column) { F32(@ranks[y * @width + column]) } else { 0.0 }
}

fn trust(change: F32, error: F32) -> F32 { 1.0 / ((change + 2.0 * error) * (change + 2.0 * error)) }
fn gap(a: F32, b: F32) -> F32 { (a - b).abs() }

fn Strip.guess_green(self, x: Int, y: Int, error: F32) -> Guess {
  (wnw, nw, ne) = (@at(x - 3, y - 1), @at(x - 1, y - 1), @at(x + 1, y - 1))
  (far_nw, far_ne) = if y < 3 { (nw, ne) } else { (@at(x - 1, y - 3), @at(x + 1, y - 3)) }

  // In the second row, the first stands in for the one above it, half a step to the side.
  (nx, ny) = if y < 2 { (x + 1 - 2 * (x % 2), 0) } else { (x, y - 2) }
  (nnw, n, nne) = (@at(nx - 2, ny), @at(nx, ny), @at(nx + 2, ny))
  changes = [
    gap(nw, wnw) + gap(ne, nw),
    gap(nw, far_nw) + gap(ne, far_ne),
    0.75 * (gap(nw, nnw) + gap(ne, n) + gap(n, far_nw)),
    0.75 * (gap(ne, nne) + gap(nw, n) + gap(n, far_ne)),
  ]

  var trusts = changes.map(change => trust(change, error))
  trusts[1] *= 0.5
  above = trusts[1] + trusts[2] + trusts[3]
  Guess {
    from_above: (trusts[1] * n + trusts[2] * nw + trusts[3] * ne) / above,
    share_w: trusts[0] / (trusts[0] + above),
    offset: 0.0,
    expected_code: error + 0.25 * min(min(changes[0], changes[1]), min(changes[2], changes[3])),
  }
}

fn Strip.green_at(self, column: Int, y: Int) -> F32 {
  x = @inside(column) else panic("a row of this color has a pixel")
  (w, e) = (@at(x - 1, y), @at(x + 1, y))
  (n, s) =
    (@at(x, if y == 0 { 1 } else { y - 1 }), @at(x, if y == @height - 1 { y - 1 } else { y + 1 }))
  (across, down) = (gap(w, e) + 64.0, gap(n, s) + 64.0)
  0.5 * (down * (w + e) + across * (n + s)) / (across + down)
}

fn Strip.guess_color(self, x: Int, y: Int, error: F32) -> Guess {
  neighbors = [(x - 2, y), (x, y - 2), (x - 2, y - 2), (x + 2, y - 2)]
  rises = neighbors.map(((nx, ny)) => @green_at(x, y) - @green_at(nx, ny))
  trusts = rises.map(rise => trust(0.5 * rise.abs(), error))
  above = trusts[1] + trusts[2] + trusts[3]
  per_trust = 1.0 / (trusts[0] + above)

  var rise = F32(0), from_above = F32(0)
  for k, (nx, ny) in neighbors {
    rise += trusts[k] * rises[k]
    if k > 0 { from_above += trusts[k] * @at(nx, ny) }
  }

  rise *= per_trust
  ratio = (@at(x, y - 2) + 32.0) / (@green_at(x, y - 2) + 32.0)
  offset = ratio * rise * rise * rise / (rise * rise + 0.125 * error * error)
  Guess {
    from_above: from_above / above,
    share_w: trusts[0] * per_trust,
    offset,
    expected_code: error + 0.25 * offset.abs(),
  }
}

fn Guess.predict(self, west: Int) -> Int {
  pull = (256.0 * @share_w + 0.5).to_int_clamped(0, 256)
  base = (@from_above * F32(256 - pull) + 256.0 * @offset + 128.0).to_int_clamped()
  (base + pull * west).floor_div(256)
}

// Contexts start at 1/4, 3/8, 1/2, 3/4, 1, 3/2 and so on.
fn context_of(expected_code: F32) -> Int {
  var context = 0
  for next in 1..32 {
    if 8.0 * expected_code >= F32((2 + next % 2) << (next / 2)) { context = next }
  }

  context
}

// The lowest code of each token, and then 65,536.
const first_codes =
  List.filled_by(61, token => if token < 8 { token } else { (4 + token % 4) << (token / 4 - 1) })

// A fraction of any length in base 256, and the range that's left in its last seven digits.
type Fraction { digits: List<u8> = [0, 0, 0, 0, 0, 0, 0], range: Int = 1 << 56 }

fn Fraction.narrow(edit self, start: Int, size: Int) {
  var carry = @range / 32_768 * start
  for edit digit in reverse @digits {
    if carry == 0 { break }
    carry += digit
    digit = u8(carry % 256)
    carry /= 256
  }

  @range = @range / 32_768 * size
  if @range < 1 << 24 {
    @range *= 1 << 32
    @digits.grow_by(4, 0)
  }
}

type Coder {
  weights: List<List<Int>>,
  seen: List<(Int, Int)> = [],
  run: Int = 64,
  fractions: List<Fraction> = [Fraction {}, Fraction {}],
  turn: Int = 0,
  extra_bits: List<Int> = [],
}

fn Coder.new() -> Coder {
  weights = List.filled_by(32, context => {
    tails = first_codes.map(code => 4096 * (1 << context) / ((1 << context) + 16 * code * code))
    List.filled_by(60, token => tails[token] - tails[token + 1])
  })

  Coder { weights }
}

fn Coder.put(edit self, context: Int, code: Int) {
  token = first_codes.partition_point(first => first <= code) - 1
  for bit in 0..(first_codes[token + 1] - first_codes[token]).trailing_zeros() {
    @extra_bits.push((code >> bit) % 2)
  }

  total = @weights[context].sum()
  start = token + @weights[context][..token].sum() * 32_708 / total
  end = token + 1 + @weights[context][..token + 1].sum() * 32_708 / total
  @fractions[@turn].narrow(start, end - start)
  @turn = 1 - @turn
  @seen.push((context, token))
  if @seen.size == @run { @end_run() }
}

fn Coder.end_row(edit self) { @turn = 0 }

fn Coder.end_run(edit self) {
  for context in 0..32 {
    if @seen.any(pair => pair.0 == context) and @weights[context].sum() > 1 << 23 {
      for edit weight in @weights[context] { weight /= 2 }
    }
  }

  for (context, token) in @seen { @weights[context][token] += 256 }
  @seen.clear()
  @run = min(@run * 5 / 4, 32_768)
  @turn = 0
}

fn Coder.finish(self) -> List<u8> {
  var output = List<u8>(), extra = List.filled(@extra_bits.size.ceil_div(8) + 4, u8(0))
  for fraction in @fractions { output.extend(block(fraction.digits + [0, 0, 0, 0, 0])) }
  for i, bit in @extra_bits { extra[i / 8] += u8(bit << (i % 8)) }
  output + block(extra)
}
