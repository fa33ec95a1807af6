// A slow and plain packer of version 2's strips, which goes a pixel at a time and shares no code
// with the real one. It's the reference for the format: the two have to give the same bytes.
import ./plain_coder { Coder, ScaleRow, average, noise_bits }

pub data Strip { width: Int, height: Int, ranks: List<Int> }

// What's remembered about a color from its last row.
type Memory { scales: ScaleRow, weights: List<Int> }

// `guess` is the blend of the neighbors, and `clue` is what's weighted and added to it.
type Guess { guess: Int, clue: Int }

pub fn Strip.pack(self, corner: Int, block_size: Int) -> List<u8> {
  span = 64 * max(@width.ceil_div(128), 2)
  seeds = List.filled_by(64, lane => @seed(lane * span / 32, (lane + 1) * span / 32))
  var memories = [(1 - corner, 8192), (corner, 8192), (corner, 0)].map(((first, weight)) => {
    scales = List.filled_by((@width + 1 - first) / 2, i => 256 * Int(seeds[i / (span / 64)]))
    Memory { scales: ScaleRow { scales, span }, weights: List.filled(span, weight) }
  })

  var coder = Coder(block_size)
  for y in 0..=@height {
    if y < @height {
      @put_row(edit coder, edit memories[2], y, (y + corner) % 2, true)
    }

    if y > 0 {
      @put_row(edit coder, edit memories[(y - 1) % 2], y - 1, (y + corner) % 2, false)
    }
  }

  concat([[u8(corner)], seeds, coder.finish()])
}

fn Strip.seed(self, from: Int, to: Int) -> u8 {
  var widths = List<Int>()
  for x in max(from, 2)..min(to, @width) {
    widths.push(code_of(@at(x, 0) - @at(x - 2, 0)).bit_width())
  }

  if widths.sum() == 0 { 0 } else { u8(min(16 * widths.sum() / widths.size + 8, 239)) }
}

fn code_of(miss: Int) -> Int {
  if signed(miss) < 0 { -2 * signed(miss) - 1 } else { 2 * signed(miss) }
}

fn Strip.put_row(self, edit coder: Coder, edit memory: Memory, y: Int, first: Int, is_green: Bool) {
  shift = if is_green { first - 1 } else { 0 }
  var codes = List<Int>()
  for x in first..@width by 2 {
    (i, rank) = (x / 2, @at(x, y))
    var predicted = if i == 0 { 0 } else { @at(x - 2, y) }
    if y > Int(not is_green) {
      starts_band = i % (memory.scales.span / 64) == 0
      bits = noise_bits(memory.scales.blend(i + shift))
      Guess { guess, clue } = if is_green {
        @guess_green(x, y, starts_band, bits)
      } else {
        @guess_color(x, y, starts_band, bits)
      }

      weight =
        (memory.weights[i] + memory.weights[if starts_band { i } else { i - 1 }] + 1).floor_div(2)
      predicted = guess + times(signed(2 * clue), weight)
      nudge = (weigh(signed(clue), bits) * weigh(signed(rank - predicted), bits)).floor_div(1 << 17)
      memory.weights[i] = (weight + nudge).clamp(-32_768, 32_767)
    }

    codes.push(code_of(rank - predicted))
  }

  memory.weights[codes.size..].fill(0)
  memory.scales = coder.put_row(codes, memory.scales, shift)
}

// The nearest column inside the strip that has the same color as x.
fn Strip.inside(self, x: Int) -> Int {
  var column = x
  while column >= @width { column -= 2 }
  while column < 0 { column += 2 }
  column
}

fn Strip.at(self, x: Int, y: Int) -> Int { @ranks[y * @width + @inside(x)] }

fn unsigned(n: Int) -> Int { n.floor_mod(65_536) }
fn signed(n: Int) -> Int { unsigned(n + 32_768) - 32_768 }
fn gap(a: Int, b: Int) -> Int { signed(a - b).abs() }
fn half(n: Int) -> Int { signed(n).floor_div(2) }
fn times(n: Int, fraction: Int) -> Int { (n * fraction + 16_384).floor_div(32_768) }
fn weigh(n: Int, bits: Int) -> Int { n.clamp(-4 << bits, 4 << bits) * (4096 >> bits) }

fn blend(a: Int, b: Int, evidence: Int, bits: Int) -> Int {
  unsigned(a + times(signed(a - b), weigh(signed(evidence), bits) - 16_384))
}

// Above the strip, the first row's greens stand in, half a step to the side if need be.
fn Strip.green_above(self, x: Int, y: Int) -> Int {
  if y >= 0 { @at(x, y) } else if y == -2 { @at(x, 0) } else { @at(x + 1 - 2 * x.floor_mod(2), 0) }
}

fn Strip.guess_green(self, x: Int, y: Int, starts_band: Bool, bits: Int) -> Guess {
  (wnw, nw, ne) = (@at(x - 3, y - 1), @at(x - 1, y - 1), @at(x + 1, y - 1))
  (nnw, n, nne) = (@green_above(x - 2, y - 2), @green_above(x, y - 2), @green_above(x + 2, y - 2))
  far_ne = @green_above(x + 1, y - 3)
  w = if starts_band { nw } else { @at(x - 2, y) }
  change_w = unsigned(gap(nw, wnw) + gap(ne, nw))
  change_n = unsigned(gap(w, nnw) + gap(ne, far_ne))
  change_nw = unsigned(gap(nw, nnw) + gap(ne, n))
  change_ne = unsigned(gap(ne, nne) + gap(nw, n))
  slanted = blend(nw, ne, half(change_ne - change_nw), bits)
  straight = blend(w, n, change_n - change_w, bits)
  evidence = half(min(change_w, change_n) - min(change_nw, change_ne))
  Guess { guess: blend(slanted, straight, evidence, bits), clue: slanted - straight }
}

fn Strip.green_at(self, column: Int, y: Int) -> Int {
  x = @inside(column)
  (w, e, n) = (@at(x - 1, y), @at(x + 1, y), @green_above(x, y - 1))
  s = if y + 1 < @height { @at(x, y + 1) } else { n }
  blend(average(w, e), average(n, s), gap(n, s) - gap(w, e), 7)
}

fn Strip.guess_color(self, x: Int, y: Int, starts_band: Bool, bits: Int) -> Guess {
  places = [(x - 2, y - 2 * Int(starts_band)), (x, y - 2), (x - 2, y - 2), (x + 2, y - 2)]
  greens = places.map(((nx, ny)) => @green_at(nx, ny))
  gaps = greens.map(green => gap(green, @green_at(x, y)))
  blends = [places.map(((nx, ny)) => @at(nx, ny)), greens].map(values => {
    straight = blend(values[0], values[1], half(gaps[1] - gaps[0]), bits)
    slanted = blend(values[2], values[3], half(gaps[3] - gaps[2]), bits)
    average(straight, max(slanted - 1, 0))
  })

  Guess { guess: blends[0], clue: @green_at(x, y) - blends[1] }
}
