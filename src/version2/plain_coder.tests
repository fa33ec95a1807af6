// A slow and plain range coder for version 2, which goes a bit at a time and shares no code with
// the real one. It only runs forward, with carries. The two have to give the same bytes.

const shares = [
  [65_003, 56, 48, 32, 32, 32, 32, 32, 32, 32, 32, 32, 32, 32, 32, 44],
  [39_764, 14_660, 8980, 1000, 640, 92, 80, 32, 32, 32, 32, 32, 32, 32, 32, 63],
  [21_996, 16_859, 11_687, 6953, 3785, 1911, 968, 476, 253, 139, 87, 58, 42, 32, 32, 257],
  [16_002, 13_603, 11_041, 8252, 5819, 3860, 2507, 1558, 970, 589, 368, 229, 149, 98, 70, 420],
]

const nudges = [
  [-61, 564, 584, 584, 584, 584, 584, 584, 584, 584, 584, 584, 584, 584, 584, 699],
  [-61, 79, 129, 294, 434, 484, 504, 524, 544, 554, 564, 574, 584, 584, 584, 674],
  [-126, 4, 49, 69, 114, 154, 189, 239, 289, 384, 424, 514, 524, 544, 564, 464],
  [-113, -29, 6, 26, 54, 79, 112, 164, 214, 254, 272, 334, 389, 434, 449, 504],
]

pub fn varint(n: Int) -> List<u8> {
  if n < 128 { [u8(n)] } else { [u8(128 + n % 128)] + varint(n / 128) }
}

pub fn noise_bits(scale: Int) -> Int { max(scale / 4096 - 2, 0) }
pub fn average(a: Int, b: Int) -> Int { (a + b + 1) / 2 }

// A row's scales. The last is repeated twice, and then the padding's are zero.
pub data ScaleRow { scales: List<Int>, span: Int }

fn ScaleRow.at(self, index: Int) -> Int {
  if @scales.size + 2 <= index < @span { 0 } else { @scales[index.clamp(0, @scales.size - 1)] }
}

pub fn ScaleRow.blend(self, index: Int) -> Int {
  average(average(@at(index), @at(index + 1)), @at(index + 2))
}

// For each code, the noise bits that it stores and how many bits it shifts the range by.
type Lane { fraction: List<Int>, range: Int = 65_535, codes: List<(List<Int>, Int)> = [] }

fn new_lanes() -> List<Lane> { List.filled(64, Lane { fraction: List.filled(16, 0) }) }

// Returns the number of bits that the range was shifted by.
fn Lane.narrow(edit self, from: Int, to: Int) -> Int {
  var carry = @range * from / 65_536, shift = 0
  @range = @range * to / 65_536 - carry
  for edit bit in reverse @fraction {
    if carry == 0 { break }
    carry += bit
    bit = carry % 2
    carry /= 2
  }

  while @range < 32_768 {
    @range *= 2
    @fraction.push(0)
    shift += 1
  }

  shift
}

// All the bits that a decoder reads, and the zeros after them.
fn Lane.bits(self) -> List<Int> {
  var bits = copy @fraction[..16], used = 16
  for (noise, shift) in @codes {
    bits.extend(noise + @fraction[used..used + shift])
    used += shift
  }

  bits + List.filled(16, 0)
}

pub type Coder {
  block_size: Int,
  lanes: List<Lane>,
  excesses: List<u8> = [],
  output: List<u8> = [],
}

pub fn Coder.new(block_size: Int) -> Coder { Coder { block_size, lanes: new_lanes() } }

// Value i is in line with value i + shift of the row above. Returns this row's scales.
pub fn Coder.put_row(edit self, codes: [Int], above: ScaleRow, shift: Int) -> ScaleRow {
  steps = above.span / 64
  var scales = List.filled(above.span, 0)
  for step in 0..steps {
    for lane in 0..64 {
      i = lane * steps + step
      west = if step == 0 { above.at(i + shift) } else { scales[i - 1] }
      scales[i] = @put(lane, codes.get(i) else 0, average(above.blend(i + shift), west))
    }
  }

  if 64 * @lanes[0].codes.size >= @block_size { @end_block() }
  ScaleRow { scales: scales[..codes.size], span: above.span }
}

// Returns the next scale.
fn Coder.put(edit self, lane: Int, code: Int, scale: Int) -> Int {
  odds = if scale < 2048 { 0 } else if scale < 8192 { 1 } else { 2 + scale / 2048 % 2 }
  unit = 1 << noise_bits(scale)
  token = min(code / unit, 15)
  shift = @lanes[lane].narrow(shares[odds][..token].sum(), shares[odds][..token + 1].sum())
  kept = min(noise_bits(scale), 15 - shift)
  noise = List.filled_by(kept, bit => (code >> (kept - 1 - bit)) % 2)
  @lanes[lane].codes.push((noise, shift))
  if token == 15 or kept < noise_bits(scale) {
    @excesses.extend(varint((code - token * unit) >> kept))
  }

  next = scale + 16 * nudges[odds][token] + 16 - shares[odds][token].bit_width()
  next.clamp(0, 61_439)
}

fn Coder.end_block(edit self) {
  @output.extend(varint(@excesses.size) + @excesses)
  streams = @lanes.map(lane => lane.bits())
  var needed = List.filled(64, 16), written = List.filled(64, 0)
  for step in -1..@lanes[0].codes.size {
    for lane in 0..64 {
      if @lanes[lane].codes.get(step) is some((noise, shift)) { needed[lane] += noise.size + shift }
      if needed[lane] > written[lane] {
        var word = 0
        for bit in streams[lane][written[lane]..written[lane] + 16] { word = 2 * word + bit }
        @output.put_le16(u16(word))
        written[lane] += 16
      }
    }
  }

  @excesses.clear()
  @lanes = new_lanes()
}

pub fn Coder.finish(take self) -> List<u8> {
  if not @lanes[0].codes.is_empty() { @end_block() }
  @output + List.filled(64, u8(0))
}
