// What one lane does with one code, in each of the encoder's passes and in the decoder. Their
// vector loops only call these for each lane. The lemmas at the end show that they undo each other.

import ./odds { BitCount, escape }

// The most bits that a lane takes for one code.
pub const max_bits = 15

// What the first pass finds for a code: where its token's part of the range starts, its noise bits
// with room below them for the range's, and 4,096 × the range's bits + all of its bits.
pub data Note { start: u16, noise: u16, size: u16 }

// `mark` is one more than the code's excess, or 0 if it has none. The lane goes on with this range
// and scale.
pub data Narrowed { note: Note, mark: u16, range: u16, scale: u16 }

pub inline fn narrow(code: u16, scale: u16, range: u16) -> Narrowed {
  noise_bits = odds.noise_bits(scale)
  token = min(code >> Int(noise_bits), escape)
  symbol = odds.symbol_for(token, scale, range)
  (next_range, range_bits) = symbol.next_range()

  // These only take a number apart, so none of them wraps.
  kept = min(noise_bits, max_bits - range_bits)
  rest = code -% (token <<% Int(noise_bits))
  excess = rest >> Int(kept)
  noise = (rest -% (excess <<% Int(kept))) <<% Int(range_bits)
  Narrowed {
    note: Note { start: symbol.start, noise, size: (range_bits << 12) | (range_bits + kept) },
    mark: if (token == escape) | (kept != noise_bits) { excess +% 1 } else { 0 },
    range: next_range,
    scale: symbol.next_scale(scale),
  }
}

// Takes the decoder's offset after a code. Returns its offset before, and the bits that it reads.
pub inline fn Note.step_back(self, later: u16) -> (u16, u16) {
  // An offset is always below its range, so it doesn't wrap.
  range_bits = Int(@size >> 12)
  earlier = later >> range_bits
  (earlier +% @start, @noise | (later -% (earlier <<% range_bits)))
}

// `bits` is the end of a lane's next word, and the low four bits of `filled` are its length.
pub data Pending { bits: u16, filled: u16 }

pub inline fn is_full(filled: u16) -> Bool { filled & 16 != 0 }

// Puts a code's bits in front of the others. Also returns the word, which is to be stored if that
// made it full. Bits that don't fit in it begin the one before it.
pub inline fn Pending.put(self, bits: u16, size: u16) -> (Pending, u16) {
  length = @filled & 15
  (word, filled) = (@bits | (bits <<% Int(length)), length +% size)
  left = if is_full(filled) { bits >> Int((0 -% length) & 15) } else { word }
  (Pending { bits: left, filled }, word)
}

// A code whose token has been found, and which takes `size` bits. `mark` is one more than the
// number of bits below its excess, or 0 if it has none.
pub data Found {
  code: u16,
  mark: u16,
  size: u16,
  range_bits: u16,
  offset: u16,
  range: u16,
  scale: u16,
}

// What the encoder wrote keeps each offset below its range, and then nothing here wraps. Other
// bytes give other codes, which the strip's checksum catches.
pub inline fn find(offset: u16, scale: u16, range: u16) -> Found {
  claim result.mark <= max_bits + 1

  noise_bits = odds.noise_bits(scale)
  symbol = odds.symbol_at(offset, scale, range)
  (next_range, range_bits) = symbol.next_range()
  size = min(range_bits + noise_bits, max_bits)
  kept = size - range_bits
  Found {
    code: symbol.token <<% Int(noise_bits),
    mark: if (symbol.token == escape) | (kept != noise_bits) { kept + 1 } else { 0 },
    size,
    range_bits,
    offset: offset -% symbol.start,
    range: next_range,
    scale: symbol.next_scale(scale),
  }
}

// Shares out the bits that were read. Returns the code without its excess, and the next offset.
pub inline fn add_bits(code: u16, offset: u16, range_bits: u16, bits: u16) -> (u16, u16) {
  shift = Int(range_bits & 15)
  noise = bits >> shift
  (code | noise, ((offset -% noise) <<% shift) +% bits)
}

// `bits` has, from its top, the `size` bits of a lane's last word that are still unused.
pub data Held { bits: u16, size: u16 }

pub inline fn needs_word(held_size: u16, size: u16) -> Bool { size > held_size }

// Also returns the next `size` bits. If it needs no word, it shifts all of this one away.
pub inline fn Held.take_bits(self, size: u16, word: u16) -> (Held, u16) {
  bits = (@bits | (word >> Int(@size & 15))) >> 1 >> Int((15 -% size) & 15)
  left = if needs_word(@size, size) {
    word <<% Int((size -% @size) & 15)
  } else {
    @bits <<% Int(size & 15)
  }

  (Held { bits: left, size: (@size -% size) & 15 }, bits)
}

// Any code comes back, at any scale and in any range, and the decoder goes on just as the encoder
// did. `later` is the offset that the second pass has reached.
pub proof fn code_comes_back(code: u16, scale: u16, range: u16, later: u16) {
  spec put = narrow(code, scale, range)

  require range >= 0x8000, later < put.range

  spec back = put.note.step_back(later)
  spec found = find(back.0, scale, range)
  spec read = add_bits(found.code, found.offset, found.range_bits, back.1)
  claim put.range >= 0x8000, back.0 < range
  claim found.range == put.range, found.scale == put.scale, read.1 == later
  claim found.size == put.note.size % 32, found.size <= max_bits, back.1 < 1 << Int(found.size)
  claim (found.mark == 0) == (put.mark == 0)
  claim code == read.0 + if put.mark == 0 { 0 } else { (put.mark - 1) << Int(found.mark - 1) }

  token = min(code >> Int(odds.noise_bits(scale)), escape)
  odds.has_room(token, scale, range)
  symbol = odds.symbol_for(token, scale, range)
  odds.is_found(token, scale, range, back.0)
  noise_comes_back(code, odds.noise_bits(scale), symbol.next_range().1, later)
}

proof fn noise_comes_back(code: u16, noise_bits: BitCount, range_bits: BitCount, later: u16) {
  spec token = min(code >> Int(noise_bits), escape)
  spec kept = min(noise_bits, max_bits - range_bits)
  spec rest = code -% (token <<% Int(noise_bits))
  spec excess = rest >> Int(kept)
  spec earlier = later >> Int(range_bits)
  spec bits = ((rest -% (excess <<% Int(kept))) <<% Int(range_bits))
    | (later -% (earlier <<% Int(range_bits)))
  spec read = add_bits(token <<% Int(noise_bits), earlier, range_bits, bits)
  claim read.1 == later, bits < 1 << Int(range_bits + kept) by bits
  claim code == read.0 + (excess << Int(kept)), excess < 0xffff by bits
  claim excess == 0 or token == escape or kept != noise_bits by bits
}

// Whether the decoder holds just the bits that are pending in the encoder.
spec fn Held.matches(self, pending: Pending) -> Bool {
  @size == pending.filled & 15
    and u32(@bits) == u32(pending.bits) << Int(16 - (pending.filled & 15))
}

// A code's bits come back, and the decoder takes a word just when the encoder stored one. `other`
// is the word that it sees otherwise.
pub proof fn bits_come_back(later: Pending, bits: u16, size: u16, held: Held, other: u16) {
  spec put = later.put(bits, size)

  require size % 32 <= max_bits, bits < 1 << Int(size % 32)
  require later.bits < 1 << Int(later.filled & 15), held.matches(put.0)

  spec is_stored = is_full(put.0.filled)
  spec taken = held.take_bits(size % 32, if is_stored { put.1 } else { other })
  claim needs_word(held.size, size % 32) == is_stored by bits
  claim taken.1 == bits, taken.0.matches(later) by bits
}

// So there's always such a `Held`.
pub proof fn pending_bits_fit(later: Pending, bits: u16, size: u16) {
  spec earlier = later.put(bits, size).0

  require size % 32 <= max_bits,
    bits < 1 << Int(size % 32),
    later.bits < 1 << Int(later.filled & 15)

  claim earlier.bits < 1 << Int(earlier.filled & 15) by bits
}
