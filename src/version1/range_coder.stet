// A range coder. It knows nothing of pixels: a symbol is just its share of 32,768 slots.
//
// The output is one long big-endian fraction. Both sides work on a window of 56 bits of it, and
// move the window on by a 32-bit digit whenever the range falls under 2^24. Whether that happens
// can't be predicted, so it's done with arithmetic and not with a branch.

part proofs/range_coder

import ../damage { Damage, max_pixels_per_byte }

pub const slot_bits = 15
pub const slot_count = 1 << slot_bits

const full_range = 1 << 56
const min_range = 1 << 24

pub type Slot = Int where 0 <= it < slot_count

// The slots that stand for one symbol. It has at least one, and ends at or before `slot_count`.
pub data Share { start: u16, size: u16 }

pub spec fn Share.is_valid(self) -> Bool { @size > 0 and @start + @size <= slot_count }

// A token's share leaves a slot for each of the 59 others, so it costs over 1/385 of a bit.
pub const max_share = slot_count - 59

// So this many symbols are enough to move the window.
const symbols_per_digit = 4 * max_pixels_per_byte

// The most that's left of a full range after this many symbols, if none is above `max_share`.
spec fn ceiling(symbols: Int) -> Int {
  if symbols <= 0 { full_range } else { ceiling(symbols - 1) / slot_count * max_share }
}

fn find_ceiling(symbols: Size) -> Int {
  claim result == ceiling(symbols)
  claim never panics

  var range = full_range
  for done in 0..symbols {
    invariant 0 <= range <= full_range, range == ceiling(done)

    range = range / slot_count * max_share
  }

  range
}

const last_ceiling = find_ceiling(symbols_per_digit)

proof fn window_moves() {
  claim ceiling(symbols_per_digit) < min_range
  prove last_ceiling == find_ceiling(symbols_per_digit)
}

type Digit = u64 where it < 1 << 40

// A digit's 33rd bit is a carry into the digit before it, which `finish` adds. Only the first
// `count` digits are in use.
pub type Encoder {
  low: u64,
  range: u64,
  digits: List<Digit>,
  count: Size,
  pub readonly total: ProofOnly<Int> = proof_only(0),
  since_move: ProofOnly<Int> = proof_only(0),
}
  claim @count <= @digits.size, min_range <= @range <= full_range, @low + @range <= 2 * full_range
  claim 0 <= @since_move < symbols_per_digit, @range <= ceiling(@since_move)
  claim 0 <= @total <= symbols_per_digit * @count + @since_move

pub fn Encoder.new() -> Encoder {
  claim result.total == 0, result.state() == State { low: 0, range: full_range, digits: [] }

  Encoder { low: 0, range: full_range, digits: [], count: 0 }
}

// Must be called before that many calls of `put`.
pub fn Encoder.make_room(edit self, symbols: Size) {
  claim @room() >= symbols, @state() == old @state()

  @digits.grow_to(@count + symbols, 0)
}

pub spec fn Encoder.room(self) -> Int { @digits.size - @count }

// `low + range` is never above 2^57, so only the shift drops any bits.
pub inline fn Encoder.put(edit self, share: Share) {
  proved require @room() > 0, share.is_valid(), share.size <= max_share
  claim @room() >= old @room() - 1, @total == old @total + 1
  claim @state() == (old self).state().put(share)

  proof narrows(@range, share)
  step = @range >> slot_bits
  low = @low +% step *% u64(share.start)
  range = step *% u64(share.size)

  moves = Int(range < min_range)
  @digits[@count] = low >> 24
  @count += moves
  @low = (low <<% (32 * moves)) & (u64.max_value() >> (8 * moves))
  @range = range <<% (32 * moves)

  proof window_moves()
  prove range <= ceiling(@since_move + 1)
  @total = proof_only(@total + 1)
  @since_move = proof_only(if moves == 1 { 0 } else { @since_move + 1 })
}

pub fn Encoder.finish(take self) -> List<u8> {
  claim max_pixels_per_byte * result.size >= @total
  claim spells(result, @state().closed(), 0)

  // Two digits hold the window. The third is there because the decoder always reads one ahead.
  @digits.truncate(@count)
  @digits.extend([@low >> 24, (@low & (min_range - 1)) << 8, 0])

  var bytes = List.filled(4 * @digits.size, u8(0)), carry = u64(0)
  for index, digit in reverse @digits {
    invariant carry == carried(@digits, index) / (1 << 32),
      carry < 1 << 32,
      spells(bytes, @digits, index)

    sum = digit + carry
    bytes.store_be32(4 * index, u32.wrap(sum))
    carry = sum >> 32
  }

  bytes
}

// `offset` is how far the fraction is above the low end of the range.
pub type Decoder { offset: u64, range: u64, bytes: [u8], position: Size }
  claim min_range <= @range <= full_range

pub fn Decoder.new(bytes: [u8]) -> Decoder fails Damage {
  claim succeeds == (bytes.size >= 8)
  claim if succeeds {
    result.bytes == bytes
      and result.range == full_range
      and result.position == 7
      and result.offset == word_at(bytes, 0) * min_range + word_at(bytes, 4) / 256
  }

  first = bytes.be64(0) else fail :malformed
  Decoder { offset: first >> 8, range: full_range, bytes, position: 7 }
}

// Returns a slot of the next symbol, whose share must then be passed to `advance`.
pub inline fn Decoder.slot(self) -> Slot fails Damage {
  claim if @offset < @range and @offset / (@range / slot_count) < slot_count {
    succeeds and result == @offset / (@range / slot_count)
  }

  // The compiler has a shortcut for dividing 32-bit numbers, and its test would often be
  // mispredicted. Scaling up both sides keeps the quotient, and makes the shortcut rare.
  slot = (@offset <<% 8) / ((@range >> slot_bits) << 8)
  if slot >= slot_count { fail :malformed }
  Int(slot)
}

// The share holds the slot, so `offset` stays below `range`, and nothing here wraps.
pub inline fn Decoder.advance(edit self, share: Share) fails Damage {
  proved require share.is_valid()
  claim succeeds == (old @position + 4 <= @bytes.size)
  claim if succeeds { @is_after(old self, share) }

  step = @range >> slot_bits
  offset = @offset -% step *% u64(share.start)
  range = step *% u64(share.size)
  digit = @bytes.be32(@position) else fail :malformed

  moves = Int(range < min_range)
  @position += 4 * moves
  @offset = (offset <<% (32 * moves)) | (u64(digit) >> (32 - 32 * moves))
  @range = range <<% (32 * moves)
}

// Whether it has read just what the encoder wrote.
pub fn Decoder.is_at_end(self) -> Bool { @bytes.size - @position == 5 }
