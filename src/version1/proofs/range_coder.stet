// Shows that the decoder finds each symbol that the encoder was given, however far a carry runs.

part of range_coder

// Each slot that the decoder gives is in that symbol's share, and it then is at the end.
pub fn shares_come_back(shares: [Share]) -> Bool {
  proved require are_valid(shares)
  claim succeeds and result

  var encoder = Encoder()
  encoder.make_room(shares.size)
  for done, share in shares {
    invariant encoder.room() >= shares.size - done, encoder.state() == after(shares, done)

    encoder.put(share)
  }

  spec digits = encoder.state().closed()
  bytes = encoder.finish()
  proof all_fit(shares, 0)
  var decoder = Decoder(bytes)
  proof starts_in_step(decoder, digits)
  for done, share in shares {
    // The decoder's offset is how far the finished fraction is above the encoder's low end.
    invariant decoder.bytes == bytes, decoder.follows(after(shares, done), digits)

    proof all_fit(shares, done + 1)
    proof fits_before(after(shares, done), share, digits)
    if not (share.start <= decoder.slot() < Int(share.start) + share.size) { return false }
    spec before = decoder
    decoder.advance(share)
    proof stays_in_step(before, decoder, after(shares, done), share, digits)
  }

  decoder.is_at_end()
}

spec fn are_valid(shares: [Share]) -> Bool {
  every share in shares { share.is_valid() and share.size <= max_share }
}

// An encoder, in exact numbers.
pub spec data State { low: Int, range: Int, digits: [u64] }

pub spec fn Encoder.state(self) -> State {
  State { low: @low, range: @range, digits: @digits[..@count] }
}

spec fn State.is_sound(self) -> Bool {
  0 <= @low and min_range <= @range <= full_range and @low + @range <= 2 * full_range
}

pub spec fn State.put(self, share: Share) -> State {
  step = @range / slot_count
  (low, range) = (@low + step * share.start, step * share.size)
  if range >= min_range { return State { low, range, digits: @digits } }
  State {
    low: low % min_range * (1 << 32),
    range: range * (1 << 32),
    digits: @digits + [u64.wrap(low / min_range)],
  }
}

spec fn after(shares: [Share], count: Int) -> State {
  if 0 < count <= shares.size {
    after(shares, count - 1).put(shares[count - 1])
  } else {
    State { low: 0, range: full_range, digits: [] }
  }
}

// All the digits, if no more symbols follow.
pub spec fn State.closed(self) -> [u64] {
  @digits + [u64.wrap(@low / min_range), u64.wrap(@low % min_range * 256), 0]
}

// A digit, with the carry from those after it.
spec fn carried(digits: [u64], index: Int) -> Int {
  decreases digits.size - index
  claim result >= 0

  if 0 <= index < digits.size { digits[index] + carried(digits, index + 1) / (1 << 32) } else { 0 }
}

pub spec fn spells(bytes: [u8], digits: [u64], from: Int) -> Bool {
  bytes.size == 4 * digits.size and every index in max(from, 0)..digits.size {
    word_at(bytes, 4 * index) == carried(digits, index) % (1 << 32)
  }
}

spec fn word_at(bytes: [u8], at: Int) -> Int {
  if at < 0 or at + 4 > bytes.size { return 0 }
  ((bytes[at] * 256 + bytes[at + 1]) * 256 + bytes[at + 2]) * 256 + bytes[at + 3]
}

// The part of the finished fraction that's in the window, after this many moves.
spec fn window(digits: [u64], moves: Int) -> Int {
  carried(digits, moves) * min_range + carried(digits, moves + 1) % (1 << 32) / 256
}

// Whether the finished fraction is inside its range.
spec fn State.fits(self, digits: [u64]) -> Bool {
  @digits.is_prefix_of(digits)
    and @digits.size + 3 <= digits.size
    and @low <= window(digits, @digits.size) < @low + @range
}

proof fn stays_sound(shares: [Share], count: Int) {
  require are_valid(shares), 0 <= count <= shares.size
  claim after(shares, count).is_sound()

  if count > 0 { stays_sound(shares, count - 1) }
}

proof fn narrows(range: Int, share: Share) {
  require min_range <= range, share.is_valid()

  spec step = range / slot_count
  claim 0 <= step * share.start, step <= step * share.size
  claim step * share.start + step * share.size <= range
}

// A fraction that fits after a symbol was inside that symbol's share before it.
proof fn fits_before(state: State, share: Share, digits: [u64]) {
  require state.is_sound(), share.is_valid(), state.put(share).fits(digits)

  spec step = state.range / slot_count
  spec offset = window(digits, state.digits.size) - state.low
  claim step * share.start <= offset < step * share.start + step * share.size
  claim state.fits(digits), share.start <= offset / step < share.start + share.size
}

proof fn all_fit(shares: [Share], count: Int) {
  require are_valid(shares), 0 <= count <= shares.size
  decreases shares.size - count
  claim after(shares, count).fits(after(shares, shares.size).closed())
  claim every done in 0..=count { after(shares, done).is_sound() }

  prove every done in 0..=count { after(shares, done).is_sound() } by { stays_sound(shares, done) }

  if count < shares.size { all_fit(shares, count + 1) }
}

spec fn Decoder.follows(self, state: State, digits: [u64]) -> Bool {
  @range == state.range
    and @position == 7 + 4 * state.digits.size
    and @offset == window(digits, state.digits.size) - state.low
}

// What `advance` does, in exact numbers.
pub spec fn Decoder.is_after(self, before: Decoder, share: Share) -> Bool {
  step = before.range / slot_count
  (offset, range) = (before.offset - step * share.start, step * share.size)
  if not (0 <= offset < range) { return true }
  if range >= min_range {
    return @offset == offset and @range == range and @position == before.position
  }

  @offset == offset * (1 << 32) + word_at(before.bytes, before.position)
    and @range == range * (1 << 32)
    and @position == before.position + 4
}

proof fn starts_in_step(decoder: Decoder, digits: [u64]) {
  require spells(decoder.bytes, digits, 0), digits.size >= 3, window(digits, 0) < full_range
  require decoder.offset == word_at(decoder.bytes, 0) * min_range + word_at(decoder.bytes, 4) / 256
  claim decoder.offset == window(digits, 0)
}

proof fn stays_in_step(
  before: Decoder,
  decoder: Decoder,
  state: State,
  share: Share,
  digits: [u64],
) {
  require state.is_sound(), share.is_valid(), state.put(share).fits(digits)
  require spells(before.bytes, digits, 0),
    before.follows(state, digits),
    decoder.is_after(before, share)
  claim decoder.follows(state.put(share), digits)
}
