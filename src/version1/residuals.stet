// Writes and reads the codes of a strip's errors, a row at a time.
//
// The tokens take turns between two range coders, so that the processor can work on one while it
// waits for the other. Each batch starts with the first coder, and ends where the row or the odds'
// run does. The output is both coders' bytes and then the extra bits, each after its size.

import cursor
import ../damage { Damage, max_pixels_per_byte }
import ./extra_bits
import ./odds { Context, Odds }
import ./range_coder { Decoder, Encoder }
import ./tokens { Token }

pub type Writer {
  odds: Odds,
  first: Encoder,
  second: Encoder,
  extra: extra_bits.Writer,
  row_tokens: List<Token>,
}
  claim @odds.in_batch == 0

// The number of codes that have been put.
pub spec fn Writer.total(self) -> Int { @first.total + @second.total }

pub fn Writer.new() -> Writer {
  claim result.total() == 0

  Writer {
    odds: Odds(:encoder),
    first: Encoder(),
    second: Encoder(),
    extra: extra_bits.Writer(),
    row_tokens: [],
  }
}

pub fn Writer.put_row(edit self, contexts: [Context], codes: [u16]) {
  require contexts.size == codes.size
  claim @total() == old @total() + codes.size

  @row_tokens.grow_to(codes.size, 0)
  find_tokens(codes, edit @row_tokens[..codes.size])
  @extra.put(codes, @row_tokens[..codes.size])

  var done: Size = 0
  while done < codes.size {
    end = min(done + @odds.left_in_run, codes.size)
    encode(edit @first, edit @second, edit @odds, contexts[done..end], @row_tokens[done..end])
    @odds.end_batch(end - done)
    done = end
  }
}

simd fn find_tokens(codes: [u16], edit found: [Token]) {
  require found.size == codes.size

  for i, code in codes { found[i] = tokens.token_of(code) }
}

simd fn encode(
  edit first: Encoder,
  edit second: Encoder,
  edit model: Odds,
  contexts: [Context],
  batch: [Token],
) {
  require contexts.size == batch.size
  proved require model.in_batch == 0, batch.size <= model.left_in_run
  claim model.in_batch == batch.size
  claim first.total + second.total == old first.total + old second.total + batch.size

  first.make_room(batch.size.ceil_div(2))
  second.make_room(batch.size / 2)
  for pair in 0..batch.size / 2 {
    invariant model.in_batch == 2 * pair
    invariant first.room() >= batch.size.ceil_div(2) - pair, second.room() >= batch.size / 2 - pair

    i = 2 * pair
    first.put(model.note(contexts[i], batch[i]))
    second.put(model.note(contexts[i + 1], batch[i + 1]))
  }

  last = batch.size - 1
  if batch.size % 2 == 1 { first.put(model.note(contexts[last], batch[last])) }
}

// Appends all that was written.
pub fn Writer.finish(take self, edit bytes: List<u8>) {
  claim max_pixels_per_byte * bytes.size >= @total()

  cursor.put_length_prefixed(edit bytes, @first.finish())
  cursor.put_length_prefixed(edit bytes, @second.finish())
  cursor.put_length_prefixed(edit bytes, @extra.finish())
}

pub type Reader {
  odds: Odds,
  first: Decoder,
  second: Decoder,
  extra: extra_bits.Reader,
  row_tokens: List<Token>,
}
  claim @odds.has_hints()

// It can't be used again once it has failed.
pub spec fn Reader.is_ready(self) -> Bool { @odds.in_batch == 0 }

pub fn Reader.new(bytes: [u8]) -> Reader fails Damage {
  claim if succeeds { result.is_ready() }

  var input = cursor.new(bytes)
  (first, second, extra) = (
    input.length_prefixed(),
    input.length_prefixed(),
    input.length_prefixed(),
  ) catch _ {
    fail :malformed
  }

  if not input.is_at_end() { fail :malformed }

  Reader {
    odds: Odds(:decoder),
    first: Decoder(first),
    second: Decoder(second),
    extra: extra_bits.Reader(extra),
    row_tokens: [],
  }
}

pub fn Reader.read_row(edit self, contexts: [Context], edit codes: [u16]) fails Damage {
  require contexts.size == codes.size
  proved require @is_ready()
  claim if succeeds { @is_ready() }

  @row_tokens.grow_to(codes.size, 0)
  var done: Size = 0
  while done < codes.size {
    end = min(done + @odds.left_in_run, codes.size)
    decode(edit @first, edit @second, edit @odds, contexts[done..end], edit @row_tokens[done..end])
    @odds.end_batch(end - done)
    done = end
  }

  @extra.read(@row_tokens[..codes.size], edit codes)
}

simd fn decode(
  edit first: Decoder,
  edit second: Decoder,
  edit model: Odds,
  contexts: [Context],
  edit batch: [Token],
) fails Damage {
  require contexts.size == batch.size
  proved require model.has_hints(), model.in_batch == 0, batch.size <= model.left_in_run
  claim model.has_hints(), if succeeds { model.in_batch == batch.size }

  for pair in 0..batch.size / 2 {
    invariant model.has_hints(), model.in_batch == 2 * pair

    i = 2 * pair
    batch[i] = decode_token(edit first, edit model, contexts[i])
    batch[i + 1] = decode_token(edit second, edit model, contexts[i + 1])
  }

  last = batch.size - 1
  if batch.size % 2 == 1 {
    batch[last] = decode_token(edit first, edit model, contexts[last])
  }
}

inline fn decode_token(edit decoder: Decoder, edit model: Odds, context: Context) -> Token
    fails Damage {
  proved require model.has_hints(), model.in_batch < model.left_in_run
  claim model.has_hints(), if succeeds { model.in_batch == old model.in_batch + 1 }

  token = model.token_at(context, decoder.slot())
  decoder.advance(model.note(context, token))
  token
}

// Whether it has read just what the writer wrote.
pub fn Reader.is_at_end(self) -> Bool {
  @first.is_at_end() and @second.is_at_end() and @extra.is_at_end()
}
