// Learns how likely each token is in each context, and deals out the range coder's slots to match.
//
// A context says how large an error to expect: in context c, the codes are around 2^(c/2) / 4.
// Coding a token only counts it. The slots are dealt again after a run of tokens, which keeps that
// work out of the inner loops.

import ./range_coder { Share, Slot, slot_count }
import ./tokens { Token, token_count }

pub const context_count = 32

pub type Context = u8 where it < context_count

// Each context has a row of this many in the tables.
const row_size = 64
const table_size = context_count * row_size

// The decoder starts its search for a slot's token from a hint, which covers 32 slots.
const slots_per_hint = 32
const hint_count = slot_count / slots_per_hint

// Runs start short so that a strip learns quickly, and then grow by a quarter each time.
const first_run = 64
const longest_run = 32_768

// A token that's been seen weighs this much. The first guess weighs as much as 16 of them, and a
// context's weights are halved when they pass 32,768 of them, so that it follows the picture.
const token_weight = 256
const guess_weight = 16 * token_weight
const max_weight = 32_768 * token_weight

pub type Side = encoder | decoder

// `counts` has the tokens of this run, and `weights` those of earlier ones. Only a decoder has
// `hints`.
pub type Odds {
  shares: [Share; table_size],
  counts: [u32; table_size],
  weights: [u32; table_size],
  hints: List<Token>,
  run: Size,
  pub readonly left_in_run: Size,
}

pub fn Odds.new(side: Side) -> Odds {
  var odds = Odds {
    shares: [Share { start: 0, size: 0 }; table_size],
    counts: [0; table_size],
    weights: [0; table_size],
    hints: List.filled(if side is :decoder { context_count * hint_count } else { 0 }, 0),
    run: first_run,
    left_in_run: first_run,
  }

  for context in 0..context_count {
    for token in 0..token_count {
      first = Int(tokens.first_code(u8(token)))
      next = first + (1 << tokens.extra_size(u8(token)))
      weight = guess_from(context, first) - guess_from(context, next)
      odds.weights[context * row_size + token] = u32(weight)
    }

    odds.deal(u8(context))
  }

  odds
}

// The weight that the first guess gives to all the codes from this one up.
fn guess_from(context: Int, code: Int) -> Int {
  guess_weight * (1 << context) / ((1 << context) + 16 * code * code)
}

// Returns a token's share, and counts the token.
pub inline fn Odds.note(edit self, context: Context, token: Token) -> Share {
  index = Int(context) * row_size + token
  @counts[index] +%= 1  // A run is too short for this to wrap.
  @shares[index]
}

// Returns the token whose share has this slot.
pub inline fn Odds.token_at(self, context: Context, slot: Slot) -> Token {
  var token = @hints[Int(context) * hint_count + slot / slots_per_hint]
  loop {
    share = @shares[Int(context) * row_size + token]
    if slot < Int(share.start) + share.size { return token }
    token += 1
  }
}

// Must be called after each batch of `note`s, and a batch mustn't go past the end of the run.
pub fn Odds.end_batch(edit self, size: Size) {
  require size <= @left_in_run

  @left_in_run -= size
  if @left_in_run > 0 { return }
  for context in 0..context_count { @learn(u8(context)) }
  @run = min(@run + @run / 4, longest_run)
  @left_in_run = @run
}

fn Odds.learn(edit self, context: Context) {
  row = Int(context) * row_size
  if @counts[row..row + token_count].all(count => count == 0) { return }

  is_full = @total_weight(context) > max_weight
  for index in row..row + token_count {
    @weights[index] = (@weights[index] >> Int(is_full)) + token_weight * @counts[index]
    @counts[index] = 0
  }

  @deal(context)
}

fn Odds.total_weight(self, context: Context) -> Int {
  @weights.chunk(context, row_size).sum(weight => Int(weight))
}

// Every token gets one slot, so that any error can be coded. The other slots are shared by weight.
fn Odds.deal(edit self, context: Context) {
  row = Int(context) * row_size
  total = @total_weight(context)
  var start = 0, weight_so_far = 0
  for token in 0..token_count {
    weight_so_far += @weights[row + token]
    end = token + 1 + weight_so_far * (slot_count - token_count) / total
    @shares[row + token] = Share { start: u16(start), size: u16(end - start) }
    if not @hints.is_empty() {
      edit hints = @hints.chunk(context, hint_count)
      hints[start.ceil_div(slots_per_hint)..end.ceil_div(slots_per_hint)].fill(u8(token))
    }

    start = end
  }
}
