// Learns how likely each token is in each context, and deals out the range coder's slots to match.
//
// A context says how large an error to expect: in context c, the codes are around 2^(c/2) / 4.
// Coding a token only counts it. The slots are dealt again after a run of tokens, which keeps that
// work out of the inner loops.

import ./range_coder { Share, Slot, max_share, slot_count }
import ./tokens { Token, token_count }

pub const context_count = 32

pub type Context = u8 where it < context_count

// Each context has a row of this many in the tables.
const row_size = 64

// The decoder starts its search for a slot's token from a hint, which covers 32 slots.
const slots_per_hint = 32
const hint_count = slot_count / slots_per_hint

// Runs start short so that a strip learns quickly, and then grow by a quarter each time.
const first_run = 64
const longest_run = 32_768

// A token that's been seen weighs this much. The first guess weighs as much as 16 of them, and a
// context's weights are halved when they pass 32,768 of them, so that it follows the picture.
const token_weight = 256
const guess_weight = 16 * token_weight
const max_weight = 32_768 * token_weight

pub type Side = encoder | decoder

// A context's weights. Only the first `token_count` of a row are in use, as in the other tables.
type Weights = [u32; row_size]

// The shares of a context's tokens. They lie side by side, and take up all the slots.
type Shares = [Share; row_size]

spec fn is_dealt(shares: Shares) -> Bool {
  shares[0].start == 0 and every token in 0..token_count {
    share = shares[token]
    share.is_valid()
      and share.size <= max_share
      and share.start + share.size
        == if token == token_count - 1 { slot_count } else { shares[token + 1].start }
  }
}

// `counts` has the tokens of this run, and `weights` those of earlier ones. Only a decoder has
// `hints`. `in_batch` tokens have been counted since the last batch ended.
pub type Odds {
  shares: [Shares; context_count],
  counts: [[u32; row_size]; context_count],
  weights: [Weights; context_count],
  hints: List<Token>,
  run: Size,
  pub readonly left_in_run: Size,
  pub readonly in_batch: ProofOnly<Int> = proof_only(0),
}
  claim every shares in @shares { is_dealt(shares) }
  claim every context, shares in @shares { are_hints_safe(@hints, context, shares, hint_count) }
  claim @hints.size == 0 or @hints.size == context_count * hint_count
  claim 0 <= @in_batch <= @left_in_run, 0 < @left_in_run <= @run <= longest_run
  claim every counts in @counts {
    every token, count in counts {
      count <= if token < token_count { @run - @left_in_run + @in_batch } else { 0 }
    }
  }
  claim every weights in @weights {
    every weight in weights { weight <= 2 * max_weight }
  }

// Whether no hint for this context is past the token of a slot that it covers.
spec fn are_hints_safe(hints: [Token], context: Int, shares: Shares, count: Int) -> Bool {
  every hint in 0..count {
    if hints.get(context * hint_count + hint) is some(token) {
      shares[token].start <= hint * slots_per_hint
    }
  }
}

pub spec fn Odds.share_of(self, context: Context, token: Token) -> Share { @shares[context][token] }

pub spec fn Odds.has_hints(self) -> Bool { @hints.size > 0 }

pub fn Odds.new(side: Side) -> Odds {
  claim result.has_hints() == (side is :decoder), result.in_batch == 0

  var shares = [[Share { start: 0, size: 0 }; row_size]; context_count]
  var weights: [Weights; context_count] = [[0; row_size]; context_count]
  var hints: List<Token> =
    List.filled(if side is :decoder { context_count * hint_count } else { 0 }, 0)
  for context in 0..context_count {
    weights[context] = first_guess(u8(context))
    deal(u8(context), weights[context], edit shares[context], edit hints)
  }

  Odds {
    shares,
    counts: [[0; row_size]; context_count],
    weights,
    hints,
    run: first_run,
    left_in_run: first_run,
  }
}

fn first_guess(context: Context) -> Weights {
  claim result[0] > 0, every weight in result { weight <= guess_weight }

  var weights: Weights = [0; row_size]
  for token in 0..token_count {
    first = Int(tokens.first_code(u8(token)))
    next = first + (1 << tokens.extra_size(u8(token)))
    weights[token] = u32(guess_from(context, first) - guess_from(context, next))
  }

  weights
}

type Code = Int where 0 <= it <= 1 << 17

// The weight that the first guess gives to all the codes from this one up.
fn guess_from(context: Context, code: Code) -> Int {
  claim 0 <= result <= guess_weight, (result == guess_weight) == (code == 0)

  guess_weight * (1 << context) / ((1 << context) + 16 * code * code)
}

// Returns a token's share, and counts the token.
pub inline fn Odds.note(edit self, context: Context, token: Token) -> Share {
  proved require @in_batch < @left_in_run
  claim result == @share_of(context, token)
  claim result.is_valid(), result.size <= max_share, @in_batch == old @in_batch + 1

  @counts[context][token] +%= 1  // A run is too short for this to wrap.
  @in_batch = proof_only(@in_batch + 1)
  @shares[context][token]
}

// Returns the token whose share has this slot.
pub inline fn Odds.token_at(self, context: Context, slot: Slot) -> Token {
  proved require @has_hints()

  claim 0 <= slot - @share_of(context, result).start < @share_of(context, result).size

  var token = @hints[Int(context) * hint_count + slot / slots_per_hint]
  loop {
    invariant token < token_count, @shares[context][token].start <= slot

    share = @shares[context][token]
    if slot < Int(share.start) + share.size { return token }
    token += 1
  }
}

// Must be called after each batch of `note`s, and a batch mustn't go past the end of the run.
pub fn Odds.end_batch(edit self, size: Size) {
  require size <= @left_in_run
  proved require size == @in_batch
  claim @in_batch == 0, @has_hints() == old @has_hints()

  @in_batch = proof_only(0)
  @left_in_run -= size
  if @left_in_run > 0 { return }
  for context in 0..context_count {
    if @counts[context].all(count => count == 0) { continue }
    learn(edit @weights[context], @counts[context])
    @counts[context] = [0; row_size]
    deal(u8(context), @weights[context], edit @shares[context], edit @hints)
  }

  @run = min(@run + @run / 4, longest_run)
  @left_in_run = @run
}

fn learn(edit weights: Weights, counts: [u32; row_size]) {
  proved require every count in counts { count <= longest_run }
  proved require every weight in weights { weight <= 2 * max_weight }
  claim every weight in weights { weight <= 2 * max_weight }
  claim every token in 0..token_count { weights[token] >= counts[token] }

  is_full = total_of(weights) > max_weight
  for token in 0..token_count {
    weights[token] = (weights[token] >> Int(is_full)) + token_weight * counts[token]
  }
}

fn total_of(weights: Weights) -> Int {
  claim result == weights[..token_count].sum()

  weights[..token_count].sum(weight => Int(weight))
}

// Every token gets one slot, so that any error can be coded. The other slots are shared by weight.
fn deal(context: Context, weights: Weights, edit shares: Shares, edit all_hints: [Token]) {
  require all_hints.size == 0 or all_hints.size == context_count * hint_count
  proved require any token in 0..token_count { weights[token] > 0 }
  claim is_dealt(shares), are_hints_safe(all_hints, context, shares, hint_count)
  claim every at, hint in all_hints { at / hint_count == context or hint == (old all_hints)[at] }

  total = total_of(weights)
  var start = 0, weight_so_far = 0
  for token in 0..token_count {
    invariant weight_so_far == weights[..token].sum(), 0 <= weight_so_far <= total
    invariant start == token + weight_so_far * (slot_count - token_count) / total
    invariant token == 0 or shares[0].start == 0
    invariant are_hints_safe(all_hints, context, shares, start.ceil_div(slots_per_hint))
    invariant every at, hint in all_hints {
      if at / hint_count != context {
        hint == (old all_hints)[at]
      } else {
        at % hint_count * slots_per_hint >= start or hint < token
      }
    }

    invariant every earlier in 0..token {
      shares[earlier].is_valid()
        and shares[earlier].size <= max_share
        and shares[earlier].start + shares[earlier].size
          == if earlier == token - 1 { start } else { shares[earlier + 1].start }
    }

    weight_so_far += weights[token]
    end = token + 1 + weight_so_far * (slot_count - token_count) / total
    shares[token] = Share { start: u16(start), size: u16(end - start) }
    if not all_hints.is_empty() {
      edit hints = all_hints.chunk(context, hint_count)
      hints[start.ceil_div(slots_per_hint)..end.ceil_div(slots_per_hint)].fill(u8(token))
    }

    start = end
  }
}
