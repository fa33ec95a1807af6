// The arithmetic that both predictors share. It's all in 16 bits, so that a vector has 32 values.
//
// A difference is taken modulo 65,536. Only frames with more than 15 bits have any that are large
// enough to wrap, which costs them a poor prediction and never a wrong value.

import ../coding
import ./lanes { Layout, Vector, average, blank, load, store, vector_size }
import ./odds

pub inline fn rise(from: u16, to: u16) -> i16 { i16.wrap(to -% from) }
pub inline fn gap(a: u16, b: u16) -> u16 { rise(b, a).abs() }

// `fraction` is out of 32,768. Rounds to the nearest.
inline fn times(difference: i16, fraction: i16) -> u16 {
  u16.wrap((i32(difference) * i32(fraction) + 16_384) >> 15)
}

// How much a difference means depends on the noise. One of `limit` or more is beyond doubt.
pub type Noise { limit: i16, spare_bits: odds.BitCount }

pub inline fn Noise.new(noise_bits: odds.BitCount) -> Noise {
  // The limit is 2^14 at most, since no scale has more than 12 noise bits.
  Noise { limit: i16(4) <<% Int(noise_bits), spare_bits: u16(12).saturating_sub(noise_bits) }
}

pub inline fn noise_at(scale: u16) -> Noise { Noise(odds.noise_bits(scale)) }

// Scales a difference so that it's ±16,384 at the limit and beyond.
inline fn Noise.weigh(self, difference: i16) -> i16 {
  max(min(difference, @limit), 0 -% @limit) <<% Int(@spare_bits)
}

// Where to fall between two values, from 0 for the first to -32,768 for the second.
pub type Lean { fraction: i16 }

// `evidence` is how much less the picture changes toward the first value than toward the second.
// With none, it falls halfway, which has the least noise.
pub inline fn Noise.lean(self, evidence: i16) -> Lean {
  Lean { fraction: @weigh(evidence) -% 16_384 }
}

pub inline fn Lean.blend(self, first: u16, second: u16) -> u16 {
  first +% times(rise(second, first), @fraction)
}

// A predictor also has a *clue*, which is a difference that often goes with its error, and learns
// how much of it to add. That *weight* is from -2 to 2, and is stored as 32,768 + 16,384 × itself.
pub const no_weight: u16 = 32_768

// Adds the weighted clues to the guesses, and has `settle` turn those predictions into the ranks,
// which it returns. Each weight starts between the one above, in `weights`, and the one to the
// west. It then moves the way that would have made the error smaller, and replaces them both.
pub inline fn predict(
  guesses: Vector,
  clues: Vector,
  scales: Vector,
  edit weights: [u16],
  edit west_weights: Vector,
  at: Size,
  settle: fn(Vector) -> Vector,
) -> Vector {
  require at + vector_size <= weights.size

  var weight = load(weights, at), predicted = blank()
  for k in 0..vector_size {
    weight[k] = average(weight[k], west_weights[k]) ^ no_weight
    predicted[k] = guesses[k] +% times(i16.wrap(clues[k]) <<% 1, i16.wrap(weight[k]))
  }

  ranks = settle(predicted)
  for k in 0..vector_size {
    noise = noise_at(scales[k])
    (clue, error) = (noise.weigh(i16.wrap(clues[k])), noise.weigh(rise(predicted[k], ranks[k])))
    nudge = i16((i32(clue) * i32(error)) >> 16) >> 1
    west_weights[k] = u16.wrap(i16.wrap(weight[k]).saturating_add(nudge)) ^ no_weight
  }

  store(edit weights, at, west_weights)
  ranks
}

// Settles predictions when packing.
pub inline fn put_codes(ranks: [u16], edit codes: [u16], at: Size, predicted: Vector) -> Vector {
  require at + vector_size <= ranks.size, at + vector_size <= codes.size

  rank = load(ranks, at)
  var code = blank()
  for k in 0..vector_size { code[k] = coding.code_of(rank[k], predicted[k]) }
  store(edit codes, at, code)
  rank
}

// Settles predictions when unpacking.
pub inline fn put_ranks(edit ranks: [u16], codes: [u16], at: Size, predicted: Vector) -> Vector {
  require at + vector_size <= ranks.size, at + vector_size <= codes.size

  code = load(codes, at)
  var rank = blank()
  for k in 0..vector_size { rank[k] = coding.rank_of(code[k], predicted[k]) }
  store(edit ranks, at, rank)
  rank
}

// Predicts each value as its western neighbor, for a row that has none of its color above it.
pub fn codes_from_west(layout: Layout, ranks: [u16], edit codes: [u16]) {
  require ranks.size == layout.span(), codes.size == layout.span()

  var west = u16(0)
  layout.each_place(0, layout.size, (_, place) => {
    codes[place] = coding.code_of(ranks[place], west)
    west = ranks[place]
  })
}

// Undoes `codes_from_west`.
pub fn ranks_from_west(layout: Layout, edit ranks: [u16], codes: [u16]) {
  require ranks.size == layout.span(), codes.size == layout.span()

  var west = u16(0)
  layout.each_place(0, layout.size, (_, place) => {
    west = coding.rank_of(codes[place], west)
    ranks[place] = west
  })
}

test "a blend leans toward the side that changes less, and further where there's less noise" {
  expect [0, 8, 16, 999, -16].map(n => Noise(2).lean(i16(n)).blend(100, 200))
    == [150, 125, 100, 100, 200]
  expect Noise(4).lean(32).blend(100, 200) == 125
}
