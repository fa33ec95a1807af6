// The arithmetic that both predictors share. It's all in 16 bits, so that a vector has 32 values.
//
// A difference is taken modulo 65,536. Only frames with more than 15 bits have any that are large
// enough to wrap, which costs them a poor prediction and never a wrong value.

part proofs/blending

import ../coding
import ./lanes {
  Layout, Vector, average, blank, lane_count, load, store, value_at, vector_size, west_of,
}
import ./odds

pub inline fn rise(from: u16, to: u16) -> i16 { i16.wrap(to -% from) }
pub inline fn gap(a: u16, b: u16) -> u16 { rise(b, a).abs() }

// `fraction` is out of 32,768. Rounds to the nearest.
inline fn times(difference: i16, fraction: i16) -> u16 {
  u16.wrap((i32(difference) * i32(fraction) + 16_384) >> 15)
}

// How much a difference means depends on the noise. One of `limit` or more is beyond doubt.
pub type Noise { limit: i16, spare_bits: odds.BitCount }

pub inline fn Noise.new(noise_bits: odds.BitCount) -> Noise {
  // The limit is 2^14 at most, since no scale has more than 12 noise bits.
  Noise { limit: i16(4) <<% Int(noise_bits), spare_bits: u16(12).saturating_sub(noise_bits) }
}

pub inline fn noise_at(scale: u16) -> Noise { Noise(odds.noise_bits(scale)) }

// Scales a difference so that it's ±16,384 at the limit and beyond.
inline fn Noise.weigh(self, difference: i16) -> i16 {
  max(min(difference, @limit), 0 -% @limit) <<% Int(@spare_bits)
}

// Where to fall between two values, from 0 for the first to -32,768 for the second.
pub type Lean { fraction: i16 }

// `evidence` is how much less the picture changes toward the first value than toward the second.
// With none, it falls halfway, which has the least noise.
pub inline fn Noise.lean(self, evidence: i16) -> Lean {
  Lean { fraction: @weigh(evidence) -% 16_384 }
}

pub inline fn Lean.blend(self, first: u16, second: u16) -> u16 {
  first +% times(rise(second, first), @fraction)
}

// A predictor also has a *clue*, which is a difference that often goes with its error, and learns
// how much of it to add. That *weight* is from -2 to 2, and is stored as 32,768 + 16,384 × itself.
pub const no_weight: u16 = 32_768

// What a predictor makes of a value's neighbors, and the scale of the codes above it.
pub data Guess { value: u16, clue: u16, scale: u16 }

// A value's weight starts between the one above and the one to the west.
inline fn first_weight(above: u16, west: u16) -> i16 { i16.wrap(average(above, west) ^ no_weight) }

// Adds the weighted clue.
inline fn Guess.predict(self, weight: i16) -> u16 { @value +% times(i16.wrap(@clue) <<% 1, weight) }

// Moves the weight the way that would have made the error smaller.
inline fn Guess.learn(self, weight: i16, predicted: u16, rank: u16) -> u16 {
  noise = noise_at(@scale)
  (clue, error) = (noise.weigh(i16.wrap(@clue)), noise.weigh(rise(predicted, rank)))
  nudge = i16((i32(clue) * i32(error)) >> 16) >> 1
  u16.wrap(weight.saturating_add(nudge)) ^ no_weight
}

// Packing is given ranks and finds their codes, and unpacking does the opposite.
pub type Direction = packing | unpacking

// A rank, its code, and the weight that it leaves.
pub data Settled { rank: u16, code: u16, weight: u16 }

pub spec fn Direction.ranks(self, given: [u16], found: [u16]) -> [u16] {
  if self is :packing { given } else { found }
}

pub spec fn Direction.coded(
  self,
  given: [u16],
  found: [u16],
  above: [u16],
  weights: [u16],
) -> Coded {
  Coded { ranks: @ranks(given, found), codes: @ranks(found, given), above, weights }
}

// Both directions keep this rule, and only one rank fits each code. `above` and `west` are weights.
pub spec fn Settled.follows(self, guess: Guess, above: u16, west: u16) -> Bool {
  opaque

  weight = first_weight(above, west)
  predicted = guess.predict(weight)
  @rank == coding.rank_of(@code, predicted) and @weight == guess.learn(weight, predicted, @rank)
}

// A row's ranks and codes, the weights that it started with, and those that it left.
pub spec data Coded { ranks: [u16], codes: [u16], above: [u16], weights: [u16] }

pub spec fn Coded.at(self, place: Int) -> Settled {
  Settled {
    rank: value_at(@ranks, place),
    code: value_at(@codes, place),
    weight: value_at(@weights, place),
  }
}

pub spec fn Coded.follows(self, guess: Guess, place: Int) -> Bool {
  @at(place).follows(guess, value_at(@above, place), west_of(@weights, @above, place))
}

proof fn only_one_follows(a: Coded, b: Coded, guess: Guess, place: Int) {
  claim if a.follows(guess, place)
      and b.follows(guess, place)
      and a.at(place).code == b.at(place).code
      and value_at(a.above, place) == value_at(b.above, place)
      and west_of(a.weights, a.above, place) == west_of(b.weights, b.above, place) {
    a.at(place) == b.at(place)
  }
}

// Settles the vector that's at a place in a row, and returns its ranks. `west_weights` is left with
// its weights, which are to the west of the next step's.
pub inline fn settle_at(
  direction: Direction,
  guesses: Vector,
  clues: Vector,
  scales: Vector,
  given: [u16],
  at: Size,
  edit found: [u16],
  edit weights: [u16],
  edit west_weights: Vector,
) -> Vector {
  require at + vector_size <= given.size, found.size == given.size, weights.size == given.size

  (known, above) = (load(given, at), load(weights, at))
  other = settle(direction, guesses, clues, scales, known, above, edit west_weights)
  store(edit found, at, other)
  store(edit weights, at, west_weights)
  if direction is :packing { known } else { other }
}

// Settles a vector of values, and returns what it finds. `above` has the weights above them.
// `weights` has those to the west, and is left with their own.
inline fn settle(
  direction: Direction,
  guesses: Vector,
  clues: Vector,
  scales: Vector,
  given: Vector,
  above: Vector,
  edit weights: Vector,
) -> Vector {
  claim every k in 0..vector_size {
    guess = Guess { value: guesses[k], clue: clues[k], scale: scales[k] }
    (rank, code) = if direction is :packing { (given[k], result[k]) } else { (result[k], given[k]) }
    Settled { rank, code, weight: weights[k] }.follows(guess, above[k], (old weights)[k])
  }

  var found = blank()
  for k in 0..vector_size {
    guess = Guess { value: guesses[k], clue: clues[k], scale: scales[k] }
    weight = first_weight(above[k], weights[k])
    predicted = guess.predict(weight)
    (rank, other) = match direction {
      :packing => (given[k], coding.code_of(given[k], predicted))
      :unpacking => (coding.rank_of(given[k], predicted), coding.rank_of(given[k], predicted))
    }

    found[k] = other
    weights[k] = guess.learn(weight, predicted, rank)
  }

  found
}

// Whether these are the codes of the ranks, when each is predicted as its western neighbor.
pub spec fn follow_west(layout: Layout, ranks: [u16], codes: [u16], count: Int) -> Bool {
  ranks.size == layout.span()
    and codes.size == layout.span()
    and count <= layout.span()
    and every index in 0..count {
      west = if index == 0 { 0 } else { ranks[layout.place(index - 1)] }
      ranks[layout.place(index)] == coding.rank_of(codes[layout.place(index)], west)
    }
}

// Only one row has these codes.
pub proof fn only_one_follows_west(
  layout: Layout,
  a: [u16],
  b: [u16],
  a_codes: [u16],
  b_codes: [u16],
) {
  require follow_west(layout, a, a_codes, layout.size), follow_west(layout, b, b_codes, layout.size)
  require layout.agree(a_codes, b_codes)
  claim layout.agree(a, b)

  prove every index in 0..layout.size { a[layout.place(index)] == b[layout.place(index)] }

  lanes.places_are_distinct(layout)
}

// Predicts each value as its western neighbor, for a row that has none of its color above it.
pub fn codes_from_west(layout: Layout, ranks: [u16], edit codes: [u16]) {
  require ranks.size == layout.span(), codes.size == layout.span()
  claim follow_west(layout, ranks, codes, layout.size)

  var west = u16(0)
  layout.each_place(0, layout.size, (index, place) => {
    invariant follow_west(layout, ranks, codes, index)
    invariant west == if index == 0 { 0 } else { ranks[layout.place(index - 1)] }

    codes[place] = coding.code_of(ranks[place], west)
    west = ranks[place]
  })
}

// Undoes `codes_from_west`.
pub fn ranks_from_west(layout: Layout, edit ranks: [u16], codes: [u16]) {
  require ranks.size == layout.span(), codes.size == layout.span()
  claim follow_west(layout, ranks, codes, layout.size)

  var west = u16(0)
  layout.each_place(0, layout.size, (index, place) => {
    invariant follow_west(layout, ranks, codes, index)
    invariant west == if index == 0 { 0 } else { ranks[layout.place(index - 1)] }

    west = coding.rank_of(codes[place], west)
    ranks[place] = west
  })
}

test "a blend leans toward the side that changes less, and further where there's less noise" {
  expect [0, 8, 16, 999, -16].map(n => Noise(2).lean(i16(n)).blend(100, 200))
    == [150, 125, 100, 100, 200]
  expect Noise(4).lean(32).blend(100, 200) == 125
}
