// What's expected of a row, worked out from the rows that have been coded before it.
//
// A value also depends on its neighbor to the west, which a decoder doesn't have until it gets
// there. So a forecast leaves that one term open: a value is predicted as
// (base + pull × west) / 256. Everything else is done for a whole row at once, in vectors.

import ./mosaic { margin }
import ./odds { Context, context_count }
import ../coding

pub const full_pull = 256

// A base is within ±2^26, and a pull is at most `full_pull`. The lists may be longer than the row.
pub data Forecast { bases: List<i32>, pulls: List<u16>, contexts: List<Context> }
  where pulls.size == bases.size, contexts.size == bases.size

pub fn Forecast.size(self) -> Size { @bases.size }

pub fn Forecast.new(size: Size) -> Forecast {
  claim result.size() == size

  Forecast {
    bases: List.filled(size, i32(0)),
    pulls: List.filled(size, u16(0)),
    contexts: List.filled(size, u8(0)),
  }
}

// Predicts each value as its western neighbor, for a row that has none of its color above it.
pub fn Forecast.follow_west(edit self) {
  @bases.fill(0)
  @pulls.fill(full_pull)
  @contexts.fill(context_for(first_error))
}

// How much a neighbor counts for, given how much the picture changes in its direction. `error` is
// the size of the recent codes, which is never zero.
pub inline fn trust(change: F32, error: F32) -> F32 {
  distance = change + 2.0 * error
  1.0 / (distance * distance)
}

// `share` is the western neighbor's part of the prediction, from 0 to 1.
pub inline fn pull_for(share: F32) -> u16 {
  u16((256.0 * share + 0.5).to_int_clamped(0, full_pull))
}

// The base that blends `from_above` with the western neighbor, adds `offset`, and rounds.
pub inline fn base_for(from_above: F32, pull: u16, offset: F32) -> i32 {
  base = from_above * (256.0 - F32(pull)) + 256.0 * offset + 128.0
  i32(base.to_int_clamped(-(1 << 26), 1 << 26))
}

// No base from `base_for` makes this wrap, and any other wraps alike in packing and unpacking.
inline fn predict(base: i32, pull: u16, west: u16, top_rank: u16) -> u16 {
  u16(((base +% i32(pull) *% i32(west)) >> 8).clamp(0, i32(top_rank)))
}

// `before` stands in for the western neighbor of the first value.
pub simd fn Forecast.find_codes(self, ranks: [u16], before: u16, top_rank: u16, edit codes: [u16]) {
  require codes.size == ranks.size, ranks.size <= @bases.size, ranks.size <= @pulls.size
  claim @explains(ranks, codes, before, top_rank, ranks.size)

  if ranks.is_empty() { return }
  codes[0] = coding.code_of(ranks[0], predict(@bases[0], @pulls[0], before, top_rank))
  for i in 1..ranks.size {
    invariant @explains(ranks, codes, before, top_rank, i)

    codes[i] = coding.code_of(ranks[i], predict(@bases[i], @pulls[i], ranks[i - 1], top_rank))
  }
}

// Undoes `find_codes`.
pub simd fn Forecast.find_ranks(self, codes: [u16], before: u16, top_rank: u16, edit ranks: [u16]) {
  require codes.size == ranks.size, ranks.size <= @bases.size, ranks.size <= @pulls.size
  claim @explains(ranks, codes, before, top_rank, ranks.size)

  var west = before
  for i, code in codes {
    invariant west == if i == 0 { before } else { ranks[i - 1] }

    west = coding.rank_of(code, predict(@bases[i], @pulls[i], west, top_rank))
    ranks[i] = west
  }
}

// Whether the first of these codes are those of the ranks.
pub spec fn Forecast.explains(
  self,
  ranks: [u16],
  codes: [u16],
  before: u16,
  top_rank: u16,
  count: Int,
) -> Bool {
  count <= min(min(ranks.size, codes.size), @size()) and every i in 0..count {
    west = if i == 0 { before } else { ranks[i - 1] }
    ranks[i] == coding.rank_of(codes[i], predict(@bases[i], @pulls[i], west, top_rank))
  }
}

// Only one row has these codes. So whatever the forecast is, the ranks come back.
pub proof fn ranks_come_back(
  expected: Forecast,
  ranks: [u16],
  codes: [u16],
  back: [u16],
  before: u16,
  top_rank: u16,
) {
  require expected.explains(ranks, codes, before, top_rank, ranks.size)
  require expected.explains(back, codes, before, top_rank, ranks.size), back.size == ranks.size
  claim back == ranks

  prove every i in 0..ranks.size { back[i] == ranks[i] }
}

// Returns the context for codes of about this size. There are two for each doubling, which are
// given by the float's exponent and the first bit of its fraction.
pub inline fn context_for(expected_code: F32) -> Context {
  u8((i32(expected_code.bits() >> 22) - 250).clamp(0, context_count - 1))
}

// What's assumed of the codes above a strip's first row.
const first_error: F32 = 16.0

// A running average of the codes in each column, as a padded row.
pub type RecentErrors { pub readonly averages: List<F32> }

pub fn RecentErrors.new(stride: Size) -> RecentErrors {
  claim result.averages.size == stride

  RecentErrors { averages: List.filled(stride, first_error) }
}

// Each code counts for a quarter more than it is, so that no average ever reaches zero.
pub simd fn RecentErrors.add_row(edit self, codes: [u16]) {
  require codes.size + 2 * margin <= @averages.size

  edit averages = @averages[margin..margin + codes.size]
  for i, code in codes {
    averages[i] = 0.625 * averages[i] + 0.375 * (F32(code) + 0.25)
  }

  mosaic.fill_margins(edit @averages, codes.size)
}

// The average of five columns, starting from this index of a padded row.
pub inline fn error_around(averages: [F32], i: Size) -> F32 {
  require i + 2 * margin < averages.size

  inner = averages[i + 1] + averages[i + 2] + averages[i + 3]
  0.25 * inner + 0.125 * (averages[i] + averages[i + 4])
}
