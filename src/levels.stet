// Finds the levels that occur in a frame, and closes the gaps between them.
//
// A camera that multiplies its readings by a digital gain never outputs some levels. Numbering
// those that do occur 0, 1, 2… gives each its *rank*. Ranks are what's predicted and coded, so no
// bits are spent on telling a level from a neighbor that can't happen.

import parallel
import ./pgm { Depth }

pub const level_count = 1 << 16

// For each level, whether it occurs.
pub type Census = List<Bool> where it.size == level_count

// Pixels are counted in pieces of this many, each on a thread.
const piece_size = 1 << 20

// The level of one pixel, in the plainest words.
spec fn level_at(pixels: [u8], depth: Int, index: Int) -> Int {
  if depth == 1 { pixels[index] } else { 256 * pixels[2 * index] + pixels[2 * index + 1] }
}

pub fn take_census(pixels: [u8], depth: Depth) -> Census {
  // A level is left out only if it never occurs.
  claim every index in 0..pixels.size / depth { result[level_at(pixels, depth, index)] }

  count = pixels.size / depth
  parts = parallel.filled_by(count.ceil_div(piece_size), piece => {
    census_of(pixels, depth, piece * piece_size, min((piece + 1) * piece_size, count))
  })

  var all: Census = List.filled(level_count, false)
  for piece, part in parts {
    invariant every index in 0..min(piece * piece_size, count) {
      all[level_at(pixels, depth, index)]
    }

    all = merged(all, part)
  }

  all
}

fn merged(take all: Census, part: Census) -> Census {
  claim every level in 0..level_count { result[level] == ((old all)[level] or part[level]) }

  for level in 0..level_count { all[level] = all[level] | part[level] }
  all
}

fn census_of(pixels: [u8], depth: Depth, from: Size, to: Size) -> Census {
  require to <= pixels.size / depth
  claim every index in from..to { result[level_at(pixels, depth, index)] }

  var occurs: Census = List.filled(level_count, false)
  if depth == 1 {
    for index in from..to { occurs[pixels[index]] = true }
  } else {
    for index in from..to { occurs[pixels.load_be16(2 * index)] = true }
  }

  occurs
}

// `by_rank` lists the levels that occur, in rising order. `ranks` is its inverse, and has a 0 for
// each level that doesn't occur.
pub type Levels { pub readonly by_rank: List<u16>, pub readonly ranks: List<u16> }
  where by_rank.size <= level_count, ranks.size == level_count

pub fn Levels.new(occurs: Census) -> Levels {
  // Each level that occurs comes back from its rank.
  claim every level in 0..level_count {
    if occurs[level] {
      result.by_rank.get(result.ranks[level]) is some(back) and back == level
    }
  }

  // Every gap is closed, and the ranks are in the levels' order.
  claim every level in result.by_rank { occurs[level] }
  claim every rank in 1..result.by_rank.size { result.by_rank[rank - 1] < result.by_rank[rank] }

  var by_rank = List<u16>(), ranks = List.filled(level_count, u16(0))
  for level in 0..level_count {
    if occurs[level] {
      ranks[level] = u16(by_rank.size)
      by_rank.push(u16(level))
    }
  }

  Levels { by_rank, ranks }
}

pub fn Levels.top_rank(self) -> u16 {
  require not @by_rank.is_empty()

  u16(@by_rank.size - 1)
}

// Returns a bit for each level, lowest first, up to the last byte that has one set.
pub fn Levels.bitmap(self) -> List<u8> {
  var bitmap = List<u8>()
  for level in @by_rank {
    bitmap.grow_to(level / 8 + 1, 0)
    bitmap[level / 8] |= u8(1) << (level % 8)
  }

  bitmap
}

// Returns none if the bitmap is too long, or has no level in it.
pub fn Levels.from_bitmap(bitmap: [u8]) -> Levels? {
  if bitmap.size > level_count / 8 or bitmap.all(byte => byte == 0) { return none }
  var occurs: Census = List.filled(level_count, false)
  for level in 0..8 * bitmap.size { occurs[level] = (bitmap[level / 8] >> (level % 8)) & 1 == 1 }
  Levels(occurs)
}
