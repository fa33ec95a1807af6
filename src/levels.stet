// Finds the levels that occur in a frame, and closes the gaps between them.
//
// A camera that multiplies its readings by a digital gain never outputs some levels. Numbering
// those that do occur 0, 1, 2… gives each its *rank*. Ranks are what's predicted and coded, so no
// bits are spent on telling a level from a neighbor that can't happen.

import ./pgm { Depth }

pub const level_count = 1 << 16

// For each level, whether it occurs.
pub type Census = List<Bool> where it.size == level_count

// The level of one pixel, in the plainest words.
spec fn level_at(pixels: [u8], depth: Int, index: Int) -> Int {
  if depth == 1 { pixels[index] } else { 256 * pixels[2 * index] + pixels[2 * index + 1] }
}

pub fn empty_census() -> Census { List.filled(level_count, false) }

// Adds the levels of these pixels.
pub fn count(edit occurs: Census, pixels: [u8], depth: Depth) {
  // A level is left out only if it never occurs.
  claim every index in 0..pixels.size / depth { occurs[level_at(pixels, depth, index)] }
  claim every level in 0..level_count {
    if (old occurs)[level] { occurs[level] }
  }

  if depth == 1 {
    for index in 0..pixels.size { occurs[pixels[index]] = true }
  } else {
    for index in 0..pixels.size / 2 { occurs[pixels.load_be16(2 * index)] = true }
  }
}

pub fn merge(edit all: Census, part: Census) {
  claim every level in 0..level_count { all[level] == ((old all)[level] or part[level]) }

  for level in 0..level_count { all[level] = all[level] | part[level] }
}

// A pixel has a level that wasn't counted, so its file must have changed since.
pub data Uncounted {}

// `by_rank` lists the levels that occur, in rising order. `ranks` is its inverse, and has 65,535
// for each level that doesn't occur, which is then above every rank.
pub type Levels { pub readonly by_rank: List<u16>, pub readonly ranks: List<u16> }
  where by_rank.size <= level_count, ranks.size == level_count

pub fn Levels.new(occurs: Census) -> Levels {
  // Each level that occurs comes back from its rank.
  claim every level in 0..level_count {
    if occurs[level] {
      result.by_rank.get(result.ranks[level]) is some(back) and back == level
    }
  }

  // Every gap is closed, and the ranks are in the levels' order.
  claim every level in result.by_rank { occurs[level] }
  claim every rank in 1..result.by_rank.size { result.by_rank[rank - 1] < result.by_rank[rank] }

  var by_rank = List<u16>(), ranks = List.filled(level_count, u16.max_value())
  for level in 0..level_count {
    if occurs[level] {
      ranks[level] = u16(by_rank.size)
      by_rank.push(u16(level))
    }
  }

  Levels { by_rank, ranks }
}

pub fn Levels.top_rank(self) -> u16 {
  require not @by_rank.is_empty()

  u16(@by_rank.size - 1)
}

// Fails unless all of these values from `ranks` stand for levels that occur.
pub simd fn Levels.check_counted(self, ranks: [u16]) fails Uncounted {
  var highest = u16(0)
  for rank in ranks { highest = max(highest, rank) }
  if highest >= @by_rank.size and not ranks.is_empty() { fail Uncounted {} }
}

// Returns a bit for each level, lowest first, up to the last byte that has one set.
pub fn Levels.bitmap(self) -> List<u8> {
  var bitmap = List<u8>()
  for level in @by_rank {
    bitmap.grow_to(level / 8 + 1, 0)
    bitmap[level / 8] |= u8(1) << (level % 8)
  }

  bitmap
}

// Returns none if the bitmap is too long, or has no level in it.
pub fn Levels.from_bitmap(bitmap: [u8]) -> Levels? {
  if bitmap.size > level_count / 8 or bitmap.all(byte => byte == 0) { return none }
  var occurs: Census = List.filled(level_count, false)
  for level in 0..8 * bitmap.size { occurs[level] = (bitmap[level / 8] >> (level % 8)) & 1 == 1 }
  Levels(occurs)
}
