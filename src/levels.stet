// Finds the levels that occur in a frame, and closes the gaps between them.
//
// A camera that multiplies its readings by a digital gain never outputs some levels. Numbering
// those that do occur 0, 1, 2… gives each its *rank*. Ranks are what's predicted and coded, so no
// bits are spent on telling a level from a neighbor that can't happen.

import ./pgm { Depth }

pub const level_count = 1 << 16

// For each level, whether it occurs.
pub type Census = List<Bool> where it.size == level_count

// The level of one pixel, in the plainest words.
spec fn level_at(pixels: [u8], depth: Int, index: Int) -> Int {
  if depth == 1 { pixels[index] } else { 256 * pixels[2 * index] + pixels[2 * index + 1] }
}

// Whether one of these pixels has the level.
pub spec fn occurs_in(pixels: [u8], depth: Depth, level: Int) -> Bool {
  any index in 0..pixels.size / depth { level_at(pixels, depth, index) == level }
}

// Pixels can be searched in two parts, as long as none is cut in two.
pub proof fn occurs_in_either(bytes: [u8], depth: Depth, from: Int, cut: Int, to: Int) {
  require 0 <= from <= cut <= to <= bytes.size, (cut - from) % 2 == 0 or cut == to
  claim every level in 0..level_count {
    occurs_in(bytes[from..to], depth, level)
      == (occurs_in(bytes[from..cut], depth, level) or occurs_in(bytes[cut..to], depth, level))
  }
}

pub fn empty_census() -> Census { List.filled(level_count, false) }

// Adds the levels of these pixels.
pub fn count(edit occurs: Census, pixels: [u8], depth: Depth) {
  claim every level in 0..level_count {
    occurs[level] == ((old occurs)[level] or occurs_in(pixels, depth, level))
  }

  if depth == 1 {
    for index in 0..pixels.size { occurs[pixels[index]] = true }
  } else {
    for index in 0..pixels.size / 2 { occurs[pixels.load_be16(2 * index)] = true }
  }
}

pub fn merge(edit all: Census, part: Census) {
  claim every level in 0..level_count { all[level] == ((old all)[level] or part[level]) }

  for level in 0..level_count { all[level] = all[level] | part[level] }
}

// A pixel has a level that wasn't counted, so its file must have changed since.
pub data Uncounted {}

// `by_rank` lists the levels that occur, in rising order. `ranks` is its inverse, and has 65,535
// for each level that doesn't occur, which is then above every rank.
pub type Levels { pub readonly by_rank: List<u16>, pub readonly ranks: List<u16> }
  where by_rank.size <= level_count, ranks.size == level_count
  claim every later in 0..@by_rank.size {
    every rank in 0..later { @by_rank[rank] < @by_rank[later] }
  }
  claim every rank, level in @by_rank { @ranks[level] == rank }
  claim every level, rank in @ranks {
    if rank < @by_rank.size { @by_rank[rank] == level } else { rank == 65_535 }
  }

// Whether the level has a rank, from which it comes back.
pub spec fn Levels.keeps(self, level: Int) -> Bool {
  0 <= level < level_count and @ranks[level] < @by_rank.size and @by_rank[@ranks[level]] == level
}

pub fn Levels.new(occurs: Census) -> Levels {
  // Each level that occurs comes back from its rank, and every gap is closed.
  claim every level in 0..level_count { result.keeps(level) == occurs[level] }

  var by_rank = List<u16>(), ranks = List.filled(level_count, u16.max_value())
  for level in 0..level_count {
    invariant by_rank.size < level or every other in 0..level { occurs[other] }

    if occurs[level] {
      ranks[level] = u16(by_rank.size)
      by_rank.push(u16(level))
    }
  }

  Levels { by_rank, ranks }
}

pub fn Levels.top_rank(self) -> u16 {
  require not @by_rank.is_empty()

  u16(@by_rank.size - 1)
}

// Fails unless all of these values from `ranks` stand for levels that occur.
pub simd fn Levels.check_counted(self, ranks: [u16]) fails Uncounted {
  claim succeeds == every rank in ranks { rank < @by_rank.size }

  var highest = u16(0)
  for rank in ranks { highest = max(highest, rank) }
  if highest >= @by_rank.size and not ranks.is_empty() { fail Uncounted {} }
}

spec fn has_level(bitmap: [u8], level: Int) -> Bool {
  0 <= level < 8 * bitmap.size and (bitmap[level / 8] >> (level % 8)) & 1 == 1
}

// Returns a bit for each level, lowest first, up to the last byte that has one set.
pub fn Levels.bitmap(self) -> List<u8> {
  claim result.size <= level_count / 8
  claim every level in 0..level_count { has_level(result, level) == @keeps(level) }

  var bitmap = List<u8>()
  for rank, level in @by_rank {
    invariant every other in 0..level_count { has_level(bitmap, other) == (@ranks[other] < rank) }

    bitmap.grow_to(level / 8 + 1, 0)
    bitmap[level / 8] |= u8(1) << (level % 8)
  }

  bitmap
}

// Returns none if the bitmap is too long, or has no level in it.
pub fn Levels.from_bitmap(bitmap: [u8]) -> Levels? {
  claim if result is some(found) {
    not found.by_rank.is_empty()
      and every level in 0..level_count { found.keeps(level) == has_level(bitmap, level) }
  }

  claim if result is none {
    bitmap.size > level_count / 8 or every level in 0..level_count { not has_level(bitmap, level) }
  }

  if bitmap.size > level_count / 8 or bitmap.all(byte => byte == 0) { return none }
  var occurs: Census = List.filled(level_count, false)
  for level in 0..8 * bitmap.size { occurs[level] = (bitmap[level / 8] >> (level % 8)) & 1 == 1 }
  Levels(occurs)
}

// The bitmap that's saved gives back the same levels, with the same ranks.
pub proof fn bitmap_reads_back(levels: Levels) {
  require not levels.by_rank.is_empty()
  claim Levels.from_bitmap(levels.bitmap()) is some(back)
    and back.by_rank == levels.by_rank
    and back.ranks == levels.ranks
}
