// Stores the words of some of a vector's lanes, side by side and in the lanes' order, and hands
// them back to those lanes.

import masks
import ./lanes { Vector, blank, vector_size }

pub const vector_bytes = 2 * vector_size

// How many of the lanes before this one are chosen, which is where its own word goes.
pub spec fn count_below(chosen: u32, lane: Int) -> Int {
  if 0 <= lane < 32 { (chosen & ((u32(1) << lane) - 1)).count_ones() } else { chosen.count_ones() }
}

pub spec fn word_at(bytes: [u8], at: Int) -> Int {
  if 0 <= at and at + 2 <= bytes.size { bytes[at] + 256 * bytes[at + 1] } else { -1 }
}

// For each choice among eight words, the shuffle that moves their bytes to the end.
const shuffles = List.filled_by(256, chosen => {
  var order = [u8(0); 16], end = 16
  for lane in reverse 0..8 {
    if (chosen >> lane) & 1 == 1 {
      end -= 2
      order[end] = u8(2 * lane)
      order[end + 1] = u8(2 * lane + 1)
    }
  }

  order
})

// Puts the chosen lanes' words just before `end`, and returns where they start. It may write over
// bytes before that.
pub inline fn put_before(edit words: [u8], end: Size, vector: Vector, chosen: u32) -> Size {
  require vector_bytes <= end <= words.size
  claim end - vector_bytes <= result <= end, result == end - 2 * chosen.count_ones()
  claim every at in end..words.size { words[at] == (old words)[at] }
  claim every k in 0..vector_size {
    if has_bit32(chosen, k) {
      word_at(words, result + 2 * count_below(chosen, k)) == vector[k]
    }
  }

  var bytes = [u8(0); vector_bytes], first = end
  for k in 0..vector_size { bytes.store_le16(2 * k, vector[k]) }
  prove every k in 0..vector_size { word_at(bytes, 2 * k) == vector[k] }
  for group in reverse 0..vector_size / 8 {
    invariant first == end - 2 * (chosen.count_ones() - count_below(chosen, 8 * group))
    invariant every k in 8 * group..vector_size {
      at = end - 2 * (chosen.count_ones() - count_below(chosen, k))
      if has_bit32(chosen, k) { at >= first and word_at(words, at) == vector[k] }
    }

    var eight = [u8(0); 16]
    for k in 0..16 { eight[k] = bytes[16 * group + k] }
    proof counts_by_groups(chosen, group)
    first = put_eight(edit words, first, eight, u8.wrap(chosen >> (8 * group)))
  }

  first
}

proof fn counts_by_groups(chosen: u32, group: Int) {
  require 0 <= group < 4

  spec choice = u8.wrap(chosen >> (8 * group))
  claim count_below(chosen, 8 * group + 8) == count_below(chosen, 8 * group) + choice.count_ones()

  claim every k in 8 * group..8 * group + 8 {
    count_below(chosen, k) == count_below(chosen, 8 * group) + count_below(choice, k - 8 * group)
      and has_bit32(chosen, k) == has_bit32(choice, k - 8 * group)
  }
}

inline fn put_eight(edit words: [u8], end: Size, eight: [u8; 16], choice: u8) -> Size {
  require 16 <= end <= words.size
  claim end - 16 <= result, result == end - 2 * choice.count_ones()
  claim every at in end..words.size { words[at] == (old words)[at] }
  claim every k in 0..8 {
    if has_bit32(choice, k) {
      word_at(words, result + 2 * count_below(choice, k)) == word_at(eight, 2 * k)
    }
  }

  var moved = [u8(0); 16]
  for k in 0..16 { moved[k] = eight[Int(shuffles[choice][k] & 15)] }
  for k in 0..16 { words[end - 16 + k] = moved[k] }
  proof shuffle_moves(choice)
  end - 2 * choice.count_ones()
}

proof fn shuffle_moves(choice: u8) {
  claim every k in 0..8 {
    at = 16 - 2 * (choice.count_ones() - count_below(choice, k))
    if has_bit32(choice, k) {
      0 <= at <= 14 and shuffles[choice][at] == 2 * k and shuffles[choice][at + 1] == 2 * k + 1
    }
  } by {
    cases choice
  }
}

// Undoes `put_before`. A lane is chosen if it `needs` 1, and one that isn't gets another's word.
pub inline fn take_next(bytes: [u8], edit position: Size, needs: Vector) -> Vector {
  require position + vector_bytes <= bytes.size
  proved require every need in needs { need <= 1 }

  spec chosen = masks.bitmask_x32(k => needs[k] != 0)
  claim position == old position + 2 * chosen.count_ones()
  claim every k in 0..vector_size {
    result[k] == word_at(bytes, old position + 2 * count_below(chosen, k))
  }

  var next = blank(), taken = blank()
  for k in 0..vector_size { next[k] = bytes.load_le16(position + 2 * k) }
  position += 2 * masks.bitmask_x32(k => needs[k] != 0).count_ones()
  proof counts_by_lanes(chosen)
  totals = running_totals(needs, proof_only(chosen))
  prove every k in 0..vector_size { totals[k] -% needs[k] == count_below(chosen, k) }
  for k in 0..vector_size { taken[k] = next[Int((totals[k] -% needs[k]) & 31)] }
  taken
}

proof fn counts_by_lanes(chosen: u32) {
  claim count_below(chosen, 0) == 0
  claim every k in 0..32 {
    0 <= count_below(chosen, k) <= k
      and count_below(chosen, k + 1) == count_below(chosen, k) + Int(has_bit32(chosen, k))
  }
}

// Whether each count is of the chosen lanes among the `distance` that end with its own.
spec fn is_counted(counts: Vector, chosen: u32, distance: Int) -> Bool {
  every k in 0..vector_size {
    counts[k] <= distance
      and counts[k] == count_below(chosen, k + 1) - count_below(chosen, max(k + 1 - distance, 0))
  }
}

inline fn running_totals(counts: Vector, chosen: ProofOnly<u32>) -> Vector {
  proved require is_counted(counts, chosen, 1)
  claim is_counted(result, chosen, 32)

  fours = plus_earlier(plus_earlier(counts, 1, chosen), 2, chosen)
  plus_earlier(plus_earlier(plus_earlier(fours, 4, chosen), 8, chosen), 16, chosen)
}

inline fn plus_earlier(counts: Vector, distance: Size, chosen: ProofOnly<u32>) -> Vector {
  proved require distance <= 16, is_counted(counts, chosen, distance)
  claim is_counted(result, chosen, 2 * distance)

  var sums = blank()
  for k in 0..vector_size {
    sums[k] = counts[k] +% if k >= distance { counts[k - distance] } else { 0 }
  }

  sums
}
