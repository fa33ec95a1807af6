// Stores the bits that tokens leave out, lowest first and with nothing between them.

import ./damage { Damage }
import ./tokens { Token, extra_size, first_code }

// Zeros at the end let even the last bits be read with a single load.
const padding = 4

// The first `bit_count` bits are in use, and the rest of the last one's byte is zeros.
pub type Writer { bytes: List<u8>, bit_count: Size }

pub fn Writer.new() -> Writer { Writer { bytes: [], bit_count: 0 } }

pub simd fn Writer.put(edit self, codes: [u16], row_tokens: [Token]) {
  require row_tokens.size == codes.size

  @bytes.grow_to(@bit_count / 8 + 2 * codes.size + 8, 0)
  var position = @bit_count / 8, pending_size = @bit_count % 8
  var pending = u64(@bytes[position])
  for i, code in codes {
    size = extra_size(row_tokens[i])
    pending |= u64(code - first_code(row_tokens[i])) << pending_size
    pending_size += size
    @bytes.store_le64(position, pending)
    position += pending_size / 8
    pending >>= pending_size & ~7
    pending_size %= 8
  }

  @bit_count = 8 * position + pending_size
}

pub fn Writer.finish(take self) -> List<u8> {
  @bytes.truncate(@bit_count.ceil_div(8))
  @bytes.grow_by(padding, 0)
  take @bytes
}

pub type Reader { bytes: [u8], bit_count: Size }

pub fn Reader.new(bytes: [u8]) -> Reader { Reader { bytes, bit_count: 0 } }

// Completes the code of each token.
pub simd fn Reader.read(edit self, row_tokens: [Token], edit codes: [u16]) fails Damage {
  require row_tokens.size == codes.size

  var bit_count = @bit_count
  for i, token in row_tokens {
    size = extra_size(token)
    word = @bytes.le32(bit_count / 8) else fail :malformed
    codes[i] = first_code(token) | u16.wrap((word >> (bit_count % 8)) & ((u32(1) << size) - 1))
    bit_count += size
  }

  @bit_count = bit_count
}

// Whether it has read just what the writer wrote.
pub fn Reader.is_at_end(self) -> Bool { @bytes.size == @bit_count.ceil_div(8) + padding }
