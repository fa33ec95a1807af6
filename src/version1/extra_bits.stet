// Stores the bits that tokens leave out, lowest first and with nothing between them.

import ../damage { Damage }
import ./tokens { Token, extra_size, first_code }

// Zeros at the end let even the last bits be read with a single load.
const padding = 4

// One code's extra bits, with their number in the upper half.
type Field = u32

// The extra bits of four codes, with their number in the top byte. There are at most 52.
type Group = u64

// The first `bit_count` bits are in use, and the rest of the last one's byte is zeros.
pub type Writer { bytes: List<u8>, bit_count: Size, fields: List<Field>, groups: List<Group> }

pub fn Writer.new() -> Writer { Writer { bytes: [], bit_count: 0, fields: [], groups: [] } }

// Each write depends on the last, so vector code first joins the codes' bits in fours.
pub fn Writer.put(edit self, codes: [u16], row_tokens: [Token]) {
  require row_tokens.size == codes.size

  count = codes.size.ceil_div(4)
  @groups.grow_to(count, 0)
  @fields.grow_to(4 * count, 0)
  @fields[codes.size..4 * count].fill(0)
  find_fields(codes, row_tokens, edit @fields[..codes.size])
  join_fields(@fields[..4 * count], edit @groups[..count])
  @bytes.grow_to(@bit_count / 8 + 7 * count + 8, 0)
  @bit_count = write_groups(@groups[..count], edit @bytes, @bit_count)
}

simd fn find_fields(codes: [u16], row_tokens: [Token], edit fields: [Field]) {
  require row_tokens.size == codes.size, fields.size == codes.size
  claim every field in fields { field >> 16 <= 13 }

  for i, code in codes {
    size = extra_size(row_tokens[i])
    fields[i] = (u32(code) & ((u32(1) << size) - 1)) | (u32(size) << 16)
  }
}

// No shift here loses a bit. The masks and wrapping operators only keep guards out of the loop.
simd fn join_fields(fields: [Field], edit groups: [Group]) {
  require fields.size == 4 * groups.size
  proved require every field in fields { field >> 16 <= 13 }
  claim every group in groups { group >> 56 <= 52 }

  for i in 0..groups.size {
    var bits = u64(0), size = u64(0)
    for k in 0..4 {
      field = u64(fields[4 * i + k])
      bits |= (field & 0xffff) <<% Int(size & 63)
      size +%= field >> 16
    }

    groups[i] = bits | (size <<% 56)
  }
}

// Starts at bit `from`, and returns the new number of bits.
simd fn write_groups(groups: [Group], edit bytes: [u8], from: Size) -> Size {
  require from / 8 + 7 * groups.size + 8 <= bytes.size
  proved require every group in groups { group >> 56 <= 52 }

  var position = from / 8, pending_size = from % 8
  var pending = u64(bytes[position])
  for done, group in groups {
    invariant 0 <= pending_size < 8 and 0 <= position <= from / 8 + 7 * done

    pending |= (group & ((1 << 56) - 1)) <<% pending_size
    pending_size += Int((group >> 56) & 63)
    bytes.store_le64(position, pending)
    position += pending_size >> 3
    pending >>= pending_size & 56
    pending_size &= 7
  }

  8 * position + pending_size
}

pub fn Writer.finish(take self) -> List<u8> {
  @bytes.truncate(@bit_count.ceil_div(8))
  @bytes.grow_by(padding, 0)
  take @bytes
}

pub type Reader { bytes: [u8], bit_count: Size }

pub fn Reader.new(bytes: [u8]) -> Reader { Reader { bytes, bit_count: 0 } }

type TokenParts { first_code: u16, mask: u16, size: u32 }

const token_parts = List.filled_by(tokens.token_count, token => {
  size = extra_size(u8(token))
  TokenParts { first_code: first_code(u8(token)), mask: (u16(1) << size) - 1, size: u32(size) }
})

// Completes the code of each token.
pub simd fn Reader.read(edit self, row_tokens: [Token], edit codes: [u16]) fails Damage {
  require row_tokens.size == codes.size

  var bit_count = @bit_count
  for i, token in row_tokens {
    parts = token_parts[token]
    word = @bytes.le32(bit_count >> 3) else fail :malformed
    codes[i] = parts.first_code | (u16.wrap(word >> (bit_count & 7)) & parts.mask)
    bit_count += parts.size
  }

  @bit_count = bit_count
}

// Whether it has read just what the writer wrote.
pub fn Reader.is_at_end(self) -> Bool { @bytes.size == @bit_count.ceil_div(8) + padding }
