// Turns an error's code into a small token and some extra bits.
//
// A code under 8 is its own token. A larger one's token gives its length and its top three bits,
// and the bits below those are its *extra bits*. They're almost pure noise, so they're stored as
// they are.

must not panic

pub const token_count = 60

pub type Token = u8 where it < token_count
pub type ExtraSize = Int where 0 <= it <= 13

pub inline fn token_of(code: u16) -> Token {
  // A token and its extra bits give back the code.
  claim first_code(result) + code % (1 << extra_size(result)) == code by bits

  dropped = u32((u32(code) | 4).bit_width()) - 3
  u8(4 * dropped + (u32(code) >> Int(dropped)))
}

pub inline fn extra_size(token: Token) -> ExtraSize { Int(max(u32(token) >> 2, 1) - 1) }

// The lowest code that has this token.
pub inline fn first_code(token: Token) -> u16 {
  size = extra_size(token)
  u16((Int(token) - 4 * size) << size)
}

test token_of {
  0      => 0
  7      => 7
  8      => 8
  9      => 8
  10     => 9
  16     => 12
  65_535 => 59
}
