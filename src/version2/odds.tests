test "each table's shares add up to the whole" {
  for table_shares in shares.chunks(token_count) { expect table_shares.sum(n => Int(n)) == 65_535 }
}

test "in every range, every token has room, and its shift fills the range up again" {
  set_time_limit(120s)
  for scale in [u16(0), 2048, 8192, 10_240] {
    for range in 32_768..65_536 {
      var end = u16(0), is_right = true
      for token in 0..token_count {
        symbol = symbol_for(u16(token), scale, u16(range))
        (next, shift) = symbol.next_range()
        is_right = is_right
          and symbol.start == end
          and next >= 32_768
          and next == (Int(symbol.end) - symbol.start) << shift
        end = symbol.end
      }

      expect is_right and end < range
    }
  }
}

test noise_bits {
  0      => 0
  12_287 => 0
  12_288 => 1
  61_439 => 12
}

test "a scale stays in bounds" (scale: u16, token: Token) {
  expect symbol_for(token, scale, 65_535).next_scale(scale) <= 61_439
}

type Range = u16 where it >= 32_768

test "a symbol is found from either end of its part of the range" (scale: u16, range: Range) {
  for token in 0..token_count {
    symbol = symbol_for(u16(token), scale, range)
    expect symbol_at(symbol.start, scale, range) == symbol
    expect symbol_at(symbol.end - 1, scale, range) == symbol
  }
}
