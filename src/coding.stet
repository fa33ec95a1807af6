// Numbers the errors of predictions: 0, -1, 1, -2, 2… have the *codes* 0, 1, 2, 3, 4…

must not panic

// The subtraction wraps, so any error fits in 16 bits.
pub inline fn code_of(rank: u16, predicted: u16) -> u16 {
  // However bad a prediction is, the rank comes back.
  claim rank_of(result, predicted) == rank by bits

  error = i16.wrap(rank -% predicted)
  u16.wrap(error <<% 1) ^ u16.wrap(error >> 15)
}

pub inline fn rank_of(code: u16, predicted: u16) -> u16 {
  predicted +% ((code >> 1) ^ (u16(0) -% (code & 1)))
}

test code_of {
  10, 10    => 0
  9, 10     => 1
  11, 10    => 2
  0, 65_535 => 2
  32_768, 0 => 65_535
}
