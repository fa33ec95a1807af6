// Writes a stretch of a file in order, and keeps its checksum. A piece's offset is worked out here
// alone, so there's no hole or overlap inside a stretch, and what's summed is what's written.

import crc

// The stretch is `start..end`, and has these bytes.
pub type Written {
  pub readonly start: Size,
  pub readonly end: Size,
  pub readonly checksum: u32 = 0,
  pub readonly bytes: ProofOnly<List<u8>> = proof_only([]),
}
  claim @end == @start + @bytes.size, @checksum == crc.crc32_of(0, @bytes)

pub fn Written.new(start: Size) -> Written {
  claim result.start == start, result.end == start

  Written { start, end: start }
}

pub fn Written.add<E>(edit self, piece: [u8], put: fn(Size, [u8]) fails E) fails E {
  claim @start == old @start
  claim if succeeds { @bytes == old @bytes + piece }

  put(@end, piece)
  @end = Size.of(@end + piece.size) else panic("no file has 2^56 bytes")
  @checksum = crc.crc32(@checksum, piece)
  @bytes = proof_only(@bytes + piece)
}

// Whether the stretches lie end to end, from the start of a file of this size to its end.
pub spec fn make_up(stretches: [Written], size: Int) -> Bool {
  stretches.size > 0
    and stretches[0].start == 0
    and stretches[stretches.size - 1].end == size
    and every index in 0..stretches.size - 1 { stretches[index].end == stretches[index + 1].start }
}
