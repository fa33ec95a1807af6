fn share_between(a: Slot, b: Slot) -> Share {
  Share { start: u16(min(a, b)), size: u16((a - b).abs() + 1) }
}

fn encode(shares: [Share]) -> List<u8> {
  var encoder = Encoder()
  encoder.make_room(shares.size)
  for share in shares { encoder.put(share) }
  encoder.finish()
}

fn reads_back(bytes: [u8], shares: [Share]) -> Bool {
  var decoder = Decoder(bytes)
  for share in shares {
    if not (share.start <= decoder.slot() < Int(share.start) + share.size) { return false }
    decoder.advance(share)
  }

  decoder.is_at_end()
}

test "a share of 1/256 is written as a plain byte" {
  shares = "range".bytes.map(byte => Share { start: 128 * u16(byte), size: 128 })
  expect encode(shares) == concat(["range", List.filled(11, u8(0))])
}

test "each symbol's slot is in its share" (ends: List<(Slot, Slot)>) {
  shares = ends.map(((a, b)) => share_between(a, b))
  expect reads_back(encode(shares), shares)
}

test "long runs of the most extreme shares" {
  last = slot_count - 1
  (a, b) = each((0, 0), (last, last), (1, last), (0, last - 1), (0, last))
  shares = List.filled(500, share_between(a, b))
  expect reads_back(encode(shares), shares)
}

test "a carry runs through many digits" {
  // These shares keep one half inside the range, so the digits are 0x7fff… until the last symbol
  // takes the range above it.
  half = concat([[u8(0x80)], List.filled(200, u8(0))])
  var decoder = Decoder(half), shares = List<Share>()
  for _ in 0..60 {
    slot = decoder.slot()
    share = share_between(max(slot - 1, 0), min(slot + 1, slot_count - 1))
    decoder.advance(share)
    shares.push(share)
  }

  expect encode(shares).starts_with(concat([[u8(0x7f)], List.filled(80, u8(0xff))]))
  shares.push(share_between(slot_count - 1, slot_count - 1))
  expect encode(shares).starts_with(half[..80])
  expect reads_back(encode(shares), shares)
}

test "bytes that end too soon are refused" {
  shares = List.filled(20, share_between(5, 9))
  bytes = encode(shares)
  expect reads_back(bytes[..each(0..bytes.size - 8)], shares) fails Damage.malformed
}
