import ./samples { Sample }

fn decoded(bytes: [u8], sample: Sample) -> List<List<Int>> {
  var coder = Decoder(sample.span(), sample.block_size(), bytes), scales = sample.first_scales()
  var rows = List<List<Int>>(), codes = List.filled(sample.span(), u16(0))
  for y in 0..sample.row_count {
    layout = sample.layout(y)
    scales.next_row(layout, y % 2 - 1)
    coder.read_row(edit codes, edit scales)
    rows.push(List.filled_by(layout.size, i => Int(codes[layout.place(i)])))
  }

  coder.finish()
  rows
}

const usual = Sample {
  width: 699,
  row_count: 6,
  rows_per_block: 4,
  usual_bits: 5,
  rare_bits: 16,
  seed: 1,
}

test "codes come back" (sample: Sample) {
  expect decoded(sample.encoded(), sample) == sample.rows()
}

test "codes of every size come back, in long bands" {
  sample = Sample { ..usual, usual_bits: each(0..=16) }
  expect decoded(sample.encoded(), sample) == sample.rows()
}

test "bytes that are cut short, or have more after them, are refused" {
  bytes = usual.encoded()
  expect decoded(bytes[..each(0, 1, 100, 1000, bytes.size - 1)], usual) fails Damage.malformed
  expect decoded(bytes + [0], usual) fails Damage.malformed
}

test "no bytes make it panic" (sample: Sample, changes: List<(u16, u8)>) {
  var bytes = sample.encoded()
  for (position, byte) in changes { bytes[position % bytes.size] = byte }
  _ = decoded(bytes, sample) catch _ { return }
}
