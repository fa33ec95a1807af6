import ./plain_coder { ScaleRow }
import ./samples { Sample }

fn encoded_plainly(sample: Sample) -> List<u8> {
  var coder = plain_coder.Coder(sample.block_size())
  var above = ScaleRow { scales: List.filled(sample.layout(0).size, 94 * 256), span: sample.span() }
  for y, row in sample.rows() { above = coder.put_row(row, above, y % 2 - 1) }
  coder.finish()
}

test "the bytes are the plain coder's" (sample: Sample) {
  expect sample.encoded() == encoded_plainly(sample)
}

test "codes of every size, in long bands, get the plain coder's bytes" {
  sample = Sample {
    width: 699,
    row_count: 6,
    rows_per_block: 4,
    usual_bits: each(0..=16),
    rare_bits: 16,
    seed: 1,
  }

  expect sample.encoded() == encoded_plainly(sample)
}
