// Rows of codes for the tests of the encoder and the decoder.
import random
import ./encoder { Encoder }
import ./lanes { Layout }
import ./odds { Scales }

type Width = Int where 2 <= it <= 700
type RowCount = Int where 1 <= it <= 6
type BitCount = Int where 0 <= it <= 16

// Most codes have up to `usual_bits` bits, and one in 20 has up to `rare_bits`.
pub data Sample {
  width: Width,
  row_count: RowCount,
  rows_per_block: RowCount,
  usual_bits: BitCount,
  rare_bits: BitCount,
  seed: u16,
}

// The rows take turns, as a strip's greens do.
pub fn Sample.layout(self, y: Size) -> Layout { Layout(@width, y % 2) }
pub fn Sample.span(self) -> Size { @layout(0).span() }
pub fn Sample.block_size(self) -> Size { @rows_per_block * @span() }

pub fn Sample.first_scales(self) -> Scales { Scales(@layout(0), [94; 64]) }

pub fn Sample.rows(self) -> List<List<Int>> {
  var rng = random.new(@seed)
  List.filled_by(@row_count, y => {
    List.filled_by(@layout(y).size, _ => {
      bits = if rng.below(20) == 0 { @rare_bits } else { @usual_bits }
      if rng.below(20) == 0 { (1 << bits) - 1 } else { rng.below(1 << bits) }
    })
  })
}

pub fn Sample.encoded(self) -> List<u8> {
  var coder = Encoder(@span(), @block_size(), []), scales = @first_scales()
  for y, row in @rows() {
    var codes = List.filled(@span(), u16(777))
    for i, code in row { codes[@layout(y).place(i)] = u16(code) }
    scales.next_row(@layout(y), y % 2 - 1)
    coder.put_row(edit codes, edit scales)
  }

  coder.finish()
}
