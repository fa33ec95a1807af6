// Reads the rows of codes that the encoder wrote. encoder.stet describes the blocks.

import cursor
import leb128
import ../damage { Damage }
import ./lane_coder { Held, max_bits, needs_word }
import ./lanes {
  Step, Vector, average, blank, lane_count, load, reach, store, vector_size, vectors_per_step,
}
import ./odds { Scales }
import ./words { vector_bytes }

// `held` and `held_sizes` make up each lane's `Held`.
type Coders {
  ranges: Step = lanes.step_of(0xffff),
  offsets: Step = lanes.step_of(0),
  held: Step = lanes.step_of(0),
  held_sizes: Step = lanes.step_of(0),
}

// `count` codes of this block have been read, and `marks` is scratch space.
pub type Decoder {
  block_size: Size,
  bytes: [u8],
  position: Size = 0,
  excesses: [u8] = [],
  excesses_read: Int = 0,
  coders: Coders = Coders {},
  count: Size = 0,
  marks: List<u16>,
}
  claim @position <= @bytes.size
  claim every mark in @marks { mark <= max_bits + 1 }

pub fn Decoder.span(self) -> Size { @marks.size }

// Every row has this span.
pub fn Decoder.new(span: Size, block_size: Size, bytes: [u8]) -> Decoder {
  claim result.span() == span

  Decoder { block_size, bytes, marks: List.filled(span, 0) }
}

// Also finds the row's scales.
pub fn Decoder.read_row(edit self, edit codes: [u16], edit scales: Scales) fails Damage {
  require codes.size == @span(), scales.layout.span() == @span()
  claim @span() == old @span(), scales.layout == old scales.layout

  if @count == 0 {
    @start_block() catch _ { fail :malformed }
  }

  scales.find_row((north, edit row) => @decode(edit codes, north, edit row))
  lanes.each_mark(@marks, place => {
    number = leb128.read(@excesses, edit @excesses_read) else fail Damage.malformed
    excess = u16.of(number) else fail Damage.malformed
    code = codes[place] + (Int(excess) << (@marks[place] - 1))
    codes[place] = u16.of(code) else fail Damage.malformed
  })

  if @count + codes.size < @block_size { @count += codes.size } else { @end_block() }
}

// Fails unless it has read just what the encoder wrote.
pub fn Decoder.finish(take self) fails Damage {
  if @count > 0 { @end_block() }
  if @bytes.size - @position != vector_bytes { fail :malformed }
}

fn Decoder.start_block(edit self) fails cursor.Error {
  var input = cursor.new(@bytes[@position..])
  @excesses = input.length_prefixed()
  @excesses_read = 0
  @coders = Coders {}
  for edit vector in @coders.offsets {
    for edit offset in vector { offset = input.le16() }
  }

  @position = @bytes.size - input.rest.size
}

fn Decoder.end_block(edit self) fails Damage {
  if @coders.offsets != lanes.step_of(0) or @excesses_read != @excesses.size { fail :malformed }
  @count = 0
}

// Leaves out the excesses. Marks each code that has one with one more than the number of bits below
// it, and the rest with 0.
simd fn Decoder.decode(edit self, edit codes: [u16], north: [u16], edit scales: [u16])
    fails Damage {
  require north.size >= codes.size + reach, scales.size == codes.size, @marks.size == codes.size
  claim @span() == old @span()

  edit marks = @marks[..]
  var ranges = @coders.ranges, offsets = @coders.offsets
  var held = @coders.held, held_sizes = @coders.held_sizes
  var west = lanes.first_step(north), position = @position
  bytes = @bytes
  for step in 0..codes.size / lane_count {
    for v in 0..vectors_per_step {
      at = step * lane_count + v * vector_size
      above = odds.from_north(north, at)
      var code = blank(), mark = blank(), range_sizes = blank(), sizes = blank()
      for k in 0..vector_size {
        found = lane_coder.find(offsets[v][k], average(above[k], west[v][k]), ranges[v][k])
        (ranges[v][k], offsets[v][k], west[v][k]) = (found.range, found.offset, found.scale)
        (code[k], mark[k]) = (found.code, found.mark)
        (range_sizes[k], sizes[k]) = (found.range_bits, found.size)
      }

      if position + vector_bytes > bytes.size { fail :malformed }
      bits = take_bits(bytes, edit position, sizes, edit held[v], edit held_sizes[v])
      for k in 0..vector_size {
        (code[k], offsets[v][k]) =
          lane_coder.add_bits(code[k], offsets[v][k], range_sizes[k], bits[k])
      }

      store(edit scales, at, west[v])
      store(edit codes, at, code)
      store(edit marks, at, mark)
    }
  }

  @coders = Coders { ranges, offsets, held, held_sizes }
  @position = position
}

// Returns the next `sizes` bits of each lane. One that holds too few takes the next word.
inline fn take_bits(
  bytes: [u8],
  edit position: Size,
  sizes: Vector,
  edit held: Vector,
  edit held_sizes: Vector,
) -> Vector {
  require position + vector_bytes <= bytes.size

  var needs = blank(), bits = blank()
  for k in 0..vector_size { needs[k] = u16(needs_word(held_sizes[k], sizes[k])) }
  taken_words = words.take_next(bytes, edit position, needs)
  for k in 0..vector_size {
    (left, taken) = Held { bits: held[k], size: held_sizes[k] }.take_bits(sizes[k], taken_words[k])
    (held[k], held_sizes[k], bits[k]) = (left.bits, left.size, taken)
  }

  bits
}
