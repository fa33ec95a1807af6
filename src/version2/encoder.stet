// Range-codes rows of codes, with a coder in each of the 64 lanes.
//
// A lane's decoder has a 16-bit range, and an offset into it. It finds the token whose part of the
// range has the offset, keeps that part, and shifts in new bits until the range is large again. A
// code's noise bits come just before those. Each lane takes its bits from 16-bit words, highest
// first, and the lanes' words are stored in the order that they're needed.
//
// So the encoder makes two passes over each *block* of rows. The first narrows the ranges. The
// second runs the decoder backward from an offset of zero, which needs no carries. A block is:
//
//   varint   the size of its excesses, and then each of them as a varint
//   words    each lane's first offset, and then all the other words, little-endian
//
// A code has an *excess* if its token is the escape, or if it has more noise bits than fit beside
// the range's in `max_bits`. That's whatever its token and the noise bits that fit leave out.
// lane_coder.stet has the arithmetic.

import cursor
import leb128
import masks
import ../damage { max_pixels_per_byte }
import ./lane_coder { Note, Pending }
import ./lanes {
  Step, Vector, average, blank, lane_count, load, reach, store, vector_size, vectors_per_step,
}
import ./odds { Scales }
import ./words { put_before, vector_bytes }

// A block ends with the first row that brings it to this many codes. What the first pass leaves
// for the second then fits in a core's own cache, and each lane's last word still costs little.
pub const usual_block_size = 160 * 1024

// The `Note` for each code, a field at a time.
type Notes { starts: List<u16>, noises: List<u16>, sizes: List<u16> }
  where noises.size == starts.size, sizes.size == starts.size

fn Notes.room(self) -> Size { @starts.size }

// The first `count` notes are in use. `spare_bits` has, in its low four bits, how many bits of each
// lane's last word are unused. `marks` and `words` are scratch space. `total` codes have been put.
pub type Encoder {
  block_size: Size,
  ranges: Step = lanes.step_of(0xffff),
  spare_bits: Step = lanes.step_of(0),
  notes: Notes,
  count: Size = 0,
  excesses: List<u8> = [],
  marks: List<u16>,
  words: List<u8>,
  output: List<u8>,
  pub readonly total: ProofOnly<Int> = proof_only(0),
}
  // Even a block of perfect predictions has each lane's first offset.
  claim @count <= @total <= @count + max_pixels_per_byte * @output.size
  claim @notes.room() <= usual_block_size + lanes.max_width
  claim @count <= @notes.room(), @words.size == 2 * (lane_count + @notes.room())

pub fn Encoder.span(self) -> Size { @marks.size }

// A block that isn't full has room for another row.
pub spec fn Encoder.is_between_rows(self) -> Bool {
  @count < @block_size and @block_size + @span() <= @notes.room() + 1
}

// Appends to `output`. Every row has this span.
pub fn Encoder.new(span: Size, block_size: Size, take output: List<u8>) -> Encoder {
  require 0 < span <= lanes.max_width, 0 < block_size <= usual_block_size
  claim result.span() == span, result.is_between_rows(), result.total == 0

  room = block_size + span - 1
  notes = Notes {
    starts: List.filled(room, 0),
    noises: List.filled(room, 0),
    sizes: List.filled(room, 0),
  }

  words = List.filled(2 * (lane_count + room), u8(0))
  Encoder { block_size, notes, marks: List.filled(span, 0), words, output }
}

// Also finds the row's scales. The codes in its padding are made zeros, which cost next to nothing.
pub fn Encoder.put_row(edit self, edit codes: [u16], edit scales: Scales) {
  require codes.size == @span(), scales.layout.span() == @span()
  proved require @is_between_rows()
  claim @span() == old @span(), scales.layout == old scales.layout, @is_between_rows()
  claim @total == old @total + codes.size

  scales.layout.fill_padding(edit codes, 0)
  scales.find_row((north, edit row) => @narrow(codes, north, edit row))
  lanes.each_mark(@marks, place => leb128.put(edit @excesses, u64(@marks[place] - 1)))
  @count += codes.size
  @total = proof_only(@total + codes.size)
  if @count >= @block_size { @end_block() }
}

// Returns the output. Zeros at its end let even the last words be read with a whole vector.
pub fn Encoder.finish(take self) -> List<u8> {
  claim max_pixels_per_byte * result.size >= @total

  if @count > 0 { @end_block() }
  @output.grow_by(vector_bytes, 0)
  take @output
}

// The first pass. Marks each code that has an excess with one more than that, and the rest with 0.
simd fn Encoder.narrow(edit self, codes: [u16], north: [u16], edit scales: [u16]) {
  require north.size >= codes.size + reach, scales.size == codes.size, @marks.size == codes.size
  require @count + codes.size <= @notes.room()
  claim @span() == old @span(), @notes.room() == old @notes.room()

  (from, to) = (@count, @count + codes.size)
  edit starts = @notes.starts[from..to]
  edit noises = @notes.noises[from..to]
  edit sizes = @notes.sizes[from..to]
  edit marks = @marks[..]
  var ranges = @ranges, spare_bits = @spare_bits, west = lanes.first_step(north)
  for step in 0..codes.size / lane_count {
    for v in 0..vectors_per_step {
      at = step * lane_count + v * vector_size
      (code, above) = (load(codes, at), odds.from_north(north, at))
      var start = blank(), noise = blank(), size = blank(), mark = blank()
      for k in 0..vector_size {
        put = lane_coder.narrow(code[k], average(above[k], west[v][k]), ranges[v][k])
        (ranges[v][k], west[v][k], mark[k]) = (put.range, put.scale, put.mark)
        (start[k], noise[k], size[k]) = (put.note.start, put.note.noise, put.note.size)
        spare_bits[v][k] -%= size[k]
      }

      store(edit scales, at, west[v])
      store(edit starts, at, start)
      store(edit noises, at, noise)
      store(edit sizes, at, size)
      store(edit marks, at, mark)
    }
  }

  @ranges = ranges
  @spare_bits = spare_bits
}

fn Encoder.end_block(edit self) {
  first = write_words(@notes, @count, @spare_bits, edit @words)
  cursor.put_length_prefixed(edit @output, @excesses)
  @output.extend(@words[first..])
  @excesses.clear()
  @count = 0
  @ranges = lanes.step_of(0xffff)
  @spare_bits = lanes.step_of(0)
}

// The second pass. Fills `words` from its end, and returns where they start.
simd fn write_words(notes: Notes, count: Size, spare_bits: Step, edit words: [u8]) -> Size {
  require count <= notes.room(), 2 * (lane_count + count) <= words.size
  claim result <= words.size - 2 * lane_count

  (starts, noises, sizes) = (notes.starts[..count], notes.noises[..count], notes.sizes[..count])

  var offsets = lanes.step_of(0), pending = lanes.step_of(0), filled = copy spare_bits
  var first: Size = words.size
  for step in reverse 0..count / lane_count {
    invariant 2 * lane_count * (step + 1) <= first <= words.size

    for v in reverse 0..vectors_per_step {
      invariant 2 * lane_count * (step + 1) + v * vector_bytes <= first <= words.size

      at = step * lane_count + v * vector_size
      (start, noise, size) = (load(starts, at), load(noises, at), load(sizes, at))
      var word = blank()
      for k in 0..vector_size {
        (offset, bits) =
          Note { start: start[k], noise: noise[k], size: size[k] }.step_back(offsets[v][k])
        (earlier, whole) = Pending { bits: pending[v][k], filled: filled[v][k] }.put(bits, size[k])
        (offsets[v][k], word[k]) = (offset, whole)
        (pending[v][k], filled[v][k]) = (earlier.bits, earlier.filled)
      }

      full = masks.bitmask_x32(k => lane_coder.is_full(filled[v][k]))
      first = put_before(edit words, first, word, full)
    }
  }

  for v in reverse 0..vectors_per_step {
    invariant v * vector_bytes <= first <= words.size - (vectors_per_step - v) * vector_bytes

    first = put_before(edit words, first, offsets[v], u32.max_value())
  }

  first
}
