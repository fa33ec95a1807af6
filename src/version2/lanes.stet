// Lays out a row of one plane so that 64 of its values can be coded at once.
//
// A value depends on its neighbor to the west, so neighbors can't be decoded together. The row is
// cut into 64 equal bands, one for each *lane* of the vectors, and each *step* holds one value from
// every band. A value's neighbors are then in its own lane, in the steps before and after it.

import masks
import ../bayer { Parity }

pub const lane_count = 64

// A step is two vectors, so that the processor can work on one while it waits for the other.
pub const vector_size = 32
pub const vectors_per_step = lane_count / vector_size
pub type Vector = [u16; vector_size]
pub type Step = [Vector; vectors_per_step]

// A row is stored with two more steps at each end. They repeat values from the neighboring bands,
// so that a predictor can look past the end of a band without a test.
const margin_steps = 2
const margin = margin_steps * lane_count

pub const max_width = 1 << 16

// The number of pixels across a strip.
pub type Width = Int where 2 <= it <= max_width

type StepCount = Int where margin_steps <= it <= max_width / lane_count

// A row has `size` values, in bands of `steps`. Whatever is left of the last bands is *padding*.
pub data Layout { size: Size, steps: StepCount } where 0 < size <= steps * lane_count

// The layout of every other pixel in a row, starting from column 0 or 1.
pub fn Layout.new(width: Width, first_column: Parity) -> Layout {
  steps = max(width.ceil_div(2 * lane_count), margin_steps)
  Layout { size: (width + 1 - first_column) / 2, steps }
}

// Every row of a strip of this width has this span.
pub fn span_for(width: Width) -> Size { Layout(width, 0).span() }

// The size of a row with its padding, and without its margins.
pub fn Layout.span(self) -> Size { @steps * lane_count }

// Where a row's value of this index is stored, not counting the margin.
pub fn Layout.place(self, index: Size) -> Size {
  claim if index < @span() { result < @span() and @index_at(result) == index }

  index % @steps * lane_count + index / @steps
}

// The index of the value that's stored at a place.
pub spec fn Layout.index_at(self, place: Int) -> Int {
  place % lane_count * @steps + place / lane_count
}

// Whether a place holds one of the row's values, and not padding.
pub spec fn Layout.is_used(self, place: Int) -> Bool {
  0 <= place < @span() and @index_at(place) < @size
}

// No two values share a place, and no place is left over.
pub proof fn places_are_distinct(layout: Layout) {
  claim every place in 0..layout.span() {
    0 <= layout.index_at(place) < layout.span() and layout.place(layout.index_at(place)) == place
  }
}

// Visits the index and place of each value in `from..to`, from west to east.
pub inline fn Layout.each_place(self, from: Size, to: Size, visit: fn(Int, Size)) {
  require from <= to <= @span()

  var place = @place(from)
  for index in from..to {
    invariant place == @place(index)
    invariant index >= @span() or place < @span()

    visit(index, place)
    place += lane_count
    if place >= @span() { place -= @span() - 1 }
  }
}

pub fn Layout.fill_padding(self, edit steps: [u16], value: u16) {
  require steps.size >= @span()
  claim every place in 0..steps.size {
    steps[place] == if place >= @span() or @is_used(place) { (old steps)[place] } else { value }
  }

  @fill(edit steps, @size, @span(), value)
}

fn Layout.fill(self, edit steps: [u16], from: Size, to: Size, value: u16) {
  require from <= to <= @span() <= steps.size
  claim every place in 0..steps.size {
    steps[place]
      == if place < @span() and from <= @index_at(place) < to { value } else { (old steps)[place] }
  }

  proof places_are_distinct(self)
  @each_place(from, to, (index, next) => {
    invariant every place in 0..steps.size {
      steps[place]
        == if place < @span() and from <= @index_at(place) < index {
          value
        } else {
          (old steps)[place]
        }
    }

    steps[next] = value
  })
}

pub type Row { values: List<u16> } where values.size >= 2 * margin

pub fn Row.new(layout: Layout) -> Row {
  claim result.span() == layout.span()

  Row { values: List.filled(layout.span() + 2 * margin, 0) }
}

pub fn Row.span(self) -> Size { @values.size - 2 * margin }

pub fn Row.steps(self) -> edit [u16] { @values[margin..@values.size - margin] }

// Returns the row from this step on, which may be in the left margin.
pub fn Row.from(self, step: Int) -> [u16] {
  require -margin_steps <= step <= margin_steps

  @values[margin + step * lane_count..]
}

// What `fill_margins` leaves at a place. It's made from the row's values alone.
spec fn padded_at(layout: Layout, steps: [u16], place: Int) -> Int {
  if layout.is_used(place) {
    steps.get(place) else 0
  } else if layout.index_at(place) < layout.size + margin_steps {
    steps.get(layout.place(layout.size - 1)) else 0
  } else {
    0
  }
}

// The same for a place that may be in a margin.
spec fn filled_at(layout: Layout, steps: [u16], place: Int) -> Int {
  if place < 0 {
    if (place + margin) % lane_count == 0 {
      steps.get(0) else 0
    } else {
      padded_at(layout, steps, layout.span() + place - 1)
    }
  } else if place < layout.span() {
    padded_at(layout, steps, place)
  } else if place % lane_count == lane_count - 1 {
    steps.get(layout.place(layout.size - 1)) else 0
  } else {
    padded_at(layout, steps, place - layout.span() + 1)
  }
}

// Whether two rows have the same values, whatever is in their padding.
pub spec fn Layout.agree(self, a: [u16], b: [u16]) -> Bool {
  a.size == @span() and b.size == @span() and every place in 0..@span() {
    if @is_used(place) { a[place] == b[place] }
  }
}

pub spec fn Row.is_filled(self, layout: Layout) -> Bool {
  opaque

  every at, value in @values { value == filled_at(layout, @steps(), at - margin) }
}

proof fn fills_alike(layout: Layout, a: [u16], b: [u16]) {
  require layout.agree(a, b)
  claim every place in -margin..layout.span() + margin {
    filled_at(layout, a, place) == filled_at(layout, b, place)
  }
}

// Once their margins are filled, rows with the same values are the same all through.
pub proof fn filled_rows_match(layout: Layout, a: Row, b: Row) {
  require layout.agree(a.steps(), b.steps()), a.is_filled(layout), b.is_filled(layout)
  claim identical(a, b)
}

// A band's padding comes after its values, so no value has padding to its west.
pub proof fn west_is_used(layout: Layout) {
  claim every place in lane_count..layout.span() {
    if layout.is_used(place) { layout.is_used(place - lane_count) }
  }
}

// Repeats the first and last values twice beyond the row's ends. Other padding becomes zero.
pub fn Row.fill_margins(edit self, layout: Layout) {
  require @span() == layout.span()
  claim @span() == old @span()
  claim layout.agree(@steps(), (old self).steps()), @is_filled(layout)

  span = layout.span()
  edit values = @values[..]
  (first, last) = (values[margin], values[margin + layout.place(layout.size - 1)])
  layout.fill_padding(edit values[margin..], 0)
  layout.fill(edit values[margin..], layout.size, min(layout.size + margin_steps, span), last)
  prove every place in 0..span {
    values[margin + place] == padded_at(layout, (old self).steps(), place)
  }

  // Each margin is the row's other end, moved over by one lane.
  values.copy_items(span, 1, margin - 1)
  values.copy_items(margin + 1, margin + span, margin - 1)
  for step in 0..margin_steps {
    values[step * lane_count] = first
    values[margin + span + (step + 1) * lane_count - 1] = last
  }

  proof fills_alike(layout, @steps(), (old self).steps())
}

pub inline fn blank() -> Vector { [0; vector_size] }
pub inline fn step_of(value: u16) -> Step { [[value; vector_size]; vectors_per_step] }

pub inline fn load(values: [u16], at: Size) -> Vector {
  require at + vector_size <= values.size

  var vector = blank()
  for k in 0..vector_size { vector[k] = values[at + k] }
  vector
}

pub inline fn store(edit values: [u16], at: Size, vector: Vector) {
  require at + vector_size <= values.size

  for k in 0..vector_size { values[at + k] = vector[k] }
}

pub inline fn first_step(values: [u16]) -> Step {
  require values.size >= lane_count

  [load(values, 0), load(values, vector_size)]
}

// How far `load_three` reads beyond its first vector.
pub const reach = 2 * lane_count

// Loads a vector, and the next two values in each of its lanes.
pub inline fn load_three(values: [u16], at: Size) -> (Vector, Vector, Vector) {
  require at + reach + vector_size <= values.size

  (load(values, at), load(values, at + lane_count), load(values, at + reach))
}

// One lane of `load` and of `load_three`.
pub spec fn value_at(values: [u16], place: Int) -> u16 { values.get(place) else 0 }

pub spec fn three_at(values: [u16], place: Int) -> (u16, u16, u16) {
  (value_at(values, place), value_at(values, place + lane_count), value_at(values, place + reach))
}

// The value to the west of a place. In the first step, one from `stand_ins` is taken instead.
pub spec fn west_of(values: [u16], stand_ins: [u16], place: Int) -> u16 {
  if place < lane_count { value_at(stand_ins, place) } else { value_at(values, place - lane_count) }
}

// Whether `west` has the values to the west of each lane's next place, after `done` vectors of a
// step.
pub spec fn is_west(west: Step, values: [u16], stand_ins: [u16], step: Int, done: Int) -> Bool {
  every v in 0..vectors_per_step {
    every k in 0..vector_size {
      west[v][k]
        == west_of(values, stand_ins, (step + Int(v < done)) * lane_count + v * vector_size + k)
    }
  }
}

// Rounds up.
pub inline fn average(a: u16, b: u16) -> u16 { u16((u32(a) + u32(b) + 1) >> 1) }

// Visits the place of each mark that isn't zero, in the order that they're stored. Few should be.
pub simd fn each_mark<E>(marks: [u16], visit: fn(Size) fails E) fails E {
  for step in 0..marks.size / lane_count {
    var found = u64(0)
    for v in 0..vectors_per_step {
      invariant every lane in 0..lane_count {
        if has_bit(found, lane) { marks[step * lane_count + lane] != 0 }
      }

      vector = load(marks, step * lane_count + v * vector_size)
      found = with_marks(found, vector, v)
    }

    while found != 0 {
      invariant every lane in 0..lane_count {
        if has_bit(found, lane) { marks[step * lane_count + lane] != 0 }
      }

      place = step * lane_count + masks.first_set_bit(found)

      // The visitors count on this, and their guards are proved sooner for it.
      prove 0 <= place < marks.size and marks[place] != 0
      visit(place)
      found = masks.clear_first_set_bit(found)
    }
  }
}

// Adds a bit for each mark that isn't zero, in vector v of a step.
inline fn with_marks(found: u64, marks: Vector, v: Size) -> u64 {
  require v < vectors_per_step
  claim every lane in 0..lane_count {
    if has_bit(result, lane) {
      has_bit(found, lane) or (lane / vector_size == v and marks[lane % vector_size] != 0)
    }
  }

  found | (u64(masks.bitmask_x32(k => marks[k] != 0)) << (v * vector_size))
}
