// Says what to expect of a code, and how much of a range coder's range its token gets.
//
// Each value has a *scale*, which follows the size of the codes to its north and west. It rises by
// 4,096 each time they double. The scale says how many low bits of a code are noise, which are
// stored as they are, and picks one of four tables of odds for the rest of it, its *token*. The
// tables are small enough for a vector to look up in registers.

import ./lanes { Layout, Row, Vector, average, lane_count, reach, vector_size }

const token_count = 16
const table_count = 4
const entry_count = table_count * token_count

pub type Token = u16 where it < token_count
type Table = u16 where it < table_count

// A number of bits in a code or a range.
pub type BitCount = u16 where it < 16

// The last token stands for all that are too large.
pub const escape: Token = token_count - 1

// Each token's share of 65,535. The first table is for flat areas, such as blown highlights, and
// the second for those with next to no noise. The other two take turns as the scale rises.
const shares: [u16; entry_count] = [
  65_003, 56, 48, 32, 32, 32, 32, 32, 32, 32, 32, 32, 32, 32, 32, 44,
  39_764, 14_660, 8980, 1000, 640, 92, 80, 32, 32, 32, 32, 32, 32, 32, 32, 63,
  21_996, 16_859, 11_687, 6953, 3785, 1911, 968, 476, 253, 139, 87, 58, 42, 32, 32, 257,
  16_002, 13_603, 11_041, 8252, 5819, 3860, 2507, 1558, 970, 589, 368, 229, 149, 98, 70, 420,
]

// How far each token moves the scale, in sixteens.
const nudges: [Int; entry_count] = [
  -61, 564, 584, 584, 584, 584, 584, 584, 584, 584, 584, 584, 584, 584, 584, 699,
  -61, 79, 129, 294, 434, 484, 504, 524, 544, 554, 564, 574, 584, 584, 584, 674,
  -126, 4, 49, 69, 114, 154, 189, 239, 289, 384, 424, 514, 524, 544, 564, 464,
  -113, -29, 6, 26, 54, 79, 112, 164, 214, 254, 272, 334, 389, 434, 449, 504,
]

// A scale is raised by a nudge plus this much, and then lowered by this much. So it stays from 0
// to 61,439.
const nudge_bias = 4096

fn array_of<n, T: Plain>(item: fn(Int) -> T) -> [T; n] {
  var items = [item(0); n]
  for i in 1..n { items[i] = item(i) }
  items
}

const starts =
  array_of<entry_count, u16>(entry => u16(shares[entry.round_down(token_count)..entry].sum()))

const ends = array_of<entry_count, u16>(entry => starts[entry] + shares[entry])

// A biased nudge, whose low four bits are the least that the token's range has to be shifted up.
type Effect = u16 where it % 16 <= 10

const effects = array_of<entry_count, Effect>(entry => {
  u16(nudge_bias + 16 * nudges[entry] + shares[entry].leading_zeros())
})

// The table for each `grade_of` a scale.
const tables =
  array_of<32, Table>(grade => u16(if grade < 4 { min(grade, 1) } else { 2 + grade % 2 }))

type FirstEntry = u16 where it <= entry_count - token_count

const first_entries = array_of<32, FirstEntry>(grade => token_count * tables[grade])

inline fn grade_of(scale: u16) -> u16 { scale >> 11 }

// How many of a code's low bits are left out of its token.
pub inline fn noise_bits(scale: u16) -> BitCount { (scale >> 12).saturating_sub(2) }

// The scales of a plane's row, and those of the row above it.
pub type Scales { row: Row, above: Row, pub readonly layout: Layout, first_above: Int }
  where -1 <= first_above <= 0, row.span() == layout.span(), above.span() == layout.span()

// The scale that each lane assumes above a strip's first rows, in units of 256.
pub type Seeds = [u8; lane_count]

// Returns the seed for `count` codes that have this many bits in all.
pub fn seed_for(bits: Size, count: Size) -> u8 {
  if bits == 0 or count == 0 { 0 } else { u8(min(16 * bits / count + 8, 239)) }
}

pub fn Scales.new(layout: Layout, seeds: Seeds) -> Scales {
  claim result.layout == layout

  var row = Row(layout)
  for place, edit scale in row.steps() { scale = u16(seeds[place % lane_count]) << 8 }
  row.fill_margins(layout)
  Scales { row, above: Row(layout), layout, first_above: 0 }
}

// `first_above` is where in the row above the first value's nearest neighbor is, or the western one
// of its nearest two.
pub fn Scales.next_row(edit self, layout: Layout, first_above: Int) {
  require -1 <= first_above <= 0, layout.steps == @layout.steps
  claim @layout == layout

  swap(edit @row, edit @above)
  @layout = layout
  @first_above = first_above
}

// The scales above this row, as `from_north` takes them. Their first step also stands in for the
// western neighbors of the row's first step.
pub fn Scales.north(self) -> [u16] { @above.from(@first_above) }

// `find` gets the scales to the north, and has to fill in this row's.
pub inline fn Scales.find_row<E>(edit self, find: fn([u16], edit [u16]) fails E) fails E {
  find(@above.from(@first_above), edit @row.steps())
  @row.fill_margins(@layout)
}

pub spec fn north_of(north: [u16], place: Int) -> u16 {
  (near, next, far) = lanes.three_at(north, place)
  average(average(near, next), far)
}

// Blends three scales from the row above. It leans east, since the west has a say of its own.
pub inline fn from_north(north: [u16], at: Size) -> Vector {
  require at + reach + vector_size <= north.size
  claim every k in 0..vector_size { result[k] == north_of(north, at + k) }

  (near, next, far) = lanes.load_three(north, at)
  var blend = lanes.blank()
  for k in 0..vector_size { blend[k] = average(average(near[k], next[k]), far[k]) }
  blend
}

// A token, and its part of a range. Ranges are from 32,768 to 65,535.
pub data Symbol { token: Token, start: u16, end: u16, effect: Effect }

inline fn part_of(range: u16, fraction: u16) -> u16 { u16((u32(range) * u32(fraction)) >> 16) }

pub inline fn symbol_for(token: Token, scale: u16, range: u16) -> Symbol {
  entry = first_entries[grade_of(scale)] + token
  (start, end) = (part_of(range, starts[entry]), part_of(range, ends[entry]))
  Symbol { token, start, end, effect: effects[entry] }
}

// Where each of the four choices in the search for a token falls, given the choices before it.
const halves = array_of<32, u16>(grade => starts[first_entries[grade] + 8])
const quarters = array_of<8, u16>(path => starts[8 * path + 4])
const eighths = array_of<16, u16>(path => starts[4 * path + 2])
const sixteenths = array_of<32, u16>(path => starts[2 * path + 1])

// Returns the symbol whose part of the range has this offset. If none has, it's the last.
pub inline fn symbol_at(offset: u16, scale: u16, range: u16) -> Symbol {
  var bounds = Bounds { start: 0, end: range.saturating_sub(1) }
  half = bounds.halve(tables[grade_of(scale)], offset, part_of(range, halves[grade_of(scale)]))
  quarter = bounds.halve(half, offset, part_of(range, quarters[half]))
  eighth = bounds.halve(quarter, offset, part_of(range, eighths[quarter]))
  entry = bounds.halve(eighth, offset, part_of(range, sixteenths[eighth]))
  Symbol {
    token: entry % token_count,
    start: bounds.start,
    end: bounds.end,
    effect: effects[entry],
  }
}

type Bounds { start: u16, end: u16 }

// Keeps the side of `middle` that has the offset, and adds a bit to the path to say which.
inline fn Bounds.halve(edit self, path: u16, offset: u16, middle: u16) -> u16 {
  require path < 32
  claim result <= 2 * path + 1

  is_above = offset >= middle
  @start = if is_above { middle } else { @start }
  @end = if is_above { @end } else { middle }
  if is_above { path + path + 1 } else { path + path }
}

// Returns the range that's left, shifted up until its top bit is set, and by how many bits.
pub inline fn Symbol.next_range(self) -> (u16, BitCount) {
  // Nothing wraps here: a symbol's part is from half its share to all of it, so it needs the same
  // shift as the share or one more. `has_room` proves that.
  least = @effect % 16
  range = (@end -% @start) <<% Int(least)
  is_short = range < 0x8000
  (if is_short { range +% range } else { range }, if is_short { least + 1 } else { least })
}

pub inline fn Symbol.next_scale(self, scale: u16) -> u16 {
  scale.saturating_add(@effect).saturating_sub(nudge_bias)
}

// In any range, each token has a part of its own, which its shift turns into a full range again.
pub proof fn has_room(token: Token, scale: u16, range: u16) {
  require range >= 0x8000

  spec symbol = symbol_for(token, scale, range)
  claim symbol.start < symbol.end < range
  claim symbol.next_range().0 >= 0x8000
  claim symbol.next_range().0 == (symbol.end - symbol.start) << Int(symbol.next_range().1)

  entry_has_room(first_entries[grade_of(scale)] + token, range)
}

type Entry = Int where 0 <= it < entry_count

proof fn entry_has_room(entry: Entry, range: u16) {
  require range >= 0x8000

  spec start = part_of(range, starts[entry])
  spec end = part_of(range, ends[entry])
  claim start < end < range, 0x4000 <= (end - start) << Int(effects[entry] % 16) <= 0xffff
}

// The search finds a token from any offset in its part.
pub proof fn is_found(token: Token, scale: u16, range: u16, offset: u16) {
  spec symbol = symbol_for(token, scale, range)

  require range >= 0x8000, symbol.start <= offset < symbol.end

  claim symbol_at(offset, scale, range) == symbol
}
