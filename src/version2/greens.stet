// Predicts a green along the direction of local edges.
//
// The greens that have been coded around the next one, X, look like this:
//
//                       far_ne
//        nnw         n         nne
//   wnw         nw        ne
//         w          X
//
// An edge through X points at w, nw, n or ne, or between two of them. The others show how much the
// picture changes in each of those directions. The prediction leans toward the better of nw and ne,
// the better of w and n, and then the better of those two. Changes that are no larger than the
// noise count for little, so in a smooth area it's close to the average of all four.

part proofs/greens

import ../bayer { Parity }
import ./blending { Coded, Direction, Guess, gap, no_weight, rise }
import ./lanes {
  Layout, Row, Vector, Width, blank, lane_count, load, load_three, reach, store, is_west, three_at,
  value_at, west_of, vector_size, vectors_per_step,
}
import ./odds { Scales, Seeds }

// Row `y` of a strip's greens, and the three above it. `corner` is the first one's column in row 0.
pub type Greens {
  width: Width,
  corner: Parity,
  y: Int,
  pub row: Row,
  pub readonly one_up: Row,
  pub readonly two_up: Row,
  three_up: Row,
  weights: List<u16>,
  pub scales: Scales,
}
  where scales.layout.span() == lanes.span_for(width),
    weights.size == lanes.span_for(width),
    row.span() == weights.size,
    one_up.span() == weights.size,
    two_up.span() == weights.size,
    three_up.span() == weights.size

pub fn Greens.span(self) -> Size { @weights.size }

// It starts above the strip, so `next_row` comes first.
pub fn Greens.new(width: Width, corner: Parity, seeds: Seeds) -> Greens {
  claim result.span() == lanes.span_for(width)

  layout = Layout(width, corner)
  Greens {
    width,
    corner,
    y: -1,
    row: Row(layout),
    one_up: Row(layout),
    two_up: Row(layout),
    three_up: Row(layout),
    weights: List.filled(layout.span(), no_weight),
    scales: Scales(layout, seeds),
  }
}

pub fn Greens.first_column(self) -> Parity { (@y.floor_mod(2) + @corner) % 2 }
fn Greens.layout(self) -> Layout { Layout(@width, @first_column()) }

pub fn Greens.next_row(edit self) {
  claim @span() == old @span()

  swap(edit @three_up, edit @two_up)
  swap(edit @two_up, edit @one_up)
  swap(edit @one_up, edit @row)
  @y += 1

  // The first row stands in for any that's above the strip.
  if @y == 1 { (@two_up, @three_up) = (@one_up, @one_up) }
  @scales.next_row(@layout(), @first_column() - 1)
}

// Moves below the strip, where the row above its last stands in for the missing one.
pub fn Greens.pass_last_row(edit self) {
  claim @span() == old @span()

  @next_row()
  @row = @two_up
}

// The row's ranks have to be filled in.
pub simd fn Greens.find_codes(edit self, edit codes: [u16]) {
  require codes.size == @span()
  claim @span() == old @span()
  claim @layout().agree(@row.steps(), (old self).row.steps()), @has_codes(codes, old @weights)

  @row.fill_margins(@layout())
  if @y == 0 {
    return blending.codes_from_west(@layout(), @row.steps(), edit codes)
  }

  around = Neighbors(@one_up, @two_up, @three_up, @scales, @first_column())
  predict(:packing, @layout(), around, @row.steps(), edit codes, edit @weights)
}

// Undoes `find_codes`.
pub simd fn Greens.find_ranks(edit self, codes: [u16]) {
  require codes.size == @span()
  claim @span() == old @span()
  claim @has_codes(codes, old @weights)

  if @y == 0 {
    blending.ranks_from_west(@layout(), edit @row.steps(), codes)
  } else {
    around = Neighbors(@one_up, @two_up, @three_up, @scales, @first_column())
    predict(:unpacking, @layout(), around, codes, edit @row.steps(), edit @weights)
  }

  spec found = @coded(codes, old @weights)
  @row.fill_margins(@layout())
  proof if @y != 0 {
    blending.padding_is_ignored(@neighbors(), @layout(), found, @row.steps())
  }
}

// The rows above, each from the first of its values that the first guess needs, and their scales.
type Neighbors { one_up: [u16], two_up: [u16], three_up: [u16], north: [u16] }
  where one_up.size == three_up.size + reach, two_up.size == one_up.size, north.size == one_up.size

inline fn Neighbors.new(
  one_up: Row,
  two_up: Row,
  three_up: Row,
  scales: Scales,
  shift: Parity,
) -> Neighbors {
  span = scales.layout.span()
  Neighbors {
    one_up: one_up.from(shift - 2)[..span + reach],
    two_up: two_up.from(-1)[..span + reach],
    three_up: three_up.from(shift)[..span],
    north: scales.north()[..span + reach],
  }
}

inline fn guess(
  w: u16,
  wnw: u16,
  nw: u16,
  ne: u16,
  nnw: u16,
  n: u16,
  nne: u16,
  far_ne: u16,
  scale: u16,
) -> Guess {
  change_w = gap(nw, wnw) +% gap(ne, nw)
  change_n = gap(w, nnw) +% gap(ne, far_ne)
  change_nw = gap(nw, nnw) +% gap(ne, n)
  change_ne = gap(ne, nne) +% gap(nw, n)

  noise = blending.noise_at(scale)
  slanted = noise.lean(rise(change_nw, change_ne) >> 1).blend(nw, ne)
  straight = noise.lean(rise(change_w, change_n)).blend(w, n)
  evidence = rise(min(change_nw, change_ne), min(change_w, change_n)) >> 1

  // The slanted pair is the nearer, so the clue shows how the picture curves.
  Guess { value: noise.lean(evidence).blend(slanted, straight), clue: slanted -% straight, scale }
}

// This loop and the one in colors.stet share `settle_at`. The rest is kept apart, since they load
// different neighbors, and that one also keeps the greens to the west in registers from one step to
// the next. Their invariants and steps are about those variables, so each has its own too.
inline fn predict(
  direction: Direction,
  layout: Layout,
  around: Neighbors,
  given: [u16],
  edit found: [u16],
  edit weights: [u16],
) {
  require given.size == layout.span(), found.size == given.size, weights.size == given.size
  require around.three_up.size == given.size
  claim around.explain(layout, direction.coded(given, found, old weights, weights), given.size)
  claim every place in 0..weights.size { layout.is_used(place) or weights[place] == no_weight }

  // The first value of a band has no western neighbor yet, so nw stands in for it.
  var west = lanes.first_step(around.one_up[lane_count..]), west_weights = lanes.first_step(weights)
  for step in 0..given.size / lane_count {
    invariant around.explain(
      layout,
      direction.coded(given, found, old weights, weights),
      step * lane_count,
    )

    invariant is_west(west_weights, weights, old weights, step, 0)

    for v in 0..vectors_per_step {
      invariant around.explain(
        layout,
        direction.coded(given, found, old weights, weights),
        step * lane_count + v * vector_size,
      )
      invariant every place in step * lane_count + v * vector_size..weights.size {
        weights[place] == (old weights)[place]
      }

      invariant is_west(west, direction.ranks(given, found), around.one_up[lane_count..], step, v)
      invariant is_west(west_weights, weights, old weights, step, v)

      at = step * lane_count + v * vector_size
      (wnw, nw, ne) = load_three(around.one_up, at)
      (nnw, n, nne) = load_three(around.two_up, at)
      (w, far_ne, scales) = (west[v], load(around.three_up, at), odds.from_north(around.north, at))
      var guesses = blank(), clues = blank()
      for k in 0..vector_size {
        made = guess(w[k], wnw[k], nw[k], ne[k], nnw[k], n[k], nne[k], far_ne[k], scales[k])
        (guesses[k], clues[k]) = (made.value, made.clue)
      }

      spec before = direction.coded(given, found, old weights, weights)
      prove every k in 0..vector_size {
        around.guess_at(before.ranks, at + k)
          == Guess { value: guesses[k], clue: clues[k], scale: scales[k] }
      }

      west[v] = blending.settle_at(
        direction,
        guesses,
        clues,
        scales,
        given,
        at,
        edit found,
        edit weights,
        edit west_weights[v],
      )

      spec after = direction.coded(given, found, old weights, weights)

      prove every place in 0..at { after.at(place) == before.at(place) }
      prove every place in at..at + vector_size {
        after.follows(around.guess_at(before.ranks, place), place)
      }
    }
  }

  // If the width is odd, the next row has a value where this one has padding. Packing and unpacking
  // put different ranks there, so nothing may be learned from it.
  layout.fill_padding(edit weights, no_weight)
}
