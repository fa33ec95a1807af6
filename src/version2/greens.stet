// Predicts a green along the direction of local edges.
//
// The greens that have been coded around the next one, X, look like this:
//
//                       far_ne
//        nnw         n         nne
//   wnw         nw        ne
//         w          X
//
// An edge through X points at w, nw, n or ne, or between two of them. The others show how much the
// picture changes in each of those directions. The prediction leans toward the better of nw and ne,
// the better of w and n, and then the better of those two. Changes that are no larger than the
// noise count for little, so in a smooth area it's close to the average of all four.

import ../bayer { Parity }
import ./blending { gap, no_weight, rise }
import ./lanes {
  Layout, Row, Vector, Width, blank, lane_count, load, load_three, reach, vector_size,
  vectors_per_step,
}
import ./odds { Scales, Seeds }

// Row `y` of a strip's greens, and the three above it. `corner` is the first one's column in row 0.
pub type Greens {
  width: Width,
  corner: Parity,
  y: Int,
  pub row: Row,
  pub readonly one_up: Row,
  pub readonly two_up: Row,
  three_up: Row,
  weights: List<u16>,
  pub scales: Scales,
}
  where scales.layout.span() == lanes.span_for(width),
    weights.size == lanes.span_for(width),
    row.span() == weights.size,
    one_up.span() == weights.size,
    two_up.span() == weights.size,
    three_up.span() == weights.size

pub fn Greens.span(self) -> Size { @weights.size }

// It starts above the strip, so `next_row` comes first.
pub fn Greens.new(width: Width, corner: Parity, seeds: Seeds) -> Greens {
  claim result.span() == lanes.span_for(width)

  layout = Layout(width, corner)
  Greens {
    width,
    corner,
    y: -1,
    row: Row(layout),
    one_up: Row(layout),
    two_up: Row(layout),
    three_up: Row(layout),
    weights: List.filled(layout.span(), no_weight),
    scales: Scales(layout, seeds),
  }
}

pub fn Greens.first_column(self) -> Parity { (@y.floor_mod(2) + @corner) % 2 }
fn Greens.layout(self) -> Layout { Layout(@width, @first_column()) }

pub fn Greens.next_row(edit self) {
  claim @span() == old @span()

  swap(edit @three_up, edit @two_up)
  swap(edit @two_up, edit @one_up)
  swap(edit @one_up, edit @row)
  @y += 1

  // The first row stands in for any that's above the strip.
  if @y == 1 { (@two_up, @three_up) = (@one_up, @one_up) }
  @scales.next_row(@layout(), @first_column() - 1)
}

// Moves below the strip, where the row above its last stands in for the missing one.
pub fn Greens.pass_last_row(edit self) {
  claim @span() == old @span()

  @next_row()
  @row = @two_up
}

// The row's ranks have to be filled in.
pub simd fn Greens.find_codes(edit self, edit codes: [u16]) {
  require codes.size == @span()
  claim @span() == old @span()

  @row.fill_margins(@layout())
  if @y == 0 {
    return blending.codes_from_west(@layout(), @row.steps(), edit codes)
  }

  @predict(codes.size, (edit ranks, at, predicted) => {
    blending.put_codes(ranks, edit codes, at, predicted)
  })
}

// Undoes `find_codes`.
pub simd fn Greens.find_ranks(edit self, codes: [u16]) {
  require codes.size == @span()
  claim @span() == old @span()

  if @y == 0 {
    blending.ranks_from_west(@layout(), edit @row.steps(), codes)
  } else {
    @predict(codes.size, (edit ranks, at, predicted) => {
      blending.put_ranks(edit ranks, codes, at, predicted)
    })
  }

  @row.fill_margins(@layout())
}

inline fn Greens.predict(edit self, span: Size, settle: fn(edit [u16], Size, Vector) -> Vector) {
  require span == @span()

  (layout, shift) = (@layout(), @first_column())
  one_up = @one_up.from(shift - 2)[..span + reach]
  two_up = @two_up.from(-1)[..span + reach]
  three_up = @three_up.from(shift)[..span]
  north = @scales.north()[..span + reach]
  edit ranks = @row.steps()[..span]
  edit weights = @weights[..span]

  // The first value of a band has no western neighbor yet, so nw stands in for it.
  var west = lanes.first_step(one_up[lane_count..]), west_weights = lanes.first_step(weights)
  for step in 0..span / lane_count {
    for v in 0..vectors_per_step {
      at = step * lane_count + v * vector_size
      (wnw, nw, ne) = load_three(one_up, at)
      (nnw, n, nne) = load_three(two_up, at)
      (w, far_ne, scales) = (west[v], load(three_up, at), odds.from_north(north, at))
      var guesses = blank(), clues = blank()
      for k in 0..vector_size {
        change_w = gap(nw[k], wnw[k]) +% gap(ne[k], nw[k])
        change_n = gap(w[k], nnw[k]) +% gap(ne[k], far_ne[k])
        change_nw = gap(nw[k], nnw[k]) +% gap(ne[k], n[k])
        change_ne = gap(ne[k], nne[k]) +% gap(nw[k], n[k])

        noise = blending.noise_at(scales[k])
        slanted = noise.lean(rise(change_nw, change_ne) >> 1).blend(nw[k], ne[k])
        straight = noise.lean(rise(change_w, change_n)).blend(w[k], n[k])
        evidence = rise(min(change_nw, change_ne), min(change_w, change_n)) >> 1
        guesses[k] = noise.lean(evidence).blend(slanted, straight)

        // The slanted pair is the nearer, so this shows how the picture curves.
        clues[k] = slanted -% straight
      }

      west[v] = blending.predict(
        guesses,
        clues,
        scales,
        edit weights,
        edit west_weights[v],
        at,
        predicted => settle(edit ranks, at, predicted),
      )
    }
  }

  // If the width is odd, the next row has a value where this one has padding. Packing and unpacking
  // put different ranks there, so nothing may be learned from it.
  layout.fill_padding(edit weights, no_weight)
}
