// Predicts a red or a blue from its difference to the green at the same place.
//
// The greens above, beside and below a row are coded before it, so the green at each of its pixels
// can be estimated. Detail in one color nearly always shows in the others. So a value is predicted
// from the nearest four of its own color, to the w, nw, n and ne, plus how far the green rises from
// those places to this one. Raw values aren't white balanced, and a small rise is mostly noise, so
// how much of that rise to add is learned along the way.

import ../bayer { Parity }
import ./blending { Noise, gap, no_weight, rise }
import ./greens { Greens }
import ./lanes {
  Layout, Row, Vector, Width, average, blank, lane_count, load, load_three, reach, store,
  vector_size, vectors_per_step,
}
import ./odds { Scales, Seeds }

// Red and blue start out as half as strong as green.
const first_weight = no_weight + 8192

// A pair of greens is beyond doubt the better if it agrees more closely by 4 × 2^7 ranks.
const grain_bits = 7

// A row of one color and the row of that color above it, and the greens estimated for each.
pub type Colors {
  pub readonly layout: Layout,
  pub readonly first_column: Parity,
  rows_begun: Size = 0,
  pub row: Row,
  above: Row,
  greens: Row,
  greens_above: Row,
  weights: List<u16>,
  pub scales: Scales,
}
  where scales.layout.span() == layout.span(),
    weights.size == layout.span(),
    row.span() == layout.span(),
    above.span() == layout.span(),
    greens.span() == layout.span(),
    greens_above.span() == layout.span()

// It starts above the strip, so `next_row` comes first.
pub fn Colors.new(width: Width, first_column: Parity, seeds: Seeds) -> Colors {
  claim result.layout == Layout(width, first_column)

  layout = Layout(width, first_column)
  Colors {
    layout,
    first_column,
    row: Row(layout),
    above: Row(layout),
    greens: Row(layout),
    greens_above: Row(layout),
    weights: List.filled(layout.span(), first_weight),
    scales: Scales(layout, seeds),
  }
}

pub fn Colors.next_row(edit self) {
  swap(edit @above, edit @row)
  swap(edit @greens_above, edit @greens)
  @scales.next_row(@layout, 0)
  @rows_begun += 1
}

// The row's ranks have to be filled in, and `known` has to have reached the row below it.
pub simd fn Colors.find_codes(edit self, known: Greens, edit codes: [u16]) {
  require known.span() == @layout.span(), codes.size == @layout.span()

  @row.fill_margins(@layout)
  @estimate_greens(known)
  if @rows_begun == 1 {
    return blending.codes_from_west(@layout, @row.steps(), edit codes)
  }

  @predict(codes.size, (edit ranks, at, predicted) => {
    blending.put_codes(ranks, edit codes, at, predicted)
  })
}

// Undoes `find_codes`.
pub simd fn Colors.find_ranks(edit self, known: Greens, codes: [u16]) {
  require known.span() == @layout.span(), codes.size == @layout.span()

  @estimate_greens(known)
  if @rows_begun == 1 {
    blending.ranks_from_west(@layout, edit @row.steps(), codes)
  } else {
    @predict(codes.size, (edit ranks, at, predicted) => {
      blending.put_ranks(edit ranks, codes, at, predicted)
    })
  }

  @row.fill_margins(@layout)
}

fn Colors.estimate_greens(edit self, known: Greens) {
  require known.span() == @layout.span()

  beside = known.one_up.from(@first_column - 1)
  interpolate(known.two_up.steps(), beside, known.row.steps(), edit @greens.steps())
  @greens.fill_margins(@layout)
}

// Leans toward the pair of greens that agree best, which lies along an edge and not across it.
simd fn interpolate(above: [u16], beside: [u16], below: [u16], edit estimates: [u16]) {
  require above.size == estimates.size, below.size == estimates.size
  require beside.size >= estimates.size + lane_count

  for index in 0..estimates.size / vector_size {
    at = index * vector_size
    (w, e) = (load(beside, at), load(beside, at + lane_count))
    (n, s) = (load(above, at), load(below, at))
    var green = blank()
    for k in 0..vector_size {
      lean = Noise(grain_bits).lean(rise(gap(w[k], e[k]), gap(n[k], s[k])))
      green[k] = lean.blend(average(w[k], e[k]), average(n[k], s[k]))
    }

    store(edit estimates, at, green)
  }
}

inline fn Colors.predict(edit self, span: Size, settle: fn(edit [u16], Size, Vector) -> Vector) {
  require span == @layout.span()

  above = @above.from(-1)[..span + reach]
  greens = @greens.steps()[..span]
  greens_above = @greens_above.from(-1)[..span + reach]
  north = @scales.north()[..span + reach]
  edit ranks = @row.steps()[..span]
  edit weights = @weights[..span]

  // The first value of a band has no western neighbor yet, so nw stands in for it.
  var west = lanes.first_step(above), west_greens = lanes.first_step(greens_above)
  var west_weights = lanes.first_step(weights)
  for step in 0..span / lane_count {
    for v in 0..vectors_per_step {
      at = step * lane_count + v * vector_size
      (nw, n, ne) = load_three(above, at)
      (green_nw, green_n, green_ne) = load_three(greens_above, at)
      (w, green_w, green) = (west[v], west_greens[v], load(greens, at))
      scales = odds.from_north(north, at)
      var guesses = blank(), clues = blank()
      for k in 0..vector_size {
        // A neighbor with a very different green is likely to be across an edge.
        noise = blending.noise_at(scales[k])
        straight = noise.lean(rise(gap(green[k], green_w[k]), gap(green[k], green_n[k])) >> 1)
        slanted = noise.lean(rise(gap(green[k], green_nw[k]), gap(green[k], green_ne[k])) >> 1)
        guesses[k] = midway(straight.blend(w[k], n[k]), slanted.blend(nw[k], ne[k]))
        green_around =
          midway(straight.blend(green_w[k], green_n[k]), slanted.blend(green_nw[k], green_ne[k]))
        clues[k] = green[k] -% green_around
      }

      west_greens[v] = green
      west[v] = blending.predict(
        guesses,
        clues,
        scales,
        edit weights,
        edit west_weights[v],
        at,
        predicted => settle(edit ranks, at, predicted),
      )
    }
  }
}

// Rounds down, to make up for the blends, which round up.
inline fn midway(a: u16, b: u16) -> u16 { average(a, b.saturating_sub(1)) }
