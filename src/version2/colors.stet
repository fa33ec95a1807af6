// Predicts a red or a blue from its difference to the green at the same place.
//
// The greens above, beside and below a row are coded before it, so the green at each of its pixels
// can be estimated. Detail in one color nearly always shows in the others. So a value is predicted
// from the nearest four of its own color, to the w, nw, n and ne, plus how far the green rises from
// those places to this one. Raw values aren't white balanced, and a small rise is mostly noise, so
// how much of that rise to add is learned along the way.

part proofs/colors

import ../bayer { Parity }
import ./blending { Coded, Direction, Guess, Noise, gap, no_weight, rise }
import ./greens { Greens }
import ./lanes {
  Layout, Row, Vector, Width, average, blank, lane_count, load, load_three, reach, store, is_west,
  three_at, value_at, west_of, vector_size, vectors_per_step,
}
import ./odds { Scales, Seeds }

// Red and blue start out as half as strong as green.
const first_weight = no_weight + 8192

// A pair of greens is beyond doubt the better if it agrees more closely by 4 × 2^7 ranks.
const grain_bits = 7

// A row of one color and the row of that color above it, and the greens estimated for each.
pub type Colors {
  pub readonly layout: Layout,
  pub readonly first_column: Parity,
  rows_begun: Size = 0,
  pub row: Row,
  above: Row,
  greens: Row,
  greens_above: Row,
  weights: List<u16>,
  pub scales: Scales,
}
  where scales.layout.span() == layout.span(),
    weights.size == layout.span(),
    row.span() == layout.span(),
    above.span() == layout.span(),
    greens.span() == layout.span(),
    greens_above.span() == layout.span()

// It starts above the strip, so `next_row` comes first.
pub fn Colors.new(width: Width, first_column: Parity, seeds: Seeds) -> Colors {
  claim result.layout == Layout(width, first_column)

  layout = Layout(width, first_column)
  Colors {
    layout,
    first_column,
    row: Row(layout),
    above: Row(layout),
    greens: Row(layout),
    greens_above: Row(layout),
    weights: List.filled(layout.span(), first_weight),
    scales: Scales(layout, seeds),
  }
}

pub fn Colors.next_row(edit self) {
  swap(edit @above, edit @row)
  swap(edit @greens_above, edit @greens)
  @scales.next_row(@layout, 0)
  @rows_begun += 1
}

// The row's ranks have to be filled in, and `known` has to have reached the row below it.
pub simd fn Colors.find_codes(edit self, known: Greens, edit codes: [u16]) {
  require known.span() == @layout.span(), codes.size == @layout.span()
  claim @layout.agree(@row.steps(), (old self).row.steps()), @has_codes(known, codes, old @weights)

  @row.fill_margins(@layout)
  @estimate_greens(known)
  if @rows_begun == 1 {
    return blending.codes_from_west(@layout, @row.steps(), edit codes)
  }

  around = Neighbors(@above, @greens, @greens_above, @scales)
  predict(:packing, @layout, around, @row.steps(), edit codes, edit @weights)
}

// Undoes `find_codes`.
pub simd fn Colors.find_ranks(edit self, known: Greens, codes: [u16]) {
  require known.span() == @layout.span(), codes.size == @layout.span()
  claim @has_codes(known, codes, old @weights)

  @estimate_greens(known)
  if @rows_begun == 1 {
    blending.ranks_from_west(@layout, edit @row.steps(), codes)
  } else {
    around = Neighbors(@above, @greens, @greens_above, @scales)
    predict(:unpacking, @layout, around, codes, edit @row.steps(), edit @weights)
  }

  spec found = @coded(codes, old @weights)
  @row.fill_margins(@layout)
  proof if @rows_begun != 1 {
    blending.padding_is_ignored(@neighbors(), @layout, found, @row.steps())
  }
}

fn Colors.estimate_greens(edit self, known: Greens) {
  require known.span() == @layout.span()
  claim @has_estimates(known)

  beside = known.one_up.from(@first_column - 1)
  interpolate(known.two_up.steps(), beside, known.row.steps(), edit @greens.steps())
  @greens.fill_margins(@layout)
}

// Leans toward the pair of greens that agree best, which lies along an edge and not across it.
inline fn estimate(w: u16, e: u16, n: u16, s: u16) -> u16 {
  Noise(grain_bits).lean(rise(gap(w, e), gap(n, s))).blend(average(w, e), average(n, s))
}

simd fn interpolate(above: [u16], beside: [u16], below: [u16], edit estimates: [u16]) {
  require above.size == estimates.size, below.size == estimates.size
  require beside.size >= estimates.size + lane_count
  claim every place in 0..estimates.size.round_down(vector_size) {
    estimates[place] == estimate_at(above, beside, below, place)
  }

  for index in 0..estimates.size / vector_size {
    at = index * vector_size
    (w, e) = (load(beside, at), load(beside, at + lane_count))
    (n, s) = (load(above, at), load(below, at))
    var green = blank()
    for k in 0..vector_size { green[k] = estimate(w[k], e[k], n[k], s[k]) }
    store(edit estimates, at, green)
  }
}

// The row of this color above, the greens for both rows, and the scales above.
type Neighbors { above: [u16], greens: [u16], greens_above: [u16], north: [u16] }
  where above.size == greens.size + reach, greens_above.size == above.size, north.size == above.size

inline fn Neighbors.new(above: Row, greens: Row, greens_above: Row, scales: Scales) -> Neighbors {
  span = scales.layout.span()
  Neighbors {
    above: above.from(-1)[..span + reach],
    greens: greens.steps()[..span],
    greens_above: greens_above.from(-1)[..span + reach],
    north: scales.north()[..span + reach],
  }
}

// The values at the four nearest places of one color.
data Nearest { w: u16, nw: u16, n: u16, ne: u16 }

inline fn guess(own: Nearest, greens: Nearest, green: u16, scale: u16) -> Guess {
  // A neighbor with a very different green is likely to be across an edge.
  noise = blending.noise_at(scale)
  straight = noise.lean(rise(gap(green, greens.w), gap(green, greens.n)) >> 1)
  slanted = noise.lean(rise(gap(green, greens.nw), gap(green, greens.ne)) >> 1)
  value = midway(straight.blend(own.w, own.n), slanted.blend(own.nw, own.ne))
  green_around = midway(straight.blend(greens.w, greens.n), slanted.blend(greens.nw, greens.ne))
  Guess { value, clue: green -% green_around, scale }
}

// `predict` in greens.stet says why the two loops aren't one.
inline fn predict(
  direction: Direction,
  layout: Layout,
  around: Neighbors,
  given: [u16],
  edit found: [u16],
  edit weights: [u16],
) {
  require given.size == layout.span(), found.size == given.size, weights.size == given.size
  require around.greens.size == given.size
  claim around.explain(layout, direction.coded(given, found, old weights, weights), given.size)

  // The first value of a band has no western neighbor yet, so nw stands in for it.
  var west = lanes.first_step(around.above), west_greens = lanes.first_step(around.greens_above)
  var west_weights = lanes.first_step(weights)
  for step in 0..given.size / lane_count {
    invariant every place in step * lane_count..weights.size {
      weights[place] == (old weights)[place]
    }

    invariant is_west(west_weights, weights, old weights, step, 0)

    for v in 0..vectors_per_step {
      invariant around.explain(
        layout,
        direction.coded(given, found, old weights, weights),
        step * lane_count + v * vector_size,
      )
      invariant every place in step * lane_count + v * vector_size..weights.size {
        weights[place] == (old weights)[place]
      }

      invariant is_west(west, direction.ranks(given, found), around.above, step, v)
      invariant is_west(west_weights, weights, old weights, step, v)
      invariant is_west(west_greens, around.greens, around.greens_above, step, v)

      at = step * lane_count + v * vector_size
      (nw, n, ne) = load_three(around.above, at)
      (green_nw, green_n, green_ne) = load_three(around.greens_above, at)
      (w, green_w, green) = (west[v], west_greens[v], load(around.greens, at))
      scales = odds.from_north(around.north, at)
      var guesses = blank(), clues = blank()
      for k in 0..vector_size {
        own = Nearest { w: w[k], nw: nw[k], n: n[k], ne: ne[k] }
        greens = Nearest { w: green_w[k], nw: green_nw[k], n: green_n[k], ne: green_ne[k] }
        made = guess(own, greens, green[k], scales[k])
        (guesses[k], clues[k]) = (made.value, made.clue)
      }

      west_greens[v] = green
      spec before = direction.coded(given, found, old weights, weights)
      prove every k in 0..vector_size {
        around.guess_at(before.ranks, at + k)
          == Guess { value: guesses[k], clue: clues[k], scale: scales[k] }
      }

      west[v] = blending.settle_at(
        direction,
        guesses,
        clues,
        scales,
        given,
        at,
        edit found,
        edit weights,
        edit west_weights[v],
      )

      spec after = direction.coded(given, found, old weights, weights)
      prove every place in 0..at + vector_size {
        around.guess_at(after.ranks, place) == around.guess_at(before.ranks, place)
      }

      prove every place in 0..at { after.at(place) == before.at(place) }
      prove every place in at..at + vector_size {
        after.follows(around.guess_at(before.ranks, place), place)
      }
    }
  }
}

// Rounds down, to make up for the blends, which round up.
inline fn midway(a: u16, b: u16) -> u16 { average(a, b.saturating_sub(1)) }
