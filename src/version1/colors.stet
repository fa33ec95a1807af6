// Predicts a red or a blue from its difference to the green at the same place.
//
// All of the strip's greens are known by now, so the green at any other pixel can be estimated
// from the four beside it. Detail in one color nearly always shows in the others. So a value is
// predicted as the green at its place, plus the difference from green that the nearest values of
// its own color had. Those are two pixels away, to the w, nw, n and ne.
//
// Raw values aren't white balanced, so the green is first scaled by the local ratio of the two
// colors. And a change in green that's no larger than the noise is mostly ignored, since following
// it would only add the green's noise to this color's.

import ./forecast { Forecast, RecentErrors, base_for, context_for, error_around, pull_for, trust }
import ./mosaic { Mosaic, Plane, margin }
import ./odds { Context }

// Two greens have to differ by about this many ranks before that looks like an edge.
const grain: F32 = 64.0

// This is added to both sides of a ratio, to keep it steady near black.
const ratio_floor: F32 = 32.0

// What's remembered about one color: its recent errors, and the estimated greens of its current
// row and the one before, as padded rows.
pub type History { pub errors: RecentErrors, greens: List<F32>, greens_above: List<F32> }
  where errors.averages.size == greens.size, greens_above.size == greens.size

pub fn History.stride(self) -> Size { @greens.size }

pub fn History.new(stride: Size) -> History {
  claim result.stride() == stride

  History {
    errors: RecentErrors(stride),
    greens: List.filled(stride, F32(0)),
    greens_above: List.filled(stride, F32(0)),
  }
}

// Has to be called for each row of this color in turn.
pub fn History.forecast_row(edit self, planes: Mosaic, y: Size, edit expected: Forecast) {
  require y < planes.colors.height,
    @stride() == planes.colors.stride(),
    expected.size() >= planes.colors.row_size(y)
  claim @stride() == old @stride(), expected.size() == old expected.size()

  size = planes.colors.row_size(y)
  swap(edit @greens, edit @greens_above)
  estimate_row(planes.greens, y, edit @greens[margin..margin + size])
  mosaic.fill_margins(edit @greens, size)
  if y < 2 { return expected.follow_west() }

  follow_green(
    planes.colors.padded_row(y - 2),
    @greens,
    @greens_above,
    @errors.averages,
    edit expected.bases[..size],
    edit expected.pulls[..size],
    edit expected.contexts[..size],
  )
}

// Estimates the green at each pixel of row y that has another color.
fn estimate_row(greens: Plane, y: Size, edit estimates: [F32]) {
  require y < greens.height, estimates.size + 2 * margin <= greens.stride()

  // At the top or bottom of the strip, the row on the other side stands in for the missing one.
  last = greens.height - 1
  above = if y > 0 { y - 1 } else { min(1, last) }
  below = if y < last { y + 1 } else { above }
  interpolate(
    greens.padded_row(above)[margin..],
    greens.padded_row(y)[margin - greens.first_column(y)..],
    greens.padded_row(below)[margin..],
    edit estimates,
  )
}

// Leans toward the pair of greens that agree best, which lies along an edge and not across it.
simd fn interpolate(above: [u16], beside: [u16], below: [u16], edit estimates: [F32]) {
  require above.size >= estimates.size, below.size >= estimates.size, beside.size > estimates.size

  for i in 0..estimates.size {
    (w, e, n, s) = (F32(beside[i]), F32(beside[i + 1]), F32(above[i]), F32(below[i]))
    across = (w - e).abs() + grain
    down = (n - s).abs() + grain
    estimates[i] = 0.5 * (down * (w + e) + across * (n + s)) / (across + down)
  }
}

simd fn follow_green(
  above: [u16],
  greens: [F32],
  greens_above: [F32],
  errors: [F32],
  edit bases: [i32],
  edit pulls: [u16],
  edit contexts: [Context],
) {
  require pulls.size == bases.size, contexts.size == bases.size, errors.size >= bases.size + 4
  require above.size == errors.size, greens.size == errors.size, greens_above.size == errors.size

  for i in 0..bases.size {
    (nw, n, ne) = (F32(above[i + 1]), F32(above[i + 2]), F32(above[i + 3]))

    // How far the green rises from each neighbor to this pixel.
    green = greens[i + 2]
    rise_w = green - greens[i + 1]
    rise_nw = green - greens_above[i + 1]
    rise_n = green - greens_above[i + 2]
    rise_ne = green - greens_above[i + 3]

    // A neighbor with a very different green is likely to be across an edge.
    error = error_around(errors, i)
    trust_w = trust(0.5 * rise_w.abs(), error)
    trust_n = trust(0.5 * rise_n.abs(), error)
    trust_nw = trust(0.5 * rise_nw.abs(), error)
    trust_ne = trust(0.5 * rise_ne.abs(), error)

    trust_above = trust_n + trust_nw + trust_ne
    per_trust = 1.0 / (trust_w + trust_above)
    from_above = (trust_n * n + trust_nw * nw + trust_ne * ne) / trust_above
    rise =
      (trust_w * rise_w + trust_n * rise_n + trust_nw * rise_nw + trust_ne * rise_ne) * per_trust

    ratio = (n + ratio_floor) / (greens_above[i + 2] + ratio_floor)
    offset = ratio * rise * rise * rise / (rise * rise + 0.125 * error * error)
    pull = pull_for(trust_w * per_trust)
    pulls[i] = pull
    bases[i] = base_for(from_above, pull, offset)
    contexts[i] = context_for(error + 0.25 * offset.abs())
  }
}
