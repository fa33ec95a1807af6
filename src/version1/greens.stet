// Predicts a green along the direction of local edges.
//
// The greens that have been coded around the next one, X, look like this:
//
//             far_nw    far_ne
//        nnw         n         nne
//   wnw         nw        ne
//         w          X
//
// An edge through X points at w, nw, n or ne, or between two of them. The rows above show how much
// the picture changes in each of those directions, and a neighbor counts for more the less it
// does. Changes that are no larger than the noise count for little, so in a smooth area the
// prediction is close to the average of all four, which has the least noise.

import ./forecast { Forecast, RecentErrors, base_for, context_for, error_around, pull_for, trust }
import ./mosaic { Plane }
import ./odds { Context }

pub fn forecast_row(plane: Plane, y: Size, errors: RecentErrors, edit expected: Forecast) {
  require y < plane.height,
    errors.averages.size == plane.stride(),
    expected.size() >= plane.row_size(y)
  claim expected.size() == old expected.size()

  if y == 0 { return expected.follow_west() }

  // The nearest row stands in for any that's above the strip.
  size = plane.row_size(y)
  shift = plane.first_column(y)
  follow_edges(
    plane.padded_row(y - 1)[shift..],
    plane.padded_row(max(y - 2, 0)),
    plane.padded_row(if y < 3 { y - 1 } else { y - 3 })[shift..],
    errors.averages,
    edit expected.bases[..size],
    edit expected.pulls[..size],
    edit expected.contexts[..size],
  )
}

simd fn follow_edges(
  one_up: [u16],
  two_up: [u16],
  three_up: [u16],
  errors: [F32],
  edit bases: [i32],
  edit pulls: [u16],
  edit contexts: [Context],
) {
  require pulls.size == bases.size, contexts.size == bases.size, errors.size >= bases.size + 4
  require one_up.size >= bases.size + 3,
    two_up.size >= bases.size + 4,
    three_up.size >= bases.size + 3

  for i in 0..bases.size {
    (wnw, nw, ne) = (F32(one_up[i]), F32(one_up[i + 1]), F32(one_up[i + 2]))
    (nnw, n, nne) = (F32(two_up[i + 1]), F32(two_up[i + 2]), F32(two_up[i + 3]))
    (far_nw, far_ne) = (F32(three_up[i + 1]), F32(three_up[i + 2]))
    change_w = (nw - wnw).abs() + (ne - nw).abs()
    change_n = (nw - far_nw).abs() + (ne - far_ne).abs()
    change_nw = 0.75 * ((nw - nnw).abs() + (ne - n).abs() + (n - far_nw).abs())
    change_ne = 0.75 * ((ne - nne).abs() + (nw - n).abs() + (n - far_ne).abs())

    error = error_around(errors, i)
    trust_w = trust(change_w, error)
    trust_n = 0.5 * trust(change_n, error)  // It's farther off than nw and ne, on either side.
    trust_nw = trust(change_nw, error)
    trust_ne = trust(change_ne, error)

    trust_above = trust_n + trust_nw + trust_ne
    from_above = (trust_n * n + trust_nw * nw + trust_ne * ne) / trust_above
    pull = pull_for(trust_w / (trust_w + trust_above))
    pulls[i] = pull
    bases[i] = base_for(from_above, pull, 0.0)

    least_change = min(min(change_w, change_n), min(change_nw, change_ne))
    contexts[i] = context_for(error + 0.25 * least_change)
  }
}
