// Shows that unpacking a row of reds or blues undoes packing it.
//
// proofs/blending.stet has the argument that both predictors use. Unlike the greens' proof, this
// one also covers the estimated greens, and leaves out the weights of the padding.

part of colors

// Any ranks come back from their codes, whatever was in the unpacker's row and in the padding. The
// two are then still in step, so the same holds for the next row.
pub fn row_comes_back(edit packing: Colors, edit unpacking: Colors, known: Greens) {
  require known.span() == packing.layout.span(), unpacking.layout == packing.layout
  proved require packing.is_in_step(unpacking)
  claim packing.layout.agree(unpacking.row.steps(), (old packing).row.steps())
  claim packing.is_in_step(unpacking)
  claim identical(unpacking.row, packing.row), identical(unpacking.greens, packing.greens)

  var codes = List.filled(known.span(), u16(0))
  packing.find_codes(known, edit codes)
  spec made = codes
  layout = packing.layout
  layout.fill_padding(edit codes, 0)
  unpacking.find_ranks(known, codes)

  proof lanes.filled_rows_match(layout, packing.greens, unpacking.greens)
  proof if packing.rows_begun == 1 {
    blending.only_one_follows_west(layout, packing.row.steps(), unpacking.row.steps(), made, codes)
  } else {
    (a, b) =
      (packing.coded(made, old packing.weights), unpacking.coded(codes, old unpacking.weights))
    blending.only_one_is_explained(packing.neighbors(), layout, a, b)
  }

  proof lanes.filled_rows_match(layout, packing.row, unpacking.row)
}

// Whether they're alike in all but the current row, its greens and the weights of the padding.
spec fn Colors.is_in_step(self, other: Colors) -> Bool {
  identical(
    (@layout, @first_column, @rows_begun, @above, @greens_above, @scales),
    (
      other.layout,
      other.first_column,
      other.rows_begun,
      other.above,
      other.greens_above,
      other.scales,
    ),
  ) and @layout.agree(@weights, other.weights)
}

spec fn Colors.neighbors(self) -> Neighbors { Neighbors(@above, @greens, @greens_above, @scales) }

spec fn Colors.coded(self, codes: [u16], above: [u16]) -> Coded {
  Coded { ranks: @row.steps(), codes, above, weights: @weights }
}

// What packing and unpacking a row both leave true. `above` is the weights that it started with.
pub spec fn Colors.has_codes(self, known: Greens, codes: [u16], above: [u16]) -> Bool {
  @has_estimates(known)
    and @row.is_filled(@layout)
    and if @rows_begun == 1 {
      blending.follow_west(@layout, @row.steps(), codes, @layout.size) and @weights == above
    } else {
      @neighbors().explain(@layout, @coded(codes, above), @layout.span())
    }
}

spec fn Colors.has_estimates(self, known: Greens) -> Bool {
  (above, beside, below) =
    (known.two_up.steps(), known.one_up.from(@first_column - 1), known.row.steps())
  @greens.is_filled(@layout) and every place in 0..@layout.span() {
    if @layout.is_used(place) {
      @greens.steps()[place] == estimate_at(above, beside, below, place)
    }
  }
}

spec fn estimate_at(above: [u16], beside: [u16], below: [u16], place: Int) -> u16 {
  opaque

  (w, e) = (value_at(beside, place), value_at(beside, place + lane_count))
  estimate(w, e, value_at(above, place), value_at(below, place))
}

spec fn nearest(w: u16, above: [u16], place: Int) -> Nearest {
  (nw, n, ne) = three_at(above, place)
  Nearest { w, nw, n, ne }
}

Neighbors is blending.Surroundings {
  spec fn stand_ins(self) -> [u16] { @above }

  spec fn guess_from(self, w: u16, place: Int) -> Guess {
    greens = nearest(west_of(@greens, @greens_above, place), @greens_above, place)
    own = nearest(w, @above, place)
    guess_of(own, greens, value_at(@greens, place), odds.north_of(@north, place))
  }
}

spec fn guess_of(own: Nearest, greens: Nearest, green: u16, scale: u16) -> Guess {
  opaque

  guess(own, greens, green, scale)
}
