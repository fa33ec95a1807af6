// Shows that unpacking a row of greens undoes packing it.
//
// proofs/blending.stet has the argument that both predictors use. What's left here looks like
// proofs/colors.stet, but claims more: the weights of the padding match too, since the next row of
// greens can have a value there.

part of greens

// Any ranks come back from their codes, whatever was in the unpacker's row and in the padding. The
// two are then just alike, so the same holds for the next row.
pub fn row_comes_back(edit packing: Greens, edit unpacking: Greens) {
  require unpacking.span() == packing.span()
  proved require packing.is_in_step(unpacking)
  claim packing.layout().agree(unpacking.row.steps(), (old packing).row.steps())
  claim identical(unpacking, packing)

  var codes = List.filled(packing.span(), u16(0))
  packing.find_codes(edit codes)
  spec made = codes
  layout = packing.layout()
  layout.fill_padding(edit codes, 0)
  unpacking.find_ranks(codes)

  proof if packing.y == 0 {
    blending.only_one_follows_west(layout, packing.row.steps(), unpacking.row.steps(), made, codes)
  } else {
    above = old packing.weights
    blending.only_one_is_explained(
      packing.neighbors(),
      layout,
      packing.coded(made, above),
      unpacking.coded(codes, above),
    )
  }

  proof lanes.filled_rows_match(layout, packing.row, unpacking.row)
}

// Whether they're alike in all but the current row.
spec fn Greens.is_in_step(self, other: Greens) -> Bool {
  identical(
    (@width, @corner, @y, @one_up, @two_up, @three_up, @weights, @scales),
    (
      other.width,
      other.corner,
      other.y,
      other.one_up,
      other.two_up,
      other.three_up,
      other.weights,
      other.scales,
    ),
  )
}

spec fn Greens.neighbors(self) -> Neighbors {
  Neighbors(@one_up, @two_up, @three_up, @scales, @first_column())
}

spec fn Greens.coded(self, codes: [u16], above: [u16]) -> Coded {
  Coded { ranks: @row.steps(), codes, above, weights: @weights }
}

// What packing and unpacking a row both leave true. `above` is the weights that it started with.
pub spec fn Greens.has_codes(self, codes: [u16], above: [u16]) -> Bool {
  @row.is_filled(@layout())
    and if @y == 0 {
      blending.follow_west(@layout(), @row.steps(), codes, @layout().size) and @weights == above
    } else {
      @neighbors().explain(@layout(), @coded(codes, above), @span())
        and every place in 0..@span() { @layout().is_used(place) or @weights[place] == no_weight }
    }
}

Neighbors is blending.Surroundings {
  spec fn stand_ins(self) -> [u16] { @one_up[lane_count..] }

  spec fn guess_from(self, w: u16, place: Int) -> Guess {
    (wnw, nw, ne) = three_at(@one_up, place)
    (nnw, n, nne) = three_at(@two_up, place)
    guess_of(w, wnw, nw, ne, nnw, n, nne, value_at(@three_up, place), odds.north_of(@north, place))
  }
}

spec fn guess_of(
  w: u16,
  wnw: u16,
  nw: u16,
  ne: u16,
  nnw: u16,
  n: u16,
  nne: u16,
  far_ne: u16,
  scale: u16,
) -> Guess {
  opaque

  guess(w, wnw, nw, ne, nnw, n, nne, far_ne, scale)
}
