// The reason that a row comes back, which is the same for both predictors: of its own row, a guess
// uses only the value to the west, so each value follows from those before it.

part of blending

// All that a predictor knows as it starts on a row.
pub trait Surroundings {
  // What stands in for the west of each band's first value.
  spec stand_ins(self) -> [u16]
  spec guess_from(self, west: u16, place: Int) -> Guess
}

// Without `inline`, the predictors' loops take several times as long to prove.
pub inline spec fn Surroundings.guess_at(self, ranks: [u16], place: Int) -> Guess {
  @guess_from(west_of(ranks, @stand_ins(), place), place)
}

// Whether each of the row's values before a place is coded against the guess for it.
pub spec fn Surroundings.explain(self, layout: Layout, row: Coded, end: Int) -> Bool {
  every place in 0..end {
    if layout.is_used(place) { row.follows(@guess_at(row.ranks, place), place) }
  }
}

// Only one row has these codes, and it leaves the same weights. Padding has no say in that.
pub proof fn only_one_is_explained(around: any Surroundings, layout: Layout, a: Coded, b: Coded) {
  require around.explain(layout, a, layout.span()), around.explain(layout, b, layout.span())
  require layout.agree(a.codes, b.codes), layout.agree(a.above, b.above)
  claim every place in 0..layout.span() {
    if layout.is_used(place) { a.at(place) == b.at(place) }
  }

  prove every place in 0..layout.span() {
    if layout.is_used(place) { a.at(place) == b.at(place) }
  } by {
    prove place < lane_count or a.at(place - lane_count) == b.at(place - lane_count)

    // The rows agree to the west of this place, so they make the same guess for it.
    prove around.guess_at(a.ranks, place) == around.guess_at(b.ranks, place)
    only_one_follows(a, b, around.guess_at(a.ranks, place), place)
  }
}

pub proof fn padding_is_ignored(around: any Surroundings, layout: Layout, a: Coded, ranks: [u16]) {
  require around.explain(layout, a, layout.span()), layout.agree(a.ranks, ranks)
  claim around.explain(layout, Coded { ..a, ranks }, layout.span())

  // No guess for a used place looks at padding.
  lanes.west_is_used(layout)
}
