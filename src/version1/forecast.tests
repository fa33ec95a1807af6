fn codes_for(forecast: Forecast, ranks: [u16], before: u16, top_rank: u16) -> List<u16> {
  var codes = List.filled(ranks.size, u16(0))
  forecast.find_codes(ranks, before, top_rank, edit codes)
  codes
}

type Pull = u16 where it <= full_pull

test "ranks come back whatever the forecast" (
  cells: List<(u16, i32, Pull)>,
  before: u16,
  top_rank: u16,
) {
  ranks = cells.map(cell => cell.0)
  var forecast = Forecast(cells.size), back = List.filled(cells.size, u16(0))
  for i, (_, base, pull) in cells { (forecast.bases[i], forecast.pulls[i]) = (base, pull) }
  forecast.find_ranks(codes_for(forecast, ranks, before, top_rank), before, top_rank, edit back)
  expect back == ranks
}

test "ranks come back where the prediction overflows" {
  forecast = Forecast { bases: [2_147_483_535], pulls: [113], contexts: [0] }
  var back = [u16(9)]
  forecast.find_ranks(codes_for(forecast, [0], 1, 1), 1, 1, edit back)
  expect back == [0]
}

test "a first row follows its western neighbors" {
  var forecast = Forecast(4)
  forecast.follow_west()
  expect codes_for(forecast, [5, 5, 6, 4], 0, 9) == [10, 0, 2, 3]
}

test "a prediction stays between black and a blown highlight" {
  var forecast = Forecast(2)
  forecast.bases = [-5000, 500_000]
  expect codes_for(forecast, [0, 900], 0, 900) == [0, 0]
}

test "there are two contexts for each doubling" {
  sizes: List<F32> = [0.0, 0.25, 0.375, 1.0, 16.0, 24.0, 1e9]
  expect sizes.map(size => context_for(size)) == [0, 0, 1, 4, 12, 13, 31]
}
