type SmallWidth = Int where 2 <= it <= 700

test "a row of a camera's frame is cut into bands" {
  layout = Layout(6000, 1)
  expect layout == Layout { size: 3000, steps: 47 }
  expect [0, 1, 46, 47, 48, 2999].map(index => layout.place(index))
    == [0, 64, 46 * 64, 1, 65, 38 * 64 + 63]
}

test "every place is visited once, from west to east" (width: SmallWidth) {
  layout = Layout(width, 0)
  var places = List<Int>()
  layout.each_place(0, layout.span(), (_, place) => places.push(place))
  expect places == List.filled_by(layout.span(), index => layout.place(index))
  expect places.sorted() == List.filled_by(layout.span(), place => place)
}

test "a value's neighbors are in its own lane, and a row's ends repeat" (width: SmallWidth) {
  layout = Layout(width, each(0, 1))
  var row = Row(layout)
  row.steps().fill(9999)
  for index in 0..layout.size { row.steps()[layout.place(index)] = u16(index + 1) }
  row.fill_margins(layout)
  for index in 0..layout.size {
    for step in -2..=2 {
      expect row.from(step)[layout.place(index)] == (index + step).clamp(0, layout.size - 1) + 1
    }
  }

  for index in layout.size + 2..layout.span() { expect row.steps()[layout.place(index)] == 0 }
}
