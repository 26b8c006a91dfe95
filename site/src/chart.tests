import ./axes { Axis }

test "marks are drawn once for each spot, however many years have them" {
  axes = Axes { years: Axis { end: 227_000, step: 100_000 }, tonnes: Axis { end: 1, step: 1 } }
  expect mark_places(axes, [1000, 1001, 1499, 2000, 227_000]) == [47.0, 48.0, 273.0]
  expect mark_places(axes, List.filled_by(227_000, year => year)).size <= 455
}
