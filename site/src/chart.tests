import ./axes { Axis }

test "marks are drawn once for each spot, however many years have them" {
  axes = Axes {
    years: Axis { end: 227_000, step: 100_000 },
    tonnes: Axis { end: 1, step: 1 },
    unit: :carbon,
  }

  expect mark_places(axes, [1000, 1001, 1499, 2000, 227_000]) == [47.0, 48.0, 273.0]
  expect mark_places(axes, List.filled_by(227_000, year => year)).size <= 455
}

test "a reading is placed by what it weighs in the side's unit" {
  (years, tonnes) = (Axis { end: 1000, step: 250 }, Axis { end: 22, step: 11 })
  line = [Reading { year: 0, stored: 0 }, Reading { year: 1000, stored: 3_000_000 }]
  expect points_of(Axes { years, tonnes, unit: :co2 }, line) == "46.00,120.00 273.00,71.00"
  expect points_of(Axes { years, tonnes, unit: :carbon }, line) == "46.00,120.00 273.00,106.64"
}
