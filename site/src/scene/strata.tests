import ../rules/helpers { aged, summit }

test "a cell's bands are stacked in order, and reach exactly to its surface" {
  bog = aged(300)
  bands = bands_along(bog, summit / grid.width)
  tops = List.filled_by(band_count, k => bands[k * grid.width + summit % grid.width].top)
  expect tops == tops.sorted() and tops[0] < tops[1] < tops[2]
  expect (tops[band_count - 1] - in_meters(bog.surface(summit))).abs() < 0.001
}

test "a joined layer is shared between the bands that it spans" {
  layer = Layer { first_year: 100, last_year: 299, plant: :sedge, laid: 400_000, carbon: 400_000 }
  below = Band { top: 1, color: shading.black }
  expect with_start_of(below, layer, 100) == below
  expect (with_start_of(below, layer, 150).top - 1.1).abs() < 0.001
}

test "rotten peat is darker than fresh" {
  fresh = Layer { first_year: 0, last_year: 45, plant: :red_moss, laid: 100, carbon: 100 }
  expect color_of(Layer { ..fresh, carbon: 20 }).r < color_of(fresh).r / 2
}
