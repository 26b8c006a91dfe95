import ../rules/helpers { aged, summit }

test "a cell's bands are stacked in order, and reach exactly to its surface" {
  bog = aged(300)
  bands = bands_along(bog, summit / grid.width)
  tops = List.filled_by(band_count, k => bands[k * grid.width + summit % grid.width].top)
  expect tops == tops.sorted() and tops[0] < tops[1] < tops[2]
  expect (tops[band_count - 1] - in_meters(bog.surface(summit))).abs() < 0.001
}

test "an old bog's bands still reach its surface, and each ends on its own date" {
  set_time_limit(120s)
  bog = aged(3300)
  bands = bands_along(bog, summit / grid.width)
  for x in 0..grid.width {
    cell = cell_at(x, summit / grid.width)
    layers = bog.columns[cell].layers
    floor = bog.water.floors[cell]
    for k in 0..band_count {
      ended = layers.filter(layer => layer.last_year < (k + 1) * 100).sum(layer => layer.carbon)
      begun = layers.filter(layer => layer.first_year < (k + 1) * 100).sum(layer => layer.carbon)
      expect in_meters(floor + ended) <= bands[k * grid.width + x].top <= in_meters(floor + begun)
    }
  }

  under = bog.columns[summit].layers
  youngest = under[under.size - 1]
  expect youngest.last_year == 3300
  expect bands[(band_count - 1) * grid.width + summit % grid.width]
    == Band { top: in_meters(bog.surface(summit)), color: color_of(youngest) }
}

test years_per_band {
  0      => 50
  3199   => 50
  3200   => 100
  6400   => 200
  50_000 => 800
}

test "a joined layer is shared between the bands that it spans" {
  layer = Layer { first_year: 100, last_year: 299, plant: :sedge, laid: 400_000, carbon: 400_000 }
  below = Stratum { top: 1_000_000, color: shading.black }
  expect with_start_of(below, layer, 100) == below
  expect with_start_of(below, layer, 150).top == 1_100_000
}

test "rotten peat is darker than fresh" {
  fresh = Layer { first_year: 0, last_year: 45, plant: :red_moss, laid: 100, carbon: 100 }
  expect color_of(Layer { ..fresh, carbon: 20 }).r < color_of(fresh).r / 2
}
