// Three layers of 100 mm each, from the years 0, 50 and 100.
fn three_layers() -> Column {
  var column = Column()
  for k in 0..3 { column.grow(k * years_per_layer, :sedge, 100_000) }
  column
}

fn thicknesses(column: Column) -> List<Int> { column.layers.map(layer => layer.carbon) }

test "a layer gathers fifty years of growth" {
  var column = Column()
  for year in 0..120 by years_per_step { column.grow(year, :red_moss, 10) }
  dates = column.layers.map(layer => (layer.first_year, layer.last_year))
  expect dates == [(0, 45), (50, 95), (100, 115)]
  expect thicknesses(column) == [100, 100, 40]
}

test "only the peat above the water rots quickly" {
  var column = three_layers()
  column.rot_in_air(150_000)
  expect thicknesses(column) == [100_000, 100_000 - 2000, 100_000 - 4000]
  expect column.released == 6000
}

test "in fifty years, slow rot takes a 160th of every layer" {
  var column = three_layers()
  for _ in 0..50 / years_per_step { column.rot_slowly() }
  expect thicknesses(column) == [100_000 - 625, 100_000 - 625, 100_000 - 625]
}

test "a spade takes the youngest peat first" {
  var column = three_layers()
  column.cut_to(130_000)
  expect thicknesses(column) == [100_000, 30_000]
  expect (column.taken, column.stored, column.released) == (300_000, 130_000, 170_000)
}

test "a full column joins its two thinnest neighbors" {
  var column = Column()
  for k in 0..=max_layers {
    column.grow(k * years_per_layer, :sedge, if k is 7 | 8 { 1 } else { 9 })
  }

  expect column.layers.size == max_layers
  expect column.layers[7]
    == Layer { first_year: 350, last_year: 400, plant: :sedge, laid: 2, carbon: 2 }
}

type Event = grow(year: u16, carbon: u16) | dry(water: u16) | age | cut(keep: u16)

test "no history, even with its years out of order, breaks the account" (events: List<Event>) {
  var column = Column()
  for event in events {
    match event {
      :grow(year, carbon) => column.grow(year, :heather, carbon)
      :dry(water) => column.rot_in_air(water)
      :age => column.rot_slowly()
      :cut(keep) => column.cut_to(keep)
    }

    expect column.taken == thicknesses(column).sum() + column.released
    years = column.layers.flat_map(layer => [layer.first_year, layer.last_year])
    expect years == years.sorted()
  }
}
