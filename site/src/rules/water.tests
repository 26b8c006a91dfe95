import ./grid { cell_at, meter }

const middle = cell_at(60, 30)

// Pours a meter of water on the middle cell, and lets it spread for a while.
fn spill(floors: List<Height>, resistance: Resistance) -> Water {
  var water = Water(floors)
  water.pour(middle, meter)
  for _ in 0..20 { water.flow(List.filled(cell_count, resistance)) }
  water
}

fn flat() -> List<Height> { List.filled(cell_count, meter) }

test "a spill spreads evenly in all four directions, and none is lost" {
  water = spill(flat(), 100)
  around = [(3, 0), (-3, 0), (0, 3), (0, -3)].map(((x, y)) => water.depths[cell_at(60 + x, 30 + y)])

  // The diffusion equation gives 12.2 mm at this distance.
  expect around.all(depth => 12_100 < depth < 12_400)
  expect water.depths.sum() == meter
}

test "tighter ground holds its water longer" {
  expect spill(flat(), 1000).depths[middle] > 5 * spill(flat(), 100).depths[middle]
}

test "water stays in a pit" {
  var floors = flat()
  floors[middle] = 0
  expect spill(floors, least_resistance).depths[middle] == meter
}

test "water doesn't leap from the east edge to the west" {
  var water = Water(flat())
  water.pour(cell_at(width - 1, 30), meter)
  water.flow(List.filled(cell_count, least_resistance))
  expect every y in 0..height { water.depths[cell_at(0, y)] == 0 }
}
