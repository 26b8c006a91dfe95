// A core with a layer for each of these thicknesses, oldest first and a century apart.
fn core_of(millimeters: [Int]) -> Core {
  var column = Column()
  for k, thickness in millimeters { column.grow(k * 100, :sedge, thickness * 1000) }
  Core { cell: 0, year: 1000, column }
}

test "the stripes run from the youngest down" {
  stripes = core_of([300, 200, 100]).stripes()
  expect stripes.map(stripe => (stripe.layer.first_year, stripe.depth))
    == [(200, 0), (100, 100_000), (0, 300_000)]
}

test "a layer that's too close to the last label gets none" {
  labels = core_of([1000, 20, 20, 960]).labels()
  expect labels.map(label => label.layer.first_year) == [300, 200, 0]
  expect (labels[2].share_down - 0.71).abs() < 0.001
}

expect core_of([]).labels().is_empty()
