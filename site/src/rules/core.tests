// A core with a layer for each of these thicknesses, oldest first and a century apart.
fn core_of(millimeters: [Int]) -> Core {
  var column = Column()
  for k, thickness in millimeters { column.grow(k * 100, :sedge, thickness * 1000) }
  Core { cell: 0, year: 1000, column }
}

test "the stripes run from the youngest down" {
  stripes = core_of([300, 200, 100]).stripes()
  expect stripes.map(stripe => (stripe.layer.first_year, stripe.depth))
    == [(200, 0), (100, 100_000), (0, 300_000)]
}

test "a layer that's too close to the last label gets none" {
  labels = core_of([1000, 20, 20, 960]).labels()
  expect labels.map(label => label.layer.first_year) == [300, 200, 0]
  expect (labels[2].share_down - 0.71).abs() < 0.001
}

expect core_of([]).labels().is_empty()

// Growth comes up to five half centuries after the last, so that gaps are common and often equal.
type Pause = Int where 1 <= it <= 5
type Event = grow(pause: Pause, centimeters: u8) | dry_out(centimeters: u8) | cut(centimeters: u8)
type Events = List<Event> where it.size <= 30

fn core_after(events: [Event]) -> Core {
  var column = Column(), year = 0
  for event in events {
    match event {
      :grow(pause, centimeters) => {
        year += pause * 50
        column.grow(year, :sedge, Int(centimeters) * 10_000)
      }
      :dry_out(centimeters) => {
        water = max(column.stored - Int(centimeters) * 10_000, 0)
        while column.stored > water { column.rot_in_air(water) }
      }
      :cut(centimeters) => column.cut_to(max(column.stored - Int(centimeters) * 10_000, 0))
    }
  }

  Core { cell: 0, year, column }
}

test "the mark is on the longest gap of a century or more, and the uppermost of equals" (
  events: Events,
) {
  sample = core_after(events)
  peat = sample.column.layers.filter(layer => layer.carbon > 0)
  var expected: Seam? = none, longest = 100
  for upper in 1..peat.size {
    gap = Gap { from_year: peat[upper - 1].last_year, to_year: peat[upper].first_year }
    if gap.to_year - gap.from_year < longest { continue }
    longest = gap.to_year - gap.from_year
    expected = Seam { gap, depth: peat[upper..].sum(layer => layer.carbon) }
  }

  expect sample.seam() == expected
}
