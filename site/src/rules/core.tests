// A core with a layer for each of these thicknesses, oldest first and fifty years apart.
fn core_of(millimeters: [Int]) -> Core {
  var column = Column()
  for k, thickness in millimeters { column.grow(k * 50, :sedge, thickness * 1000) }
  Core { cell: 0, year: 1000, column }
}

test "the stripes run from the youngest down" {
  stripes = core_of([300, 200, 100]).stripes()
  expect stripes.map(stripe => (stripe.layer.first_year, stripe.depth))
    == [(100, 0), (50, 100_000), (0, 300_000)]
}

test "a layer that's too close to the last label gets none" {
  labels = core_of([1000, 20, 20, 960]).labels()
  expect labels.map(label => label.layer.first_year) == [150, 100, 0]
  expect (labels[2].share_down - 0.71).abs() < 0.001
}

test "beside a taller core, the dates are fewer and still point at their layers" {
  alone = core_of([500, 500, 500, 500])
  labels = Core { ..alone, headroom: 6_000_000 }.labels()
  expect alone.labels().size == 4 and labels.size == 2
  expect labels[0].layer.first_year == 150 and (labels[0].share_down - 0.7375).abs() < 0.001
}

expect core_of([]).labels().is_empty()

// Growth comes up to five half centuries after the last, so that gaps are common and often equal.
type Pause = Int where 1 <= it <= 5
type Event = grow(pause: Pause, centimeters: u8) | dry_out(centimeters: u8) | cut(centimeters: u8)
type Events = List<Event> where it.size <= 30

fn core_after(events: [Event]) -> Core {
  var column = Column(), year = 0
  for event in events {
    match event {
      :grow(pause, centimeters) => {
        year += pause * 50
        column.grow(year, :sedge, Int(centimeters) * 10_000)
      }
      :dry_out(centimeters) => {
        water = max(column.stored - Int(centimeters) * 10_000, 0)
        while column.stored > water { column.rot_in_air(water) }
      }
      :cut(centimeters) => column.cut_to(max(column.stored - Int(centimeters) * 10_000, 0))
    }
  }

  Core { cell: 0, year, column }
}

test "the mark is on the longest gap of a century or more, and the uppermost of equals" (
  events: Events,
) {
  sample = core_after(events)
  peat = sample.column.layers.filter(layer => layer.carbon > 0)
  var expected: Seam? = none, longest = 100
  for upper in 1..peat.size {
    gap = Gap { from_year: peat[upper - 1].last_year, to_year: peat[upper].first_year }
    if gap.to_year - gap.from_year < longest { continue }
    longest = gap.to_year - gap.from_year
    expected = Seam { gap, depth: peat[upper..].sum(layer => layer.carbon) }
  }

  expect sample.seam() == expected
}

fn are_dates_in_order(sample: Core) -> Bool {
  var lines = sample.labels().map(label => (label.share_down, label.layer.first_year))
  if sample.seam() is some(seam) {
    down = sample.share_down(seam.depth)
    lines.insert(lines.count(line => line.0 < down), (down, seam.gap.to_year))
    lines.insert(lines.count(line => line.0 <= down), (down, seam.gap.from_year))
  }

  years = lines.map(line => line.1)
  years == years.sorted().reversed()
}

test "dates keep clear of the mark, and get older all the way down" (
  events: Events,
  shortfall_centimeters: u8,
) {
  sample = Core { ..core_after(events), headroom: Int(shortfall_centimeters) * 10_000 }
  expect are_dates_in_order(sample)
  if sample.seam() is some(seam) {
    down = sample.share_down(seam.depth)
    expect sample.labels().all(label => (label.share_down - down).abs() > 0.14)
  }
}

test "a gap of a century is marked, and one of 95 years isn't" {
  var column = Column()
  for year in [45, 140] { column.grow(year, :sedge, 1000) }
  expect Core { cell: 0, year: 140, column }.seam() is none
  column.grow(240, :sedge, 500)
  expect Core { cell: 0, year: 240, column }.seam()
    == Seam { gap: Gap { from_year: 140, to_year: 240 }, depth: 500 }
}

// Grows a layer in each half century, as the bog does, so that it leaves no new gap.
fn grow_on(edit sample: Core, centimeters: [Int]) {
  for thickness in centimeters {
    sample.year += 50
    sample.column.grow(sample.year, :green_moss, thickness * 10_000)
  }
}

test "a seam between thin layers is still marked after they've been joined" {
  var sample = core_after([:grow(1, 50), :grow(1, 1), :grow(5, 1)])
  grow_on(edit sample, List.filled(100, 5))
  expect sample.column.layers[1].first_year == 100 and sample.column.layers[1].last_year >= 350
  expect sample.seam()?.gap == Gap { from_year: 100, to_year: 350 }
}

type Thickness = Int where 1 <= it <= 20

test "no amount of later growth changes which years are marked, or disorders the dates" (
  events: Events,
  centimeters: [Thickness; 120],
) {
  var sample = core_after(events)
  grow_on(edit sample, [1])
  before = sample.seam()
  beneath = sample.column.stored - (before?.depth else 0)
  grow_on(edit sample, centimeters.map(thickness => Int(thickness)))
  expect sample.seam()?.gap == before?.gap and are_dates_in_order(sample)

  // A mark inside a joined layer is shown at its middle, and such layers are thin.
  if sample.seam() is some(seam) {
    expect (sample.column.stored - seam.depth - beneath).abs() <= sample.column.stored / 62
  }
}
