import ./comparison { Version }
import ./rules/carbon { Ledger }

fn account(version: Version, readings: [(Int, Int)]) -> Account {
  line = readings.map(((year, tonnes)) => Reading { year, stored: tonnes * 1_000_000 })
  Account { version, ledger: Ledger(), line }
}

test round_step {
  1000    => 250
  4000    => 1000
  4001    => 2000
  8001    => 2500
  10_001  => 5000
  20_001  => 10_000
  750_000 => 200_000
}

test "an empty chart has room for a young bog" {
  axes = Axes.fitting([])
  expect axes.years.numbers() == [0, 250, 500, 750, 1000]
    and axes.tonnes.numbers() == [0, 1000, 2000, 3000]
}

test "the scale fits the highest point of any line, though that has since fallen" {
  axes = Axes.fitting([
    account(:yours, [(0, 0), (3100, 11_597)]),
    account(:never_ditched, [(100, 900), (3000, 33_060), (3100, 20_000)]),
  ])
  expect axes.years == Axis { end: 3100, step: 1000 }
  expect axes.tonnes.numbers() == [0, 10_000, 20_000, 30_000, 40_000]
}

test "each axis has from three to five numbers" (year: u32, tonnes: u32) {
  axes = Axes.fitting([account(:yours, [(Int(year), Int(tonnes))])])
  expect 3 <= axes.years.numbers().size <= 5 and 3 <= axes.tonnes.numbers().size <= 5
}
