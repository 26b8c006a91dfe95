import ./comparison { Version }
import ./rules/carbon { Ledger }

fn account(version: Version, readings: [(Int, Int)]) -> Account {
  line = readings.map(((year, tonnes)) => Reading { year, stored: tonnes * 1_000_000 })
  Account { version, ledger: Ledger(), line }
}

test round_step {
  1000    => 250
  4000    => 1000
  4001    => 2000
  8001    => 2500
  10_001  => 5000
  20_001  => 10_000
  750_000 => 200_000
}

test "an empty chart has room for a young bog" {
  axes = Axes.fitting([], :carbon)
  expect axes.years.numbers() == [0, 250, 500, 750, 1000]
    and axes.tonnes.numbers() == [0, 1000, 2000, 3000]
  expect Axes.fitting([], :co2).tonnes.numbers() == [0, 5000, 10_000, 15_000]
}

test "the scale fits the highest point of any line, though that has since fallen" {
  accounts = [
    account(:yours, [(0, 0), (3100, 11_597)]),
    account(:never_ditched, [(100, 900), (3000, 33_060), (3100, 20_000)]),
  ]
  axes = Axes.fitting(accounts, :carbon)
  expect axes.years == Axis { end: 3100, step: 1000 }
  expect axes.tonnes.numbers() == [0, 10_000, 20_000, 30_000, 40_000]
  expect Axes.fitting(accounts, :co2).tonnes.numbers() == [0, 50_000, 100_000, 150_000]
}

test "as CO₂, the scale grows with the first tonne that wouldn't fit" {
  // These make 19,998 and 20,001.67 tonnes of CO₂.
  expect Axes.fitting([account(:yours, [(500, 5454)])], :co2).tonnes.end == 20_000
  expect Axes.fitting([account(:yours, [(500, 5455)])], :co2).tonnes.end == 30_000
}

test "the years are the same in either unit" (readings: List<(u32, u32)>) {
  accounts = [account(:yours, readings.map(((year, tonnes)) => (Int(year), Int(tonnes))))]
  expect Axes.fitting(accounts, :co2).years == Axes.fitting(accounts, :carbon).years
}

test "each axis has from three to five numbers" (year: u32, tonnes: u32, unit: Unit) {
  axes = Axes.fitting([account(:yours, [(Int(year), Int(tonnes))])], unit)
  expect 3 <= axes.years.numbers().size <= 5 and 3 <= axes.tonnes.numbers().size <= 5
}
