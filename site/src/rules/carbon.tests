test "the tonnes that are shown add up, though each is rounded" {
  var first = Column(), second = Column()
  first.grow(5, :sedge, 1_900_000)
  second.grow(5, :sedge, 1_500_000)
  second.cut_to(800_000)
  ledger = Ledger.of([first, second])
  expect ledger == Ledger { taken: 3_400_000, stored: 2_700_000, released: 700_000 }
  expect ledger.in_tonnes(:carbon) == Ledger { taken: 3, stored: 2, released: 1 }
}

fn as_co2(stored: Size, released: Size) -> (Int, Int, Int) {
  tonnes = Ledger { taken: stored + released, stored, released }.in_tonnes(:co2)
  (tonnes.taken, tonnes.stored, tonnes.released)
}

test "CO₂ is converted from the grams, and a half goes up" {
  expect as_co2(0, 0) == (0, 0, 0)

  // A tonne and a half of carbon makes just 5.5 of CO₂.
  expect as_co2(1_500_000, 0) == (6, 6, 0) and as_co2(1_499_999, 0) == (5, 5, 0)
  expect as_co2(3_000_000, 1_500_000) == (17, 11, 6) and as_co2(3_000_000, 1_499_999) == (16, 11, 5)
}

test "where the nearest tonnes of CO₂ wouldn't add up, what's released is rounded the other way" {
  // The opening hollow releases 407.47 tonnes by year 300, and 38.70 by year 150.
  expect as_co2(4_214_856_193, 111_127_105) == (15_862, 15_454, 408)
  expect as_co2(1_838_667_532, 10_555_199) == (6780, 6742, 38)

  // Here both parts are 5.5.
  expect as_co2(1_500_000, 1_500_000) == (11, 6, 5)
}

test "a long history stays short, and each reading keeps its date" {
  var history = History()
  for year in 0..=20_000 { history.note(year, year * 3) }
  expect history.readings.size == 126 and history.interval == 160
  expect every k, stored in history.readings { stored == k * 160 * 3 }
}

test "a line starts in its own year, however the readings have been thinned" {
  var history = History()
  for year in 0..=20_000 { history.note(year, year * 3) }
  line = history.line(Reading { year: 19_523, stored: 7 }, Reading { year: 20_004, stored: 9 })
  expect line.map(reading => (reading.year, reading.stored))
    == [(19_523, 7), (19_680, 59_040), (19_840, 59_520), (20_000, 60_000), (20_004, 9)]
}
