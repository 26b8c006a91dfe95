test "the tonnes that are shown add up, though each is rounded" {
  var first = Column(), second = Column()
  first.grow(5, :sedge, 1_900_000)
  second.grow(5, :sedge, 1_500_000)
  second.cut_to(800_000)
  ledger = Ledger.of([first, second])
  expect ledger == Ledger { taken: 3_400_000, stored: 2_700_000, released: 700_000 }
  expect ledger.in_tonnes() == Ledger { taken: 3, stored: 2, released: 1 }
}

test "a long history stays short, and each reading keeps its date" {
  var history = History()
  for year in 0..=20_000 { history.note(year, year * 3) }
  expect history.readings.size == 126 and history.interval == 160
  expect every k, stored in history.readings { stored == k * 160 * 3 }
}

test "a line starts in its own year, however the readings have been thinned" {
  var history = History()
  for year in 0..=20_000 { history.note(year, year * 3) }
  line = history.line(Reading { year: 19_523, stored: 7 }, Reading { year: 20_004, stored: 9 })
  expect line.map(reading => (reading.year, reading.stored))
    == [(19_523, 7), (19_680, 59_040), (19_840, 59_520), (20_000, 60_000), (20_004, 9)]
}
