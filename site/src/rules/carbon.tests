test "the tonnes that are shown add up, though each is rounded" {
  var first = Column(), second = Column()
  first.grow(5, :sedge, 1_900_000)
  second.grow(5, :sedge, 1_500_000)
  second.cut_to(800_000)
  ledger = Ledger.of([first, second])
  expect ledger == Ledger { taken: 3_400_000, stored: 2_700_000, released: 700_000 }
  expect ledger.in_tonnes() == Ledger { taken: 3, stored: 2, released: 1 }
}

test "a long history stays short, and each reading keeps its date" {
  var history = History()
  for year in 0..=20_000 { history.note(year, year * 3) }
  expect history.readings.size == 126 and history.interval == 160
  expect every k, stored in history.readings { stored == k * 160 * 3 }
}
