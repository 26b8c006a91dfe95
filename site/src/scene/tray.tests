import ../rules/peat { Column }

test "the tray shows each layer in its own color, with the oldest next to the clay" {
  var column = Column()
  column.grow(0, :sedge, 1_500_000)
  column.grow(50, :red_moss, 500_000)
  pieces = pieces_of(Core { cell: 0, year: 50, column, living: :heather })
  colors = column.layers.map(layer => strata.color_of(layer))
  expect pieces.map(piece => piece.color) == [colors[1], colors[0], palette.clay, palette.heather]

  // These are hundredths of the tray, where 2 m of peat takes up 88.
  expect pieces.map(piece => (hundredths(piece.top), hundredths(piece.bottom)))
    == [(5, 27), (27, 93), (93, 99), (0, 5)]
}

test "a short core stands on the same foot as a tall one, with its plants on its own top" {
  var column = Column()
  column.grow(0, :sedge, 1_000_000)
  pieces = pieces_of(Core { cell: 0, year: 50, column, headroom: 3_000_000 })
  expect pieces.map(piece => (hundredths(piece.top), hundredths(piece.bottom)))
    == [(71, 93), (93, 99), (66, 71)]
}

fn hundredths(share: F32) -> Int { (share * 100).round().to_int_clamped() }
