const in_the_middle = Tree { at: vec2(64, 36), chance: 0.02, luck: 0.5 }

test "woods stand round the meadow, until the ground under them is dug" {
  in_a_corner = Tree { ..in_the_middle, at: vec2(3, 3) }
  expect in_a_corner.height_on(Patch {}) > 3 and in_the_middle.height_on(Patch {}) == 0
  expect in_a_corner.height_on(Patch { mire: 1, green: 0 }) == 0
}

test "birches grow on drained peat, and not on wet moss" {
  lawn = Patch { mire: 1, moss: 1, rise: 3, dryness: 0.1 }
  expect in_the_middle.height_on(lawn) == 0
  expect in_the_middle.height_on(Patch { ..lawn, heather: 1, dryness: 0.8 }) > 3
}
