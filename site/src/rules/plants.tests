const lawn = Site {
  water: 3,
  dryness: 0.05,
  rise: 2,
  slope: 0.2,
  hummocks_near: 0,
  hummocks_far: 0,
  luck: 0,
}

fn settled(site: Site) -> Cover {
  var cover = bare_mud
  for _ in 0..60 { cover.adapt(site) }
  cover
}

test "each plant takes the ground that suits it" {
  expect settled(lawn).main_plant() == :green_moss
  expect settled(Site { ..lawn, rise: -0.2 }).main_plant() == :sedge
  expect settled(Site { ..lawn, hummocks_near: 0.8, hummocks_far: 0.3 }).main_plant() == :red_moss
  expect settled(Site { ..lawn, hummocks_near: 0.8, hummocks_far: 0.9 }).main_plant() == :green_moss
  expect settled(Site { ..lawn, dryness: 0.7 }).main_plant() == :heather
}

test "peat forms only where the ground is wet" {
  expect settled(lawn).growth(lawn) > 0.001
  expect settled(lawn).growth(Site { ..lawn, dryness: 0.7 }) == 0
  expect settled(lawn).growth(Site { ..lawn, water: 0 }) == 0
}

test "water crosses a pool more easily than a hummock" {
  expect Cover {}.resistance(-0.3) * 2 < Cover { hummock: 1 }.resistance(0.3)
}
