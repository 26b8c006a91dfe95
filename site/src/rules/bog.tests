import ../story { Story }
import ./grid { cell_at }
import ./helpers { aged, count_cells, run, summit }

test "no peat forms on a meadow that nobody digs, even in the heaviest rain" {
  var bog = Bog(1)
  run(edit bog, 200, rainfall: 200)
  expect bog.columns.all(column => column.taken == 0)
}

test "the hollow first fills with water, and lays down sedge peat" {
  bog = aged(150)
  expect bog.dryness(summit) < -0.2 and bog.rise(summit) < 0
  expect bog.columns[summit].layers.map(layer => layer.plant) == [:sedge, :sedge, :sedge, :sedge]
}

test "the young pond lies nearly level" {
  bog = aged(40)
  expect (bog.water.level(summit) - bog.water.level(cell_at(30, 36))).abs() < 150 * millimeter
}

test "even a young, flat bog turns to heath if the rain stops" {
  var bog = aged(300)
  run(edit bog, 400, rainfall: 0)
  expect bog.covers[summit].main_plant() == :heather
}

test "a dome rises, holds up its own water, and has pools and hummocks" {
  set_time_limit(120s)
  var bog = aged(1500)
  (shoulder, foot) = (cell_at(36, 36), cell_at(8, 36))
  expect bog.rise(summit) > 2 and bog.rise(summit) > bog.rise(shoulder) + 0.5
  expect bog.rise(shoulder) > 0.5 and bog.rise(foot) == 0
  expect bog.water.level(summit) > bog.meadow[summit] + 2 * meter

  pools = count_cells(cell => bog.rise(cell) > 1 and bog.dryness(cell) < -0.05)
  hummocks = count_cells(cell => bog.covers[cell].hummock > 0.5 and bog.dryness(cell) > 0.1)
  expect 200 < pools < 1200 and 400 < hummocks < 1600

  // The dome lives on rain alone, so a drought shrinks it.
  before = bog.rise(summit)
  run(edit bog, 400, rainfall: 0)
  expect bog.rise(summit) < before - 0.5 and bog.covers[summit].main_plant() == :heather
}

fn stored(bog: Bog) -> Int { bog.columns.sum(column => column.stored) }

fn heath(bog: Bog) -> Int { count_cells(cell => bog.covers[cell].heather > 0.3) }

test "a ditch dries and shrinks the dome, and dams revive it" {
  set_time_limit(120s)
  var bog = aged(1500)
  (bank, whole) = (cell_at(67, 36), stored(bog))
  (rise, healthy_heath) = (bog.rise(bank), heath(bog))
  bog.cut_ditch(vec2(64.5, 2), vec2(64.5, 70))
  run(edit bog, 250)
  expect bog.dryness(bank) > 0.4 and bog.rise(bank) < rise - 0.8
  expect heath(bog) > healthy_heath + 300 and stored(bog) < whole * 9 / 10

  var neglected = copy bog
  drained = stored(bog)
  for y in 2..70 by 4 { bog.dam(vec2(64.5, F32(y)), 4) }
  run(edit bog, 600)
  run(edit neglected, 600)
  expect stored(neglected) < drained and stored(bog) > drained * 11 / 10
  expect bog.rise(bank) > neglected.rise(bank) + 1.5 and heath(bog) < 50
  expect bog.ditches.reaches.size < 5 and neglected.ditches.reaches.size == 69
}

test "the pattern keeps shifting on a grown dome" {
  set_time_limit(120s)
  var bog = aged(1500)
  before = copy bog.covers
  run(edit bog, 1000)
  expect count_cells(cell => (bog.covers[cell].hummock - before[cell].hummock).abs() > 0.5) > 300
}

test "the widest wallow in the heaviest rain makes a higher dome, and doesn't flood the map" {
  set_time_limit(4m)
  var bog = Bog(1)
  bog.dig(grid.size / 2, 300)
  run(edit bog, 2000, rainfall: 200)
  expect 6 < bog.summit() < 15
  expect bog.dryness(cell_at(64, 0)) > -0.3 and bog.dryness(cell_at(0, 36)) > -0.3
}

test "in any year, a full pond gains the rain less what evaporates, and a dry meadow gains none" {
  year = each([0, 4, 2999, 3499, 1_000_004])
  var pond = Bog.with_hollow(1)
  pond.year = year
  for cell in 0..cell_count { pond.water.lower_floor(cell, meter) }
  for cell in 0..cell_count { pond.water.pour(cell, meter) }
  before = pond.water.depths.sum()
  pond.pass_year(150)
  gain = weather.rain_in(year, 150) - 4 * millimeter
  expect gain > 0 and pond.water.depths.sum() == before + gain * cell_count

  var meadow = Bog { ..Bog(1), year }
  meadow.pass_year(200)
  expect meadow.water.depths.sum() == 0
}

// Passes a year, and returns whether water reached the bed of a running ditch. Either some is
// standing there, or the bog is left with less than a twin whose ditches carry nothing off.
fn wets_ditch(edit bog: Bog, rainfall: Rainfall) -> Bool {
  var twin = Bog { ..bog, ditches: Ditches() }
  twin.pass_year(rainfall)
  bog.pass_year(rainfall)
  bog.water.depths.sum() < twin.water.depths.sum() or bog.ditches.reaches.any((cell, reach) => {
    to_bed = max(bog.meadow[cell] - bog.water.floors[cell] - 300_000, 1)
    reach.is_running() and bog.water.depths[cell] >= to_bed
  })
}

// The shorter ditch is all in the shallows, so it's emptied to the ground however much it carries.
test "in a drought, the guide says that water runs out just while some reaches a ditch" {
  set_time_limit(3m)
  var bog = aged(100), answers = Set<Bool>()
  bog.cut_ditch(vec2(64.5, each([F32(36.5), 50.5])), vec2(64.5, 70.5))
  if each(false, true) { bog.dam(vec2(64.5, 51.5), 0.6) }
  for (rainfall, years) in [(50, 20), (0, 300), (10, 20), (51, 1), (0, 20), (30, 20), (0, 40)] {
    for _ in 0..years {
      is_wet = wets_ditch(edit bog, rainfall)
      answers.add(is_wet)
      chapter = Story().chapter(bog, rainfall)
      if is_wet or rainfall > 50 {
        expect chapter is :drained_low | :leaking
      } else {
        expect chapter == :parched
      }
    }
  }

  expect answers.size == 2
}
