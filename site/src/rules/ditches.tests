import random
import shading { vec2 }
import ./grid { cell_at }

// The wallow is everything from x = 20 to x = 60.
fn cut(edit ditches: Ditches, from: Vec2, to: Vec2) {
  ditches.cut(from, to, cell => 20 <= cell % grid.width < 60)
}

fn running_along(ditches: Ditches, xs: [Int]) -> List<Bool> {
  xs.map(x => ditches.is_running(cell_at(x, 10)))
}

test "a ditch runs only once it leads from the wallow to the ground outside" {
  var ditches = Ditches()
  cut(edit ditches, vec2(30, 10), vec2(40, 10))
  cut(edit ditches, vec2(5, 10), vec2(15, 10))
  expect running_along(ditches, [10, 35]) == [false, false]
  cut(edit ditches, vec2(16, 10), vec2(29, 10))
  expect running_along(ditches, [10, 35]) == [true, true]
}

test "a ditch with two ways out has to be dammed toward both" {
  var ditches = Ditches()
  cut(edit ditches, vec2(10, 10), vec2(70, 10))
  ditches.dam(vec2(25, 10), 1)
  expect running_along(ditches, [22, 25, 40]) == [true, false, true]
  ditches.dam(vec2(55, 10), 1)
  expect running_along(ditches, [22, 25, 40]) == [true, false, false]

  // Cutting through a dam lets the water out again.
  cut(edit ditches, vec2(54, 10), vec2(56, 10))
  expect ditches.dams.size == 1 and running_along(ditches, [40]) == [true]
}

test "no water slips past a dam, at any angle" {
  slant = each(0..30)
  var ditches = Ditches()
  (from, to) = (vec2(15, 5), vec2(35, 5 + F32(slant) * 1.7))
  cut(edit ditches, from, to)
  expect ditches.is_running(cell_under(to))
  ditches.dam(from.mix(to, 0.6), 1)
  expect ditches.dams.size == 1 and not ditches.is_running(cell_under(to))
}

// These places crowd round the wallow's west edge, so that ditches cross and run side by side.
fn crowded(x: u8, y: u8) -> Vec2 { vec2(14 + F32(x) / 16, 5 + F32(y) / 16) }

test "damming wherever water runs stops any tangle of ditches" (lines: [(u8, u8, u8, u8); 6]) {
  var ditches = Ditches()
  for (from_x, from_y, to_x, to_y) in lines {
    cut(edit ditches, crowded(from_x, from_y), crowded(to_x, to_y))
  }

  for cell, reach in copy ditches.reaches {
    if ditches.is_running(cell) { ditches.dam(reach.at, 4.5) }
  }

  expect not ditches.reaches.any((_, reach) => reach.is_running())
}

fn draining(ditches: Ditches) -> List<Cell> {
  ditches.reaches.keys().filter(cell => ditches.is_running(cell) and cell % grid.width >= 20)
}

test "whatever a dam stops in the wallow stays dammed until it's a scar, wherever the dam is" (
  lines: [(u8, u8, u8, u8); 3],
  seed: u16,
) {
  var ditches = Ditches(), rng = random.new(seed)
  for (from_x, from_y, to_x, to_y) in lines {
    cut(edit ditches, crowded(from_x, from_y), crowded(255 - to_x, to_y))
  }

  for _, site in ditches.reaches {
    var dammed = copy ditches
    dammed.dam(site.at, 1)
    stopped = draining(ditches).filter(cell => not dammed.is_running(cell))

    // The still ditch grows over a cell at a time, in any order.
    var still = dammed.reaches.keys().filter(cell => not dammed.is_running(cell))
    rng.shuffle(edit still)
    for next in still {
      expect dammed.reaches.all((cell, reach) => reach.is_dammed or not stopped.has(cell))
      dammed.bury(400, (cell, _) => cell == next)
    }

    expect stopped.all(cell => dammed.scars.has(cell))
    expect dammed.scars.all((cell, _) => cell % grid.width >= 20)
  }
}

test "a dam is forgotten with the last of its ditch" {
  var ditches = Ditches()
  cut(edit ditches, vec2(10, 10), vec2(40, 10))
  ditches.dam(vec2(30, 10), 1)
  ditches.forget((_, reach) => reach.at.x > 30)
  expect ditches.dams.size == 1
  ditches.forget((_, reach) => not reach.is_running())
  expect ditches.dams.is_empty() and running_along(ditches, [22]) == [true]
}

test "only ditch in the wallow that a dam held back leaves a scar" {
  var ditches = Ditches()
  cut(edit ditches, vec2(10, 10), vec2(40, 10))
  cut(edit ditches, vec2(10, 20), vec2(40, 20))
  cut(edit ditches, vec2(30, 30), vec2(40, 30))
  ditches.dam(vec2(21, 10), 1)
  ditches.dam(vec2(14, 20), 1)
  ditches.age(150)
  ditches.bury(400, (_, reach) => not reach.is_running())
  expect ditches.scars.keys().sorted() == List.filled_by(21, k => cell_at(20 + k, 10))
  expect ditches.scars.all((_, scar) => scar == Scar { from_year: 250, to_year: 400 })

  // A new ditch along the scar opens it again, and has no dam.
  cut(edit ditches, vec2(22, 10), vec2(40, 10))
  expect ditches.scars.keys() == [cell_at(20, 10)]
  expect not ditches.reaches.any((_, reach) => reach.is_dammed)
}

test "a dam on the grass that has grown over gets no credit once the ditch has run again" {
  var ditches = Ditches()
  cut(edit ditches, vec2(10, 10), vec2(40, 10))
  ditches.dam(vec2(18.5, 10), 1)
  ditches.bury(400, (_, reach) => not reach.is_in_wallow)
  expect ditches.dams.is_empty() and ditches.reaches.all((_, reach) => reach.is_dammed)

  // It's given a new way out, which is then dug away.
  cut(edit ditches, vec2(10, 10), vec2(19, 10))
  expect running_along(ditches, [20, 40]) == [true, true]
  ditches.forget((_, reach) => not reach.is_in_wallow)
  expect not ditches.reaches.any((_, reach) => reach.is_running() or reach.is_dammed)
}
