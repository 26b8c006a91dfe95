import shading { vec2 }
import ./grid { cell_at }

// The wallow is everything from x = 20 to x = 60.
fn cut(edit ditches: Ditches, from: Vec2, to: Vec2) {
  ditches.cut(from, to, cell => 20 <= cell % grid.width < 60)
}

fn running_along(ditches: Ditches, xs: [Int]) -> List<Bool> {
  xs.map(x => ditches.is_running(cell_at(x, 10)))
}

test "a ditch runs only once it leads from the wallow to the ground outside" {
  var ditches = Ditches()
  cut(edit ditches, vec2(30, 10), vec2(40, 10))
  cut(edit ditches, vec2(5, 10), vec2(15, 10))
  expect running_along(ditches, [10, 35]) == [false, false]
  cut(edit ditches, vec2(16, 10), vec2(29, 10))
  expect running_along(ditches, [10, 35]) == [true, true]
}

test "a ditch with two ways out has to be dammed toward both" {
  var ditches = Ditches()
  cut(edit ditches, vec2(10, 10), vec2(70, 10))
  ditches.dam(vec2(25, 10), 1)
  expect running_along(ditches, [22, 25, 40]) == [true, false, true]
  ditches.dam(vec2(55, 10), 1)
  expect running_along(ditches, [22, 25, 40]) == [true, false, false]

  // Cutting through a dam lets the water out again.
  cut(edit ditches, vec2(54, 10), vec2(56, 10))
  expect ditches.dams.size == 1 and running_along(ditches, [40]) == [true]
}

test "no water slips past a dam, at any angle" {
  slant = each(0..30)
  var ditches = Ditches()
  (from, to) = (vec2(15, 5), vec2(35, 5 + F32(slant) * 1.7))
  cut(edit ditches, from, to)
  expect ditches.is_running(cell_under(to))
  ditches.dam(from.mix(to, 0.6), 1)
  expect ditches.dams.size == 1 and not ditches.is_running(cell_under(to))
}

test "a dam is forgotten with the last of its ditch" {
  var ditches = Ditches()
  cut(edit ditches, vec2(10, 10), vec2(40, 10))
  ditches.dam(vec2(30, 10), 1)
  ditches.forget((_, reach) => reach.at.x > 30)
  expect ditches.dams.size == 1
  ditches.forget((_, reach) => not reach.is_running())
  expect ditches.dams.is_empty() and running_along(ditches, [22]) == [true]
}
