// How a cell's plants find their surroundings.
import shading { Vec2, direction, vec2 }
import ./bog { Bog }
import ./grid { Cell, beside, cell_count, in_meters }
import ./plants { Site }

const adjoining: [(i16, i16); _] = [(0, 0), (1, 0), (-1, 0), (0, 1), (0, -1)]
const ring: [(i16, i16); _] = [(3, 0), (2, 2), (0, 3), (-2, 2), (-3, 0), (-2, -2), (0, -3), (2, -2)]

pub fn site_at(bog: Bog, cell: Cell, hummocks: [F32]) -> Site {
  slope = slope_at(bog, cell)
  var near: F32 = 0, far: F32 = 0, weights: F32 = 0
  for (east, south) in adjoining { near += hummocks[beside(cell, east, south)] }
  for (east, south) in ring {
    // On a slope, the cells that are straight uphill and downhill count the most.
    fall = slope.x * F32(east) + slope.y * F32(south)
    weight = fall * fall + slope.length_squared() * 1.5 + 0.002
    far += hummocks[beside(cell, east, south)] * weight
    weights += weight
  }

  Site {
    water: in_meters(bog.water.depths[cell]),
    dryness: bog.dryness(cell),
    rise: bog.rise(cell),
    slope: slope.length(),
    hummocks_near: near / F32(adjoining.size),
    hummocks_far: far / weights,
    luck: luck_at(bog, cell),
  }
}

// The slope of the water, in meters for each cell to the east and to the south.
fn slope_at(bog: Bog, cell: Cell) -> Vec2 {
  vec2(
    in_meters(bog.water.level(beside(cell, 3, 0)) - bog.water.level(beside(cell, -3, 0))),
    in_meters(bog.water.level(beside(cell, 0, 3)) - bog.water.level(beside(cell, 0, -3))),
  ) / 6
}

// A cell's luck turns slowly, by trading with its opposite's. So pools and hummocks keep shifting,
// even on a bog that has stopped rising.
fn luck_at(bog: Bog, cell: Cell) -> F32 {
  turn = direction(F32(bog.year) / 450)
  bog.luck[cell] * turn.x + bog.luck[cell_count - 1 - cell] * turn.y
}
