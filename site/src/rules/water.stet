// The water that each cell holds, and how cells pass it sideways.
import ./grid { Cell, Height, cell_count, height, meter, width }

// How hard it is for water to cross a cell. Two cells with the least come level in one exchange.
pub type Resistance = Int where least_resistance <= it <= 10_000
pub const least_resistance = 16

// A cell's floor is its mineral ground, and its depth counts all the water above that, whether
// it's in the peat or stands over it.
pub type Water { pub readonly floors: List<Height>, pub readonly depths: List<Height> }
  where floors.size == cell_count and depths.size == cell_count

pub fn Water.new(take floors: List<Height>) -> Water {
  require floors.size == cell_count

  Water { floors, depths: List.filled(cell_count, 0) }
}

pub fn Water.level(self, cell: Cell) -> Int { @floors[cell] + @depths[cell] }

pub fn Water.pour(edit self, cell: Cell, amount: Height) { @depths[cell] += amount }

// Takes away whatever is deeper than `depth`.
pub fn Water.drain_to(edit self, cell: Cell, depth: Int) {
  @depths[cell] = min(@depths[cell], max(depth, 0))
}

pub fn Water.lower_floor(edit self, cell: Cell, floor: Height) {
  @floors[cell] = min(@floors[cell], floor)
}

// Whether no water stands higher than this.
spec fn Water.is_below(self, top: Int) -> Bool {
  every cell in 0..cell_count { @depths[cell] == 0 or @level(cell) <= top }
}

// Every cell exchanges water with each of its four neighbors. The pairs take turns like the bricks
// in a wall, since a plain sweep would carry water farther one way than the other.
pub fn Water.flow(edit self, resistances: [Resistance]) {
  require resistances.size == cell_count

  // Passing water sideways neither makes any nor loses any.
  claim @depths.sum() == old @depths.sum() and identical(@floors, old @floors)

  // However many cells it crosses, it never climbs above the highest water that there was.
  claim every top in 0..=2000 * meter {
    if (old self).is_below(top) { @is_below(top) }
  }

  for first in 0..2 {
    for y in 0..height {
      for x in first..width - 1 by 2 { @exchange(y * width + x, y * width + x + 1, resistances) }
    }

    for y in first..height - 1 by 2 {
      for x in 0..width { @exchange(y * width + x, (y + 1) * width + x, resistances) }
    }
  }
}

fn Water.exchange(edit self, a: Cell, b: Cell, resistances: [Resistance]) {
  proved require resistances.size == cell_count

  // The two cells are side by side, or one is just north of the other.
  proved require (b == a + 1 and b % width != 0) or b == a + width
  spec fall = old @level(a) - old @level(b)

  claim @depths.sum() == old @depths.sum() and identical(@floors, old @floors)
  claim every cell in 0..cell_count {
    cell == a or cell == b or @depths[cell] == (old @depths)[cell]
  }

  // Water runs only downhill, and never so far that the slope is reversed.
  claim min(fall, 0) <= @level(a) - @level(b) <= max(fall, 0)

  if @depths[a] == 0 and @depths[b] == 0 { return }
  wanted = (@level(a) - @level(b)) * least_resistance / (resistances[a] + resistances[b])
  moved = max(min(wanted, @depths[a]), -@depths[b])
  @depths[a] -= moved
  @depths[b] += moved
}
