import ./bog { Bog }
import ./grid { Cell, cell_at, cell_count }

pub const summit = cell_at(64, 36)

pub fn run(edit land: Bog, years: Int, rainfall: u8 = 100) {
  for _ in 0..years { land.pass_year(rainfall) }
}

// The opening hollow, after this many years of the usual rain.
pub fn aged(years: Int) -> Bog {
  var land = Bog.with_hollow(1)
  run(edit land, years)
  land
}

pub fn count_cells(is_counted: fn(Cell) -> Bool) -> Int {
  var count = 0
  for cell in 0..cell_count {
    if is_counted(cell) { count += 1 }
  }

  count
}
