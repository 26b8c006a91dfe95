// Ditches and dams: where they are, and which stretches still carry water off the bog.
import shading { Vec2 }
import ./grid { Cell, beside, cell_under }

// Dams are built this far apart, in cells, unless water runs between them.
const dam_spacing: F32 = 3.5

// One cell's length of ditch. `along` has a length of 1.
pub data Reach {
  at: Vec2,
  along: Vec2,
  is_in_wallow: Bool,
  // While water runs here, this falls by one with each cell downstream.
  course: Int? = none,
  idle_years: Int = 0,
  // It's in the wallow, and lies still behind a dam, which may stand on the grass.
  is_dammed: Bool = false,
  // It was dammed when the ditch on the grass beside it grew over, and hasn't run since.
  is_sealed: Bool = false,
}

pub fn Reach.is_running(self) -> Bool { @course is not none }

pub data Dam { at: Vec2, along: Vec2 }

// Where a dammed reach grew over. It lay still after `from_year`, and was gone in `to_year`.
pub data Scar { from_year: Int, to_year: Int }

pub type Ditches {
  pub readonly reaches: Map<Cell, Reach> = Map(),
  pub readonly dams: Map<Cell, Dam> = Map(),
  pub readonly scars: Map<Cell, Scar> = Map(),
}
  // Running water undoes any healing.
  claim every _, reach in @reaches { reach.course is none or reach.idle_years == 0 }

pub fn Ditches.new() -> Ditches { Ditches {} }

pub fn Ditches.is_running(self, cell: Cell) -> Bool { @reaches.get(cell)?.course is not none }

// Whether water runs nowhere at a dam or beside one.
pub spec fn Ditches.are_dams_tight(self) -> Bool {
  every cell, reach in @reaches {
    reach.course is none or every near in around(cell) { not @dams.has(near) }
  }
}

// Whether no ditch and no dam has been added to their numbers.
pub spec fn Ditches.is_no_more_than(self, before: Ditches) -> Bool {
  @reaches.size <= before.reaches.size and @dams.size <= before.dams.size
}

pub fn Ditches.leads_outside(self, cell: Cell) -> Bool {
  @distances(reach => not reach.is_in_wallow).has(cell)
}

// Whether ditch in the wallow lies still behind this dam, past the cells that its planks cover.
pub fn Ditches.holds_back(self, dam: Cell) -> Bool {
  around(dam)
    .filter(cell => @reaches.has(cell))
    .flat_map(around)
    .any(cell => @is_open(cell) and @reaches.get(cell)?.is_dammed == true)
}

// Cuts a straight ditch, which breaks any dam or scar in its way.
pub fn Ditches.cut(edit self, from: Vec2, to: Vec2, is_in_wallow: fn(Cell) -> Bool) {
  claim @are_dams_tight() and @dams.size <= old @dams.size
  claim every cell, scar in @scars { (old @scars).get(cell) == scar }

  along = (to - from).normalize() else shading.vec2(0, 1)
  steps = ((to - from).length() * 2).ceil().to_int_clamped(1, 1000)
  for step in 0..=steps {
    at = from.mix(to, F32(step) / F32(steps))
    cell = cell_under(at)
    @reaches[cell] = Reach { at, along, is_in_wallow: is_in_wallow(cell) }
    @dams.retain((dammed, _) => not around(cell).has(dammed))
    for near in around(cell) { _ = @scars.swap_remove(near) }
  }

  @trace_water()
}

// Whether damming here would build anything.
pub fn Ditches.has_room_for_dam(self, place: Vec2, radius: F32) -> Bool {
  @leak_within(place, radius / 2) is not none
    or @reaches.any((_, reach) => (reach.at - place).length() < radius and not @is_near_dam(reach))
}

fn Ditches.is_near_dam(self, reach: Reach) -> Bool {
  @dams.any((_, dam) => (dam.at - reach.at).length() < dam_spacing)
}

// Dams whatever ditch lies within `radius`, starting with the nearest.
pub fn Ditches.dam(edit self, place: Vec2, radius: F32) {
  claim @are_dams_tight() and identical(@scars, old @scars)

  // Whatever dams there were already, no water is left running where the visitor points.
  claim every _, reach in @reaches {
    if (reach.at - place).length() < radius / 2 { reach.course is none }
  }

  nearby = @reaches.values().filter(reach => (reach.at - place).length() < radius)
  for reach in nearby.sorted_by(reach => ((reach.at - place).length() * 100).to_int_clamped()) {
    if @is_near_dam(reach) { continue }
    @build_dam(reach)
  }

  @trace_water()

  // Spaced dams leave gaps where ditches meet or lie side by side. Only those near the middle are
  // plugged, or a drag down one ditch would crowd it with dams.
  while @leak_within(place, radius / 2) is some(leak) {
    @build_dam(leak)
    @trace_water()
  }
}

fn Ditches.build_dam(edit self, reach: Reach) {
  @dams[cell_under(reach.at)] = Dam { at: reach.at, along: reach.along }
}

fn Ditches.leak_within(self, place: Vec2, radius: F32) -> Reach? {
  for _, reach in @reaches {
    if reach.is_running() and (reach.at - place).length() < radius { return reach }
  }

  none
}

pub fn Ditches.age(edit self, years: Int) {
  claim identical(@scars, old @scars) and @is_no_more_than(old self)

  for _, edit reach in @reaches {
    if not reach.is_running() { reach.idle_years += years }
  }
}

// Forgets each reach that has grown over, and keeps a scar for those that were dammed.
pub fn Ditches.bury(edit self, year: Int, is_buried: fn(Cell, Reach) -> Bool) {
  claim if (old self).are_dams_tight() { @are_dams_tight() }
  claim @is_no_more_than(old self)

  // A new scar is left only where a dammed reach was, and is dated from when that lay still.
  claim every cell, scar in @scars {
    (old @scars).get(cell) == scar
      or ((old @reaches).get(cell) is some(reach)
        and reach.is_dammed
        and scar.from_year == year - reach.idle_years
        and scar.to_year == year)
  }

  for cell, reach in @reaches {
    if reach.is_dammed and is_buried(cell, reach) {
      @scars[cell] = Scar { from_year: year - reach.idle_years, to_year: year }
    }
  }

  @seal_mouths(is_buried)
  @forget(is_buried)
}

// Ditch on the grass leaves no scar, and its dam goes with it, so the reach behind has to remember.
fn Ditches.seal_mouths(edit self, is_buried: fn(Cell, Reach) -> Bool) {
  var closed = Set<Cell>()
  for cell, reach in @reaches {
    if not reach.is_in_wallow and is_buried(cell, reach) { closed.add(cell) }
  }

  if closed.is_empty() { return }
  for cell, edit reach in @reaches {
    if reach.is_dammed and around(cell).any(near => closed.has(near)) { reach.is_sealed = true }
  }
}

// Forgets each reach that has gone, and each dam that no longer has any ditch beside it.
pub fn Ditches.forget(edit self, is_gone: fn(Cell, Reach) -> Bool) {
  claim if (old self).are_dams_tight() { @are_dams_tight() }
  claim identical(@scars, old @scars) and @is_no_more_than(old self)

  before = @reaches.size
  @reaches.retain((cell, reach) => not is_gone(cell, reach))
  if @reaches.size == before { return }
  @dams.retain((cell, _) => around(cell).any(near => @reaches.has(near)))
  @trace_water()
}

// A reach runs if open ditch joins it both to the wallow and to the leaky ground outside.
fn Ditches.trace_water(edit self) {
  claim @are_dams_tight() and @reaches.size == old @reaches.size
  claim identical(@dams, old @dams) and identical(@scars, old @scars)

  from_wallow = @distances(reach => reach.is_in_wallow)
  from_outside = @distances(reach => not reach.is_in_wallow)
  for cell, edit reach in @reaches {
    reach.course = match (from_outside.get(cell), from_wallow.get(cell)) {
      (some(outside), some(wallow)) => outside - wallow
      else => none
    }

    if reach.is_running() { (reach.idle_years, reach.is_sealed) = (0, false) }
  }

  @trace_dams()
}

// A dam holds back all the still ditch that's joined to it. The shallows or the grass by a dam
// often grow over first, and then their scar or seal holds back the rest.
fn Ditches.trace_dams(edit self) {
  held = @distances_through(
    cell => @reaches.has(cell) and not @is_running(cell),
    reach => reach.is_sealed
      or around(cell_under(reach.at)).any(near => @dams.has(near) or @scars.has(near)),
  )

  for cell, edit reach in @reaches { reach.is_dammed = reach.is_in_wallow and held.has(cell) }
}

// How many cells of open ditch lie between each reach and the nearest start, if any joins them.
fn Ditches.distances(self, is_start: fn(Reach) -> Bool) -> Map<Cell, Int> {
  @distances_through(cell => @is_open(cell), is_start)
}

fn Ditches.distances_through(
  self,
  can_pass: fn(Cell) -> Bool,
  is_start: fn(Reach) -> Bool,
) -> Map<Cell, Int> {
  claim every cell, _ in result { can_pass(cell) }

  var distances = Map<Cell, Int>(), waiting = Deque<(Cell, Int)>()
  for cell, reach in @reaches {
    if is_start(reach) { waiting.push_back((cell, 0)) }
  }

  while waiting.pop_front() is some((cell, distance)) {
    if distances.has(cell) or not can_pass(cell) { continue }
    distances[cell] = distance
    for near in around(cell) { waiting.push_back((near, distance + 1)) }
  }

  distances
}

// A dam blocks the cells around it too, or water would slip past its corner.
fn Ditches.is_open(self, cell: Cell) -> Bool {
  @reaches.has(cell) and not around(cell).any(near => @dams.has(near))
}

// A cell and its eight neighbors.
fn around(cell: Cell) -> List<Cell> {
  List.filled_by(9, k => beside(cell, i16(k % 3 - 1), i16(k / 3 - 1)))
}
