// What the guide tells the visitor, which depends on how the bog is doing.
import ./rules/bog { Bog }
import ./rules/core { Core }
import ./rules/grid { cell_count, meter, millimeter }
import ./rules/peat { years_per_step }
import ./rules/weather { Rainfall, is_drought }

pub table Chapter | title: Str                  | text: Str {
  meadow          | "A dry meadow."             | "Rain soaks straight through it. Drag to dig a wallow that will hold water."
  cramped         | "A small wallow."           | "It drains too easily to hold up a dome. Dig it wider."
  pond            | "A muddy hollow."           | "Rain is filling it. Dead plants hardly rot under water, so they pile up as peat."
  fen             | "The pond is closing."      | "Sedge has built the peat up to the brim, and bog moss is moving in."
  low             | "A low bog."                | "Its peat hasn't risen into a dome. That takes centuries, a wide wallow and plenty of rain."
  rising          | "The bog rises."            | "Peat holds the rain like a sponge, so the water climbs with it. Click to pull up a core."
  dome            | "A raised bog."             | "Its pools now stand meters above the meadow. What would a ditch do? Cut one and see."
  stalled         | "The bog has stalled."      | "For now its peat rots as fast as it grows. More rain or a wider wallow would lift it."
  lost_dome       | "The dome is lost."         | "Its peat has rotted or been dug away. In time, rain can bring it back, pools and all."
  lost_pools      | "The high pools have gone." | "None now stands 2 m above the meadow. Enough rain can bring them back."
  parched         | "Drought."                  | "A bog lives on rain alone. As the water sinks, the peat above it rots."
  drained         | "Drained."                  | "Peat above the water rots back into the air, and the dome slumps. Drag Dam along the ditch."
  drained_low     | "Drained."                  | "Water is running out of the wallow, and peat can't build up without it. Drag Dam along the ditch."
  leaking         | "Still leaking."            | "Water is running out past your dams. Dam the ditch wherever it glints."
  mending         | "Dammed."                   | "The water is coming back, and moss will follow it. Mending takes centuries."
  mended          | "Mended."                   | "Moss has buried the ditch. Pull a core there, and look for the missing years."
  mended_whole    | "Mended."                   | "Moss has buried the ditch. Pull a core there, and read its layers."
}

// A wallow of fewer cells than this never grows much of a dome.
const least_wallow = 700

// A few cells of ditch below the last dam do little harm.
const least_drain = 6

// The bog's summit passes these heights as it becomes a fen, a low dome and a full one.
const fen_height = 300 * millimeter
const low_dome_height = 1200 * millimeter
const full_dome_height = 3300 * millimeter

// What has happened so far, which tells a bog that has lost something from one that never had it.
// `peak` is the highest that it has ever risen, in micrometers. `has_stalled` is whether a step has
// ever gained no peat while the summit was as high as a fen's.
pub type Story {
  pub readonly peak: Int = 0,
  pub readonly had_high_pools: Bool = false,
  pub readonly has_stalled: Bool = false,
}

pub fn Story.new() -> Story { Story {} }

pub fn Story.follow(edit self, bog: Bog) {
  // Peat grows only in steps, but a pool can come and go between two of them.
  if bog.year % years_per_step == 0 {
    summit = bog.height()
    @peak = max(@peak, summit)
    @has_stalled = @has_stalled or (summit >= fen_height and bog.gains.sum() <= 0)
  }

  @had_high_pools = @had_high_pools or bog.has_high_pools()
}

// Whether a scar has peat from the years when it grew over, and moss.
spec fn has_buried_ditch(bog: Bog) -> Bool {
  any cell, scar in bog.ditches.scars {
    layers = bog.columns[cell].layers
    layers.any(layer => layer.carbon > 0 and scar.from_year < layer.first_year <= scar.to_year)
      and layers.any(
        layer => layer.carbon > 0
          and layer.first_year > scar.from_year
          and layer.plant is :green_moss | :red_moss
      )
  }
}

// Whether a running ditch has water at or above its bed, or carried some off in the last year.
spec fn has_wet_ditch(bog: Bog) -> Bool {
  any cell, reach in bog.ditches.reaches {
    to_bed = max(bog.meadow[cell] - 300_000 - bog.water.floors[cell], 1)
    reach.course is not none and (bog.water.depths[cell] >= to_bed or bog.outflows[cell] > 0)
  }
}

// The claims are the README's rules, with its own numbers.
pub fn Story.chapter(self, bog: Bog, rainfall: Rainfall) -> Chapter {
  spec height = bog.height()
  spec has_pool = bog.has_high_pools()
  spec reaches = bog.ditches.reaches
  spec dug = range_list(0, cell_count).count(cell => bog.water.floors[cell] < bog.meadow[cell])
  spec is_draining = (rainfall > 50 or has_wet_ditch(bog))
    and reaches.count((_, reach) => reach.is_in_wallow and reach.course is not none) >= 6
  spec is_dammed = reaches.any((_, reach) => reach.is_dammed)
  spec is_left_alone = dug > 0 and not is_draining and rainfall > 50 and not is_dammed
  spec has_room = is_left_alone and (dug >= 700 or @had_high_pools)
  spec has_shrunk = @peak >= 1_200_000 and height * 3 < @peak * 2 and height < 2_500_000
  spec is_whole = has_room and (has_pool or not (has_shrunk or @had_high_pools))
  spec is_healed = has_buried_ditch(bog) and reaches.count((_, reach) => reach.is_in_wallow) < 6

  // A bare meadow, a running ditch, a drought and a dam come first, and then a small wallow.
  claim (result == :meadow) == (dug == 0)
  claim (result is :drained | :drained_low | :leaking) == (dug > 0 and is_draining)
  claim (result == :parched) == (dug > 0 and not is_draining and rainfall <= 50)
  claim (result == :mending) == (dug > 0 and not is_draining and rainfall > 50 and is_dammed)
  claim (result == :cramped) == (is_left_alone and not has_room)

  // Dams are said to leak only if one is in the wallow or holds back ditch there, and only a dome
  // is said to slump.
  claim if dug > 0 and is_draining {
    has_dam = any cell, _ in bog.ditches.dams {
      bog.water.floors[cell] < bog.meadow[cell] or bog.ditches.holds_back(cell)
    }

    (result == :leaking) == has_dam
      and (result == :drained) == (not has_dam and height >= 1_200_000)
  }

  // Next comes what it has lost, and then a mended ditch, which takes the place of a raised bog.
  claim (result == :lost_dome) == (has_room and not has_pool and has_shrunk)
  claim (result == :lost_pools)
    == (has_room and not has_pool and not has_shrunk and @had_high_pools)
  claim (result is :mended | :mended_whole) == (is_whole and is_healed)
  claim (result == :dome) == (is_whole and not is_healed and has_pool and @peak >= 3_300_000)

  // A pond is closing, or a bog rising, only while it gains peat.
  claim if result is :fen | :rising {
    bog.gains.sum() > 0 and (result == :fen) == (@peak < 1_200_000)
  }

  claim if result == :stalled { bog.gains.sum() <= 0 }
  claim if result is :pond | :fen | :low | :rising | :stalled {
    (result == :pond) == (height < 300_000)
  }

  // A bog that has stalled is called low until it first reaches 1.2 m, and never a closing pond.
  claim if result is :fen | :low | :rising | :stalled {
    (result == :low) == (@has_stalled and @peak < 1_200_000)
  }

  claim if @has_stalled { result != :fen }

  // Nobody is sent to look for missing years unless a core from a scar marks some.
  claim if result == :mended {
    any cell, _ in bog.ditches.scars {
      if Core.pull(bog, cell).seam() returns seam { seam is not none }
    }
  }

  // Whatever the rules say, a bog is called raised only while open water stands 2 m above the
  // meadow, and a dome that stands 2.5 m high anywhere is never called lost.
  claim if result == :dome {
    any cell in 0..cell_count {
      bog.water.level(cell) > bog.surface(cell)
        and bog.water.level(cell) >= bog.meadow[cell] + 2 * meter
    }
  }

  claim if result == :lost_dome {
    every cell in 0..cell_count { bog.surface(cell) < bog.meadow[cell] + 2500 * millimeter }
  }

  // With no rain, no water on the map and none lately gone, none is said to be running out.
  claim if rainfall == 0 and result is :drained | :drained_low | :leaking {
    any cell in 0..cell_count { bog.water.depths[cell] > 0 or bog.outflows[cell] > 0 }
  }

  var wallow = 0
  for cell in 0..cell_count {
    if bog.is_dug(cell) { wallow += 1 }
  }

  draining = bog.ditches.reaches.count((_, reach) => reach.is_in_wallow and reach.is_running())
  summit = bog.height()
  if wallow == 0 { return :meadow }
  if draining >= least_drain and not bog.are_ditches_dry(rainfall) {
    if bog.ditches.dams.any((cell, _) => bog.is_dug(cell) or bog.ditches.holds_back(cell)) {
      return :leaking
    }

    return if summit < low_dome_height { :drained_low } else { :drained }
  }

  if is_drought(rainfall) { return :parched }
  if bog.ditches.reaches.any((_, reach) => reach.is_dammed) { return :mending }
  if wallow < least_wallow and not @had_high_pools { return :cramped }

  has_high_pools = bog.has_high_pools()
  if not has_high_pools and @has_lost_dome(summit) { return :lost_dome }
  if not has_high_pools and @had_high_pools { return :lost_pools }
  if is_mended(bog) {
    return if shows_missing_years(bog) { :mended } else { :mended_whole }
  }

  if has_high_pools and @peak >= full_dome_height { return :dome }
  if summit < fen_height { return :pond }
  if @has_stalled and @peak < low_dome_height { return :low }
  if bog.gains.sum() <= 0 { return :stalled }
  if @peak < low_dome_height { :fen } else { :rising }
}

// Dry spells take a little off any dome, and a tall one can lose half and still be a dome.
fn Story.has_lost_dome(self, summit: Int) -> Bool {
  @peak >= low_dome_height and summit * 3 < @peak * 2 and summit < 2500 * millimeter
}

// An old scar doesn't count while a newer ditch lies open.
fn is_mended(bog: Bog) -> Bool {
  bog.ditches.reaches.count((_, reach) => reach.is_in_wallow) < least_drain
    and bog.ditches.scars.any((cell, _) => bog.is_mended(cell))
}

// A ditch through a young pond may have cost no peat. A later break isn't the ditch's doing.
fn shows_missing_years(bog: Bog) -> Bool {
  bog.ditches.scars.any((cell, scar) => {
    Core.pull(bog, cell).seam() is some(seam) and seam.gap.from_year <= scar.from_year
  })
}
