// The peat under one cell of the map: a stack of dated layers, and the account of their carbon.
// Other modules can change a Column only through the methods here, so its rules hold whatever they
// do.

// A cell is 5 m square and a cubic meter of peat holds 40 kg of carbon, so a gram of carbon is one
// micrometer of peat. The same number is therefore a weight and a thickness.
pub type Grams = Size

pub const years_per_step = 5
pub const years_per_layer = 50
pub const max_layers = 64

// A shorter break in the peat than this isn't worth telling.
const least_gap_years = 100

// Dry peat loses one part in `dry_rot` at each step. Any peat loses one part in `slow_rot` over
// `turns` steps, which is 64 times slower.
const dry_rot = 25
const slow_rot = 160
const turns = 10

type Turn = Int where 0 <= it < turns

pub type Plant = sedge | green_moss | red_moss | heather

// There's peat from each of these years, and none from between them.
pub data Gap { from_year: Int, to_year: Int }

pub fn Gap.years(self) -> Int { @to_year - @from_year }

// `laid` is all the carbon that the layer was ever given, and `carbon` is what's left of it. If
// it was made by joining others, `gap` is the longest that lay between them.
pub data Layer {
  first_year: Int,
  last_year: Int,
  plant: Plant,
  laid: Grams,
  carbon: Grams,
  gap: Gap? = none,
} where first_year <= last_year

pub fn gap_between(lower: Layer, upper: Layer) -> Gap? {
  gap = Gap { from_year: lower.last_year, to_year: upper.first_year }
  if gap.years() >= least_gap_years { gap } else { none }
}

// The layers run from the bottom up.
pub type Column {
  pub readonly layers: List<Layer> = [],
  pub readonly taken: Grams = 0,
  pub readonly stored: Grams = 0,
  pub readonly released: Grams = 0,
  turn: Turn = 0,
}
  // Carbon taken from the air equals what is stored plus what has been released.
  claim @taken == @stored + @released
  claim @stored == carbon_in(@layers)
  // Older layers lie beneath younger ones.
  claim is_oldest_first(@layers)
  claim @layers.size <= max_layers
  // A gap that a layer remembers is a century or more of its own years.
  claim @layers.all(has_true_gap)

pub spec fn carbon_in(layers: [Layer]) -> Int { layers.sum(layer => layer.carbon) }

pub spec fn is_oldest_first(layers: [Layer]) -> Bool {
  every upper in 0..layers.size {
    every lower in 0..upper { layers[lower].last_year < layers[upper].first_year }
  }
}

pub spec fn has_true_gap(layer: Layer) -> Bool {
  gap = layer.gap else return true
  layer.first_year <= gap.from_year and gap.from_year + 100 <= gap.to_year <= layer.last_year
}

pub fn Column.new() -> Column { Column {} }

// The date of the youngest peat, or 0 if there's none.
pub spec fn last_year_in(layers: [Layer]) -> Int { layers.last()?.last_year else 0 }

// ## Growing

// Lays a step's dead plants on top, with carbon that they took from the air.
pub fn Column.grow(edit self, year: Size, plant: Plant, carbon: Grams) {
  claim @taken == old @taken + carbon and @released == old @released
  claim if carbon == 0 { identical(self, old self) }

  // The new peat lies on top, and carries its date.
  claim if carbon > 0 { @layers[@layers.size - 1].last_year >= year }
  claim if carbon > 0 and last_year_in(old @layers) <= year {
    last_year_in(@layers) == year and @layers[@layers.size - 1].carbon >= carbon
  }

  // If it starts a new layer, that's named for its plant.
  claim if carbon > 0 and last_year_in(old @layers) / 50 < year / 50 {
    @layers.last() == Layer { first_year: year, last_year: year, plant, laid: carbon, carbon }
  }

  if carbon == 0 { return }
  @taken += carbon
  @stored += carbon
  top = @layers.size - 1
  fresh = Layer { first_year: year, last_year: year, plant, laid: carbon, carbon }
  if top >= 0 and year / years_per_layer <= @layers[top].last_year / years_per_layer {
    @layers[top] = joined(@layers[top], fresh)
  } else {
    if @layers.size == max_layers { join_thinnest(edit @layers) }
    @layers.push(fresh)
  }
}

fn joined(lower: Layer, upper: Layer) -> Layer {
  Layer {
    first_year: lower.first_year,
    last_year: max(lower.last_year, upper.last_year),
    plant: if lower.carbon > upper.carbon { lower.plant } else { upper.plant },
    laid: lower.laid + upper.laid,
    carbon: lower.carbon + upper.carbon,
  }
}

// Two thin neighbors become one layer, so that a bog can run for ever in the same memory.
fn join_thinnest(edit layers: List<Layer>) {
  proved require layers.size >= 2 and is_oldest_first(layers)
  claim layers.size == old layers.size - 1 and is_oldest_first(layers)
  claim carbon_in(layers) == carbon_in(old layers)
  claim if (old layers).all(has_true_gap) { layers.all(has_true_gap) }
  claim layers[layers.size - 1].last_year == (old layers)[layers.size].last_year
    or ((old layers)[layers.size].carbon == 0
      and identical(layers[..], (old layers)[..layers.size]))

  var thinnest = 0
  for at in 1..layers.size - 1 {
    if pair_at(layers, at) < pair_at(layers, thinnest) { thinnest = at }
  }

  upper = layers.remove(thinnest + 1)
  layers[thinnest] = joined_with_gap(layers[thinnest], upper)
}

// The length of the gap that a layer remembers, in years.
spec fn remembered(layer: Layer) -> Int {
  if layer.gap is some(gap) { max(gap.to_year - gap.from_year, 0) } else { 0 }
}

// Joining mustn't hide missing years. So a layer that has rotted away takes its dates with it, and
// a gap between the two is remembered.
fn joined_with_gap(lower: Layer, upper: Layer) -> Layer {
  spec between = upper.first_year - lower.last_year

  claim if lower.carbon == 0 or upper.carbon == 0 {
    result == if upper.carbon == 0 { lower } else { upper }
  } else {
    remembered(result)
      == max(max(remembered(lower), remembered(upper)), if between >= 100 { between } else { 0 })
  }

  if upper.carbon == 0 { return lower }
  if lower.carbon == 0 { return upper }
  Layer {
    ..joined(lower, upper),
    gap: longer(longer(lower.gap, gap_between(lower, upper)), upper.gap),
  }
}

// Of equals, this is the upper.
fn longer(lower: Gap?, upper: Gap?) -> Gap? {
  if (lower?.years() else 0) > (upper?.years() else 0) { lower } else { upper }
}

fn pair_at(layers: [Layer], at: Int) -> Int { layers[at].carbon + layers[at + 1].carbon }

// ## Rotting

// Whether `after` is the same layer, less this much carbon.
spec fn has_lost(before: Layer, after: Layer, loss: Int) -> Bool {
  after.carbon == before.carbon - loss
    and identical(after, Layer { ..before, carbon: after.carbon })
}

// How much of a layer lies above the water.
spec fn dry_part(layers: [Layer], at: Int, water: Int) -> Int {
  require 0 <= at < layers.size

  min(max(carbon_in(layers[..at + 1]) - water, 0), layers[at].carbon)
}

// What a layer loses in one step: a twenty-fifth of its dry part, and a 160th of the rest if its
// turn has come.
spec fn loss_of(column: Column, at: Int, water: Int) -> Int {
  require 0 <= at < column.layers.size

  quick = (dry_part(column.layers, at, water) + 24) / 25
  quick + if at % 10 == column.turn { (column.layers[at].carbon - quick) / 160 } else { 0 }
}

// All that a column loses in one step.
pub spec fn rot_due(column: Column, water: Int) -> Int {
  range_list(0, column.layers.size).sum(at => loss_of(column, at, water))
}

// The rot of one step. The water stands `water` micrometers above the column's foot.
pub fn Column.rot(edit self, water: Size) {
  spec before = old self
  spec dry = max(before.stored - water, 0)

  claim @taken == before.taken and @released == before.released + rot_due(before, water)
  claim @layers.size == before.layers.size
  claim every k in 0..@layers.size {
    has_lost(before.layers[k], @layers[k], loss_of(before, k, water))
  }

  // Whatever stands above the water loses at least a twenty-fifth.
  claim (before.stored - @stored) * 25 >= dry

  // What lies beneath it is touched by nothing but the slow rot.
  claim @stored * 160 >= (before.stored - dry) * 159

  @rot_in_air(water)
  @rot_slowly()
}

// The quick rot of one step.
pub fn Column.rot_in_air(edit self, water: Size) {
  spec before = old @layers

  claim @taken == old @taken and @layers.size == before.size

  // Each layer loses a twenty-fifth of what it has above the water, and nothing beneath.
  claim every k in 0..before.size {
    has_lost(before[k], @layers[k], (dry_part(before, k, water) + 24) / 25)
  }

  // The peat never rots away to below the water, and what's above it can't stay as it is.
  claim @stored >= min(old @stored, water)
  claim (old @stored - @stored) * 25 >= old @stored - water

  var at = @layers.size, top = @stored, lost = 0
  while top > water {
    invariant 0 <= at <= @layers.size == before.size and top == carbon_in(before[..at])
    invariant 0 <= lost <= max(@stored - max(top, water), 0) <= lost * 25

    // The layers beneath `at` haven't been touched.
    invariant every k in 0..at { identical(@layers[k], before[k]) }

    // Those from there up have rotted.
    invariant every k in at..before.size {
      has_lost(before[k], @layers[k], (dry_part(before, k, water) + 24) / 25)
    }

    at -= 1
    loss = min(top - water, @layers[at].carbon).ceil_div(dry_rot)
    top -= @layers[at].carbon
    @layers[at].carbon -= loss
    lost += loss
  }

  @stored -= lost
  @released += lost
}

// The slow rot of one step, which goes on even under water. Layers take turns, since visiting them
// all at each step would be most of the work of running a bog.
pub fn Column.rot_slowly(edit self) {
  spec before = old @layers

  claim @taken == old @taken and @layers.size == before.size

  // Each layer has a turn once in ten steps, and then loses a 160th.
  claim @turn == (old @turn + 1) % 10
  claim every k in 0..before.size {
    has_lost(before[k], @layers[k], if k % 10 == old @turn { before[k].carbon / 160 } else { 0 })
  }

  claim old @stored * 159 <= @stored * 160 <= old @stored * 160

  for at in @turn..@layers.size by turns {
    invariant at % 10 == @turn
    invariant 0 <= (old @stored - @stored) * 160 <= carbon_in(before[..min(at, before.size)])
    invariant every k in at..before.size { identical(@layers[k], before[k]) }

    loss = @layers[at].carbon / slow_rot
    @layers[at].carbon -= loss
    @stored -= loss
    @released += loss
  }

  @turn = (@turn + 1) % turns
}

// ## Cutting

// Digs peat off the top until only `keep` is left. What's dug out dries and returns to the air.
pub fn Column.cut_to(edit self, keep: Grams) {
  claim @stored == min(old @stored, keep) and @taken == old @taken

  // What's left is the oldest peat. Only its top layer may be thinner than it was.
  claim @layers.size <= old @layers.size
  claim every k, layer in @layers {
    was = (old @layers)[k]
    has_lost(was, layer, if k == @layers.size - 1 { max(was.carbon - layer.carbon, 0) } else { 0 })
  }

  while @stored > keep {
    top = @layers.size - 1
    spoil = min(@layers[top].carbon, @stored - keep)
    @stored -= spoil
    @released += spoil
    if spoil == @layers[top].carbon { @layers.truncate(top) } else { @layers[top].carbon -= spoil }
  }
}
