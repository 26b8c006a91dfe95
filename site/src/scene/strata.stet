// The colors of peat, and the layers along one row of cells, lined up by date.
import shading { Rgb, mix, random, srgb }
import ../rules/bog { Bog }
import ../rules/grid { Cell, cell_at, in_meters }
import ../rules/peat { Layer, Plant, years_per_layer }
import ../rules/weather

pub const band_count = 64

table fresh_color(plant: Plant) -> Rgb {
  :sedge      => srgb(0x6e6134)
  :green_moss => srgb(0xa07c3e)
  :red_moss   => srgb(0x9e4a2e)
  :heather    => srgb(0x4a3034)
}

// Peat darkens as it rots. The layers of a wet spell are paler, and each date has a shade of its
// own, so that a layer can be followed across the bog.
pub fn color_of(layer: Layer) -> Rgb {
  unrotted = F32(layer.carbon) / F32(max(layer.laid, 1))
  date = max(layer.first_year, 0) / years_per_layer
  shade = weather.wetness(date * years_per_layer) * 0.5 + random(date) * 0.3 + F32(date % 2) * 0.3
  fresh_color(layer.plant) * mix(0.25, 1, unrotted) * (0.3 + shade)
}

// All of a cell's peat from one span of years. `top` is in meters.
pub data Band { top: F32, color: Rgb }
pub Band is vector

// The bands of a row, oldest first, with all of each band's cells together.
pub fn bands_along(bog: Bog, row: Int) -> List<Band> {
  claim result.size == band_count * grid.width

  // However old the bog is, the last band reaches just to its surface.
  claim every x in 0..grid.width {
    top = result[(band_count - 1) * grid.width + x].top
    identical(top, in_meters(bog.surface(cell_at(x, row))))
  }

  years = years_per_band(bog.year)
  stacks = List.filled_by(grid.width, x => strata_in(bog, cell_at(x, row), years))
  List.filled_by(band_count * grid.width, k => {
    Stratum { top, color } = stacks[k % grid.width][k / grid.width]
    Band { top: in_meters(top), color }
  })
}

// Bands get longer as the bog ages, but no longer than they must to reach this year.
fn years_per_band(year: Size) -> Int {
  claim year < result * band_count and result % years_per_layer == 0
  claim result == years_per_layer or result * band_count <= 2 * year

  var years = years_per_layer
  while years * band_count <= year { years *= 2 }
  years
}

// A band whose `top` is still in whole micrometers.
data Stratum { top: Int, color: Rgb }

// How much of a layer grew before this year, if it grew evenly.
spec fn part_before(layer: Layer, year: Int) -> Int {
  if layer.first_year >= year { return 0 }
  if layer.last_year < year { return layer.carbon }
  layer.carbon * (year - layer.first_year) / (layer.last_year + 1 - layer.first_year)
}

spec fn peat_before(layers: [Layer], year: Int) -> Int {
  layers.sum(layer => part_before(layer, year))
}

// Since layers are in order, only one of them can span a year.
proof fn one_layer_spans(layers: [Layer], at: Int, year: Int) {
  require peat.is_oldest_first(layers) and 0 <= at <= layers.size
  require every k in 0..at { layers[k].last_year < year }
  require at == layers.size or layers[at].last_year >= year
  claim peat_before(layers, year)
    == peat.carbon_in(layers[..at])
      + if at < layers.size { part_before(layers[at], year) } else { 0 }

  if layers.size > 0 {
    one_layer_spans(layers[..layers.size - 1], min(at, layers.size - 1), year)
  }
}

fn strata_in(bog: Bog, cell: Cell, years: Int) -> List<Stratum> {
  proved require bog.year < years * band_count
  claim result.size == band_count and result[band_count - 1].top == bog.surface(cell)

  // Under the top of each band lies all the peat that's older than its end, and no more.
  claim every k, stratum in result {
    stratum.top == bog.water.floors[cell] + peat_before(bog.columns[cell].layers, (k + 1) * years)
  }

  layers = bog.columns[cell].layers
  var strata = List<Stratum>(), next = 0
  var whole = Stratum { top: bog.water.floors[cell], color: fresh_color(:sedge) * 0.4 }
  for k in 1..=band_count {
    invariant 0 <= next <= layers.size and strata.size == k - 1
    invariant whole.top == bog.water.floors[cell] + peat.carbon_in(layers[..next])
    invariant every at in 0..next { layers[at].last_year < k * years }

    while layers.get(next) is some(layer) and layer.last_year < k * years {
      invariant whole.top == bog.water.floors[cell] + peat.carbon_in(layers[..next])

      whole = Stratum { top: whole.top + layer.carbon, color: color_of(layer) }
      next += 1
    }

    proof one_layer_spans(layers, next, k * years)
    strata.push(
      if layers.get(next) is some(layer) { with_start_of(whole, layer, k * years) } else { whole }
    )
  }

  proof one_layer_spans(layers, layers.size, band_count * years)
  strata
}

// A layer that was made by joining others may run on past the end of a band.
fn with_start_of(below: Stratum, layer: Layer, end_year: Int) -> Stratum {
  claim if layer.last_year >= end_year { result.top == below.top + part_before(layer, end_year) }

  if layer.first_year >= end_year { return below }
  share = layer.carbon * (end_year - layer.first_year) / (layer.last_year + 1 - layer.first_year)
  Stratum { top: below.top + share, color: color_of(layer) }
}
