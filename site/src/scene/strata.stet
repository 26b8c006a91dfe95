// The colors of peat, and the layers along one row of cells, lined up by date.
import shading { Rgb, mix, random, srgb }
import ../rules/bog { Bog }
import ../rules/grid { Cell, cell_at, in_meters }
import ../rules/peat { Layer, Plant, years_per_layer }
import ../rules/weather

pub const band_count = 64

table fresh_color(plant: Plant) -> Rgb {
  :sedge      => srgb(0x6e6134)
  :green_moss => srgb(0xa07c3e)
  :red_moss   => srgb(0x9e4a2e)
  :heather    => srgb(0x4a3034)
}

// Peat darkens as it rots. The layers of a wet spell are paler, and each date has a shade of its
// own, so that a layer can be followed across the bog.
pub fn color_of(layer: Layer) -> Rgb {
  unrotted = F32(layer.carbon) / F32(max(layer.laid, 1))
  date = max(layer.first_year, 0) / years_per_layer
  shade = weather.wetness(date * years_per_layer) * 0.5 + random(date) * 0.3 + F32(date % 2) * 0.3
  fresh_color(layer.plant) * mix(0.25, 1, unrotted) * (0.3 + shade)
}

// All of a cell's peat from one span of years. `top` is in meters.
pub data Band { top: F32, color: Rgb }
pub Band is vector

// The bands of a row, oldest first, with all of each band's cells together.
pub fn bands_along(bog: Bog, row: Int) -> List<Band> {
  var years = years_per_layer
  while years * band_count <= bog.year { years *= 2 }

  stacks = List.filled_by(grid.width, x => bands_in(bog, cell_at(x, row), years))
  List.filled_by(band_count * grid.width, k => stacks[k % grid.width][k / grid.width])
}

fn bands_in(bog: Bog, cell: Cell, years: Int) -> List<Band> {
  layers = bog.columns[cell].layers
  var bands = List<Band>(), next = 0
  var band = Band { top: in_meters(bog.water.floors[cell]), color: fresh_color(:sedge) * 0.4 }
  for k in 1..=band_count {
    while layers.get(next) is some(layer) and layer.last_year < k * years {
      band = Band { top: band.top + in_meters(layer.carbon), color: color_of(layer) }
      next += 1
    }

    bands.push(
      if layers.get(next) is some(layer) { with_start_of(band, layer, k * years) } else { band }
    )
  }

  bands
}

// A layer that was made by joining others may run on past the end of a band.
fn with_start_of(band: Band, layer: Layer, end_year: Int) -> Band {
  if layer.first_year >= end_year { return band }
  share = F32(end_year - layer.first_year) / F32(layer.last_year + 1 - layer.first_year)
  Band { top: band.top + in_meters(layer.carbon) * share, color: color_of(layer) }
}
