// A sample of one cell's peat, as it was in the year that it was pulled up.
import ./bog { Bog }
import ./grid { Cell, meter }
import ./peat { Column, Gap, Layer, Plant }

// A shorter core than this doesn't fill its tray.
const shortest_tray = 2 * meter

// The share of the tray that's kept clear beside a date, and beside the two lines of a seam's mark.
const date_room: F32 = 0.11
const seam_room: F32 = 0.14

// `headroom` is how many micrometers it falls short of a taller core that stands beside it.
pub data Core { cell: Cell, year: Int, column: Column, living: Plant = :sedge, headroom: Size = 0 }

pub fn Core.pull(bog: Bog, cell: Cell) -> Core {
  claim identical(result.column, bog.columns[cell]) and result.year == bog.year

  Core { cell, year: bog.year, column: bog.columns[cell], living: bog.covers[cell].main_plant() }
}

// Two cores of one cell, to stand side by side.
pub fn Core.pull_pair(bog: Bog, other: Bog, cell: Cell) -> (Core, Core) {
  claim identical(result.0.column, bog.columns[cell]) and result.0.year == bog.year
  claim identical(result.1.column, other.columns[cell]) and result.1.year == other.year

  // Their feet are level, and the taller one starts at the top of the tray.
  claim result.0.headroom + result.0.column.stored == result.1.headroom + result.1.column.stored
  claim result.0.headroom == 0 or result.1.headroom == 0

  var first = Core.pull(bog, cell), second = Core.pull(other, cell)
  first.headroom = max(second.column.stored - first.column.stored, 0)
  second.headroom = max(first.column.stored - second.column.stored, 0)
  (first, second)
}

// A layer, and the micrometers of peat that lie above it.
pub data Stripe { layer: Layer, depth: Int }

// The layers from the surface down.
pub fn Core.stripes(self) -> List<Stripe> {
  claim result.size == @column.layers.size

  // Each stripe starts where the one above it ends.
  claim result.is_empty() or result[0].depth == 0
  claim every k in 1..result.size {
    result[k].depth == result[k - 1].depth + result[k - 1].layer.carbon
  }

  // Older layers always lie beneath younger ones.
  claim every lower in 0..result.size {
    every upper in 0..lower {
      result[lower].layer.last_year < result[upper].layer.first_year
    }
  }

  claim every k in 0..result.size { result[k].layer == @column.layers[result.size - 1 - k] }

  var stripes = List<Stripe>(), depth = 0
  for layer in reverse @column.layers {
    stripes.push(Stripe { layer, depth })
    depth += layer.carbon
  }

  stripes
}

// Where a depth is shown, from 0 at the top of the tray to 1 at its bottom. There's room above
// the peat for its plants, and below it for some clay.
pub fn Core.share_down(self, depth: Int) -> F32 {
  0.05 + 0.88 * F32(@headroom + depth) / F32(max(@headroom + @column.stored, shortest_tray))
}

// Where years are missing, and the micrometers of peat that lie above them.
pub data Seam { gap: Gap, depth: Int }

// Whether two layers still hold peat, and any between them have rotted away.
spec fn are_touching(layers: [Layer], lower: Int, upper: Int) -> Bool {
  require 0 <= lower < upper < layers.size

  layers[lower].carbon > 0
    and layers[upper].carbon > 0
    and every k in lower + 1..upper { layers[k].carbon == 0 }
}

// Whether no peat is dated inside a gap.
spec fn is_bare(layers: [Layer], gap: Gap) -> Bool {
  layers.all(layer => layer.carbon == 0 or not gap.from_year < layer.first_year < gap.to_year)
}

// Whether a gap has peat from each of its ends, or a joined layer remembers it.
spec fn is_bounded(layers: [Layer], gap: Gap) -> Bool {
  layers.any(layer => layer.carbon > 0 and layer.gap == gap)
    or (layers.any(layer => layer.carbon > 0 and layer.last_year == gap.from_year)
      and layers.any(layer => layer.carbon > 0 and layer.first_year == gap.to_year))
}

// The longer gap is the one to mark, and of equals the later, which lies uppermost.
spec fn is_no_worse(gap: Gap, other: Gap) -> Bool {
  (years, other_years) = (gap.to_year - gap.from_year, other.to_year - other.from_year)
  years > other_years or (years == other_years and gap.from_year >= other.from_year)
}

// The seam that the tray marks. A layer that has rotted away to nothing is among the missing.
pub fn Core.seam(self) -> Seam? {
  spec layers = @column.layers

  // A century with no peat is marked, unless another gap comes first.
  claim every upper in 0..layers.size {
    every lower in 0..upper {
      gap = Gap { from_year: layers[lower].last_year, to_year: layers[upper].first_year }
      if are_touching(layers, lower, upper) and gap.to_year - gap.from_year >= 100 {
        result is some(seam) and is_no_worse(seam.gap, gap)
      }
    }
  }

  // So is one that a joined layer remembers.
  claim every layer in layers {
    if layer.carbon > 0 and layer.gap is some(gap) {
      result is some(seam) and is_no_worse(seam.gap, gap)
    }
  }

  // Nothing else is marked: it spans a century or more, with peat at each end and none inside.
  claim if result is some(seam) {
    seam.gap.to_year - seam.gap.from_year >= 100
      and is_bounded(layers, seam.gap)
      and is_bare(layers, seam.gap)
  }

  longest_seam(@stripes().filter(stripe => stripe.layer.carbon > 0))
}

// The seam at the top of a stripe, however few years it spans.
spec fn seam_over(stripes: [Stripe], at: Int) -> Seam {
  require 1 <= at < stripes.size

  Seam {
    gap: Gap { from_year: stripes[at].layer.last_year, to_year: stripes[at - 1].layer.first_year },
    depth: stripes[at].depth,
  }
}

fn longest_seam(stripes: [Stripe]) -> Seam? {
  proved require stripes.all(stripe => peat.has_true_gap(stripe.layer))
  proved require every lower in 0..stripes.size {
    every upper in 0..lower {
      stripes[lower].layer.last_year < stripes[upper].layer.first_year
    }
  }

  // Wherever a century or more is missing there's a mark, on a gap that's at least as long.
  claim every at in 1..stripes.size {
    gap = seam_over(stripes, at).gap
    if gap.to_year - gap.from_year >= 100 { result is some(seam) and is_no_worse(seam.gap, gap) }
  }

  // That goes for the gap inside a joined layer too.
  claim every stripe in stripes {
    if stripe.layer.gap is some(gap) and gap.to_year - gap.from_year >= 100 {
      result is some(seam) and is_no_worse(seam.gap, gap)
    }
  }

  // Nothing else is marked.
  claim if result is some(seam) {
    stripes.any(stripe => stripe.layer.gap == seam.gap)
      or (seam.gap.to_year - seam.gap.from_year >= 100
        and any at in 1..stripes.size { seam == seam_over(stripes, at) })
  }

  var longest: Seam? = none
  for at, stripe in stripes {
    if at > 0 {
      keep_longer(edit longest, peat.gap_between(stripe.layer, stripes[at - 1].layer), stripe.depth)
    }

    // Only thin layers are joined, so the middle is near enough.
    keep_longer(edit longest, stripe.layer.gap, stripe.depth + stripe.layer.carbon / 2)
  }

  longest
}

// Of equals, the first is kept.
fn keep_longer(edit longest: Seam?, found: Gap?, depth: Int) {
  gap = found else return
  if gap.years() > (longest?.gap.years() else 0) { longest = Seam { gap, depth } }
}

pub data Label { share_down: F32, layer: Layer }

// As many of the layers as there's room to name. They give way to the seam.
pub fn Core.labels(self) -> List<Label> {
  // Each date is that of some peat in the core, and they get older all the way down.
  claim every label in result { label.layer.carbon > 0 and @column.layers.has(label.layer) }
  claim every k in 1..result.size { result[k].layer.last_year < result[k - 1].layer.first_year }

  seam_down = @seam().map(seam => @share_down(seam.depth))
  var labels = List<Label>()
  for stripe in @stripes() {
    share_down = @share_down(stripe.depth + stripe.layer.carbon / 2)
    has_room = labels.last().map(above => share_down - above.share_down > date_room) else true
    is_clear = seam_down.map(down => (share_down - down).abs() > seam_room) else true
    if has_room and is_clear and stripe.layer.carbon > 0 {
      labels.push(Label { share_down, layer: stripe.layer })
    }
  }

  labels
}
