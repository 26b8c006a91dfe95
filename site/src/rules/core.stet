// A sample of one cell's peat, as it was in the year that it was pulled up.
import ./bog { Bog }
import ./grid { Cell, meter }
import ./peat { Column, Gap, Layer, Plant }

// A shorter core than this doesn't fill its tray.
const shortest_tray = 2 * meter

// The share of the tray that's kept clear beside a date, and beside the two lines of a seam's mark.
const date_room: F32 = 0.11
const seam_room: F32 = 0.14

pub data Core { cell: Cell, year: Int, column: Column, living: Plant = :sedge }

pub fn Core.pull(bog: Bog, cell: Cell) -> Core {
  Core { cell, year: bog.year, column: bog.columns[cell], living: bog.covers[cell].main_plant() }
}

// A layer, and the micrometers of peat that lie above it.
pub data Stripe { layer: Layer, depth: Int }

// The layers from the surface down.
pub fn Core.stripes(self) -> List<Stripe> {
  claim result.size == @column.layers.size

  // Each stripe starts where the one above it ends.
  claim result.is_empty() or result[0].depth == 0
  claim every k in 1..result.size {
    result[k].depth == result[k - 1].depth + result[k - 1].layer.carbon
  }

  // Older layers always lie beneath younger ones.
  claim every lower in 0..result.size {
    every upper in 0..lower {
      result[lower].layer.last_year < result[upper].layer.first_year
    }
  }

  claim every k in 0..result.size { result[k].layer == @column.layers[result.size - 1 - k] }

  var stripes = List<Stripe>(), depth = 0
  for layer in reverse @column.layers {
    stripes.push(Stripe { layer, depth })
    depth += layer.carbon
  }

  stripes
}

// Where a depth is shown, from 0 at the top of the tray to 1 at its bottom. There's room above
// the peat for its plants, and below it for some clay.
pub fn Core.share_down(self, depth: Int) -> F32 {
  0.05 + 0.88 * F32(depth) / F32(max(@column.stored, shortest_tray))
}

// Where years are missing, and the micrometers of peat that lie above them.
pub data Seam { gap: Gap, depth: Int }

// The seam that the tray marks. A layer that has rotted away to nothing is among the missing.
pub fn Core.seam(self) -> Seam? {
  longest_seam(@stripes().filter(stripe => stripe.layer.carbon > 0))
}

// The seam at the top of a stripe, however few years it spans.
spec fn seam_over(stripes: [Stripe], at: Int) -> Seam {
  require 1 <= at < stripes.size

  Seam {
    gap: Gap { from_year: stripes[at].layer.last_year, to_year: stripes[at - 1].layer.first_year },
    depth: stripes[at].depth,
  }
}

fn longest_seam(stripes: [Stripe]) -> Seam? {
  // Wherever a century or more is missing there's a mark, on a gap that's at least as long.
  claim every at in 1..stripes.size {
    gap = seam_over(stripes, at).gap
    if gap.to_year - gap.from_year >= 100 {
      result is some(seam) and seam.gap.to_year - seam.gap.from_year >= gap.to_year - gap.from_year
    }
  }

  // That goes for the gap inside a joined layer too.
  claim every stripe in stripes {
    if stripe.layer.gap is some(gap) and gap.to_year - gap.from_year >= 100 {
      result is some(seam) and seam.gap.to_year - seam.gap.from_year >= gap.to_year - gap.from_year
    }
  }

  // Nothing else is marked.
  claim if result is some(seam) {
    stripes.any(stripe => stripe.layer.gap == seam.gap)
      or (seam.gap.to_year - seam.gap.from_year >= 100
        and any at in 1..stripes.size { seam == seam_over(stripes, at) })
  }

  var longest: Seam? = none
  for at, stripe in stripes {
    if at > 0 {
      keep_longer(edit longest, peat.gap_between(stripe.layer, stripes[at - 1].layer), stripe.depth)
    }

    // Only thin layers are joined, so the middle is near enough.
    keep_longer(edit longest, stripe.layer.gap, stripe.depth + stripe.layer.carbon / 2)
  }

  longest
}

// Of equals, the first is kept.
fn keep_longer(edit longest: Seam?, found: Gap?, depth: Int) {
  gap = found else return
  if gap.years() > (longest?.gap.years() else 0) { longest = Seam { gap, depth } }
}

pub data Label { share_down: F32, layer: Layer }

// As many of the layers as there's room to name. They give way to the seam.
pub fn Core.labels(self) -> List<Label> {
  seam_down = @seam().map(seam => @share_down(seam.depth))
  var labels = List<Label>()
  for stripe in @stripes() {
    share_down = @share_down(stripe.depth + stripe.layer.carbon / 2)
    has_room = labels.last().map(above => share_down - above.share_down > date_room) else true
    is_clear = seam_down.map(down => (share_down - down).abs() > seam_room) else true
    if has_room and is_clear and stripe.layer.carbon > 0 {
      labels.push(Label { share_down, layer: stripe.layer })
    }
  }

  labels
}
