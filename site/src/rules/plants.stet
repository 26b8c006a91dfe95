// What grows on a cell, and how much peat it makes.
import shading { clamp, mix, saturate, smoothstep }
import ./peat { Plant }
import ./water { Resistance, least_resistance }

// What a cell's plants have to live with. Lengths are in meters.
pub data Site {
  water: F32,          // All that's held above the mineral ground.
  dryness: F32,        // How far the surface is above the water. It's negative in a pool.
  rise: F32,           // How far the surface is above the meadow that was here first.
  slope: F32,          // How far the water falls from one cell to the next.
  hummocks_near: F32,  // The share of the adjoining ground that's hummock.
  hummocks_far: F32,   // The same a few cells away, mostly uphill and downhill.
  luck: F32,           // From about -1 to 1. It stands for all the accidents that favor a spot.
}

// Each share runs from 0 to 1. Sedge fills in wherever the ground is green and has no moss.
pub data Cover { green: F32 = 1, moss: F32 = 0, hummock: F32 = 0, heather: F32 = 0 }

pub const bare_mud = Cover { green: 0 }

// Moves the plants one step toward those that suit the site.
pub fn Cover.adapt(edit self, site: Site) {
  // Bog moss takes over once the peat has lifted it clear of the meadow's richer water.
  @moss = mix(@moss, smoothstep(0.1, 0.5, site.rise + site.luck * 0.1), 0.1)
  @green = mix(@green, smoothstep(-0.45, -0.1, site.dryness), 0.07)
  @heather = mix(@heather, smoothstep(0.2, 0.42, site.dryness - @hummock * 0.2), 0.12)
  @hummock = mix(@hummock, @moss * (1 - @heather) * hummock_vigor(site), 0.125)
}

// Hummock moss spreads to its neighbors, but floods the ground above it and starves the ground
// below. That's all it takes to line the hummocks up in broken rings around the dome.
fn hummock_vigor(site: Site) -> F32 {
  company = 1.55 * (site.hummocks_near - site.hummocks_far)
  footing = clamp(site.dryness, -0.3, 0.2) * 0.8 - smoothstep(0.1, 0.3, site.slope) * 0.17
  saturate(company + footing + 0.1 + site.luck * 0.55)
}

// The dryness at which these plants stop growing. They build up until they near it, so hummocks
// stand proud of the water, and the flat ground between them drowns.
fn Cover.driest(self, site: Site) -> F32 {
  flooding = @moss * smoothstep(0.24, 0.08, site.slope + site.luck * 0.14)
  hollow = mix(0.26, -0.12, flooding * smoothstep(0.15, 0.45, site.hummocks_far))
  mix(hollow, 0.5, @hummock)
}

// The meters of peat that they add in a year, before any of it rots.
pub fn Cover.growth(self, site: Site) -> F32 {
  driest = @driest(site)
  comfort = smoothstep(driest + 0.03, driest - 0.33, site.dryness)

  // Ground that holds little water dries out each summer, which keeps the bog's edge low.
  steadiness = 0.25 * smoothstep(0, 0.08, site.water) + 0.75 * smoothstep(0.2, 1.2, site.water)
  0.0055 * comfort * steadiness
}

// Water slips easily through pools and loose moss, and only creeps through the peat beneath.
pub fn Cover.resistance(self, dryness: F32) -> Resistance {
  through_moss = saturate((0.3 - dryness) / 0.4) * (1 - 0.6 * @hummock)
  ease = 0.13 + 0.14 * through_moss + 0.7 * smoothstep(-0.25, -0.7, dryness)
  (F32(least_resistance) / ease).to_int_clamped(least_resistance, 200)
}

// The plant whose remains make up most of this year's peat.
pub fn Cover.main_plant(self) -> Plant {
  if @heather > 0.3 { return :heather }
  if @moss < 0.5 { return :sedge }
  if @hummock > 0.4 { :red_moss } else { :green_moss }
}
