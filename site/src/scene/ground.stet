// The color of the ground, as it's seen from above.
import shading { Rgb, Vec2, mix, noise, rgb, saturate, smoothstep, sqrt, vec2, white }
import ./land { Land, Patch }
import ./paint { Clump, billows, clump_at, coverage, wobble }
import ./palette
import ./rain
import ./view { View }

pub fn color_at(place: Vec2, land: Land, view: View) -> Rgb {
  patch = land.at(place + wobble(place * 0.8) * 0.8 + wobble(place * 2.6) * 0.25)
  plants = plants_at(place, patch, view)
  if patch.dryness > 0.02 or patch.mire < 0.01 { return sunlit(plants, patch.light) }

  // Tussocks of sedge stand in the shallows, and cushions of moss crowd in on the pools.
  clump = cushion_at(place)
  tussock = clump.luck.x * smoothstep(0.45, 0.1, clump.offset.length()) * patch.green

  // Fresh mud is churned into ruts, so a film of water shows only as puddles.
  ruts = (1 - patch.green) * (1 - patch.moss)
    * smoothstep(0.2, 0.7, billows(place * vec2(0.3, 0.55) + 5))
  depth = -patch.dryness - 0.035 - ruts * 0.2 - tussock * mix(0.4, 0.06, patch.moss)
  shore = plants.mix(palette.green_moss * 0.8, smoothstep(-0.05, 0, depth) * patch.moss * 0.8)
  flood = smoothstep(0, 0.015, depth)
  sunlit(shore, patch.light).mix(open_water(place, depth, patch, view), flood)
}

// The color of whatever covers the ground, before any water or shadow is put over it.
pub fn plants_at(place: Vec2, patch: Patch, view: View) -> Rgb {
  share = edge(patch.mire, place, 0.3)
  if share == 0 { return meadow(place, view) }
  if share == 1 { return mire(place, patch) }
  meadow(place, view).mix(mire(place, patch), share)
}

fn cushion_at(place: Vec2) -> Clump { clump_at(place * 1.45 + wobble(place * 4) * 0.25) }

// Turns a share into a ragged boundary, so that two kinds of ground meet in flecks and not a blur.
fn edge(share: F32, place: Vec2, softness: F32) -> F32 {
  smoothstep(0.5 - softness, 0.5 + softness, share + (noise(place * 3.3) - 0.5) * 0.4)
}

// Slopes that face the sun are warm, and those that face away take the sky's blue.
fn sunlit(color: Rgb, light: F32) -> Rgb {
  color * (rgb(1.06, 0.96, 0.78) * light + rgb(0, 0.06, 0.2))
}

fn meadow(place: Vec2, view: View) -> Rgb {
  grass = palette.dark_grass.mix(palette.grass, smoothstep(0.2, 0.75, billows(place * 0.09)))
  blades = noise(place * vec2(6, 2.2)) * 0.22 + noise(place * 1.3) * 0.16
  breeze = noise(place * vec2(0.12, 0.3) - vec2(view.time * 0.35, 0)) * 0.16
  flower = clump_at(place * 1.1)
  is_blooming = smoothstep(0.72, 0.8, noise(place * 0.13 + 9) * 0.5 + flower.luck.x * 0.5)
  petals = coverage(flower.offset.length() - 0.1, view.pixel_size * 1.1) * is_blooming
  (grass * (0.75 + blades + breeze)).mix(
    rgb(0.9, 0.75, 0.1).mix(white, flower.luck.y),
    petals * 0.8,
  )
}

fn mire(place: Vec2, patch: Patch) -> Rgb {
  clump = cushion_at(place)
  damp = smoothstep(0.3, 0.7, billows(place * vec2(0.3, 0.55)) - patch.rise * 0.35)
  mud = (palette.mud * 1.25).mix(palette.mud * 0.5, damp) * mix(1, clump.light(), 0.35)
  reeds = noise(place * vec2(7, 1.8))
  sedge =
    palette.sedge.mix(palette.straw, billows(place * 0.3) * reeds * 1.6) * (0.75 + reeds * 0.35)
  tuft = smoothstep(0.85, 1, clump.luck.y) * smoothstep(0.55, 0.1, clump.offset.length())
  living = sedge
    .mix(moss(place, patch, clump), edge(patch.moss, place, 0.3))
    .mix(white, cotton_grass(place, patch))
  mud.mix(heath(living, place, patch, clump), edge(patch.green + tuft, place, 0.15))
}

fn moss(place: Vec2, patch: Patch, clump: Clump) -> Rgb {
  drifts = billows(place * 0.3)
  gold = smoothstep(0.35, 0.8, drifts * 0.9 + patch.dryness * 1.1)
  lawn = palette.green_moss.mix(palette.golden_moss, gold) * (0.62 + billows(place * 1.1) * 0.5)
  blush = lawn.mix(palette.rusty_moss * 0.5, smoothstep(0.15, 0.85, patch.hummock) * 0.85)

  // Cushions crowd together on a ridge, and a few stray onto the lawns.
  crowding = patch.hummock * 1.1 + drifts * 0.7 - 0.3 - clump.luck.x * 0.75
  radius = sqrt(saturate(crowding)) * 0.75
  rust = saturate(clump.luck.y * 0.7 + (drifts * 1.4 - crowding) * 0.7 - 0.2)
  cushion = palette.red_moss.mix(palette.rusty_moss, rust) * mix(0.9, clump.light(), 0.7)
  blush.mix(cushion, smoothstep(radius, radius - 0.12, clump.offset.length()))
    * (0.8 + noise(place * 6.5) * 0.4)
}

// White heads of cotton grass stand in drifts on the level moss.
fn cotton_grass(place: Vec2, patch: Patch) -> F32 {
  head = clump_at(place * 1.7)
  drift = noise(place * 0.17 + 21) * patch.moss * (1 - patch.hummock)
  smoothstep(0.2, 0.08, head.offset.length()) * smoothstep(0.6, 0.65, drift - head.luck.x * 0.3)
}

// Drying moss bleaches, and then heather closes over it, bush by bush.
fn heath(living: Rgb, place: Vec2, patch: Patch, clump: Clump) -> Rgb {
  if patch.heather < 0.02 { return living }
  drifts = billows(place * 0.28 + 7)
  parched =
    palette.parched_moss.mix(palette.twigs, smoothstep(0.3, 1, patch.heather * 0.6 + drifts * 0.6))
  floor =
    living.mix(parched * (0.6 + noise(place * 5) * 0.4), smoothstep(0.03, 0.5, patch.heather) * 0.9)
  bloom = smoothstep(0.35, 0.85, drifts * 0.8 + clump.luck.y * 0.4)
  bush = palette.twigs.mix(palette.heather, bloom) * mix(1, clump.light(), 0.7)
    * (0.7 + noise(place * 7) * 0.5)
  radius = saturate(patch.heather * (0.4 + drifts * 1.6) - clump.luck.x * 0.8) * 0.8
  floor.mix(bush, smoothstep(radius, radius - 0.12, clump.offset.length()))
}

fn open_water(place: Vec2, depth: F32, patch: Patch, view: View) -> Rgb {
  ripples = wobble(place * vec2(0.9, 2.2) + view.time * 0.6)
  clouds = billows(place * 0.05 + ripples * 0.025 - vec2(view.time * 0.02, 0))
  body = palette.shallows.mix(palette.deeps, smoothstep(0, 0.2, depth))
  silty = body.mix(palette.mud * 0.6, smoothstep(0.2, 0, depth) * (1 - patch.green) * 0.7)
  silty.mix(
    palette.sky,
    smoothstep(0.35, 0.85, clouds) * 0.3
      + 0.02
      + ripples.x * 0.015
      + rain.rings(place, view) * 0.45,
  )
}
