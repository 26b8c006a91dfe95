// The rain, which comes in wet and dry spells a century or so long.
import shading { noise, vec2 }
import ./grid { Height, millimeter }

// These are for a year. They leave out the far greater share of real rain that comes and goes
// within a season.
const usual_rain = 11 * millimeter
pub const evaporation = 4 * millimeter

// The visitor's choice of climate, as a percentage of the usual rain.
pub type Rainfall = Int where 0 <= it <= 200

pub fn is_drought(rainfall: Rainfall) -> Bool { rainfall <= 50 }

// How wet a year is, from 0 to 1.
pub fn wetness(year: Size) -> F32 { noise(vec2(F32(year % 1_000_000) / 90, 3.5)) }

pub fn rain_in(year: Size, rainfall: Rainfall) -> Height {
  claim if rainfall == 0 { result == 0 }

  (F32(usual_rain * rainfall / 100) * (0.78 + 0.44 * wetness(year))).to_int_clamped(
    0,
    3 * usual_rain,
  )
}

test "rain varies from century to century, around the visitor's choice" {
  centuries = List.filled_by(100, k => rain_in(k * 100, 100))
  expect centuries.min() is some(driest) and driest < usual_rain * 85 / 100
  expect centuries.max() is some(wettest) and wettest > usual_rain * 115 / 100
  expect (centuries.sum() / 100 - usual_rain).abs() < usual_rain / 10
  expect rain_in(500, 0) == 0
}
