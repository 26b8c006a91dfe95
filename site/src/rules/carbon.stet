// The whole bog's carbon account, and its history.
import ./peat { Column }

pub const twelfths_per_tonne = 12_000_000

// What the carbon is weighed as. Twelve grams of it make 44 of CO₂.
pub table Unit | molar_mass: Int | suffix: Str {
  carbon       | 12              | ""
  co2          | 44              | " of CO₂"
}

// So many grams of carbon, in twelfths of a gram of this unit, which are always whole.
pub fn Unit.twelfths(self, grams: Int) -> Int { grams * @molar_mass }

// So many grams of carbon, in whole tonnes. Carbon is rounded down, and CO₂ to the nearest.
fn Unit.whole_tonnes(self, grams: Int) -> Int {
  (@twelfths(grams) + if self == :co2 { twelfths_per_tonne / 2 } else { 0 }) / twelfths_per_tonne
}

// How far a figure in tonnes is above what so many grams of carbon weigh, in twelfths of a gram.
pub spec fn excess(tonnes: Int, unit: Unit, grams: Int) -> Int {
  tonnes * 12_000_000 - grams * if unit == :co2 { 44 } else { 12 }
}

spec fn nearest_co2(grams: Int) -> Int { (grams * 44 + 6_000_000) / 12_000_000 }

// Carbon taken from the air always equals what is stored plus what has been released.
pub type Ledger {
  pub readonly taken: Int = 0,
  pub readonly stored: Int = 0,
  pub readonly released: Int = 0,
}
  claim @taken == @stored + @released and @stored >= 0 and @released >= 0

pub fn Ledger.new() -> Ledger { Ledger {} }

// Each total is added up by itself, in grams.
pub fn Ledger.of(columns: [Column]) -> Ledger {
  claim result.taken == columns.sum(column => column.taken)
  claim result.stored == columns.sum(column => peat.carbon_in(column.layers))
  claim result.released == columns.sum(column => column.released)

  var taken = 0, stored = 0, released = 0
  for column in columns {
    taken += column.taken
    stored += column.stored
    released += column.released
  }

  Ledger { taken, stored, released }
}

// Rounding each figure by itself could leave the sum a tonne out, so what's released takes up the
// difference.
pub fn Ledger.in_tonnes(self, unit: Unit) -> Ledger {
  claim if unit == :carbon {
    result.taken == @taken / 1_000_000 and result.stored == @stored / 1_000_000
  }

  // As CO₂ each is the nearest tonne, unless the three wouldn't then add up.
  claim if unit == :co2 {
    result.taken == nearest_co2(@taken)
      and result.stored == nearest_co2(@stored)
      and (result.released == nearest_co2(@released)
        or nearest_co2(@taken) != nearest_co2(@stored) + nearest_co2(@released))
  }

  // No figure is as much as a tonne from the truth.
  claim excess(result.taken, unit, @taken).abs() < 12_000_000
  claim excess(result.stored, unit, @stored).abs() < 12_000_000
  claim excess(result.released, unit, @released).abs() < 12_000_000

  (taken, stored) = (unit.whole_tonnes(@taken), unit.whole_tonnes(@stored))
  Ledger { taken, stored, released: taken - stored }
}

// How many more whole tonnes this one's panel shows as stored than the other's would.
pub fn Ledger.tonnes_over(self, other: Ledger, unit: Unit) -> Int {
  claim result == match unit {
    :carbon => @stored / 1_000_000 - other.stored / 1_000_000
    :co2 => nearest_co2(@stored) - nearest_co2(other.stored)
  }

  // A bog that holds less is never said to store more, or one that holds more to store less.
  claim if @stored <= other.stored { result <= 0 }
  claim if @stored >= other.stored { result >= 0 }

  @in_tonnes(unit).stored - other.in_tonnes(unit).stored
}

const most_readings = 240

// What was stored in the year 0, and every `interval` years since. When there are too many
// readings, every other one is dropped.
pub type History { pub readonly readings: List<Int> = [0], pub readonly interval: Int = 10 }
  where interval > 0
  claim 1 <= @readings.size <= most_readings and @interval % 10 == 0

pub fn History.new() -> History { History {} }

// Whether this is `before`, brought up to a year when so much was stored. Every reading keeps its
// date, and none is left out.
pub spec fn History.has_noted(self, before: History, year: Int, stored: Int) -> Bool {
  if year != before.readings.size * before.interval { return identical(self, before) }
  (@readings.size - 1) * @interval == year
    and @readings[@readings.size - 1] == stored
    and every k in 0..@readings.size - 1 {
      @interval == before.interval and before.readings.get(k) == @readings[k]
        or @interval == 2 * before.interval and before.readings.get(2 * k) == @readings[k]
    }
}

pub fn History.note(edit self, year: Int, stored: Int) {
  claim @has_noted(old self, year, stored)

  if year != @readings.size * @interval { return }
  @readings.push(stored)
  if @readings.size <= most_readings { return }
  @readings = List.filled_by(most_readings / 2 + 1, k => @readings[2 * k])
  @interval *= 2
}

// So many grams were stored in this year.
pub data Reading { year: Int, stored: Int }

// A line from one reading to another, by way of all that were noted after the first one's year.
pub fn History.line(self, first: Reading, last: Reading) -> List<Reading> {
  claim result.size >= 2 and result[0] == first and result[result.size - 1] == last

  // Each point between them is a reading, with its own date.
  claim every point in result[1..result.size - 1] {
    point.year > first.year
      and any k, stored in @readings { point.year == k * @interval and point.stored == stored }
  }

  var line: List<Reading> = [first]
  for k, stored in @readings {
    year = k * @interval
    if year > first.year { line.push(Reading { year, stored }) }
  }

  line.push(last)
  line
}
