// The whole bog's carbon account, and its history.
import ./peat { Column }

pub const grams_per_tonne = 1_000_000

// Carbon taken from the air always equals what is stored plus what has been released.
pub type Ledger {
  pub readonly taken: Int = 0,
  pub readonly stored: Int = 0,
  pub readonly released: Int = 0,
}
  claim @taken == @stored + @released and @stored >= 0 and @released >= 0

pub fn Ledger.new() -> Ledger { Ledger {} }

// Each total is added up by itself, in grams.
pub fn Ledger.of(columns: [Column]) -> Ledger {
  claim result.taken == columns.sum(column => column.taken)
  claim result.stored == columns.sum(column => peat.carbon_in(column.layers))
  claim result.released == columns.sum(column => column.released)

  var taken = 0, stored = 0, released = 0
  for column in columns {
    taken += column.taken
    stored += column.stored
    released += column.released
  }

  Ledger { taken, stored, released }
}

// Rounding each figure by itself could leave the sum a tonne out, so what's released takes up the
// difference.
pub fn Ledger.in_tonnes(self) -> Ledger {
  claim result.taken == @taken / 1_000_000 and result.stored == @stored / 1_000_000
  claim (result.released * 1_000_000 - @released).abs() < 1_000_000

  (taken, stored) = (@taken / grams_per_tonne, @stored / grams_per_tonne)
  Ledger { taken, stored, released: taken - stored }
}

// How many more whole tonnes this one's panel shows as stored than the other's would.
pub fn Ledger.tonnes_over(self, other: Ledger) -> Int {
  claim result == @stored / 1_000_000 - other.stored / 1_000_000

  @in_tonnes().stored - other.in_tonnes().stored
}

const most_readings = 240

// What was stored in the year 0, and every `interval` years since. When there are too many
// readings, every other one is dropped.
pub type History { pub readonly readings: List<Int> = [0], pub readonly interval: Int = 10 }
  where interval > 0
  claim 1 <= @readings.size <= most_readings and @interval % 10 == 0

pub fn History.new() -> History { History {} }

// Whether this is `before`, brought up to a year when so much was stored. Every reading keeps its
// date, and none is left out.
pub spec fn History.has_noted(self, before: History, year: Int, stored: Int) -> Bool {
  if year != before.readings.size * before.interval { return identical(self, before) }
  (@readings.size - 1) * @interval == year
    and @readings[@readings.size - 1] == stored
    and every k in 0..@readings.size - 1 {
      @interval == before.interval and before.readings.get(k) == @readings[k]
        or @interval == 2 * before.interval and before.readings.get(2 * k) == @readings[k]
    }
}

pub fn History.note(edit self, year: Int, stored: Int) {
  claim @has_noted(old self, year, stored)

  if year != @readings.size * @interval { return }
  @readings.push(stored)
  if @readings.size <= most_readings { return }
  @readings = List.filled_by(most_readings / 2 + 1, k => @readings[2 * k])
  @interval *= 2
}

// So many grams were stored in this year.
pub data Reading { year: Int, stored: Int }

// A line from one reading to another, by way of all that were noted after the first one's year.
pub fn History.line(self, first: Reading, last: Reading) -> List<Reading> {
  claim result.size >= 2 and result[0] == first and result[result.size - 1] == last

  // Each point between them is a reading, with its own date.
  claim every point in result[1..result.size - 1] {
    point.year > first.year
      and any k, stored in @readings { point.year == k * @interval and point.stored == stored }
  }

  var line: List<Reading> = [first]
  for k, stored in @readings {
    year = k * @interval
    if year > first.year { line.push(Reading { year, stored }) }
  }

  line.push(last)
  line
}
