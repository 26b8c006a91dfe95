// The chart's two scales, which all of its lines share.
import ./comparison { Account }
import ./rules/carbon { Reading, Unit, twelfths_per_tonne }

// The chart starts with this much room, and squeezes up once that's been used.
const least_years = 1000
const least_grams = 3_000_000_000

// More steps than this would crowd their numbers.
const most_steps = 4

// It runs from 0 to `end`, with a number at each `step`.
pub data Axis { end: Int, step: Int } where end > 0 and step > 0

pub fn Axis.numbers(self) -> List<Int> { List.filled_by(@end / @step + 1, k => k * @step) }

pub data Axes { years: Axis, tonnes: Axis, unit: Unit }

spec fn fits(line: [Reading], years: Int, tonnes: Int, unit: Unit) -> Bool {
  line.all(reading => reading.year <= years and carbon.excess(tonnes, unit, reading.stored) >= 0)
}

pub fn Axes.fitting(accounts: [Account], unit: Unit) -> Axes {
  claim result.unit == unit

  // No line runs off the chart.
  claim accounts.all(account => fits(account.line, result.years.end, result.tonnes.end, unit))

  var years = least_years, tonnes = unit.twelfths(least_grams) / twelfths_per_tonne
  for done, account in accounts {
    invariant accounts[..done].all(earlier => fits(earlier.line, years, tonnes, unit))

    for reading in account.line {
      years = max(years, reading.year)
      tonnes = max(tonnes, unit.twelfths(reading.stored).ceil_div(twelfths_per_tonne))
    }
  }

  step = round_step(tonnes)
  Axes {
    years: Axis { end: years, step: round_step(years) },
    tonnes: Axis { end: tonnes.ceil_div(step) * step, step },
    unit,
  }
}

// The least of 100, 200, 250, 500, 1,000 and so on that reaches `end` in few enough steps.
fn round_step(end: Int) -> Int {
  claim result > 0

  var power = 1
  loop {
    for step in [100, 200, 250, 500] {
      if step * power * most_steps >= end { return step * power }
    }

    power *= 10
  }
}
