// The carbon account, and a chart of what the peat has stored.
import ./comparison { Account }
import ./exhibit
import ./rules/carbon { Ledger }

const chart_width = 280.0
const chart_height = 44.0

// The chart starts with room for this many years, and squeezes up once they've passed.
const least_years = 1000

// The outline of the area under the readings.
fn outline(readings: [Int], interval: Int) -> List<(F64, F64)> {
  years = max((readings.size - 1) * interval, least_years)
  most = max(readings.max() else 0, 3_000_000_000)
  var points = List.filled_by(
    readings.size,
    k => (
      chart_width * F64(k * interval) / F64(years),
      chart_height - (chart_height - 1.0) * F64(readings[k]) / F64(most),
    ),
  )
  if points.last() is some((x, _)) { points.push((x, chart_height)) }
  points
}

expect outline([0, 3_000_000_000], 500) == [(0.0, 44.0), (140.0, 1.0), (140.0, 44.0)]

expect outline([0, 8_000_000_000, 4_000_000_000], 1000)
  == [(0.0, 44.0), (140.0, 1.0), (280.0, 22.5), (280.0, 44.0)]

fn verdict(yours: Ledger, other: Account) -> Text {
  (tonnes, name) = (yours.tonnes_over(other.ledger), other.version.label.lower_ascii())
  if tonnes == 0 { return "Stores the same as if {name}" }
  direction = if tonnes > 0 { "more" } else { "less" }
  "Stores {tonnes.abs().with_commas()} {direction} than if {name}"
}

pub view CarbonPanel() {
  live tonnes = exhibit.ledger.in_tonnes()
  live points = outline(exhibit.history.readings, exhibit.history.interval)

  <section class="carbon" aria-label="Carbon">
    <h2>"Carbon " <small>"in tonnes"</small></h2>
    <dl>
      <div><dt>"from the air"</dt><dd>{@tonnes.taken.with_commas()}</dd></div>
      <div class="stored"><dt>"stored"</dt><dd>{@tonnes.stored.with_commas()}</dd></div>
      <div class="released"><dt>"released"</dt><dd>{@tonnes.released.with_commas()}</dd></div>
    </dl>
    for account in exhibit.accounts {
      if account.version != :yours {
        <p class="verdict {account.version.name}">{verdict(exhibit.ledger, account)}</p>
      }
    }
    <svg
      viewBox="0 0 {chart_width} {chart_height}"
      preserveAspectRatio="none"
      role="img"
      aria-label="The carbon stored in the peat, from the first year until now"
    >
      <polygon points={@points.map(((x, y)) => "{x.to_fixed(1)},{y.to_fixed(1)}").join(" ")}/>
    </svg>
  </section>
}
