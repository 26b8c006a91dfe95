// The chart of what each bog has stored, with the years of the ditches and the dams.
import ./axes { Axes }
import ./comparison { Account }
import ./exhibit
import ./rules/carbon { Reading, Unit, twelfths_per_tonne }

const width = 285.0
const height = 140.0

// The edges of the plot. Its numbers go to the left and below, and the marks above.
const left = 46.0
const right = 273.0
const top = 22.0
const foot = 120.0

// Each has a row of its own, so that a ditch and a dam of the same year both show.
table Work | label: Str  | row: F64 | shape: Str {
  ditch    | "Ditch cut" | 5.0      | "m-4.5 -4h9l-4.5 8z"
  dam      | "Dam built" | 14.0     | "m-3.5 -3.5h7v7h-7z"
}

fn x_of(axes: Axes, year: Int) -> F64 { left + (right - left) * F64(year) / F64(axes.years.end) }

fn y_of_tonnes(axes: Axes, tonnes: F64) -> F64 {
  foot - (foot - top) * tonnes / F64(axes.tonnes.end)
}

// The place of so many grams of carbon, whichever unit the side is in.
fn y_of(axes: Axes, grams: Int) -> F64 {
  y_of_tonnes(axes, F64(axes.unit.twelfths(grams)) / F64(twelfths_per_tonne))
}

fn points_of(axes: Axes, line: [Reading]) -> Text {
  line
    .map(
      reading => "{x_of(axes, reading.year).to_fixed(2)},{y_of(axes, reading.stored).to_fixed(2)}"
    )
    .join(" ")
}

// Marks that would fall on the same spot are drawn once, so a long day's work can't swamp the page.
fn mark_places(axes: Axes, years: [Int]) -> List<F64> {
  var places = List<F64>()
  for year in years {
    x = x_of(axes, year)
    if places.last().map(last => x - last >= 0.5) else true { places.push(x) }
  }

  places
}

fn description(accounts: [Account], year: Int, unit: Unit) -> Text {
  var text = "The carbon stored from year 0 to year {year.with_commas()}."
  for account in accounts {
    tonnes = account.ledger.in_tonnes(unit).stored.with_noun("tonne", "tonnes")
    text += " {account.version.label}: {tonnes}{unit.suffix}."
  }

  text
}

pub view Chart(unit: Unit) {
  live axes = Axes.fitting(exhibit.accounts, unit)

  <svg
    class="chart"
    viewBox="0 0 {width} {height}"
    role="img"
    aria-label={description(exhibit.accounts, exhibit.year, unit)}
  >
    <Scales axes={@axes}/>
    <Marks axes={@axes} work={:ditch} years={exhibit.ditch_years}/>
    <Marks axes={@axes} work={:dam} years={exhibit.dam_years}/>
    for account in exhibit.accounts {
      <g class={account.version.name}>
        <polyline points={points_of(@axes, account.line)}/>
        // The dot shows a line that has only just begun.
        if account.line.last() is some(now) {
          <circle cx={x_of(@axes, now.year)} cy={y_of(@axes, now.stored)} r="2.2"/>
        }
      </g>
    }
  </svg>
  if exhibit.accounts.size > 1 { <Legend/> }
}

view Scales(axes: Axes) {
  <text x={left - 6.0} y="9" text-anchor="end">"tonnes"</text>
  <g class="tonnes">
    for tonnes in axes.tonnes.numbers() {
      y = y_of_tonnes(axes, F64(tonnes))
      <line x1={left} x2={right} y1={y} y2={y}/>
      <text x={left - 6.0} y={y} dy="3.5" text-anchor="end">{tonnes.with_commas()}</text>
    }
  </g>
  <text x={left - 12.0} y={foot + 16.5} text-anchor="end">"year"</text>
  <g class="years">
    for year in axes.years.numbers() {
      x = x_of(axes, year)
      <line x1={x} x2={x} y1={foot} y2={foot + 4.0}/>
      <text x={x} y={foot + 16.5} text-anchor="middle">{year.with_commas()}</text>
    }
  </g>
}

view Marks(axes: Axes, work: Work, years: List<Int>) {
  <g class={work.name}>
    for k, x in mark_places(axes, years) key k {
      <line x1={x} x2={x} y1={work.row} y2={foot}/>
      <path d="M{x.to_fixed(2)} {work.row}{work.shape}"/>
    }
  </g>
}

view Legend() {
  <ul class="legend" aria-hidden="true">
    for account in exhibit.accounts {
      <li class={account.version.name}>
        <svg viewBox="0 0 18 10"><polyline points="1,5 18,5"/></svg>
        {account.version.label}
      </li>
    }
    if not exhibit.ditch_years.is_empty() { <MarkName work={:ditch}/> }
    if not exhibit.dam_years.is_empty() { <MarkName work={:dam}/> }
  </ul>
}

view MarkName(work: Work) {
  <li class={work.name}>
    <svg viewBox="0 0 10 10"><path d="M5 5{work.shape}"/></svg>
    {work.label}
  </li>
}
