// The carbon account, how it compares, and a chart of what the peat has stored.
import ./chart { Chart }
import ./comparison { Account }
import ./exhibit
import ./rules/carbon { Ledger, Unit }

fn verdict(yours: Ledger, other: Account, unit: Unit) -> Text {
  (tonnes, name) = (yours.tonnes_over(other.ledger, unit), other.version.label.lower_ascii())
  if tonnes == 0 { return "Stores the same as if {name}" }
  direction = if tonnes > 0 { "more" } else { "less" }
  "Stores {tonnes.abs().with_commas()} {direction} than if {name}"
}

pub view CarbonPanel() {
  // Only the panel knows the unit, so it can't reach a bog, and starting over leaves it alone.
  var unit = Unit.carbon
  live tonnes = exhibit.ledger.in_tonnes(@unit)

  <section class="carbon" aria-label="Carbon">
    <header>
      <h2>"Carbon " <small>"in tonnes{@unit.suffix}"</small></h2>
      <button
        class="small"
        aria-pressed={@unit == :co2}
        on.click={@unit = if @unit == :co2 { :carbon } else { :co2 }}
      >
        "CO₂"
      </button>
    </header>
    // What's taken is the longest of the three.
    <dl class.co2={@unit == :co2} style.--length={@tonnes.taken.with_commas().size}>
      <div><dt>"from the air"</dt><dd>{@tonnes.taken.with_commas()}</dd></div>
      <div class="stored"><dt>"stored"</dt><dd>{@tonnes.stored.with_commas()}</dd></div>
      <div class="released"><dt>"released"</dt><dd>{@tonnes.released.with_commas()}</dd></div>
    </dl>
    for account in exhibit.accounts {
      if account.version != :yours {
        <p class="verdict {account.version.name}">{verdict(exhibit.ledger, account, @unit)}</p>
      }
    }
    <Chart unit={@unit}/>
  </section>
}
