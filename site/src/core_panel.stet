// The latest core, with the dates of its layers.
import browser
import ./exhibit
import ./rules/core { Core }
import ./rules/grid
import ./rules/peat { Plant }

table name_of(plant: Plant) -> Str {
  :sedge      => "sedge"
  :green_moss => "green moss"
  :red_moss   => "red moss"
  :heather    => "heather"
}

fn caption(sample: Core) -> Text {
  if sample.column.stored == 0 { return "There's no peat here." }
  meters = grid.in_meters(sample.column.stored).to_fixed(2)
  "{meters} m of peat, pulled in year {sample.year.with_commas()}"
}

pub view CorePanel() {
  <section class="core" aria-label="Core">
    <h2>"Core"</h2>
    if exhibit.latest_core is some(sample) {
      <p class="caption">{caption(sample)}</p>
      <div class="tray">
        <canvas
          id="core"
          role="img"
          aria-label="A striped core of peat"
          on.mount={exhibit.show_core_on(element)}
        ></canvas>
        <ol>
          for k, label in sample.labels() key k {
            <li style.top="{label.share_down * 100}%">
              "Year {label.layer.first_year.with_commas()} "
              <small>{name_of(label.layer.plant)}</small>
            </li>
          }
        </ol>
      </div>
    } else {
      <p class="no-core">"Click the bog to pull up a core, and read its layers."</p>
    }
  </section>
}
