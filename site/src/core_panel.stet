// The latest core, with the dates of its layers, and any that was pulled beside it.
import browser
import ./comparison { Version }
import ./exhibit
import ./rules/core { Core, Label }
import ./rules/grid
import ./rules/peat { Plant }

table name_of(plant: Plant) -> Str {
  :sedge      => "sedge"
  :green_moss => "green moss"
  :red_moss   => "red moss"
  :heather    => "heather"
}

fn depth_of(sample: Core) -> Text {
  if sample.column.stored == 0 { return "no peat" }
  "{grid.in_meters(sample.column.stored).to_fixed(2)} m"
}

fn caption(sample: Core) -> Text {
  if sample.column.stored == 0 { return "There's no peat here." }
  "{depth_of(sample)} of peat, pulled in year {sample.year.with_commas()}"
}

pub view CorePanel() {
  <section class="core" class.pair={exhibit.never_ditched_core is not none} aria-label="Core">
    <header>
      <h2>"Core"</h2>
      <button class="small" aria-pressed={exhibit.is_key_shown} on.click={exhibit.toggle_key()}>
        "Key"
      </button>
    </header>
    if exhibit.latest_core is some(sample) {
      if not exhibit.is_key_shown { <Tray sample={sample}/> }
    } else {
      <p class="caption">"Click the bog to pull one up, and read its layers."</p>
    }
    if exhibit.is_key_shown { <FieldGuide/> }
  </section>
}

view Tray(sample: Core) {
  live is_pair = exhibit.never_ditched_core is not none

  if exhibit.never_ditched_core is some(other) {
    <div class="headings">
      <p class="caption">"Pulled in year {sample.year.with_commas()}"</p>
      <Heading version={:yours} sample={sample}/>
      <Heading version={:never_ditched} sample={other}/>
    </div>
  } else {
    <p class="caption">{caption(sample)}</p>
  }
  <div class="tray">
    <canvas
      id="core"
      role="img"
      aria-label={
        if @is_pair { "Two striped cores, side by side" } else { "A striped core of peat" }
      }
      on.mount={exhibit.show_core_on(element)}
    ></canvas>
    <Dates sample={sample}/>
  </div>
}

view Heading(version: Version, sample: Core) {
  <p class="heading {version.name}"><b>{version.label}</b>" {depth_of(sample)}"</p>
}

// The seam's mark takes its place among the dates, so that they also read aloud in order.
view Dates(sample: Core) {
  <ol>
    labels = sample.labels()
    if sample.seam() is some(seam) {
      down = sample.share_down(seam.depth)
      <DateItems labels={labels.filter(label => label.share_down < down)}/>
      <li class="seam" style.top="{down * 100}%">
        "Years missing "
        <small>
          "between {seam.gap.from_year.with_commas()} and {seam.gap.to_year.with_commas()}"
        </small>
      </li>
      <DateItems labels={labels.filter(label => label.share_down > down)}/>
    } else {
      <DateItems labels={labels}/>
    }
  </ol>
}

view DateItems(labels: List<Label>) {
  for k, label in labels key k {
    <li style.top="{label.share_down * 100}%">
      "Year {label.layer.first_year.with_commas()} "
      <small>{name_of(label.layer.plant)}</small>
    </li>
  }
}

table Sight | label: Str      | note: Str                    | color: Literal {
  pool      | "Pools"         | "rain that the bog holds up" | "#3d7896"
  sedge     | "Sedge"         | "fills ponds and wet edges"  | "#9aa55a"
  lawn      | "Green moss"    | "carpets the wet hollows"    | "#9dbb45"
  hummock   | "Red moss"      | "builds hummocks and ridges" | "#b23645"
  heath     | "Heather"       | "takes over drying peat"     | "#96669a"
  gain      | "Green specks"  | "carbon being stored"        | "#b9ff6b"
  loss      | "Orange specks" | "carbon being released"      | "#ff7f27"
}

// The key to the colors.
view FieldGuide() {
  <ul class="sights" aria-label="What to look for">
    for sight in Sight.all {
      <li>
        <i class.speck={sight is :gain | :loss} style.background-color={sight.color}></i>
        "{sight.label} "
        <small>{sight.note}</small>
      </li>
    }
  </ul>
}
