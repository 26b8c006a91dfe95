// The page's layout.
import ./carbon_panel { CarbonPanel }
import ./controls { StartOver, TimeControls, Toolbar }
import ./core_panel { CorePanel }
import ./pictures { MapPicture, SlicePicture }
import ./rules/bog { Bog }
import ./rules/peat { Column }

// Whatever the visitor does, peat grows and rots only as a year passes, and only a spade cuts it.
claim never uses Column.grow except [Bog.pass_year]
claim never uses Column.rot except [Bog.pass_year]
claim never uses Column.rot_in_air except [Column.rot]
claim never uses Column.rot_slowly except [Column.rot]
claim never uses Column.cut_to except [Bog.dig_cell, Bog.cut_ditch]

view Page() {
  <main class="dark">
    <div class="stage">
      <MapPicture/>
      <Toolbar/>
      <SlicePicture/>
    </div>
    <aside>
      <h1>"The Bog Rises"</h1>
      <TimeControls/>
      <CarbonPanel/>
      <CorePanel/>
      <StartOver/>
    </aside>
  </main>
}
