// The page's layout.
import ./carbon_panel { CarbonPanel }
import ./controls { StartOver, TimeControls, Toolbar }
import ./core_panel { CorePanel }
import ./pictures { MapPicture, SlicePicture }
import ./rules/bog { Bog }
import ./rules/carbon { History }
import ./rules/peat { Column }
import ./rules/water { Water }
import ./story { Story }
import ./world { World }

// Whatever the visitor does, peat grows and rots only as a year passes, and only a spade cuts it.
claim never uses Column.grow except [Bog.pass_year]
claim never uses Column.rot except [Bog.pass_year]
claim never uses Column.rot_in_air except [Column.rot]
claim never uses Column.rot_slowly except [Column.rot]
claim never uses Column.cut_to except [Bog.dig_cell, Bog.cut_ditch]

// Only the visitor uses a spade.
claim never uses Bog.dig except [World.touch]
claim never uses Bog.cut_ditch except [World.touch]

// Only the visitor builds a dam.
claim never uses Bog.dam except [World.touch]

// Water comes and goes only by the weather, a ditch or a spade.
claim never uses Water.pour except [Bog.rain_on, Bog.dig_cell]
claim never uses Water.drain_to except [Bog.rain_on, Bog.empty_ditches, Bog.dig_cell]

// The chart and the guide see every year, and nothing else.
claim never uses Bog.pass_year except [World.pass_year]
claim never uses History.note except [World.pass_year]
claim never uses Story.follow except [World.pass_year]

view Page() {
  <main class="dark">
    <div class="stage">
      <MapPicture/>
      <Toolbar/>
      <SlicePicture/>
    </div>
    <aside>
      <h1>"The Bog Rises"</h1>
      <TimeControls/>
      <CarbonPanel/>
      <CorePanel/>
      <StartOver/>
    </aside>
  </main>
}
