// The page's layout.
import ./carbon_panel { CarbonPanel }
import ./controls { StartOver, TimeControls, Toolbar }
import ./core_panel { CorePanel }
import ./pictures { MapPicture, SlicePicture }

view Page() {
  <main class="dark">
    <div class="stage">
      <MapPicture/>
      <Toolbar/>
      <SlicePicture/>
    </div>
    <aside>
      <h1>"The Bog Rises"</h1>
      <TimeControls/>
      <CarbonPanel/>
      <CorePanel/>
      <StartOver/>
    </aside>
  </main>
}
