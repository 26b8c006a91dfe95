// The page's layout.
import ./controls { TimeControls }
import ./core_panel { CorePanel }
import ./pictures { MapPicture, SlicePicture }

view Page() {
  <main class="dark">
    <div class="stage">
      <MapPicture/>
      <SlicePicture/>
    </div>
    <aside>
      <h1>"The Bog Rises"</h1>
      <TimeControls/>
      <CorePanel/>
    </aside>
  </main>
}
