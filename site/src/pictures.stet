// The canvases, and the labels that lie over them.
import browser
import ./exhibit
import ./rules/bog

pub view MapPicture() {
  <div class="map">
    <canvas
      id="map"
      role="img"
      aria-label="The bog, seen from above"
      on.mount={exhibit.show_map_on(element)}
    ></canvas>
    if exhibit.has_gpu == false {
      <p class="no-gpu" role="alert">"This exhibit needs a browser with WebGPU."</p>
    }
  </div>
}

pub view SlicePicture() {
  <div class="slice">
    <canvas
      id="slice"
      role="img"
      aria-label="A slice through the bog, showing its layers and its water level"
      on.mount={exhibit.show_slice_on(element)}
    ></canvas>
    for meters in 2..30 by 2 {
      down = exhibit.gauge.share_down(bog.meadow_level + F32(meters))
      if down > 0.1 {
        <span class="tick" style.top="{down * 100}%">"{meters} m"</span>
      }
    }
    <p class="key"><i></i>"water level"</p>
  </div>
}
