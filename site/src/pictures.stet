// The canvases, and the labels that lie over them.
import browser
import shading { Vec2, vec2 }
import ./exhibit
import ./rules/bog
import ./rules/grid
import ./scene/view { map_camera }

fn place_of(event: PointerEvent) -> Vec2 {
  size = vec2(F32(event.width), F32(event.height)).max(vec2(1, 1))
  camera = map_camera(size)
  camera.top_left + vec2(F32(event.x), F32(event.y)) / size * camera.size
}

fn use_keys(event: KeyEvent) {
  place = exhibit.pointer else grid.size / 2
  match event.key {
    "ArrowLeft" => exhibit.point_at(grid.inside(place - vec2(2, 0)))
    "ArrowRight" => exhibit.point_at(grid.inside(place + vec2(2, 0)))
    "ArrowUp" => exhibit.point_at(grid.inside(place - vec2(0, 2)))
    "ArrowDown" => exhibit.point_at(grid.inside(place + vec2(0, 2)))
    "Enter" | " " => {
      exhibit.touch(:press(exhibit.tool, place))
      exhibit.touch(:lift)
    }
    else => return
  }

  event.prevent_default()
}

pub view MapPicture() {
  // Only the first finger to land is followed.
  var held_by: Int? = none

  fn press(event: PointerEvent) {
    if event.button != 0 or @held_by is not none { return }
    @held_by = event.id
    exhibit.touch(:press(exhibit.tool, place_of(event)))
  }

  fn move(event: PointerEvent) {
    exhibit.point_at(place_of(event))
    if @held_by == event.id { exhibit.touch(:drag(place_of(event))) }
  }

  fn lift(event: PointerEvent) {
    if @held_by != event.id { return }
    @held_by = none
    exhibit.touch(:lift)
  }

  <div class="map">
    <canvas
      id="map"
      role="application"
      tabindex="0"
      aria-label="The bog, seen from above. Move with the arrow keys, and press Enter to use the tool."
      on.mount={exhibit.show_map_on(element)}
      on.pointerdown={press(event)}
      on.pointermove={move(event)}
      on.pointerup={lift(event)}
      on.pointercancel={lift(event)}
      on.pointerleave={exhibit.point_at(none)}
      on.keydown={use_keys(event)}
    ></canvas>
    if exhibit.has_gpu == false {
      <p class="no-gpu" role="alert">"This exhibit needs a browser with WebGPU."</p>
    } else {
      <p class="guide" role="status"><b>{exhibit.chapter.title}</b>" {exhibit.chapter.text}"</p>
    }
  </div>
}

pub view SlicePicture() {
  <div class="slice">
    <canvas
      id="slice"
      role="img"
      aria-label="A slice through the bog, showing its layers and its water level"
      on.mount={exhibit.show_slice_on(element)}
    ></canvas>
    for meters in 2..30 by 2 {
      down = exhibit.gauge.share_down(bog.meadow_level + F32(meters))
      if down > 0.1 {
        <span class="tick" style.top="{down * 100}%">"{meters} m"</span>
      }
    }
    <p class="key"><i></i>"water level"</p>
  </div>
}
