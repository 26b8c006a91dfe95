// The canvases, and the labels that lie over them.
import browser
import shading { Vec2, vec2 }
import ./exhibit
import ./rules/bog
import ./rules/grid
import ./scene/view { map_camera }

fn place_of(event: PointerEvent) -> Vec2 {
  size = vec2(F32(event.width), F32(event.height)).max(vec2(1, 1))
  camera = map_camera(size)
  camera.top_left + vec2(F32(event.x), F32(event.y)) / size * camera.size
}

// The cells that a key moves the pointer by.
table step_of(key: Str) -> Vec2? {
  "ArrowLeft"  => vec2(-2, 0)
  "ArrowRight" => vec2(2, 0)
  "ArrowUp"    => vec2(0, -2)
  "ArrowDown"  => vec2(0, 2)
  else         => none
}

fn is_tool_key(key: Str) -> Bool { key is "Enter" | " " }

// What holds the tool down. A mouse or a finger has an id.
type Holder = pointer(Int) | keyboard

pub view MapPicture() {
  // Only the first to take hold is followed.
  var held_by: Holder? = none

  fn is_free_for(holder: Holder) -> Bool { @held_by is none or @held_by == holder }

  fn press(holder: Holder, place: Vec2) {
    if @held_by is not none { return }
    @held_by = holder
    exhibit.touch(:press(exhibit.tool, place))
  }

  fn move(holder: Holder, place: Vec2) {
    if is_free_for(holder) { exhibit.point_at(place) }
    if @held_by == holder { exhibit.touch(:drag(place)) }
  }

  fn lift(holder: Holder) {
    if @held_by != holder { return }
    @held_by = none
    exhibit.touch(:lift)
  }

  fn use_keys(event: KeyEvent) {
    place = exhibit.pointer else grid.size / 2
    if step_of(event.key) is some(step) {
      move(:keyboard, grid.inside(place + step))
    } else if is_tool_key(event.key) {
      if not event.repeat { press(:keyboard, place) }
    } else {
      return
    }

    event.prevent_default()
  }

  <div class="map">
    <canvas
      id="map"
      role="application"
      tabindex="0"
      aria-label="The bog, seen from above. Move with the arrow keys, and press Enter to use the tool, or hold it to drag."
      on.mount={exhibit.show_map_on(element)}
      on.pointerdown={if event.button == 0 { press(:pointer(event.id), place_of(event)) }}
      on.pointermove={move(:pointer(event.id), place_of(event))}
      on.pointerup={lift(:pointer(event.id))}
      on.pointercancel={lift(:pointer(event.id))}
      on.pointerleave={if is_free_for(:pointer(event.id)) { exhibit.point_at(none) }}
      on.keydown={use_keys(event)}
      on.keyup={if is_tool_key(event.key) { lift(:keyboard) }}
      // A key that's let go elsewhere is never reported.
      on.blur={lift(:keyboard)}
    ></canvas>
    if exhibit.has_gpu == false {
      <p class="no-gpu" role="alert">"This exhibit needs a browser with WebGPU."</p>
    } else {
      <p class="guide" role="status"><b>{exhibit.chapter.title}</b>" {exhibit.chapter.text}"</p>
    }
  </div>
}

pub view SlicePicture() {
  live is_compared = exhibit.accounts.any(account => account.version == :never_ditched)

  <div class="slice">
    <canvas
      id="slice"
      role="img"
      aria-label="A slice through the bog, showing its layers and its water level"
      on.mount={exhibit.show_slice_on(element)}
    ></canvas>
    for meters in 2..30 by 2 {
      down = exhibit.gauge.share_down(bog.meadow_level + F32(meters))
      if down > 0.1 and meters % exhibit.gauge.step() == 0 {
        <span class="tick" style.top="{down * 100}%">"{meters} m"</span>
      }
    }
    if @is_compared { <p class="key dashed"><i></i>"never ditched"</p> }
    <p class="key"><i></i>"water level"</p>
  </div>
}
