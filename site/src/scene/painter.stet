// Draws the world. It holds all that's on the GPU, so it can be made afresh if the GPU is lost.
import browser
import graphics { Frame }
import shading { Camera2d, Vec2, black, vec2 }
import ../rules/weather { Rainfall }
import ../world { World }
import ./cranes
import ./earthworks
import ./ground
import ./land { Land }
import ./marks { Brush }
import ./motes { Motes }
import ./rain
import ./slice { Slice }
import ./tray
import ./trees { Woods }
import ./view { Gauge, View, map_camera, slice_camera }

// Beyond this many pixels, the map gains little and a modest GPU would struggle.
const most_pixels = 2_400_000

// `revision` is the world's, as of the last time that it was copied to the GPU.
pub type Painter { land: Land, slice: Slice, woods: Woods, motes: Motes, revision: Int }

pub fn Painter.new(world: World) -> Painter {
  Painter {
    land: Land(world.bog),
    slice: slice_of(world),
    woods: Woods(),
    motes: Motes(),
    revision: world.revision,
  }
}

fn slice_of(world: World) -> Slice {
  gauge = match world.never_ditched {
    some(other) => Gauge.for_summits(world.bog.summit(), other.bog.summit())
    none => Gauge.for_summit(world.bog.summit())
  }

  Slice(world.bog, world.unditched(), world.slice_row, gauge)
}

pub fn Painter.gauge(self) -> Gauge { @slice.gauge }

pub fn Painter.follow(edit self, world: World, seconds: F32) {
  if @revision != world.revision {
    @land.follow(world.bog)
    @slice = slice_of(world)
    @revision = world.revision
  }

  @land.ease(seconds)
  @woods.grow(@land, seconds)
}

fn start_frame(canvas: HTMLCanvasElement) -> Frame {
  graphics.resize_to_display(canvas, most_pixels)
  Frame.new(canvas)
}

fn size_of(canvas: HTMLCanvasElement) -> Vec2 { vec2(F32(canvas.width), F32(canvas.height)) }

fn view_of(frame: Frame, camera: Camera2d, world: World) -> View {
  View {
    camera,
    pixel_size: camera.size.x / F32(frame.width),
    time: world.time(),
    rain: world.shower,
  }
}

pub fn Painter.draw_map(
  self,
  canvas: HTMLCanvasElement,
  world: World,
  rainfall: Rainfall,
  brush: Brush?,
) {
  are_ditches_dry = world.bog.are_ditches_dry(rainfall)
  frame = start_frame(canvas)
  view = view_of(frame, map_camera(size_of(canvas)), world)
  frame.render_to_screen(black, (edit pass) => {
    pass.camera = view.camera
    pass.fill(pixel => ground.color_at(pixel.position_2d(), @land, view))
    earthworks.draw_on_map(edit pass, world.bog, are_ditches_dry, @land, view)
    @woods.draw_on_map(edit pass, view)
    cranes.draw(edit pass, view)
    rain.draw_on_map(edit pass, view)
    @motes.draw_on_map(edit pass, @land, view)
    marks.draw_on_map(edit pass, world, brush, view)
  })
}

// The slice lines up with the map, whose canvas is just as wide.
pub fn Painter.draw_slice(self, canvas: HTMLCanvasElement, map: HTMLCanvasElement, world: World) {
  frame = start_frame(canvas)
  view = view_of(frame, slice_camera(size_of(canvas), map_camera(size_of(map))), world)
  frame.render_to_screen(black, (edit pass) => {
    pass.camera = view.camera
    pass.fill(pixel => @slice.color_at(pixel.position_2d(), @land, view))
    earthworks.draw_on_slice(edit pass, world.bog.ditches, @slice, view)
    @woods.draw_on_slice(edit pass, @slice, view)
    @motes.draw_on_slice(edit pass, @slice, @land, view)
    marks.draw_on_slice(edit pass, world, @slice, view)
  })
}

pub fn draw_core(canvas: HTMLCanvasElement, world: World) {
  sample = world.core else return
  frame = start_frame(canvas)
  camera = Camera2d { top_left: Vec2.zero(), size: size_of(canvas) / F32(frame.height) }
  view = view_of(frame, camera, world)
  frame.render_to_screen(tray.background, (edit pass) => {
    pass.camera = camera
    if world.never_ditched_core is some(other) {
      half = camera.size.x / 2
      tray.draw(edit pass, sample, half * 0.5, half * 0.84, world.core_age(), view)
      tray.draw(edit pass, other, half * 1.5, half * 0.84, world.core_age(), view)
    } else {
      tray.draw(edit pass, sample, camera.size.x / 2, camera.size.x, world.core_age(), view)
    }
  })
}
