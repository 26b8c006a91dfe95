// Steps and questions for the tests that play with a world, or open the page.
import shading { Vec2, vec2 }
import test_tabs { BoundingBox, BrowserTab, TestColor, css, open_blank_tab, wait }
import ./rules/bog { Bog }
import ./rules/weather { Rainfall }
import ./world { Tool, Touch, World }

pub fn use_tool(edit world: World, tool: Tool, from: Vec2, to: Vec2) {
  for touch in [Touch.press(tool, from), :drag(to), :lift] { world.touch(touch) }
}

pub fn cut_south(edit world: World) {
  use_tool(edit world, :ditch, vec2(64.5, 36.5), vec2(64.5, 50.5))
}

pub fn drag_south(edit world: World, tool: Tool) {
  use_tool(edit world, tool, vec2(64.5, 34.5), vec2(64.5, 68.5))
}

pub fn run_until(edit world: World, year: Int, rainfall: Rainfall = 100) {
  while world.bog.year < year { world.advance(0.01, :fast, rainfall) }
}

// Runs the world on, and returns the title of each chapter that the guide tells meanwhile.
pub fn titles_over(edit world: World, years: Int, rainfall: Rainfall = 100) -> List<Text> {
  var titles = List<Text>()
  for _ in 0..years {
    world.advance(0.01, :fast, rainfall)
    title = world.story.chapter(world.bog, rainfall).title
    if titles.last() != title { titles.push(title) }
  }

  titles
}

// The opening hollow, after this many years of the usual rain.
pub fn grown(years: Int) -> World {
  var world = World(Bog.with_hollow(1))
  run_until(edit world, years)
  world
}

// The GPU is drawn in software, so the window is small and is drawn only when a test looks.
pub fn open_exhibit(has_touch_screen: Bool = false) -> BrowserTab {
  tab = open_blank_tab()
  tab.add_gpu()
  if has_touch_screen { tab.add_touch_screen() }
  tab.resize(960, 600)
  tab.set_frame_rate(10)
  tab.set_gpu_drawing(false)
  tab.visit("/")
  tab.click("Pause")
  wait(300ms)
  tab
}

// Runs the bog on, and pauses it again.
pub fn run_for(tab: BrowserTab, years: Int) {
  tab.click("Fast")
  wait(10ms * years)
  tab.click("Pause")
}

// Lets the picture catch up with the bog, and draws it.
pub fn look(tab: BrowserTab) {
  wait(1s)
  tab.set_gpu_drawing(true)
  wait(200ms)
  tab.set_gpu_drawing(false)
}

// The three figures in the carbon panel: taken, stored and released.
pub fn tonnes(tab: BrowserTab) -> List<Int> {
  tab.texts(css(".carbon dd")).filter_map(figure => figure.replace(",", "").to_int())
}

// The carbon panel's heading, and whether "CO₂" is pressed.
pub fn unit_shown(tab: BrowserTab) -> (Text, Bool) {
  (tab.texts(css(".carbon h2"))[0], tab.attribute("CO₂", "aria-pressed") == "true")
}

// The panel's lines on the comparisons.
pub fn verdicts(tab: BrowserTab) -> List<Text> { tab.texts(css(".verdict")) }

fn number_in(text: Str?) -> F64 { text?.replace(",", "").to_float() else panic("not a number") }

// Reads places in the chart off one of its axes, by the first and last numbers that are printed.
fn read_off(tab: BrowserTab, axis: Str, attribute: Str, places: [F64]) -> List<F64> {
  (first, last) = (css("{axis} text:first-of-type"), css("{axis} text:last-of-type"))
  (from, to) =
    (number_in(tab.attribute(first, attribute)), number_in(tab.attribute(last, attribute)))
  (least, most) = (number_in(tab.texts(first)[0]), number_in(tab.texts(last)[0]))
  places.map(place => least + (most - least) * (place - from) / (to - from))
}

// The year and the tonnes at each point of a line, such as "yours".
pub fn charted(tab: BrowserTab, line: Str) -> List<(F64, F64)> {
  points = (tab.attribute(css(".chart .{line} polyline"), "points") else "").split(' ').list()
  years = read_off(tab, ".years", "x", points.map(point => number_in(point.cut(',').0)))
  tonnes = read_off(tab, ".tonnes", "y", points.map(point => number_in(point.cut(',').1)))
  List.filled_by(points.size, k => (years[k].round(), tonnes[k]))
}

// The years under the chart's marks for "ditch" or "dam".
pub fn marked_years(tab: BrowserTab, work: Str) -> List<F64> {
  chart = tab.bounding_box(css(".chart"))
  places = tab.bounding_boxes(css(".chart .{work} path"))
    .map(mark => (mark.x + mark.width / 2.0 - chart.x) * 285.0 / chart.width)
  read_off(tab, ".years", "x", places).map(year => year.round())
}

// A point of the map's canvas, from a place that's measured in cells.
pub fn on_map(tab: BrowserTab, x: F64, y: F64) -> (F64, F64) {
  box = tab.bounding_box(css("#map"))
  scale = min(box.width / 128.0, box.height / 72.0)
  (box.width / 2.0 + (x - 64.0) * scale, box.height / 2.0 + (y - 36.0) * scale)
}

// Presses at the first place, drags through the others, and lets go.
pub fn stroke(tab: BrowserTab, places: [(F64, F64)]) {
  for k, (x, y) in places {
    (left, top) = on_map(tab, x, y)
    tab.point_at(css("#map"), left, top)
    if k == 0 { tab.pointer_down() }
  }

  tab.pointer_up()
  wait(200ms)
}

// Holds a key down at a place, moves east by the arrow key, and lets go.
pub fn drag_by_keys(tab: BrowserTab, from: (F64, F64), key: Str, steps_east: Int) {
  (left, top) = on_map(tab, from.0, from.1)
  tab.point_at(css("#map"), left, top)
  tab.focus(css("#map"))
  tab.key_down(key)
  tab.key_repeat(key)
  for _ in 0..steps_east { tab.press("right") }
  tab.key_up(key)
  wait(200ms)
}

pub fn map_color(tab: BrowserTab, x: F64, y: F64) -> TestColor {
  (left, top) = on_map(tab, x, y)
  tab.color_at(css("#map"), left, top)
}

// The colors at `count` even steps along a line on the map.
pub fn map_colors(
  tab: BrowserTab,
  from: (F64, F64),
  to: (F64, F64),
  count: Size,
) -> List<TestColor> {
  List.filled_by(count, k => {
    along = F64(k) / F64(count)
    map_color(tab, from.0 + (to.0 - from.0) * along, from.1 + (to.1 - from.1) * along)
  })
}

// The color in the slice at a cell's x, and this far from its top to its bottom.
pub fn slice_color(tab: BrowserTab, x: F64, share_down: F64) -> TestColor {
  box = tab.bounding_box(css("#slice"))
  tab.color_at(css("#slice"), on_map(tab, x, 0.0).0, box.height * share_down)
}

// The colors at `count` even steps across part of the slice.
pub fn slice_colors(
  tab: BrowserTab,
  from: F64,
  to: F64,
  share_down: F64,
  count: Size,
) -> List<TestColor> {
  (left, right) = (on_map(tab, from, 0.0).0, on_map(tab, to, 0.0).0)
  top = tab.bounding_box(css("#slice")).height * share_down
  List.filled_by(
    count,
    k => tab.color_at(css("#slice"), left + (right - left) * F64(k) / F64(count), top),
  )
}

// How many meters above the meadow the dashed line is at a cell's x, going by the slice's numbers.
// It's the highest ink in the sky, if there's any.
pub fn dashed_height(tab: BrowserTab, x: F64) -> F64? {
  (box, ticks) = (tab.bounding_box(css("#slice")), tab.bounding_boxes(css(".tick")))
  step = number_in(tab.texts(css(".tick"))[0].cut(' ').0)
  (first, second) = (ticks[0].y + ticks[0].height, ticks[1].y + ticks[1].height)
  left = on_map(tab, x, 0.0).0
  for top in 0..(first - box.y).to_int_clamped() {
    if is_ink(tab.color_at(css("#slice"), left, F64(top))) {
      return step + step * (first - box.y - F64(top) - 0.5) / (first - second)
    }
  }

  none
}

pub fn core_color(tab: BrowserTab, share_down: F64) -> TestColor {
  box = tab.bounding_box(css("#core"))
  tab.color_at(css("#core"), box.width * 0.55, box.height * share_down)
}

// Where a core's plants begin and its clay ends, as shares of the way down the tray. `across` is a
// share of the tray's width.
pub fn core_extent(tab: BrowserTab, across: F64) -> (F64, F64) {
  box = tab.bounding_box(css("#core"))
  rows = List.filled_by(box.height.to_int_clamped(), y => F64(y)).filter(y => {
    color = tab.color_at(css("#core"), box.width * across, y)
    color.r > 45
  })

  (rows[0] / box.height, (rows[rows.size - 1] + 1.0) / box.height)
}

// Resizes the window, and returns its box.
pub fn resized(tab: BrowserTab, width: Int, height: Int) -> BoundingBox {
  tab.resize(width, height)
  BoundingBox { x: 0.0, y: 0.0, width: F64(width), height: F64(height) }
}

// A page scrolls by whole pixels, so this lets a box be out by less than one.
pub fn is_within(box: BoundingBox, outer: BoundingBox) -> Bool {
  box.x > outer.x - 1.0
    and box.y > outer.y - 1.0
    and box.x + box.width < outer.x + outer.width + 1.0
    and box.y + box.height < outer.y + outer.height + 1.0
}

// Swipes until all of the target is in the window, and returns whether it got there. Each swipe
// starts on the panel, the slice or the tools, and only where a fingertip's height of one is
// showing.
pub fn swipe_to(tab: BrowserTab, target: Str, window: BoundingBox) -> Bool {
  for _ in 0..12 {
    box = tab.bounding_box(target)
    if is_within(box, window) { return true }
    grip = tab.bounding_boxes(css("aside, .slice, .tools"))
        .map(part => shown_of(part, window))
        .max_by(part => part.height.to_int_clamped())
      else return false

    if grip.height < 44.0 { return false }
    distance = (window.height - box.height) / 2.0 - box.y
    from = if distance > 0.0 { grip.y + 22.0 } else { grip.y + grip.height - 22.0 }
    to = (from + distance).clamp(1.0, window.height - 1.0)

    // A step scrolls its own target into view, so these aim at what always fills the window.
    page_top = tab.bounding_box(css("main")).y
    tab.finger_down(css("main"), grip.x + 12.0, from - page_top)
    tab.finger_move(css("main"), grip.x + 12.0, to - page_top)
    tab.finger_up()
  }

  false
}

fn shown_of(box: BoundingBox, window: BoundingBox) -> BoundingBox {
  y = max(box.y, 0.0)
  BoundingBox { ..box, y, height: min(box.y + box.height, window.height) - y }
}

// Whether each line of the core's panel is clear of the next, and none runs off the side.
pub fn is_tray_tidy(tab: BrowserTab) -> Bool {
  boxes = tab.bounding_boxes(css(".caption, .tray li, .start-over"))
  panel = tab.bounding_box(css("aside"))
  List
      .filled_by(boxes.size - 1, k => boxes[k].y + boxes[k].height <= boxes[k + 1].y)
      .all(is_clear => is_clear)
    and boxes.all(box => box.x >= panel.x and box.x + box.width <= panel.x + panel.width)
}

// Whether all that's in the panel lies within its sides, and no two parts overlap.
pub fn is_panel_tidy(tab: BrowserTab) -> Bool {
  words = "h1, h2, dt, dd, .time, .verdict, .legend li, .caption, .heading, .tray li, .sights li"
  boxes = tab.bounding_boxes(css("{words}, .chart text, .chart path, header button, .start-over"))
  panel = tab.bounding_box(css("aside"))
  boxes.all(
    box => boxes.count(other => other.overlaps(box)) == 1
      and box.x >= panel.x
      and box.x + box.width <= panel.x + panel.width
      and box.y + box.height <= panel.y + panel.height
  )
}

// Whether the three figures leave 16 pixels for each sign, where one column meets the next.
pub fn are_signs_clear(tab: BrowserTab) -> Bool {
  figures = tab.bounding_boxes(css(".carbon dd"))
  tab.bounding_boxes(css(".carbon dl div + div"))
    .all(column => figures.all(box => box.x + box.width < column.x - 8.0 or box.x > column.x + 8.0))
}

pub fn is_yellow(c: TestColor) -> Bool { c.r > 240 and c.g > 180 and c.b < 100 }
pub fn is_ink(c: TestColor) -> Bool { c.r < 130 and c.b < 140 and Int(c.g) + 5 > c.r }
pub fn is_purple(c: TestColor) -> Bool { c.r > c.b > c.g }
pub fn is_timber(c: TestColor) -> Bool { c.r > 170 and c.r > c.g > c.b > 90 }
pub fn is_pine(c: TestColor) -> Bool { c.g > c.b and Int(c.b) > Int(c.r) + 20 }

// A glint is paler than the stream that it runs down.
pub fn is_glint(c: TestColor) -> Bool { c.b > 190 and c.b > c.g > c.r }

// A speck is brighter than the sunniest birch.
pub fn is_lime(c: TestColor) -> Bool { c.g > 235 and Int(c.g) > Int(c.r) + 20 }
pub fn is_orange(c: TestColor) -> Bool { c.r > 215 and Int(c.r) > Int(c.g) + 25 }
pub fn is_water_line(c: TestColor) -> Bool { c.b > 200 and Int(c.b) > Int(c.r) + 70 }
pub fn is_pale(c: TestColor) -> Bool { min(c.r, min(c.g, c.b)) > 130 }
pub fn is_green(c: TestColor) -> Bool { c.g > c.r and Int(c.g) > Int(c.b) + 15 }
pub fn is_blue(c: TestColor) -> Bool { Int(c.b) > Int(c.r) + 20 and c.b >= c.g }
pub fn is_red(c: TestColor) -> Bool { Int(c.r) * 10 > Int(c.g) * 17 }
pub fn is_brown(c: TestColor) -> Bool { c.r > c.g > c.b and not is_red(c) and c.r < 170 }
