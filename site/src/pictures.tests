import test_tabs { BrowserTab, css, wait }
import ./helpers { is_pale, look, map_color, map_colors, on_map, open_exhibit, stroke, verdicts }

with test_tabs

fn point_at(tab: BrowserTab, x: F64, y: F64) {
  (left, top) = on_map(tab, x, y)
  tab.point_at(css("#map"), left, top)
}

// Whether Dig's ring is drawn round this place, going by its two sides and its foot.
fn has_ring(tab: BrowserTab, x: F64, y: F64) -> Bool {
  [(x - 8.0, y), (x + 8.0, y), (x, y + 8.0)].all(at => is_pale(map_color(tab, at.0, at.1)))
}

test "beyond the map's edge there's no ring, and no tool does anything" {
  set_time_limit(20m)
  tab = open_exhibit()
  tab.resize(390, 800)
  tab.click("Dig your own")
  stroke(tab, [(64.5, -12.0)])
  stroke(tab, [(20.5, -12.0), (108.5, -12.0)])
  expect tab.texts(css(".guide b")) == ["A dry meadow."]
  point_at(tab, 64.5, -12.0)
  look(tab)
  expect not has_ring(tab, 64.5, -12.0) and not has_ring(tab, 64.5, 0.5)

  screen = tab.screen()
  for tool in ["Ditch", "Core", "Dig"] {
    tab.click(tool)
    stroke(tab, [(64.5, -12.0)])
    tab.press_in(css("#map"), "enter")
  }

  look(tab)
  expect tab.screen() == screen and verdicts(tab) == [] and tab.is_visible(css(".sights"))
  expect map_colors(tab, (10.0, 36.5), (14.0, 36.5), 12).any(color => color.b > 115)

  stroke(tab, [(64.5, -12.0), (64.5, 20.5)])
  look(tab)
  expect tab.texts(css(".guide b")) == ["A small wallow."] and has_ring(tab, 64.5, 20.5)
}

test "the ring is drawn where Dig acts, at the map's edge and until the drag ends" {
  set_time_limit(20m)
  tab = open_exhibit()
  tab.resize(960, 800)
  tab.click("Dig your own")
  point_at(tab, 64.5, 0.1)
  tab.pointer_down()
  tab.press_in("Core", "enter")
  look(tab)
  expect tab.texts(css(".tools [aria-pressed=true]")) == ["Core"] and has_ring(tab, 64.5, 0.5)
  tab.pointer_up()
  look(tab)
  expect not has_ring(tab, 64.5, 0.5)
}

test "a drag of Core pulls a core, and puts the key away, once it comes onto the map" {
  set_time_limit(20m)
  tab = open_exhibit()
  tab.resize(390, 800)
  stroke(tab, [(64.5, -12.0), (64.5, 20.5)])
  expect tab.is_visible(css("#core")) and not tab.is_visible(css(".sights"))
}
