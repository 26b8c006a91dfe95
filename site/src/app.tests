import test_tabs { css, open_tab, wait }
import ./helpers {
  is_blue, is_brown, is_green, is_pale, is_red, slice_color, look, map_color, map_colors,
  open_exhibit, run_for,
}

with test_tabs

test "a muddy hollow in a meadow becomes a bog with pools and red hummocks" {
  set_time_limit(4m)
  tab = open_exhibit()
  look(tab)
  expect is_blue(map_color(tab, 48.0, 37.0))
  expect map_colors(tab, (92.0, 36.0), (102.0, 36.0), 10).count(is_brown) >= 6
  expect is_green(map_color(tab, 12.0, 36.0))

  expect is_pale(slice_color(tab, 64.0, 0.5))

  run_for(tab, 900)
  look(tab)
  across = map_colors(tab, (30.0, 33.0), (100.0, 33.0), 50)
  expect across.count(is_blue) >= 5 and across.count(is_red) >= 5 and across.count(is_green) >= 3

  // In the slice, striped peat now stands where there was sky, but only over the hollow.
  peat = List.filled_by(20, k => slice_color(tab, 64.0, 0.5 + F64(k) * 0.015))
  expect peat.all(color => color.r > color.b and not is_pale(color))
  expect Set.of(peat.map(color => color.r / 16)).size >= 3
  expect is_pale(slice_color(tab, 12.0, 0.4))
  expect tab.texts(css(".tick")) == ["2 m", "4 m"]
}

test "the clock runs at the chosen speed, and the bog outlives its GPU" {
  set_time_limit(2m)
  tab = open_exhibit()
  expect tab.texts(css(".year")) == ["Year 0"]
  tab.click("Play")
  wait(2s)
  expect tab.texts(css(".year")) == ["Year 50"]
  run_for(tab, 100)
  wait(1s)
  expect tab.texts(css(".year")) == ["Year 150"]

  tab.lose_gpu(missing_for: 1s)
  wait(3s)
  look(tab)
  expect tab.texts(css(".year")) == ["Year 150"]
  expect is_blue(map_color(tab, 48.0, 36.0))
}

test "a browser with no GPU is told so" {
  tab = open_tab("/")
  expect tab.is_visible("This exhibit needs a browser with WebGPU.")
}
