import test_tabs { css, wait }
import ../helpers { is_blue, is_glint, is_timber, look, map_colors, open_exhibit, run_for, stroke }

with test_tabs

test "a ditch that's dammed in a drought is empty until the rain comes back" {
  set_time_limit(20m)
  tab = open_exhibit()
  run_for(tab, 1500)
  tab.click("Ditch")
  stroke(tab, [(64.5, 36.5), (64.5, 50.5)])
  tab.type("Rain", "0")
  run_for(tab, 700)
  tab.click("Dam")
  stroke(tab, [(64.5, 34.5), (64.5, 68.5)])
  for (rainfall, years, has_water) in [("0", 0, false), ("0", 60, false), ("100", 20, true)] {
    tab.type("Rain", rainfall)
    run_for(tab, years)
    look(tab)
    ditch = [64.5, 65.5].flat_map(x => map_colors(tab, (x, 36.5), (x, 68.5), 64))
    expect ditch.any(is_blue) == has_water and ditch.count(is_timber) >= 5
  }

  expect tab.texts(css(".year")) == ["Year 2,280"]
}

test "a ditch across the dry meadow is empty" {
  set_time_limit(20m)
  tab = open_exhibit()
  tab.click("Dig your own")
  tab.click("Ditch")
  stroke(tab, [(30.5, 36.5), (90.5, 36.5)])
  for years in [0, 50] {
    run_for(tab, years)
    look(tab)
    ditch = map_colors(tab, (30.5, 36.8), (88.5, 36.8), 58)
    expect not ditch.any(is_blue) and ditch.count(color => color.g < 100) > 40
  }
}

test "a ditch through a wet dome glints, and then holds water behind its dams" {
  set_time_limit(20m)
  tab = open_exhibit()
  run_for(tab, 1500)
  tab.click("Ditch")
  stroke(tab, [(64.5, 36.5), (64.5, 50.5)])
  look(tab)
  expect map_colors(tab, (64.5, 40.0), (64.5, 48.0), 16).any(is_glint)
  run_for(tab, 250)
  tab.click("Dam")
  stroke(tab, [(64.5, 34.5), (64.5, 68.5)])
  run_for(tab, 5)
  look(tab)
  ditch = map_colors(tab, (64.5, 37.0), (64.5, 50.0), 26)
  expect ditch.count(is_blue) >= 13 and not ditch.any(is_glint)
}
