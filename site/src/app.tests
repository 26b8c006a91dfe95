import test_tabs { css, open_tab, wait }
import ./helpers {
  is_blue, is_brown, is_green, is_pale, core_color, is_yellow, stroke, is_water_line, is_lime,
  is_orange, slice_colors, is_pine, tonnes, is_purple, is_timber, is_red, slice_color, look,
  map_color, map_colors, open_exhibit, run_for, is_tray_tidy, charted, marked_years, drag_by_keys,
  is_glint, verdicts, dashed_height, is_ink, core_extent, is_panel_tidy, unit_shown,
  are_signs_clear, resized, is_within, swipe_to,
}

with test_tabs

test "a muddy hollow in a meadow becomes a bog with pools and red hummocks" {
  set_time_limit(20m)
  tab = open_exhibit()
  look(tab)
  expect is_blue(map_color(tab, 48.0, 37.0))
  expect map_colors(tab, (92.0, 36.0), (102.0, 36.0), 10).count(is_brown) >= 6
  expect is_green(map_color(tab, 12.0, 36.0))

  expect is_pale(slice_color(tab, 64.0, 0.5))

  run_for(tab, 900)
  look(tab)
  across = map_colors(tab, (30.0, 33.0), (100.0, 33.0), 50)
  expect across.count(is_blue) >= 5 and across.count(is_red) >= 5 and across.count(is_green) >= 3

  // In the slice, striped peat now stands where there was sky, but only over the hollow.
  peat = List.filled_by(20, k => slice_color(tab, 64.0, 0.5 + F64(k) * 0.015))
  expect peat.all(color => color.r > color.b and not is_pale(color))
  expect Set.of(peat.map(color => color.r / 16)).size >= 3
  expect is_pale(slice_color(tab, 12.0, 0.4))
  expect tab.texts(css(".tick")) == ["2 m", "4 m"]
}

test "a click pulls up a striped core, with its oldest layers at the bottom" {
  set_time_limit(20m)
  tab = open_exhibit()
  run_for(tab, 700)
  expect tab.is_visible(css(".sights"))
  stroke(tab, [(63.5, 30.5)])
  look(tab)
  (meters, rest) = tab.texts(css(".caption"))[0].cut(' ')
  expect 3.0 < (meters.to_float() else 0.0) < 4.0 and rest == "m of peat, pulled in year 700"
  labels = tab.texts(css(".tray li"))
  years = labels.filter_map(label => label.words().list()[1].to_int())
  tops = tab.bounding_boxes(css(".tray li")).map(box => box.y)
  expect years.size >= 6 and years == years.sorted().reversed() and tops == tops.sorted()
  expect labels[0].ends_with("moss") and labels[labels.size - 1].ends_with("sedge")

  // Sedge peat is olive, and the moss peat above it is a warmer brown.
  (upper, lower) = (core_color(tab, 0.2), core_color(tab, 0.88))
  expect F64(upper.r) / F64(upper.g) > 1.22 > F64(lower.r) / F64(lower.g)
  stripes = List.filled_by(20, k => core_color(tab, 0.1 + F64(k) * 0.04))
  expect stripes.all(color => color.r > 45 and Int(color.r) > Int(color.b) + 20)
  expect Set.of(stripes.map(color => color.r / 16)).size >= 3
  expect is_yellow(map_color(tab, 64.2, 27.7))

  // The slice has moved to the core's row, and shows the water held high in the peat.
  expect map_colors(tab, (10.0, 30.5), (14.0, 30.5), 12).any(color => color.b > 115)
  expect not map_colors(tab, (10.0, 36.5), (14.0, 36.5), 12).any(color => color.b > 115)
  cut = List.filled_by(60, k => slice_color(tab, 64.0, 0.25 + F64(k) * 0.005))
  expect cut.any(is_yellow) and cut.any(is_water_line)

  stroke(tab, [(8.0, 10.0)])
  expect tab.texts(css(".caption")) == ["There's no peat here."]
  expect tab.count(css(".tray li")) == 0
}

test "a core names the plant that the map shows, such as red moss on a hummock" {
  set_time_limit(20m)
  tab = open_exhibit()
  run_for(tab, 900)
  look(tab)
  reds = List.filled_by(40, k => 45.5 + F64(k)).filter(x => is_red(map_color(tab, x, 33.5)))
  expect reds.size >= 3
  for x in reds {
    stroke(tab, [(x, 33.5)])
    expect tab.texts(css(".tray li")).first() == "Year 900 red moss"
  }
}

test "a ditch turns the bog to heath, and dams drown the ditch" {
  set_time_limit(20m)
  tab = open_exhibit()
  run_for(tab, 600)
  tab.click("Ditch")
  stroke(tab, [(64.5, 4.5), (64.5, 66.5)])
  run_for(tab, 100)
  look(tab)
  expect map_colors(tab, (64.5, 20.0), (64.5, 30.0), 8).all(is_blue)
  expect map_colors(tab, (68.0, 20.0), (68.0, 50.0), 30).count(is_purple) >= 4
  expect not is_brown(slice_color(tab, 64.5, 0.65)) and is_brown(slice_color(tab, 50.0, 0.65))

  tab.click("Dam")
  stroke(tab, [(64.5, 4.5), (64.5, 66.5)])
  look(tab)
  expect map_colors(tab, (65.5, 20.0), (65.5, 30.0), 25).count(is_timber) >= 3
  expect is_timber(slice_color(tab, 64.5, 0.76))
  run_for(tab, 250)
  look(tab)
  expect map_colors(tab, (68.0, 20.0), (68.0, 50.0), 30).count(is_purple) == 0
}

test "a ditch stops glinting once a drought has dried it, and glints again with the rain" {
  set_time_limit(20m)
  tab = open_exhibit()
  run_for(tab, 1500)
  tab.click("Ditch")
  stroke(tab, [(64.5, 36.5), (64.5, 50.5)])
  for (rainfall, years, title) in [
    ("0", 100, "Drained."), ("0", 600, "Drought."), ("60", 0, "Drained."), ("50", 0, "Drought."),
    ("100", 50, "Drained."),
  ] {
    tab.type("Rain", rainfall)
    run_for(tab, years)
    look(tab)
    ditch = map_colors(tab, (64.5, 40.0), (64.5, 48.0), 16)
    expect ditch.any(is_glint) == (title == "Drained.")
    expect ditch.any(is_blue) == (title == "Drained.")
    expect tab.texts(css(".guide b")) == [title]
  }

  expect tab.texts(css(".year")) == ["Year 2,250"]
}

test "a core from a mended ditch marks its missing years, and an unbroken one has no mark" {
  set_time_limit(20m)
  tab = open_exhibit()
  run_for(tab, 1500)
  stroke(tab, [(67.5, 36.5)])
  expect tab.texts(css(".caption")) == ["4.92 m of peat, pulled in year 1,500"]
  expect tab.texts(css(".tray li")) == [
    "Year 1,500 green moss", "Year 1,100 green moss", "Year 850 green moss", "Year 600 green moss",
    "Year 450 green moss", "Year 300 green moss", "Year 150 sedge", "Year 5 sedge",
  ]

  tab.click("Ditch")
  stroke(tab, [(64.5, 36.5), (64.5, 50.5)])
  run_for(tab, 250)
  tab.click("Dam")
  stroke(tab, [(64.5, 34.5), (64.5, 68.5)])
  run_for(tab, 760)
  expect tab.texts(css(".guide"))
    == ["Mended. Moss has buried the ditch. Pull a core there, and look for the missing years."]
  expect tonnes(tab) == [24_374, 11_156, 13_218]

  tab.click("Core")
  stroke(tab, [(64.5, 40.5)])
  expect tab.texts(css(".headings p"))
    == ["Pulled in year 2,510", "Yours 5.29 m", "Never ditched 5.71 m"]
  expect tab.texts(css(".tray li")).last() == "Years missing between 145 and 1,755"

  // The mark is 43 cm above the foot of the peat. The taller core fills from 5% to 93% of the tray.
  (tray, mark) = (tab.bounding_box(css("#core")), tab.bounding_box(css(".seam")))
  down = (mark.y + mark.height / 2.0 - tray.y) / tray.height
  expect ((0.93 - down) / 0.88 * 5.71 - 0.43).abs() < 0.01

  // It crosses the visitor's core, which is the left half of the picture, and stops there.
  expect (mark.x + mark.width - tray.x - tray.width / 2.0).abs() < 1.0
}

test "two cores stand to one scale with their feet level, and stay as they were pulled" {
  set_time_limit(20m)
  tab = open_exhibit()
  run_for(tab, 1500)
  stroke(tab, [(64.5, 40.5)])
  tab.click("Ditch")
  stroke(tab, [(64.5, 36.5), (64.5, 50.5)])
  run_for(tab, 250)
  expect tab.texts(css(".caption, .heading")) == ["4.83 m of peat, pulled in year 1,500"]

  tab.click("Core")
  stroke(tab, [(64.5, 40.5)])
  tab.click("Dam")
  stroke(tab, [(64.5, 34.5), (64.5, 68.5)])
  run_for(tab, 50)
  look(tab)
  expect tab.texts(css(".headings p"))
    == ["Pulled in year 1,750", "Yours 0.48 m", "Never ditched 4.89 m"]
  expect tab.texts(css(".tray li")) == ["Year 100 sedge"]

  // Plants and clay add about a tenth of the tray to each, and 4.89 m of peat takes up 88% of it.
  (yours, other) = (core_extent(tab, 0.25), core_extent(tab, 0.75))
  expect yours.1 == other.1 and other.0 < 0.05
  expect ((yours.0 - other.0) / 0.88 * 4.89 - (4.89 - 0.48)).abs() < 0.05
  (tray, date) = (tab.bounding_box(css("#core")), tab.bounding_box(css(".tray li")))
  expect 0.93 - 0.088 < (date.y + date.height / 2.0 - tray.y) / tray.height < 0.93
}

test "a core with no peat says so beside the other, and a new hollow clears every comparison" {
  set_time_limit(20m)
  tab = open_exhibit()
  tab.click("Ditch")
  stroke(tab, [(64.5, 36.5), (64.5, 50.5)])
  run_for(tab, 100)
  tab.click("Core")
  stroke(tab, [(64.5, 36.5)])
  expect tab.texts(css(".heading")) == ["Yours no peat", "Never ditched 0.47 m"]
  expect marked_years(tab, "ditch") == [0.0]
  parts = [".verdict", ".chart .never_ditched", ".chart path", ".key.dashed", ".heading", "#core"]
  expect parts.all(part => tab.count(css(part)) > 0)
  tab.click("New hollow")
  wait(200ms)
  expect parts.all(part => tab.count(css(part)) == 0)
}

test "Key shows the key and hides it again, without losing the cores" {
  set_time_limit(20m)
  tab = open_exhibit()
  for is_shown in [true, false] {
    expect tab.is_visible(css(".sights")) == is_shown
    expect tab.attribute("Key", "aria-pressed") == "{is_shown}"
    tab.click("Key")
  }

  run_for(tab, 200)
  tab.click("Ditch")
  stroke(tab, [(64.5, 36.5), (64.5, 50.5)])
  tab.click("Core")
  stroke(tab, [(64.5, 40.5)])
  look(tab)
  (words, picture) = (tab.texts(css(".core")), [core_extent(tab, 0.25), core_extent(tab, 0.75)])
  expect tab.count(css(".heading")) == 2 and not tab.is_visible(css(".sights"))
  tab.click("Key")
  run_for(tab, 50)
  expect tab.is_visible(css(".sights")) and tab.count(css(".heading, #core")) == 0
  tab.click("Key")
  look(tab)
  expect tab.texts(css(".core")) == words
  expect [core_extent(tab, 0.25), core_extent(tab, 0.75)] == picture

  // Any core puts the key away, even one that's just like the last.
  for _ in 0..2 {
    tab.click("Key")
    stroke(tab, [(64.5, 40.5)])
    expect tab.count(css(".heading")) == 2 and not tab.is_visible(css(".sights"))
  }

  tab.click("New hollow")
  wait(200ms)
  expect tab.is_visible(css(".sights"))
}

test "with all that it can show, nothing in the panel overlaps or is cut off" {
  set_time_limit(20m)
  tab = open_exhibit()
  run_for(tab, 900)
  for (tool, years) in [("Ditch", 100), ("Dam", 250)] {
    tab.click(tool)
    stroke(tab, [(64.5, 34.5), (64.5, 68.5)])
    run_for(tab, years)
  }

  tab.click("Core")
  stroke(tab, [(64.5, 40.5)])
  expect tab.count(css(".seam")) == 1 and verdicts(tab).size == 2
  for (width, height) in [(1280, 800), (390, 800)] {
    tab.resize(width, height)
    for button in ["Key", "CO₂", "Key", "CO₂"] {
      expect is_panel_tidy(tab) and not tab.overflows_horizontally(css("html"))
      tab.click(button)
    }
  }
}

test "a wet bog's CO₂ fits the panel and the chart, and starting over leaves the button on" {
  set_time_limit(20m)
  tab = open_exhibit()
  run_for(tab, 100)
  tab.type("Rain", "200")
  tab.click("CO₂")
  run_for(tab, 2900)
  expect tonnes(tab) == [196_915, 121_222, 75_693]
  expect tab.texts(css(".tonnes text")) == ["0", "50,000", "100,000", "150,000"]
  expect charted(tab, "yours").all(((_, height)) => 0.0 <= height <= 150_000.0)
  for width in [1280, 390] {
    tab.resize(width, 800)
    expect is_panel_tidy(tab) and are_signs_clear(tab)
    expect not tab.overflows_horizontally(css("html"))
  }

  tab.click("New hollow")
  wait(200ms)
  expect unit_shown(tab) == ("Carbon in tonnes of CO₂", true) and tonnes(tab) == [0, 0, 0]
}

test "a million tonnes of CO₂ keep clear of the signs, and don't move the chart" {
  set_time_limit(20m)
  tab = open_exhibit()
  tab.click("Dig")
  for y in [6.0, 16.0, 26.0, 36.0, 46.0, 56.0, 66.0] { stroke(tab, [(124.0, y), (16.0, y)]) }
  tab.type("Rain", "200")
  run_for(tab, 8500)
  for width in [1280, 390] {
    tab.resize(width, 800)
    tab.click("CO₂")
    expect tonnes(tab)[0] >= 1_000_000 and is_panel_tidy(tab) and are_signs_clear(tab)
    chart = tab.bounding_box(css(".chart"))
    tab.click("CO₂")
    expect tab.bounding_box(css(".chart")) == chart
  }
}

test "no text in the tray overlaps as the mark sinks through it, on any screen" {
  set_time_limit(20m)
  tab = open_exhibit()
  run_for(tab, 500)
  tab.click("Ditch")
  stroke(tab, [(64.5, 36.5), (64.5, 50.5)])
  run_for(tab, 100)
  tab.click("Dam")
  stroke(tab, [(64.5, 34.5), (64.5, 68.5)])
  tab.click("Core")
  for years in [10, 40, 50, 200] {
    run_for(tab, years)
    stroke(tab, [(64.5, 40.5)])
    for (width, height) in [(320, 600), (390, 800), (1400, 900), (960, 400), (960, 600)] {
      tab.resize(width, height)
      expect tab.count(css(".seam")) == 1 and is_tray_tidy(tab)
    }
  }
}

test "a visitor can dig a wallow of their own, by pointer or by keys" {
  set_time_limit(20m)
  tab = open_exhibit()
  tab.click("Dig your own")
  expect tab.texts(css(".tools [aria-pressed=true]")) == ["Dig"]
  wait(200ms)
  expect tab.texts(css(".guide b")) == ["A dry meadow."]
  stroke(tab, [(30.0, 20.0), (50.0, 20.0)])
  for _ in 0..12 { tab.press_in(css("#map"), "down") }
  tab.press("enter")
  look(tab)
  expect tab.texts(css(".guide"))
    == ["A small wallow. It drains too easily to hold up a dome. Dig it wider."]
  expect is_blue(map_color(tab, 40.0, 20.0)) and is_brown(map_color(tab, 40.0, 14.5))
  expect map_colors(tab, (45.0, 42.0), (55.0, 42.0), 6).count(is_green) <= 1
  expect is_green(map_color(tab, 80.0, 36.0))

  // The ring shows how far the spade reaches.
  expect is_pale(map_color(tab, 50.0, 52.0))
}

test "each arrow key moves the pointer its own way, and Enter uses the tool there" {
  set_time_limit(20m)
  tab = open_exhibit()
  run_for(tab, 300)
  var seen = Set<Text>()
  for (key, x, y) in [
    ("left", 42.5, 24.5), ("right", 46.5, 24.5), ("up", 44.5, 22.5), ("down", 44.5, 26.5),
  ] {
    stroke(tab, [(x, y)])
    clicked = tab.texts(css(".caption"))
    stroke(tab, [(44.5, 24.5)])
    expect tab.texts(css(".caption")) != clicked
    tab.press_in(css("#map"), key)
    tab.press("enter")
    wait(200ms)
    expect tab.texts(css(".caption")) == clicked
    seen.add(clicked[0])
  }

  expect seen.size == 4
}

test "keys alone can cut a ditch along a line of the visitor's choosing" {
  set_time_limit(20m)
  tab = open_exhibit()
  run_for(tab, 300)
  tab.click("Ditch")
  tab.focus(css("#map"))
  tab.key_down("enter")
  for _ in 0..28 { tab.press("right") }
  tab.key_up("enter")
  run_for(tab, 100)
  look(tab)
  expect map_colors(tab, (70.0, 36.0), (100.0, 36.0), 15).all(is_blue)
}

test "a key that's held keeps the tool from the mouse, until the map loses the focus" {
  set_time_limit(20m)
  tab = open_exhibit()
  tab.click("Ditch")
  tab.focus(css("#map"))
  tab.key_down("enter")
  stroke(tab, [(64.5, 36.5), (64.5, 70.5)])
  expect tab.texts(css(".guide b")) == ["A muddy hollow."]

  // Letting go carries the ditch on to dry ground.
  tab.focus("Dam")
  wait(200ms)
  expect tab.texts(css(".guide b")) == ["Drained."]
}

test "with any tool, holding a key and moving does just what a drag does" {
  set_time_limit(20m)
  var readings = List<List<Text>>()
  for is_by_keys in [false, true] {
    tab = open_exhibit()
    run_for(tab, 200)
    for (tool, key, y) in [
      ("Dig", "enter", 22.5), ("Ditch", "space", 36.5), ("Dam", "enter", 36.5),
      ("Core", "space", 40.5),
    ] {
      tab.click(tool)
      if is_by_keys {
        drag_by_keys(tab, (60.5, y), key, steps_east: 10)
      } else {
        stroke(tab, [(60.5, y), (80.5, y)])
      }

      run_for(tab, 20)
      readings.push(tab.texts(css(".guide, .carbon dd, .caption, .heading")))
    }

    tab.close()
  }

  expect readings[4..] == readings[..4]
}

test "the guide follows the Rain slider, even while the clock is paused" {
  set_time_limit(20m)
  tab = open_exhibit()
  for rainfall in [0, 100, 50, 60, 10, 200] {
    tab.type("Rain", "{rainfall}")
    wait(200ms)
    expect tab.texts(css(".guide b"))
      == [if rainfall <= 50 { "Drought." } else { "A muddy hollow." }]
  }

  expect tab.texts(css(".year")) == ["Year 0"]
}

test "the carbon figures balance, and digging moves carbon from stored to released" {
  set_time_limit(20m)
  tab = open_exhibit()
  expect tonnes(tab) == [0, 0, 0]
  run_for(tab, 300)
  [taken, stored, released] = tonnes(tab) else panic("there should be three figures")
  expect taken == stored + released and stored > 5 * released > 0
  expect charted(tab, "yours").size == 32

  tab.click("Dig")
  stroke(tab, [(50.0, 36.0), (70.0, 36.0)])
  dug = stored - tonnes(tab)[1]
  expect dug > 300 and tonnes(tab) == [taken, stored - dug, released + dug]
  tab.click("New hollow")
  wait(200ms)
  expect tonnes(tab) == [0, 0, 0]
}

test "the chart follows the carbon that's stored, down as well as up" {
  set_time_limit(20m)
  tab = open_exhibit()

  // The rain stops before the chart has to squeeze up.
  var stored: List<Int> = [0]
  for rainfall in ["100", "0", "0", "0"] {
    tab.type("Rain", rainfall)
    run_for(tab, 100)
    stored.push(tonnes(tab)[1])
  }

  // The line has a point for every tenth year, and one more for now.
  line = charted(tab, "yours")
  expect line.size == 42 and stored[4] < stored[3] - 100
  for k, figure in stored {
    (year, height) = line[k * 10]
    expect year == F64(k * 100) and F64(figure) - 5.0 < height < F64(figure) + 5.0
  }
}

fn ends_of(line: [(F64, F64)]) -> List<(F64, F64)> {
  [line[0], line[line.size - 1]].map(((year, tonnes)) => (year, (tonnes / 10.0).round() * 10.0))
}

test "the chart draws and names each comparison, and marks the ditch and the dams" {
  set_time_limit(20m)
  tab = open_exhibit()
  expect tab.name_of(css(".chart")) == "The carbon stored from year 0 to year 0. Yours: 0 tonnes."
  run_for(tab, 1500)
  expect tab.count(css(".chart polyline")) == 1 and tab.count(css(".chart path, .legend")) == 0
  tab.click("Ditch")
  stroke(tab, [(64.5, 36.5), (64.5, 50.5)])
  expect ends_of(charted(tab, "yours")) == [(0.0, 0.0), (1500.0, 11_040.0)]
  run_for(tab, 250)
  expect tab.texts(css(".legend li")) == ["Yours", "Never ditched", "Ditch cut"]
  tab.click("Dam")
  stroke(tab, [(64.5, 34.5), (64.5, 68.5)])
  run_for(tab, 760)

  expect tab.texts(css(".chart text"))
    == ["tonnes", "0", "5,000", "10,000", "15,000", "year", "0", "1,000", "2,000"]
  expect tab.texts(css(".legend li"))
    == ["Yours", "Never ditched", "Never dammed", "Ditch cut", "Dam built"]
  expect marked_years(tab, "ditch") == [1500.0] and marked_years(tab, "dam") == [1750.0]
  expect ends_of(charted(tab, "yours")) == [(0.0, 0.0), (2510.0, 11_160.0)]
  expect ends_of(charted(tab, "never_ditched")) == [(1500.0, 11_130.0), (2510.0, 11_910.0)]
  expect ends_of(charted(tab, "never_dammed")) == [(1750.0, 9620.0), (2510.0, 8540.0)]
  expect tab.name_of(css(".chart"))
    == "The carbon stored from year 0 to year 2,510. Yours: 11,156 tonnes. "
      + "Never ditched: 11,911 tonnes. Never dammed: 8,544 tonnes."
}

test "CO₂ switches the heading, the figures and the chart at once, and back again" {
  set_time_limit(20m)
  tab = open_exhibit()
  run_for(tab, 1500)
  expect unit_shown(tab) == ("Carbon in tonnes", false) and tonnes(tab) == [17_007, 11_125, 5882]
  (screen, line) = (tab.screen(), charted(tab, "yours"))

  tab.click("CO₂")
  expect unit_shown(tab) == ("Carbon in tonnes of CO₂", true)
  expect tonnes(tab) == [62_361, 40_793, 21_568]
  expect tab.texts(css(".tonnes text")) == ["0", "20,000", "40,000", "60,000"]
  expect ends_of(charted(tab, "yours")) == [(0.0, 0.0), (1500.0, 40_790.0)]
  for k, (year, height) in charted(tab, "yours") {
    expect year == line[k].0 and (height - line[k].1 * 44.0 / 12.0).abs() < 6.0
  }

  tab.click("CO₂")
  expect tab.screen() == screen and charted(tab, "yours") == line
}

test "a bog that grows with CO₂ on has the usual figures when it's switched off" {
  set_time_limit(20m)
  tab = open_exhibit()
  tab.click("CO₂")
  run_for(tab, 100)
  expect tonnes(tab) == [3881, 3870, 11]
  tab.click("CO₂")
  expect tonnes(tab) == [1058, 1055, 3]

  // Switching while the clock runs changes nothing either. By itself, 408 would round to 407.
  tab.click("Fast")
  for _ in 0..5 {
    tab.click("CO₂")
    wait(400ms)
  }

  tab.click("Pause")
  expect tab.texts(css(".year")) == ["Year 300"] and tonnes(tab) == [15_862, 15_454, 408]

  tab.click("Dig your own")
  wait(200ms)
  expect unit_shown(tab) == ("Carbon in tonnes of CO₂", true) and tonnes(tab) == [0, 0, 0]
}

test "with CO₂ on, what the ditch cost and what the dams saved are in CO₂" {
  set_time_limit(20m)
  tab = open_exhibit()
  tab.click("CO₂")
  run_for(tab, 1500)
  tab.click("Ditch")
  stroke(tab, [(64.5, 36.5), (64.5, 50.5)])
  expect tonnes(tab) == [62_361, 40_465, 21_896]
  expect verdicts(tab) == ["Stores 328 less than if never ditched"]
  run_for(tab, 250)
  expect tonnes(tab) == [66_427, 35_281, 31_146]
  expect verdicts(tab) == ["Stores 5,352 less than if never ditched"]
  tab.click("Dam")
  stroke(tab, [(64.5, 34.5), (64.5, 68.5)])
  expect verdicts(tab)
    == ["Stores 5,352 less than if never ditched", "Stores the same as if never dammed"]

  run_for(tab, 750)
  expect tonnes(tab) == [88_947, 40_688, 48_259]
  expect verdicts(tab)
    == ["Stores 2,808 less than if never ditched", "Stores 9,455 more than if never dammed"]
  expect tab.name_of(css(".chart"))
    == "The carbon stored from year 0 to year 2,500. Yours: 40,688 tonnes of CO₂. "
      + "Never ditched: 43,496 tonnes of CO₂. Never dammed: 31,233 tonnes of CO₂."
  expect marked_years(tab, "ditch") == [1500.0] and marked_years(tab, "dam") == [1750.0]

  // A point is placed to a hundredth of a pixel, so 43,496 reads as 43,494.
  expect ends_of(charted(tab, "never_ditched")) == [(1500.0, 40_790.0), (2500.0, 43_490.0)]
  expect ends_of(charted(tab, "never_dammed")) == [(1750.0, 35_280.0), (2500.0, 31_230.0)]

  // Nothing but the weights changes or moves, and the button stays under the pointer.
  tab.click("Core")
  stroke(tab, [(64.5, 40.5)])
  rest = css(".years text, .chart path, .carbon button, .guide, .tick, .heading, .tray li")
  (words, boxes) = (tab.texts(rest), tab.bounding_boxes(rest))
  tab.click("CO₂")
  expect tab.texts(rest) == words and tab.bounding_boxes(rest) == boxes
  expect tonnes(tab) == [24_258, 11_096, 13_162]
  expect verdicts(tab)
    == ["Stores 766 less than if never ditched", "Stores 2,578 more than if never dammed"]
}

test "the slice has the never ditched surface as a dashed line, until the visitor starts over" {
  set_time_limit(20m)
  tab = open_exhibit()
  run_for(tab, 1500)
  expect tab.texts(css(".key")) == ["water level"]
  tab.click("Ditch")
  stroke(tab, [(64.5, 36.5), (64.5, 50.5)])
  run_for(tab, 250)
  tab.click("Core")
  stroke(tab, [(64.5, 40.5)])
  look(tab)
  expect tab.texts(css(".key")) == ["never ditched", "water level"]
  expect dashed_height(tab, 64.5) is some(meters) and (meters - 4.1).abs() < 0.1
  expect dashed_height(tab, 63.7) is none and dashed_height(tab, 62.5) is not none

  tab.click("New hollow")
  look(tab)
  expect tab.texts(css(".key")) == ["water level"] and dashed_height(tab, 64.5) is none
}

test "the chart and the slice make room for a never ditched bog that towers over the visitor's" {
  set_time_limit(20m)
  tab = open_exhibit()
  run_for(tab, 100)
  tab.click("Ditch")
  stroke(tab, [(20.5, 36.5), (108.5, 36.5)])
  tab.type("Rain", "200")
  run_for(tab, 2900)
  expect tonnes(tab)[1] == 11_597 and verdicts(tab) == ["Stores 21,463 less than if never ditched"]
  expect ends_of(charted(tab, "never_ditched"))[1] == (3000.0, 33_060.0)
  expect tab.texts(css(".tonnes text")).last() == "40,000"
  expect marked_years(tab, "ditch") == [100.0]

  tab.click("Core")
  stroke(tab, [(64.5, 36.5)])
  look(tab)
  expect dashed_height(tab, 64.5) is some(meters) and (meters - 12.9).abs() < 0.2

  // None of the line comes near the top of the slice.
  expect not slice_colors(tab, 20.0, 108.0, 0.05, 100).any(is_ink)
}

test "the panel's comparisons follow each stroke while the clock is paused" {
  set_time_limit(20m)
  tab = open_exhibit()
  run_for(tab, 100)
  expect verdicts(tab) == []
  before = tonnes(tab)[1]
  tab.click("Ditch")
  stroke(tab, [(64.5, 36.5), (64.5, 50.5)])
  cost = "Stores {before - tonnes(tab)[1]} less than if never ditched"
  expect verdicts(tab) == [cost]
  tab.click("Dam")
  stroke(tab, [(64.5, 34.5), (64.5, 68.5)])
  expect verdicts(tab) == [cost, "Stores the same as if never dammed"]
  run_for(tab, 400)
  expect tonnes(tab)[1] == 6054
  expect verdicts(tab)
    == ["Stores 4 more than if never ditched", "Stores 986 more than if never dammed"]
  tab.click("Dig your own")
  wait(200ms)
  expect verdicts(tab) == []
}

test "pines stand in the corners, and the meadow is open" {
  set_time_limit(20m)
  tab = open_exhibit()
  look(tab)
  expect map_colors(tab, (112.0, 58.0), (126.0, 62.0), 12).count(is_pine) >= 4
  expect map_colors(tab, (112.0, 30.0), (116.0, 36.0), 6).count(is_pine) == 0
}

test "rain streaks the sky, and stops when it's turned off" {
  set_time_limit(20m)
  tab = open_exhibit()
  for (rainfall, is_raining) in [("200", true), ("0", false)] {
    tab.type("Rain", rainfall)
    wait(4s)
    look(tab)
    sky = slice_colors(tab, 30.0, 90.0, 0.38, 150)
    streaks = List.filled_by(149, k => Int(sky[k].r) - Int(sky[k + 1].r)).count(drop => drop > 8)
    expect (streaks > 0) == is_raining and tab.texts(css(".rainfall")) == ["{rainfall}%"]
  }
}

test "green specks fall on growing peat, and orange ones rise from drying peat" {
  set_time_limit(20m)
  tab = open_exhibit()
  run_for(tab, 300)
  look(tab)
  growing = [0.62, 0.645, 0.67].flat_map(down => slice_colors(tab, 40.0, 90.0, down, 100))
  expect growing.any(is_lime) and not growing.any(is_orange)

  tab.type("Rain", "0")
  run_for(tab, 200)
  look(tab)
  drying = [0.62, 0.645, 0.67].flat_map(down => slice_colors(tab, 40.0, 90.0, down, 100))
  expect drying.any(is_orange) and not drying.any(is_lime)
}

test "cranes fly over" {
  set_time_limit(20m)
  tab = open_exhibit()
  wait(10s)
  look(tab)

  // By now the leader is about 39 cells short of the middle.
  expect map_colors(tab, (22.0, 28.0), (28.0, 28.0), 15).any(is_pale)
}

test "the clock runs at the chosen speed, and the bog outlives its GPU" {
  set_time_limit(20m)
  tab = open_exhibit()
  expect tab.texts(css(".year")) == ["Year 0"]
  run_for(tab, 100)
  wait(1s)
  expect tab.texts(css(".year")) == ["Year 100"]
  tab.click("Play")
  wait(2s)
  tab.click("Pause")
  expect tab.texts(css(".year")) == ["Year 150"]

  tab.lose_gpu(missing_for: 1s)
  wait(3s)
  look(tab)
  expect tab.texts(css(".year")) == ["Year 150"]
  expect is_blue(map_color(tab, 48.0, 36.0))
}

test "starting over and using a tool keep their order, even with no frame between them" {
  set_time_limit(20m)
  tab = open_exhibit()
  for (start, tool) in [("Dig your own", "Dig"), ("New hollow", "Ditch"), ("New hollow", "Core")] {
    tab.click(start)
    wait(200ms)
    fresh = tab.texts(css(".guide, .caption"))
    for is_tool_last in [true, false] {
      tab.lose_gpu(missing_for: 1s)
      wait(200ms)
      if is_tool_last { tab.click(start) }
      tab.click(tool)
      stroke(tab, [(64.5, 30.5), (64.5, 50.5)])
      if not is_tool_last { tab.click(start) }
      wait(3s)
      expect (tab.texts(css(".guide, .caption")) != fresh) == is_tool_last
    }
  }
}

test "the page fits a phone" {
  tab = open_tab("/")
  tab.resize(390, 800)
  (map, tools) = (tab.bounding_box(css("#map")), tab.bounding_box(css(".tools")))
  expect not tab.overflows_horizontally(css("html")) and tools.y >= map.y + map.height
}

test "on any screen, the tools, the guide and the slice are all in view and clear of each other" {
  set_time_limit(20m)
  tab = open_exhibit()
  for width in [320, 760, 761, 844, 1024, 1920] {
    for height in [320, 390, 500, 600, 1080] {
      tab.resize(width, height)
      boxes = tab.bounding_boxes(css(".tools, .guide, .slice, aside"))
      expect boxes.size == 4
      expect boxes.all(box => box.x >= 0.0 and box.y >= 0.0 and box.x + box.width <= F64(width))
      expect boxes.all(box => boxes.count(other => other.overlaps(box)) == 1)
    }
  }
}

test "a phone on its side shows the map, the guide and the tools, and swipes reach the rest" {
  set_time_limit(20m)
  tab = open_exhibit(has_touch_screen: true)
  run_for(tab, 1500)
  for (width, height) in [(667, 375), (736, 414), (740, 360)] {
    tab.resize(height, width)
    tab.tap("Dig")
    window = resized(tab, width, height)
    parts = tab.bounding_boxes(css("#map, .guide, .tools button"))
    expect parts.size == 6 and parts.all(box => is_within(box, window))
    expect parts.all(box => parts.count(other => other.overlaps(box)) == 1)
    for target in [css(".slice"), css(".carbon dl"), "Dig your own", css("#map")] {
      expect swipe_to(tab, target, window)
    }

    wait(200ms)
    expect tonnes(tab) == [17_007, 11_125, 5882]
  }
}

test "on any screen, swipes that keep off the map reach every control, and change no bog" {
  set_time_limit(20m)
  tab = open_exhibit(has_touch_screen: true)
  run_for(tab, 100)
  for tool in ["Ditch", "Dam", "Core"] {
    tab.click(tool)
    stroke(tab, [(64.5, 34.5), (64.5, 50.5)])
  }

  tab.click("Dig")
  screen = tab.screen()
  targets = [
    css(".slice"), "Pause", "Rain", "CO₂", css(".chart"), "Key", css(".tray"), "Dig your own",
    css(".tools"), css(".map"),
  ]

  for width in [320, 568, 760, 761, 1920] {
    for height in [320, 430, 600, 1080] {
      window = resized(tab, width, height)
      for target in targets { expect swipe_to(tab, target, window) }
      expect not tab.overflows_horizontally(css("html, aside"))
    }
  }

  wait(200ms)
  expect tab.screen() == screen
}

test "a browser with no GPU is told so" {
  tab = open_tab("/")
  expect tab.is_visible("This exhibit needs a browser with WebGPU.")
}
