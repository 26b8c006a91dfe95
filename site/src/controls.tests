import test_tabs { BoundingBox, BrowserTab, css, open_tab, role, wait }
import ./helpers { is_within, open_exhibit, resized, run_for, stroke, tonnes }

with test_tabs

test "going down the tools from a tip that's showing, the first click chooses each" {
  set_time_limit(20m)
  tab = open_exhibit()
  tab.resize(1280, 800)
  run_for(tab, 1500)
  tab.click("Dig")
  tab.hover(css("h1"))
  for (from, to) in [("Dig", "Ditch"), ("Ditch", "Dam"), ("Dam", "Core")] {
    tab.hover(from)
    wait(600ms)
    expect tab.is_visible(role(:tooltip))
    (page, next) = (css("main"), tab.bounding_box(to))
    tab.point_at(page, next.x + next.width / 2.0, next.y + next.height / 2.0)
    tab.pointer_down()
    tab.pointer_up()
    expect tab.texts(css(".tools [aria-pressed=true]")) == [to]
    if to == "Ditch" { stroke(tab, [(64.5, 36.5), (64.5, 50.5)]) }
    tab.hover(css("h1"))
  }

  expect tonnes(tab) == [17_007, 11_035, 5972]
}

fn expect_tip_clear(tab: BrowserTab, window: BoundingBox) {
  wait(600ms)
  tip = tab.bounding_box(role(:tooltip))
  expect is_within(tip, window)
  expect tab.bounding_boxes(css(".tools button")).count(tool => tool.overlaps(tip)) == 0
}

test "on any screen, each tool has a tip for the mouse and the keys, which covers no tool" {
  set_time_limit(20m)
  tab = open_tab("/")
  for width in [320, 390, 667, 760, 761, 1280] {
    for height in [320, 375, 800] {
      window = resized(tab, width, height)
      for tool in Tool.all {
        tab.hover(tool.label)
        expect_tip_clear(tab, window)
      }

      tab.focus(css("#map"))
      for tool in Tool.all {
        tab.press("tab")
        expect tab.is_focused(tool.label)
        expect_tip_clear(tab, window)
      }
    }
  }
}

test "a tip that's showing goes when the screen is turned, and isn't left lying over the tools" {
  set_time_limit(20m)
  tab = open_tab("/")
  for (width, height) in [(600, 960), (960, 600)] {
    window = resized(tab, width, height)
    tab.focus(css("#map"))
    tab.press("tab")
    expect_tip_clear(tab, window)
    tab.resize(height, width)
    wait(600ms)
    expect not tab.is_visible(role(:tooltip))
  }
}

test "a tip doesn't take a click that's meant for the map beneath it" {
  set_time_limit(20m)
  tab = open_exhibit()
  tab.hover("Core")
  wait(600ms)
  tip = tab.bounding_box(role(:tooltip))
  tab.point_at(css("main"), tip.x + tip.width - 10.0, tip.y + tip.height / 2.0)
  tab.pointer_down()
  tab.pointer_up()
  wait(200ms)
  expect tab.is_visible(css("#core"))
}
