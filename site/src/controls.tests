import test_tabs { css, role, wait }
import ./helpers { open_exhibit, run_for, stroke, tonnes }

with test_tabs

test "going down the tools from a tip that's showing, the first click chooses each" {
  set_time_limit(20m)
  tab = open_exhibit()
  tab.resize(1280, 800)
  run_for(tab, 1500)
  tab.click("Dig")
  tab.hover(css("h1"))
  for (from, to) in [("Dig", "Ditch"), ("Ditch", "Dam"), ("Dam", "Core")] {
    tab.hover(from)
    wait(600ms)
    expect tab.is_visible(role(:tooltip))
    (page, next) = (css("main"), tab.bounding_box(to))
    tab.point_at(page, next.x + next.width / 2.0, next.y + next.height / 2.0)
    tab.pointer_down()
    tab.pointer_up()
    expect tab.texts(css(".tools [aria-pressed=true]")) == [to]
    if to == "Ditch" { stroke(tab, [(64.5, 36.5), (64.5, 50.5)]) }
    tab.hover(css("h1"))
  }

  expect tonnes(tab) == [17_007, 11_035, 5972]
}
