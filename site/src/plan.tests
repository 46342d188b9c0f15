import test_tabs { BrowserTab, css, wait }
import ./helpers { enter, on_plan, set_dials }
import ./rules/space { spot }

with test_tabs

fn lit(tab: BrowserTab) -> List<Figure> {
  Figure.all.filter(figure => tab.count(css(".{figure.name} circle")) == 1)
}

test "the plan shows where each lit figure falls" {
  tab = enter()
  expect (on_plan(tab, ".bird circle") - spot(10.49, -0.97)).length() < 0.05

  // Just after noon, the sun is on the south wall and has begun to graze the west.
  expect lit(tab) == [:bird, :fish, :hare, :key, :star]

  // In July the ivy has the fish and the hare.
  tab.point_at("Day", 0.0, -86.0)
  tab.pointer_down()
  expect lit(tab) == [:bird, :key, :star]
}

test "a figure that goes out at the door has a ray on the plan, but no spot" {
  tab = enter()
  set_dials(tab, 109, 6, 37)
  expect tab.count(css(".crown .ray")) == 1 and not lit(tab).has(:crown)
}

test "a stone on the plan walks her to it, and a second order replaces the first" {
  tab = enter()
  tab.click("Walk to the cross on the altar")
  wait(600ms)
  tab.press_in("Walk to the hourglass on a pillar", "enter")
  wait(2s)
  expect on_plan(tab, ".you") == spot(8.0, -1.0)
}
