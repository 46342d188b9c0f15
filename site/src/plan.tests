import test_tabs { BrowserTab, css, role, wait }
import ./helpers { enter, her_spot, on_plan, set_dials }
import ./rules/space { spot }

with test_tabs

fn lit(tab: BrowserTab) -> List<Figure> {
  Figure.all.filter(figure => tab.count(css(".{figure.name} circle")) == 1)
}

test "the plan shows where each lit figure falls" {
  tab = enter()
  expect (on_plan(tab, ".bird circle") - spot(10.49, -0.97)).length() < 0.05

  // Just after noon, the sun is on the south wall and has begun to graze the west.
  expect lit(tab) == [:bird, :fish, :hare, :key, :star]

  // In July the ivy has the fish and the hare.
  tab.point_at("Day", 0.0, -86.0)
  tab.pointer_down()
  expect lit(tab) == [:bird, :key, :star]
}

test "a figure that goes out at the door has a ray on the plan, but no spot" {
  tab = enter()
  set_dials(tab, "20 April", "6:37")
  expect tab.count(css(".crown .ray")) == 1 and not lit(tab).has(:crown)
}

test "a stone on the plan walks her to it, and a second order replaces the first" {
  tab = enter()
  tab.click("Walk to the cross on the altar")
  wait(600ms)
  tab.press_in("Walk to the hourglass on a pillar", "enter")
  wait(2s)
  expect her_spot(tab) == spot(8.0, -1.0)
}

test "Space on a stone walks her to the same spot as a click" {
  (stone, is_by_key) = ("Walk to the cross on the altar", each(true, false))
  tab = enter()
  if is_by_key { tab.press_in(stone, "space") } else { tab.click(stone) }
  wait(4s)
  expect her_spot(tab) == spot(14.0, 0.0)
}

// With the moon on the west wall, and how many pixels make a meter of the plan.
fn under_the_moon() -> (BrowserTab, F64) {
  tab = enter()
  set_dials(tab, "19 May", "5:37")
  expect on_plan(tab, ".moon circle").x.abs() < 0.001
  (tab, tab.bounding_box(css(".walls")).width / chapel.length)
}

// A figure's dot is round, and 0.52 m across with its outline.
test "she's a tall figure with a name, and not another dot" {
  (tab, meter) = under_the_moon()
  her = tab.bounding_box(role(:img, "You"))
  expect her.height > 3.0 * 0.52 * meter and her.height > 1.3 * her.width
}

// Light only falls within the walls, so no dot comes farther west than this one.
test "the N is on the plan, and clear of a dot on the west wall" {
  (tab, meter) = under_the_moon()
  (north, dot) = (tab.bounding_box(css(".north")), tab.bounding_box(css(".moon circle")))
  expect tab.bounding_box(css(".plan")).x <= north.x
  expect north.x + north.width < dot.x + dot.width / 2.0 - 0.26 * meter
}
