import test_tabs { wait }
import ./helpers { color_seen, enter, is_red, is_shade, reading, settle }
import ./rules/space { point }
import ./rules/visitor { on_arrival }

with test_tabs

test "a dial follows a drag, and stays where it's let go" {
  tab = enter()
  tab.point_at("Hour", -86.0, 0.0)
  tab.pointer_down()
  expect reading(tab, "Hour") == "6:00, about Prime"
  tab.point_at("Hour", 60.0, -60.0)
  tab.pointer_up()
  tab.point_at("Hour", 0.0, 86.0)
  expect reading(tab, "Hour") == "15:00, about Nones"
  expect reading(tab, "Day") == "7 April, spring"
}

test "a click on a dial's middle leaves it alone" {
  tab = enter()
  tab.click("Day")
  expect reading(tab, "Day") == "7 April, spring"
}

test "keys and buttons turn the dials, round past their ends" {
  tab = enter()
  tab.press_in("Day", "home")
  tab.click("A day earlier")
  expect reading(tab, "Day") == "31 December, winter"
  tab.press_in("Day", "shift+left")
  expect reading(tab, "Day") == "21 December, Midwinter Day"
  tab.press_in("Hour", "end")
  tab.click("Two minutes later")
  expect reading(tab, "Hour") == "0:01, about Matins"
}

test "half an hour later the bird has moved east, and at midnight it's gone" {
  tab = enter()
  later = point(11.24, -0.97, 0.0)
  expect not is_red(color_seen(tab, on_arrival, later))
  tab.press_in("Hour", "shift+right")
  settle()
  expect is_red(color_seen(tab, on_arrival, later))
  tab.press_in("Hour", "home")
  settle()
  expect is_shade(color_seen(tab, on_arrival, later))
}

test "the hours pass into the next day, until a dial is touched" {
  tab = enter()
  tab.press_in("Hour", "end")
  tab.click("Let the hours pass")
  wait(100ms)
  expect reading(tab, "Day") == "8 April, spring"
  tab.click("Two minutes later")
  wait(1s)
  expect reading(tab, "Hour") == "0:21, about Matins"
}
