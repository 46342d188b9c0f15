import test_tabs { css, wait }
import ./helpers { enter, her_pose, her_spot, pixel_of }
import ./rules/space { point }
import ./rules/visitor { on_arrival }

with test_tabs

test "a click on the floor walks her there" {
  tab = enter()
  pixel = pixel_of(tab, on_arrival, point(11.0, -1.0, 0.0))
  tab.point_at("Inside the chapel", pixel.x, pixel.y)
  tab.pointer_down()
  tab.pointer_up()
  wait(2s)
  expect her_spot(tab) == spot(11.0, -1.0)
}

test "a right click on the floor leaves her where she is" {
  tab = enter()
  pixel = pixel_of(tab, on_arrival, point(11.0, -1.0, 0.0))
  tab.point_at("Inside the chapel", pixel.x, pixel.y)
  tab.right_click("Inside the chapel")
  wait(2s)
  expect her_spot(tab) == on_arrival.at
}

test "a drag turns her head, and isn't taken for a click" {
  tab = enter()
  before = her_pose(tab)
  tab.point_at("Inside the chapel", 200.0, 600.0)
  tab.pointer_down()
  tab.point_at("Inside the chapel", 400.0, 600.0)
  tab.pointer_up()
  wait(1s)
  expect her_pose(tab) != before
  expect her_spot(tab) == on_arrival.at
}

test "a stone is named under the pointer, and a click walks her up to it" {
  tab = enter()
  pixel = pixel_of(tab, on_arrival, Stone.third_step.center)
  tab.point_at("Inside the chapel", pixel.x, pixel.y)
  expect tab.texts(css(".pointed-at")) == ["Walk to the ring on the third step"]
  tab.pointer_down()
  tab.pointer_up()
  wait(3s)
  expect 2.0 < (her_spot(tab) - Stone.third_step.center.xy()).length() < 3.0
  expect tab.count(css(".pointed-at")) == 0
}
