import test_tabs { BrowserTab, css, wait }
import ./helpers { color_seen, enter, is_red, is_shade, set_dials, settle }
import ./rules/route
import ./rules/space { point }
import ./rules/visitor { Visitor, on_arrival }

with test_tabs

// Sends her to a stone, and returns where that leaves her.
fn walk_to(tab: BrowserTab, stone: Stone) -> Visitor {
  var walker = on_arrival, walk = route.to_stone(on_arrival.at, stone)
  while walk.advance(edit walker, 0.2) {}
  tab.click("Walk to {stone.title()}")
  wait(4s)
  walker
}

// At 12:20 on 7 April the sun is 44.6° high and 7° west of south, so the light from the bird, which
// is 4 m up, falls 4.03 m north and 0.49 m east of its window.
test "the red bird is painted where the sun puts it" {
  tab = enter()
  expect is_red(color_seen(tab, on_arrival, point(10.49, -0.97, 0.0)))
  expect is_shade(color_seen(tab, on_arrival, point(12.5, -0.97, 0.0)))
}

test "light that reaches the doorway isn't painted on the view through it" {
  set_time_limit(120s)
  tab = enter()
  walker = walk_to(tab, :west_wall)

  // On 20 April at 6:37 the sun is due east, and the crown is thrown straight at the door.
  set_dials(tab, 109, 6, 37)
  settle()
  grass = color_seen(tab, walker, point(0.0, 0.55, 0.6))
  expect grass.g > grass.r > grass.b and grass.g < 175
}

test "dust drifts, unless she has asked for less motion" {
  is_still = each(true, false)
  tab = enter(is_still: is_still)

  // The canvas is only given a size when it's drawn on.
  expect (tab.attribute(css(".dust"), "width") is none) == is_still
}

test "the fish is painted on 23 April, but under the same sun on 20 August there's only shadow" {
  set_time_limit(120s)
  tab = enter()
  walker = walk_to(tab, :floor_southwest)
  heart = point(5.6, -1.69, 0.0)
  set_dials(tab, 112, 11, 42)
  settle()
  expect color_seen(tab, walker, heart).b > 220
  set_dials(tab, 231, 11, 42)
  settle()
  expect is_shade(color_seen(tab, walker, heart))
}

test "an opened stone shows gold, even at night" {
  tab = enter()
  inside = Stone.floor_east.center + point(0.0, 0.08, 0.0)
  set_dials(tab, 96, 0, 0)
  tab.store(:local, "progress", `{"seed":842,"solved":5}`)
  settle()
  expect is_shade(color_seen(tab, on_arrival, inside))
  tab.store(:local, "progress", `{"seed":842,"solved":6}`)
  settle()
  gold = color_seen(tab, on_arrival, inside)
  expect gold.r > 170 and gold.b < 80
}
