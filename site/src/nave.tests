import test_tabs
import ./helpers { color_seen, enter, is_red, is_shade }
import ./rules/space { point }
import ./rules/visitor { on_arrival }

with test_tabs

// At 12:20 on 7 April the sun is 44.6° high and 7° west of south, so the light from the bird, which
// is 4 m up, falls 4.03 m north and 0.49 m east of its window.
test "the red bird is painted where the sun puts it" {
  tab = enter()
  expect is_red(color_seen(tab, on_arrival, point(10.49, -0.97, 0.0)))
  expect is_shade(color_seen(tab, on_arrival, point(12.5, -0.97, 0.0)))
}
