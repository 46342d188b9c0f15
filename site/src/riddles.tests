import test_tabs
import ./helpers { caption, enter, set_dials, store_save }

with test_tabs

test "the caption says what has become of the figure" {
  tab = enter()

  // The bird is at (10.5, -1.0, 0), and its mark at (15.2, -0.9, 0.4).
  expect caption(tab) == "The red bird is on the floor, 4.7 m from its mark."
  set_dials(tab, "24 June", "5:00")
  expect caption(tab) == "The sun isn’t on the red bird’s window."
  set_dials(tab, "24 June", "1:00")
  expect caption(tab) == "The sun is down, and the red bird sleeps."
  store_save(tab, 1)
  set_dials(tab, "24 June", "12:00")
  expect caption(tab) == "Ivy covers the blue fish."
}
