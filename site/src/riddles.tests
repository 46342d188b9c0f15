import test_tabs { css }
import ./helpers { caption, enter, set_dials, store_save, verse, with_stones_open }

with test_tabs

test "the caption says what has become of the figure" {
  tab = enter()

  // The bird is at (10.5, -1.0, 0), and its stone at (15.2, -0.9, 0.4).
  expect caption(tab) == "The red bird is on the floor, 4.7 m from its mark."
  set_dials(tab, "24 June", "5:00")
  expect caption(tab) == "The sun isn’t on the red bird’s window."
  set_dials(tab, "24 June", "1:00")
  expect caption(tab) == "The sun is down, and the red bird sleeps."
  store_save(tab, 1)
  set_dials(tab, "24 June", "12:00")
  expect caption(tab) == "Ivy covers the blue fish."
}

test "with all seven stones open, there's no caption or advice, and the letter is on offer" {
  tab = with_stones_open(6)
  expect tab.count(css(".caption, .advice")) == 2
  store_save(tab, 7)
  expect tab.count(css(".caption, .advice")) == 0
  expect verse(tab).starts_with("Seven stones stand open.")
  tab.click("Read the letter, or begin again")
  expect tab.count(css(".letter li")) == 7
}
