import test_tabs { css }
import ./helpers { open_stones, save, stored_save, verse, with_stones_open }

with test_tabs

test "the letter holds only what's been found, and beginning again asks first" {
  tab = with_stones_open(2)
  tab.click("Letter")
  expect tab.count(css(".letter li")) == 2 and tab.is_visible("5 parts are still behind stone.")
  tab.click("Begin again")
  tab.click("Cancel")
  expect open_stones(tab) == 2
  tab.click("Begin again")
  tab.click("Close the stones")
  expect open_stones(tab) == 0 and verse(tab).contains("red bird")
  expect stored_save(tab) != save(0)
}

test "with six stones open, one part of the letter is still behind stone" {
  tab = with_stones_open(6)
  tab.click("Letter")
  expect tab.count(css(".letter li")) == 6
  expect tab.texts(css(".letter .ending")) == ["1 part is still behind stone."]
}
