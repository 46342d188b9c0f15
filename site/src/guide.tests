import test_tabs { css }
import ./helpers { enter }

with test_tabs

test "the guide says that the hours linger" {
  tab = enter()
  tab.click("Help")
  expect tab.has_text(css(".guide"), "Let the hours pass, and they linger")
}

test "the guide says how to follow the light" {
  tab = enter()
  tab.click("Help")
  expect tab.has_text(css(".guide"), "follow the light: turn the dials within their pink marks")
}
