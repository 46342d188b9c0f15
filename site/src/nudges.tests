import test_tabs { css }
import ./helpers { color_seen, enter, is_shade, settle, stand, verse }
import ./rules/chapel
import ./rules/light
import ./rules/calendar { Time }
import ./rules/space { spot }
import ./rules/visitor { on_arrival }

with test_tabs

test "nudges give the path, the day and the hour, and end with their riddle" {
  tab = enter()
  :lands(later) = light.fate(:bird, Time { day: 96, minute: 13 * 60 + 15 }) else panic("it's lit")
  expect is_shade(color_seen(tab, on_arrival, later.at))
  tab.click("Chalk its path for me")
  settle()
  expect color_seen(tab, on_arrival, later.at).g > 190
  expect tab.has_text(css(".advice"), "until they cross the stone that’s circled in chalk")

  tab.click("Tell me the day")
  expect tab.texts(css(".advice")) == ["The builder’s day is 25 March."]
  tab.click("Tell me the hour")
  expect tab.texts(css(".advice")) == ["The builder’s day is 25 March, at 14:55."]

  tab.store(:local, "progress", `{"seed":842,"solved":1}`)
  settle()
  expect tab.is_visible("Chalk its path for me")
  expect is_shade(color_seen(tab, on_arrival, later.at))
}

test "chalk doesn't show through a pillar" {
  set_time_limit(120s)
  tab = enter()
  :lands(dot) = light.fate(:bird, Time { day: 96, minute: 13 * 60 + 15 }) else panic("it's lit")
  walker = stand(tab, spot(6.0, -3.0), dot.at)
  expect not chapel.is_in_sight(walker.eye(), dot.at)
  tab.click("Chalk its path for me")
  settle()
  expect is_shade(color_seen(tab, walker, dot.at))
}

test "a new chain starts without nudges, even if its first riddle is the same" {
  tab = enter()
  tab.click("Chalk its path for me")
  before = verse(tab)
  tab.store(:local, "progress", `{"seed":206,"solved":0}`)
  expect verse(tab) == before and tab.is_visible("Chalk its path for me")
}
