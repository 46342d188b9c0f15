import test_tabs { BrowserTab, css, wait }
import ./helpers {
  color_seen, enter, is_red, is_shade, reading, set_dials, settle, store_save, with_stones_open,
}
import ./rules/dates { day_of, minute_of }
import ./rules/space { point }
import ./rules/visitor { on_arrival }

with test_tabs

test "a dial follows a drag, and stays where it's let go" {
  tab = enter()
  tab.point_at("Hour", -86.0, 0.0)
  tab.pointer_down()
  expect reading(tab, "Hour") == "6:00, about Prime"
  tab.point_at("Hour", 60.0, -60.0)
  tab.pointer_up()
  tab.point_at("Hour", 0.0, 86.0)
  expect reading(tab, "Hour") == "15:00, about Nones"
  expect reading(tab, "Day") == "7 April, spring"
}

test "a click on a dial's middle leaves it alone" {
  tab = enter()
  tab.click("Day")
  expect reading(tab, "Day") == "7 April, spring"
}

test "keys and buttons turn the dials, round past their ends" {
  tab = enter()
  tab.press_in("Day", "home")
  tab.click("A day earlier")
  expect reading(tab, "Day") == "31 December, winter"
  tab.press_in("Day", "shift+left")
  expect reading(tab, "Day") == "21 December, Midwinter Day"
  tab.press_in("Hour", "end")
  tab.click("Two minutes later")
  expect reading(tab, "Hour") == "0:01, about Matins"
}

test "Page Up and Page Down leap, and an arrow with Control is left to the browser" {
  tab = enter()
  tab.press_in("Day", "pageup")
  expect reading(tab, "Day") == "17 April, spring"
  tab.press_in("Hour", "pagedown")
  expect reading(tab, "Hour") == "11:50, about Sext"
  tab.press_in("Hour", "ctrl+right")
  expect reading(tab, "Hour") == "11:50, about Sext"
}

test "half an hour later the bird has moved east, and at midnight it's gone" {
  tab = enter()
  later = point(11.24, -0.97, 0.0)
  expect not is_red(color_seen(tab, on_arrival, later))
  tab.press_in("Hour", "shift+right")
  settle()
  expect is_red(color_seen(tab, on_arrival, later))
  tab.press_in("Hour", "home")
  settle()
  expect is_shade(color_seen(tab, on_arrival, later))
}

// The first and the last position inside a dial's pink mark, read from the ends of its outer arc.
fn allowed_on(tab: BrowserTab, dial: Str, count: Int) -> (F64, F64) {
  path = tab.attribute(css("[aria-label={dial}] .allowed"), "d") else panic("it has no mark")
  [x1, y1, _, _, _, large_arc, _, x2, y2, ..] =
    path.words().list().filter_map(word => word.to_float()) else panic("that isn't an arc")
  [from, to] = [(x1, y1), (x2, y2)].map(((x, y)) => (-x).atan2(y) / tau * F64(count))
    else panic("there are two")
  expect large_arc == 0.0
  ((from + 0.5).round().floor_mod(F64(count)), (to - 0.5).round().floor_mod(F64(count)))
}

test "from the hare on, the dials mark the days and the hours that the verse allows" {
  set_time_limit(120s)
  tab = enter()
  cases: List<(Int, Text, Text, Text, Text)> = [
    (2, "25 March", "25 March", "11:30", "12:30"),
    (3, "1 January", "31 January", "9:30", "10:29"),
    (4, "1 September", "30 September", "8:30", "9:29"),
    (5, "1 June", "31 August", "16:30", "17:29"),
    (6, "1 March", "31 May", "0:00", "11:29"),
  ]
  for (solved, first_day, last_day, from, until) in cases {
    store_save(tab, solved)
    expect allowed_on(tab, "Day", 365) == (F64(day_of(first_day)), F64(day_of(last_day)))
    expect allowed_on(tab, "Hour", 1440) == (F64(minute_of(from)), F64(minute_of(until)))
    days = if solved == 2 { "only 25 March" } else { "{first_day} to {last_day}" }
    expect tab.attribute("Day", "aria-description") == "The verse allows {days}."
    expect tab.attribute("Hour", "aria-description") == "The verse allows {from} to {until}."
  }

  for solved in [0, 1, 7] {
    store_save(tab, solved)
    expect tab.count(css(".allowed")) == 0 and tab.attribute("Day", "aria-description") is none
  }
}

// Lady Day is on the dial's left, where inward is to the right.
test "the mark for a single day shows beside the knob, when that's on it" {
  tab = with_stones_open(2)
  set_dials(tab, "25 March", "12:07")
  [mark, knob] = [".allowed", ".knob"].map(part => tab.bounding_box(css("[aria-label=Day] {part}")))
    else panic("there are two")
  expect mark.x + mark.width > knob.x + knob.width + 10.0
}
