import random
import test_tabs { BrowserTab, css, wait }
import ./helpers {
  caption, color_seen, enter, is_shade, open_stones, set_dials, settle, stand, store_save,
  take_all_nudges, take_nudge, verse, walk_to, with_stones_open,
}
import ./rules/chapel
import ./rules/dates { time_of }
import ./rules/light
import ./rules/space { point, spot }
import ./rules/stones { Stone }
import ./rules/visitor { on_arrival }

with test_tabs

fn advice(tab: BrowserTab) -> Text { tab.texts(css(".advice")).join("") }

test "nudges give the path, the day and the hour, and end with their riddle" {
  tab = enter()
  :lands(later) = light.fate(:bird, time_of("7 April", "13:15")) else panic("it's lit")
  expect is_shade(color_seen(tab, on_arrival, later.at))
  take_nudge(tab, "Chalk its path for me")
  expect color_seen(tab, on_arrival, later.at).g > 190
  expect tab.has_text(css(".advice"), "until they cross the stone that’s circled in chalk")

  take_nudge(tab, "Tell me the day")
  expect tab.texts(css(".advice")) == ["The builder’s day is 25 March."]
  tab.click("Tell me the hour")
  expect tab.texts(css(".advice")) == ["The builder’s day is 25 March, at 14:55."]
  expect tab.is_disabled("That’s all there is to tell")

  store_save(tab, 1)
  settle()
  expect tab.is_visible("Chalk its path for me")
  expect is_shade(color_seen(tab, on_arrival, later.at))
}

test "chalk doesn't show through a pillar" {
  set_time_limit(120s)
  tab = enter()
  :lands(dot) = light.fate(:bird, time_of("7 April", "13:15")) else panic("it's lit")
  walker = stand(tab, spot(6.0, -3.0), dot.at)
  expect not chapel.is_in_sight(walker.eye(), dot.at)
  tab.click("Chalk its path for me")
  settle()
  expect is_shade(color_seen(tab, walker, dot.at))
}

test "a new chain starts without nudges, even if its first riddle is the same" {
  tab = enter()
  tab.click("Chalk its path for me")
  before = verse(tab)
  store_save(tab, 0, seed: 206)
  expect verse(tab) == before and tab.is_visible("Chalk its path for me")
}

// How many of the plan's chalk dots are within 0.55 m of a stone's middle. Its ring has 24.
fn dots_near(tab: BrowserTab, stone: Stone) -> Int {
  path = tab.attribute(css(".chalk"), "d") else ""
  path.split('M').list().count(dot => {
    [x, y, _] = dot.words().list().filter_map(number => number.to_float()) else return false
    (spot(x, -y) - stone.center.xy()).length() < 0.55
  })
}

test "the bird's stone is circled by her first nudge" {
  tab = enter()
  set_dials(tab, "21 December", "0:00")
  tab.click("Chalk its path for me")
  expect dots_near(tab, :second_step) == 24
}

test "at the key, only the fourth nudge names and circles the stone" {
  set_time_limit(120s)
  tab = with_stones_open(3)
  walker = stand(tab, spot(12.0, 0.0), Stone.east_pillar.center)
  on_ring = Stone.east_pillar.center + point(0.038, 0.0, 0.357)  // One of the ring's two top dots.
  set_dials(tab, "24 June", "0:00")
  for (request, answer) in [
    (
      "Chalk its path for me",
      "The dots are its path today. On the verse’s days, see which marked stones they cross, and then try the hour.",
    ),
    ("Tell me the day", "The builder’s day is 13 January."),
    ("Tell me the hour", "The builder’s day is 13 January, at 10:22."),
  ] {
    take_nudge(tab, request)
    expect tab.texts(css(".advice")) == [answer]
    expect tab.attribute(css(".chalk"), "d") != "" and dots_near(tab, :east_pillar) == 0
    expect is_shade(color_seen(tab, walker, on_ring))
  }

  take_nudge(tab, "Tell me the stone")
  expect tab.texts(css(".advice")) == [
    "The builder’s day is 13 January, at 10:22. His stone is the arrow on a pillar, circled in chalk.",
  ]
  expect dots_near(tab, :east_pillar) == 24 and color_seen(tab, walker, on_ring).g > 190
  expect tab.is_disabled("That’s all there is to tell")
}

fn told_the_keys_stone() -> BrowserTab {
  tab = with_stones_open(3)
  take_all_nudges(tab)
  walk_to(tab, "the arrow on a pillar")
  tab
}

test "after the fourth nudge, the caption gives the distance" {
  set_time_limit(120s)
  tab = told_the_keys_stone()
  set_dials(tab, "13 January", "9:50")
  expect caption(tab) == "The golden key is on the north wall, 4.3 m from its mark."
}

test "after the fourth nudge, the moment must still fit" {
  set_time_limit(120s)
  tab = told_the_keys_stone()
  set_dials(tab, "21 December", "10:22")
  wait(4s)
  expect open_stones(tab) == 3
  set_dials(tab, "13 January", "10:22")
  wait(4s)
  expect open_stones(tab) == 4
}

test "the fourth nudge gives nothing away about the next riddle's stone" {
  set_time_limit(120s)
  tab = told_the_keys_stone()
  set_dials(tab, "13 January", "10:22")
  wait(4s)
  tab.click("Walk on")
  expect tab.attribute(css(".chalk"), "d") == ""
  set_dials(tab, "29 September", "9:00")
  expect caption(tab) == "The violet crown is on the north wall."
  set_dials(tab, "24 June", "0:00")
  tab.click("Chalk its path for me")
  expect dots_near(tab, :north_wall) == 0
}

test "from the hare on, the first advice is to follow the light" {
  tab = enter()
  expect tab.has_text(css(".advice"), "Click the stone")
  store_save(tab, 2)
  expect tab.texts(css(".advice")) == [
    "Follow the light: turn the dials within their pink marks until the green hare rests on a marked stone.",
  ]
}

test "no verse or advice pushes the dials down" {
  set_time_limit(120s)
  tab = enter()
  tab.resize(900, 820)
  top = tab.bounding_box(css(".dials")).y
  for solved in 0..7 {
    store_save(tab, solved, seed: 999_999_999)
    expect tab.bounding_box(css(".dials")).y == top
    for _ in 0..(if solved < 2 { 3 } else { 4 }) {
      take_nudge(tab, css(".inscription .link"))
      expect tab.bounding_box(css(".dials")).y == top
    }

    expect tab.is_disabled("That’s all there is to tell")
  }
}

test "a double click on the hour doesn't also name the stone" {
  set_time_limit(120s)
  tab = with_stones_open(3)
  for request in ["Chalk its path for me", "Tell me the day"] {
    tab.click(request)
    wait(1s)
  }

  tab.double_click("Tell me the hour")
  expect advice(tab) == "The builder’s day is 13 January, at 10:22."
  expect dots_near(tab, :east_pillar) == 0 and tab.is_enabled("Tell me the stone")
  wait(1s)
  tab.click("Tell me the stone")
  expect advice(tab).contains("His stone is the arrow on a pillar")
}

test "two quick presses of Enter give one nudge, and the focus stays for the next" {
  set_time_limit(120s)
  tab = with_stones_open(3)
  tab.press_in("Chalk its path for me", "enter")
  wait(200ms)
  tab.press("enter")
  expect advice(tab).starts_with("The dots are its path today.")
  for ending in ["is 13 January.", "at 10:22.", "the arrow on a pillar, circled in chalk."] {
    wait(1s)
    tab.press("enter")
    expect advice(tab).ends_with(ending)
  }
}

type Press = click | double_click | tap | enter | space | held_enter | held_shift_enter | held_space

// Returns how long the press took.
fn press_for_nudge(tab: BrowserTab, press: Press) -> Duration {
  button = css(".inscription .link")
  tab.focus(button)
  match press {
    :click => tab.click(button)
    :double_click => tab.double_click(button)
    :tap => tab.tap(button)
    :enter => tab.press("enter")
    :space => tab.press("space")
    :held_enter => return hold_repeating(tab, "enter")
    :held_space => return hold_repeating(tab, "space")
    :held_shift_enter => {
      tab.key_down("shift")
      taken = hold_repeating(tab, "enter")
      tab.key_up("shift")
      return taken
    }
  }

  0ms
}

fn hold_repeating(tab: BrowserTab, key: Str) -> Duration {
  tab.key_down(key)
  for _ in 0..5 {
    wait(200ms)
    tab.key_repeat(key)
  }

  tab.key_up(key)
  1s
}

fn nudges_given(tab: BrowserTab) -> Int {
  Nudge.all.find_where(nudge => tab.is_visible(nudge.request)) else Nudge.all.size
}

test "any kind of press gives one nudge, or none within half a second of the last nudge" {
  set_time_limit(5m)
  var luck = random.new(1), presses = List<(Press, Duration)>()
  for press in Press.all {
    for gap in [10ms, 240ms, 480ms, 520ms] { presses.push((press, gap)) }
  }

  luck.shuffle(edit presses)
  tab = with_stones_open(3)
  var since_nudge = 1m, count = 0, solved = 3
  for (press, gap) in presses {
    wait(gap)
    since_nudge += gap
    taken = press_for_nudge(tab, press)

    // Space works a button as it comes up, and Enter as it goes down.
    delay = if press == :held_space { taken } else { 0ms }
    if since_nudge + delay > 500ms {
      count += 1
      since_nudge = taken - delay
    } else {
      since_nudge += taken
    }

    expect (press, gap, nudges_given(tab)) == (press, gap, count)

    // The key and the crown take turns. A new riddle starts without nudges, so there's always room
    // for one too many.
    if count == 3 {
      (solved, count) = (if solved == 3 { 4 } else { 3 }, 0)
      store_save(tab, solved)
    }
  }
}
