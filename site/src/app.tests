import test_tabs { BrowserTab, css, wait }
import ./helpers {
  caption, enter, her_pose, is_stopped_at, open_stones, reading, set_dials, store_save, verse,
  walk_to,
}

with test_tabs

test "README.md's example opens the first stone" {
  set_time_limit(5m)
  tab = enter()
  expect reading(tab, "Day") == "7 April, spring" and is_stopped_at(tab, "12:20")
  expect caption(tab) == "The red bird is on the floor, 4.7 m from its mark."
  expect verse(tab)
    == "On Lady Day, about Nones, the red bird leaves her window and alights on the spiral on the second step."
  expect tab.has_text(css(".gloss"), "Lady Day is 25 March.")
  walk_to(tab, "the spiral on the second step")
  for _ in 0..13 { tab.press("k") }
  expect reading(tab, "Day") == "25 March, Lady Day"
  tab.press("p")
  wait(8900ms)
  expect is_stopped_at(tab, "14:44")
    and caption(tab) == "The red bird is on its mark. Keep watching…"
  wait(3s)
  expect tab.has_text(css(".message"), "Alys, you were six")
  tab.click("Walk on")
  expect verse(tab).contains("blue fish")
}

test "a whole visit ends with the whole letter" {
  set_time_limit(5m)
  tab = enter()
  tab.resize(700, 690)
  answers: List<(Text, Text, Text)> = [
    ("the spiral on the second step", "25 March", "14:55"),
    ("the spiral on the tomb", "2 February", "12:00"),
    ("the arrow on the floor", "25 March", "12:07"),
    ("the arrow on a pillar", "13 January", "10:22"),
    ("the ring on the north wall", "29 September", "9:18"),
    ("the ring on the floor", "1 August", "16:47"),
    ("the hourglass on the west wall", "19 May", "5:37"),
  ]
  for i, (stone, date, clock) in answers {
    tab.click("Walk to {stone}")
    set_dials(tab, date, clock)
    wait(8s)
    expect tab.is_visible("Behind {stone}") and open_stones(tab) == i + 1
    tab.click(if i < 6 { "Walk on" } else { "Read the whole letter" })
  }

  expect tab.count(css(".letter li")) == 7 and tab.is_visible("Hew the mason made this.")
  expect tab.texts(css(".letter small"))[3] == "13 January, 10:22, the arrow on a pillar"
}

test "a right click changes nothing, on anything that a click or a drag would work" {
  set_time_limit(120s)
  tab = enter()
  before = (tab.screen(), her_pose(tab))
  places: List<(Text, F64, F64)> = [
    ("Inside the chapel", 200.0, 650.0),
    ("Day", 86.0, 0.0),
    ("Hour", 86.0, 0.0),
    (css(".plan"), 15.2, 0.9),
  ]
  for (target, x, y) in places {
    tab.point_at(target, x, y)
    tab.right_click(target)
    tab.hover(css("h1"))
    wait(1s)
    expect (tab.screen(), her_pose(tab)) == before
  }
}

test "the page fits a phone" {
  tab = enter()
  tab.resize(360, 740)
  expect not tab.overflows_horizontally(css("html"))
    and not tab.overflows_horizontally(css("aside"))
}

test "the chapel still shows on a laptop that's zoomed to 300%" {
  tab = enter()
  tab.resize(427, 267)
  expect tab.bounding_box(css("canvas.chapel")).width > 200.0
}

test "in a window of any shape, the chapel has a quarter of the room, and nothing spills over" {
  set_time_limit(120s)
  tab = enter()
  for width in [320, 400, 480, 560, 561, 640, 896, 897, 1280] {
    for height in [200, 320, 600, 1000] {
      tab.resize(width, height)
      picture = tab.bounding_box(css("canvas.chapel"))
      expect picture.width * picture.height >= F64(width * height) / 4.0
      expect not tab.overflows_horizontally(css("html"))
        and not tab.overflows_horizontally(css("aside"))
    }
  }
}

// Opens the first stone, in a window of this size.
fn at_first_discovery(width: Int, height: Int) -> BrowserTab {
  tab = enter()
  tab.click("Walk to the spiral on the second step")
  set_dials(tab, "25 March", "14:55")
  tab.resize(width, height)
  wait(6s)
  tab
}

// Whether all of a part of the open dialog shows, without scrolling.
fn shows_in_dialog(tab: BrowserTab, selector: Str) -> Bool {
  (frame, part) = (tab.bounding_box(css("dialog[open]")), tab.bounding_box(css(selector)))
  frame.y <= part.y and part.y + part.height <= frame.y + frame.height
}

test "on a phone that's held sideways, a discovery opens with its message in view" {
  set_time_limit(120s)
  expect shows_in_dialog(at_first_discovery(740, 340), ".message")
}

test "every dialog opens at its heading, however low the window is" {
  set_time_limit(120s)
  (width, height) = each((568, 300), (427, 267), (360, 480))
  tab = at_first_discovery(width, height)
  expect shows_in_dialog(tab, ".discovery h2:first-of-type")
  tab.press("escape")
  store_save(tab, 7)
  for (button, heading) in [("Letter", ".letter h2"), ("Help", ".guide h2")] {
    tab.click(button)
    expect shows_in_dialog(tab, heading)
    tab.press("escape")
  }
}

test "clicking and typing at random breaks nothing" {
  set_time_limit(5m)
  tab = enter()
  expect tab.run_random_steps(40) succeeds
}
