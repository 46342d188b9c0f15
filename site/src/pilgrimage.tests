import test_tabs { BrowserTab, css, role, wait }
import ./helpers {
  at_the_second_step, caption, enter, her_pose, is_stopped_at, open_stones, reading, save,
  set_dials, store_save, stored_save, take_all_nudges, verse, walk_to, with_stones_open,
}
import ./rules/inscriptions

with test_tabs

test "seeing the bird on its step opens that stone, and gives the next riddle" {
  set_time_limit(120s)
  tab = enter()
  expect verse(tab)
    == "On Lady Day, about Nones, the red bird leaves her window and alights on the spiral on the second step."
  set_dials(tab, "25 March", "14:55")
  wait(3s)
  expect caption(tab)
    == "The red bird is on its mark. Go and look at the spiral on the second step."
  expect open_stones(tab) == 0

  tab.click("Walk to the spiral on the second step")
  wait(5s)
  expect tab.is_visible("Behind the spiral on the second step")
  expect tab.has_text(css(".message"), "Alys, you were six")
  tab.click("Walk on")
  tab.reload()
  expect tab.attribute(css(".stone.open"), "aria-label") == "Walk to the spiral on the second step"
  expect tab.is_visible(role(:img, "1 of 7 stones opened"))
  expect verse(tab).starts_with("On Candlemas, about Sext, the blue fish")
}

test "light that only sweeps across the stone opens nothing" {
  set_time_limit(120s)
  tab = at_the_second_step()
  for _ in 0..2 {
    set_dials(tab, "25 March", "14:55")
    wait(1s)
    expect caption(tab) == "The red bird is on its mark. Keep watching…"
    set_dials(tab, "25 March", "16:00")
  }

  wait(3s)
  expect open_stones(tab) == 0
}

test "the light has to rest for about a second and a half" {
  set_time_limit(120s)
  tab = at_the_second_step()
  set_dials(tab, "25 March", "14:55")
  wait(1400ms)
  expect open_stones(tab) == 0
  wait(150ms)
  expect open_stones(tab) == 1
}

test "a turn of the dial that leaves the light on the stone doesn't restart the wait" {
  set_time_limit(120s)
  tab = at_the_second_step()
  set_dials(tab, "25 March", "14:50")
  wait(1s)
  tab.click("Two minutes later")
  wait(400ms)
  expect open_stones(tab) == 0
  wait(150ms)
  expect open_stones(tab) == 1
}

test "the stone opens at 1.47 seconds, and its discovery shows 1.54 seconds later" {
  set_time_limit(120s)
  tab = at_the_second_step()
  set_dials(tab, "25 March", "14:55")
  wait(1465ms)
  expect open_stones(tab) == 0
  wait(10ms)
  expect open_stones(tab) == 1
  wait(1530ms)
  expect caption(tab) == "The stone slides open." and not tab.is_visible("Walk on")
  wait(10ms)
  expect caption(tab) == "The stone slides open." and tab.is_visible("Walk on")
}

test "beginning again while a stone slides leaves none open, and no discovery" {
  set_time_limit(120s)
  tab = at_the_second_step()
  set_dials(tab, "25 March", "14:55")
  wait(1700ms)
  expect caption(tab) == "The stone slides open."
  for button in ["Letter", "Begin again", "Close the stones"] { tab.click(button) }
  tab.press_in("Hour", "home")
  expect is_stopped_at(tab, "0:00") and caption(tab) == "The sun is down, and the red bird sleeps."
  always(() => tab.count(css(".discovery")) == 0, () => wait(4s))
  expect open_stones(tab) == 0
}

test "two tabs that witness the same alignment open one stone between them" {
  set_time_limit(120s)
  tabs = [at_the_second_step(), at_the_second_step()]
  for tab in tabs { set_dials(tab, "25 March", "14:55") }
  wait(2s)
  expect tabs.map(tab => open_stones(tab)) == [1, 1]
}

test "a tab that has slept through a fresh start doesn't announce a stone that stays shut" {
  set_time_limit(120s)
  tab = at_the_second_step()
  store_save(tab, 0, seed: 0, is_heard: false)
  set_dials(tab, "25 March", "14:55")
  wait(4s)
  expect stored_save(tab) == save(0, seed: 0) and open_stones(tab) == 0
  expect not tab.is_visible("Behind the spiral on the second step")
}

// The other tab's save comes while she watches, while the stone slides, or while she reads.
test "whenever another tab saves, it stands, and a discovery is of an open stone and its hint" {
  set_time_limit(5m)
  (after, is_heard) = each((1s, false), (2s, true), (4s, true))
  (seed, solved, ends_with, is_announced) = each(
    (0, 0, 0, false),       // It has begun again.
    (206, 0, 1, true),      // So has this one, with the riddle that she's still watching.
    (842, 4, 4, is_heard),  // It has got further, and may have been first to the stone.
  )

  tab = at_the_second_step()
  set_dials(tab, "25 March", "14:55")
  wait(after)
  store_save(tab, solved, seed: seed, is_heard: is_heard)
  wait(5s)
  expect stored_save(tab) == save(ends_with, seed: seed)
  expect open_stones(tab) == ends_with
  second = Quest(seed, 1).current() else panic("a chain has seven riddles")
  beneath: List<Text> = if is_announced { inscriptions.verse(second) } else { [] }
  expect tab.is_visible("Behind the spiral on the second step") == is_announced
  expect tab.texts(css(".discovery .verse p")) == beneath
}

test "with the browser's storage full, the visit still goes on from stone to stone" {
  set_time_limit(120s)
  tab = at_the_second_step()
  tab.set_storage_full(true)
  set_dials(tab, "25 March", "14:55")
  wait(4s)
  tab.click("Walk on")
  tab.click("Walk to the spiral on the tomb")
  set_dials(tab, "2 February", "12:00")
  wait(8s)
  expect tab.is_visible("Behind the spiral on the tomb") and open_stones(tab) == 2
  expect stored_save(tab) is none
}

test "an old save opens with its own stones, and asks the next riddle" {
  tab = with_stones_open(3)
  tab.reload()
  expect open_stones(tab) == 3
  expect verse(tab).starts_with("In January, an hour past Terce, the golden key")
  for stone in [
    "the spiral on the second step",
    "the spiral on the tomb",
    "the arrow on the floor",
  ] {
    expect tab.count(css(".stone.open[aria-label='Walk to {stone}']")) == 1
  }
}

test "a reload keeps the open stones, and forgets the dials, her place and her nudges" {
  set_time_limit(120s)
  tab = with_stones_open(3)
  arrival = her_pose(tab)
  take_all_nudges(tab)
  set_dials(tab, "13 January", "9:50")
  walk_to(tab, "the arrow on a pillar")
  expect her_pose(tab) != arrival and tab.attribute(css(".chalk"), "d") != ""
  tab.reload()
  expect open_stones(tab) == 3 and her_pose(tab) == arrival
  expect reading(tab, "Day") == "7 April, spring" and is_stopped_at(tab, "12:20")
  expect tab.attribute(css(".chalk"), "d") == "" and tab.is_visible("Chalk its path for me")
}

test "a save that makes no sense starts from the first riddle" {
  tab = with_stones_open(8)
  tab.reload()
  expect open_stones(tab) == 0 and verse(tab).contains("red bird")
}

test "the hare on her stone a day early opens nothing, and on Lady Day she opens it" {
  set_time_limit(120s)
  tab = with_stones_open(2)
  walk_to(tab, "the arrow on the floor")
  set_dials(tab, "24 March", "12:07")
  wait(10s)
  expect caption(tab) == "The green hare is on the arrow on the floor, but the day is wrong."
  expect open_stones(tab) == 2
  tab.click("A day later")
  expect caption(tab) == "The green hare is on the arrow on the floor. Keep watching…"
  wait(2s)
  expect open_stones(tab) == 3
}

test "the star opens only her stone on the floor, and what's behind it doesn't name the moon's" {
  set_time_limit(120s)
  tab = with_stones_open(5)
  walk_to(tab, "the wave on the first step")
  set_dials(tab, "21 August", "16:48")
  wait(3s)
  expect caption(tab)
    == "The amber star is on the wave on the first step, but the setting is wrong."
  expect open_stones(tab) == 5
  tab.click("Walk to the ring on the floor")
  set_dials(tab, "1 August", "16:47")
  wait(7s)
  expect tab.is_visible("Behind the ring on the floor")
  expect tab.texts(css(".discovery .verse p")) == [
    "On a day in spring, as the sun climbs,",
    "the silver moon wakes in the sunless north",
    "and sails to her harbor.",
  ]
  expect not tab.has_text(css(".discovery"), "hourglass")
    and not tab.has_text(css(".discovery"), "wall")
}

test "the bird's stone also opens on 18 September" {
  set_time_limit(120s)
  tab = at_the_second_step()
  set_dials(tab, "18 September", "15:00")
  wait(2s)
  expect open_stones(tab) == 1
}
