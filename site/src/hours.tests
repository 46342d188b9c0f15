import random
import test_tabs { BrowserTab, css, role, wait }
import ./helpers {
  at_the_second_step, caption, enter, hold, is_running, is_stopped_at, minute_shown, open_stones,
  pass_button, reading, set_dials, store_save, take_nudge, walk_to, with_stones_open,
}
import ./rules/dates { minute_of }

with test_tabs

const on_its_mark = "The red bird is on its mark. Go and look at the spiral on the second step."

// The extra wait puts each later look at the dial between two of its moves.
fn pass_from(tab: BrowserTab, date: Str, clock: Str) {
  set_dials(tab, date, clock)
  tab.click("Let the hours pass")
  wait(20ms)
}

// How long the dial takes to reach a time. It has to show every minute on the way, in order.
fn time_until(tab: BrowserTab, clock: Str) -> Duration {
  var shown = minute_shown(tab), taken = 0ms
  while shown != minute_of(clock) {
    wait(40ms)
    taken += 40ms
    next = minute_shown(tab)
    expect (next == shown or next == shown + 1) and taken < 15s
    shown = next
  }

  taken
}

test "on Lady Day the hours linger for the bird, and don't stop or open anything" {
  set_time_limit(5m)
  tab = enter()
  pass_from(tab, "25 March", "13:30")
  expect time_until(tab, "14:20") == 2s
  expect time_until(tab, "14:25") == 200ms
  expect time_until(tab, "14:44") == 3800ms
  for _ in 0..17 {
    expect caption(tab) == on_its_mark
    wait(200ms)
  }

  expect time_until(tab, "15:19") == 3600ms  // That's 10.8 s since 14:25.
  expect time_until(tab, "15:20") == 200ms
  expect time_until(tab, "15:45") == 1s
  expect is_running(tab) and open_stones(tab) == 0
}

test "on 17 March the bird's near miss lingers too" {
  set_time_limit(5m)
  tab = enter()
  pass_from(tab, "17 March", "14:31")
  expect time_until(tab, "15:03") == 6400ms
}

test "on Candlemas the hours linger for the fish only while it's sought" {
  set_time_limit(5m)
  (solved, takes) = each((0, 2s), (1, 10s))
  tab = with_stones_open(solved)
  pass_from(tab, "2 February", "11:35")
  expect time_until(tab, "12:25") == takes
}

// From 10:50 it's near the ring on the north wall, which isn't its stone.
test "on 13 January the key lingers at any marked stone, and once she's told, only at its own" {
  set_time_limit(5m)
  (is_told, past_the_ring) = each((true, 400ms), (false, 2s))
  tab = with_stones_open(3)
  for request in ["Chalk its path for me", "Tell me the day", "Tell me the hour"] {
    take_nudge(tab, request)
  }

  if is_told { tab.click("Tell me the stone") }
  pass_from(tab, "13 January", "8:30")
  expect time_until(tab, "10:00") == 3600ms
  expect time_until(tab, "10:11") == 440ms
  expect time_until(tab, "10:44") == 6600ms
  expect time_until(tab, "10:50") == 400ms
  expect time_until(tab, "11:00") == past_the_ring
}

test "the hours pass into the next day, until a dial is touched" {
  tab = enter()
  tab.press_in("Hour", "end")
  tab.click("Let the hours pass")
  wait(100ms)
  expect reading(tab, "Day") == "8 April, spring"
  tab.click("Two minutes later")
  wait(1s)
  expect reading(tab, "Hour") == "0:21, about Matins"
}

test "the hours pass into the next year" {
  tab = enter()
  pass_from(tab, "31 December", "23:59")
  wait(40ms)
  expect reading(tab, "Day") == "1 January, winter" and reading(tab, "Hour") == "0:09, about Matins"
}

test "a hand on the dial stops lingering hours, and they linger on when they're started again" {
  set_time_limit(120s)
  tab = enter()
  pass_from(tab, "25 March", "14:35")
  expect time_until(tab, "14:40") == 1s
  tab.click("Two minutes later")
  wait(1s)
  expect is_stopped_at(tab, "14:42")
  tab.click("Let the hours pass")
  wait(20ms)
  expect time_until(tab, "14:47") == 1s
}

test "with all seven stones open, the hours don't linger" {
  set_time_limit(120s)
  tab = with_stones_open(7)
  pass_from(tab, "25 March", "14:25")
  expect time_until(tab, "15:19") == 2160ms
}

test "passing hours slow, and then stop for an alignment that she's watching" {
  set_time_limit(120s)
  tab = at_the_second_step()
  set_dials(tab, "25 March", "14:00")
  tab.click("Let the hours pass")
  for (pause, clock) in [(980ms, "14:24"), (40ms, "14:25"), (160ms, "14:25"), (40ms, "14:26")] {
    wait(pause)
    expect reading(tab, "Hour").starts_with(clock)
  }

  wait(3600ms)
  expect reading(tab, "Hour").starts_with("14:44")
  expect tab.attribute("Let the hours pass", "aria-pressed") == "false"
  wait(1400ms)
  expect open_stones(tab) == 0
  wait(150ms)
  expect open_stones(tab) == 1 and reading(tab, "Hour").starts_with("14:44")
}

// Stopping there, or starting the thread of light, would tell her which stone is the hare's.
test "on the wrong day, passing hours don't stop at the riddle's stone" {
  set_time_limit(120s)
  tab = with_stones_open(2)
  walk_to(tab, "the arrow on the floor")
  set_dials(tab, "24 March", "12:00")
  tab.click("Let the hours pass")
  wait(10s)
  expect reading(tab, "Hour").starts_with("13:") and open_stones(tab) == 2
}

test "asking for the hours while she's watching does nothing, and the stone opens as usual" {
  set_time_limit(120s)
  (clock, is_by_key) = (each("14:44", "14:58"), each(true, false))
  tab = at_the_second_step()
  set_dials(tab, "25 March", clock)
  if is_by_key { tab.press("p") } else { tab.click("Let the hours pass") }
  expect is_stopped_at(tab, clock)
  wait(1400ms)
  expect open_stones(tab) == 0 and is_stopped_at(tab, clock)
  wait(150ms)
  expect open_stones(tab) == 1 and is_stopped_at(tab, clock)
}

test "a P that was meant to stop the hours doesn't start them, then or after the discovery" {
  set_time_limit(120s)
  tab = at_the_second_step()
  pass_from(tab, "25 March", "14:40")
  wait(900ms)
  expect is_stopped_at(tab, "14:44")
  tab.press("p")
  wait(2s)
  expect caption(tab) == "The stone slides open."
  tab.press("p")
  wait(12s)
  expect tab.is_visible("Behind the spiral on the second step") and is_stopped_at(tab, "14:44")
  tab.click("Walk on")
  wait(2s)
  expect is_stopped_at(tab, "14:44")
  tab.press("p")
  wait(20ms)
  expect time_until(tab, "14:49") == 200ms
}

test "once she has looked away, she can start the hours as usual" {
  set_time_limit(120s)
  tab = at_the_second_step()
  set_dials(tab, "25 March", "14:44")
  tab.focus("Inside the chapel")  // On the dial, the arrow would turn the hour.
  hold(tab, "left", 1s)
  tab.press("p")
  wait(20ms)
  expect time_until(tab, "14:54") == 2s
  expect is_running(tab) and open_stones(tab) == 0
}

test "a discovery that another tab brings back stops the hours" {
  set_time_limit(120s)
  tab = at_the_second_step()
  set_dials(tab, "25 March", "14:55")
  wait(4s)
  store_save(tab, 0)
  pass_from(tab, "25 March", "9:00")
  expect is_running(tab)
  store_save(tab, 1)
  wait(1s)
  expect tab.is_visible("Behind the spiral on the second step") and is_stopped_at(tab, "9:00")
}

type Deed = press_p | click_pass | set_hour | look_away | look_back | read_guide | stay

fn is_at_a_stone(tab: BrowserTab) -> Bool {
  caption(tab).ends_with("Keep watching…") or caption(tab) == "The stone slides open."
}

test "whatever she does, asking for the hours works just when no stone is holding her" {
  set_time_limit(5m)
  var luck = random.new(each(1, 2)), refused = 0, granted = 0
  tab = at_the_second_step()
  set_dials(tab, "25 March", "14:42")
  for _ in 0..40 {
    if tab.is_visible("Walk on") {
      tab.click("Walk on")
      expect not is_running(tab)
      store_save(tab, 0)
    }

    deed = Deed.all[luck.below(Deed.all.size)]
    (was_held, was_running) = (is_at_a_stone(tab), is_running(tab))
    match deed {
      :press_p => tab.press("p")
      :click_pass => tab.click(pass_button())
      :set_hour => set_dials(tab, "25 March", "14:{42 + luck.below(18)}")
      :look_away => {
        tab.focus("Inside the chapel")
        hold(tab, "left", 800ms)
      }
      :look_back => {
        tab.click(role(:button, "Walk to the spiral on the second step"))
        wait(1s)
      }
      :read_guide => {
        tab.press("?")
        tab.press("escape")
      }
      :stay => wait(1s)
    }

    if deed is :press_p | :click_pass {
      expect is_running(tab) == (not was_held and not was_running)
      if was_held { refused += 1 } else { granted += 1 }
    }

    (is_held, minute) = (is_at_a_stone(tab), minute_shown(tab))
    wait(250ms)
    if is_held { expect minute_shown(tab) == minute }
  }

  expect refused > 0 and granted > 0  // Otherwise this seed no longer tests anything.
}
