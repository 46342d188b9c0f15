import test_tabs { BrowserTab, css, wait }
import ./helpers { caption, enter, open_stones, set_dials }
import ./rules/calendar { clock_text }

with test_tabs

const on_its_mark = "The red bird is on its mark. Go and look at the spiral on the second step."

fn with_stones_open(solved: Int) -> BrowserTab {
  tab = enter()
  tab.store(:local, "progress", `{"seed":842,"solved":` + "{solved}}")
  tab
}

// The extra wait puts each later look at the dial between two of its moves.
fn pass_from(tab: BrowserTab, day: Int, hour: Int, minute: Int) {
  set_dials(tab, day, hour, minute)
  tab.click("Let the hours pass")
  wait(20ms)
}

fn minute_shown(tab: BrowserTab) -> Int {
  tab.attribute("Hour", "aria-valuenow")?.to_int() else panic("the dial has a setting")
}

fn is_running(tab: BrowserTab) -> Bool {
  tab.attribute("Let the hours pass", "aria-pressed") == "true"
}

// How long the dial takes to reach a time. It has to show every minute on the way, in order.
fn time_until(tab: BrowserTab, hour: Int, minute: Int) -> Duration {
  var shown = minute_shown(tab), taken = 0ms
  while shown != hour * 60 + minute {
    wait(40ms)
    taken += 40ms
    next = minute_shown(tab)
    expect (next == shown or next == shown + 1) and taken < 15s
    shown = next
  }

  taken
}

test "on Lady Day the hours linger for the bird, and don't stop or open anything" {
  set_time_limit(5m)
  tab = enter()
  pass_from(tab, 83, 13, 30)
  expect time_until(tab, 14, 20) == 2s
  expect time_until(tab, 14, 25) == 200ms
  expect time_until(tab, 14, 44) == 3800ms
  for _ in 0..17 {
    expect caption(tab) == on_its_mark
    wait(200ms)
  }

  expect time_until(tab, 15, 19) == 3600ms  // That's 10.8 s since 14:25.
  expect time_until(tab, 15, 20) == 200ms
  expect time_until(tab, 15, 45) == 1s
  expect is_running(tab) and open_stones(tab) == 0
}

test "on 17 March the bird's near miss lingers too" {
  set_time_limit(5m)
  tab = enter()
  pass_from(tab, 75, 14, 31)
  expect time_until(tab, 15, 3) == 6400ms
}

test "on Candlemas the hours linger for the fish only while it's sought" {
  set_time_limit(5m)
  (solved, takes) = each((0, 2s), (1, 10s))
  tab = with_stones_open(solved)
  pass_from(tab, 32, 11, 35)
  expect time_until(tab, 12, 25) == takes
}

// From 10:50 it's near the ring on the north wall, which isn't its stone.
test "on 13 January the key lingers at any marked stone, and once she's told, only at its own" {
  set_time_limit(5m)
  (is_told, past_the_ring) = each((true, 400ms), (false, 2s))
  tab = with_stones_open(3)
  for request in ["Chalk its path for me", "Tell me the day", "Tell me the hour"] {
    tab.click(request)
  }

  if is_told { tab.click("Tell me the stone") }
  pass_from(tab, 12, 8, 30)
  expect time_until(tab, 10, 0) == 3600ms
  expect time_until(tab, 10, 11) == 440ms
  expect time_until(tab, 10, 44) == 6600ms
  expect time_until(tab, 10, 50) == 400ms
  expect time_until(tab, 11, 0) == past_the_ring
}

test "a hand on the dial stops lingering hours, and they linger on when they're started again" {
  set_time_limit(120s)
  tab = enter()
  pass_from(tab, 83, 14, 35)
  expect time_until(tab, 14, 40) == 1s
  tab.click("Two minutes later")
  wait(1s)
  expect clock_text(minute_shown(tab)) == "14:42" and not is_running(tab)
  tab.click("Let the hours pass")
  wait(20ms)
  expect time_until(tab, 14, 47) == 1s
}

test "with all seven stones open, the hours don't linger" {
  set_time_limit(120s)
  tab = with_stones_open(7)
  pass_from(tab, 83, 14, 25)
  expect time_until(tab, 15, 19) == 2160ms
}

fn at_the_second_step() -> BrowserTab {
  tab = enter()
  tab.click("Walk to the spiral on the second step")
  wait(3s)
  tab
}

fn is_stopped_at(tab: BrowserTab, clock: Str) -> Bool {
  clock_text(minute_shown(tab)) == clock and not is_running(tab)
}

test "asking for the hours while she's watching does nothing, and the stone opens as usual" {
  set_time_limit(120s)
  (minute, is_by_key) = (each(44, 58), each(true, false))
  tab = at_the_second_step()
  set_dials(tab, 83, 14, minute)
  if is_by_key { tab.press("p") } else { tab.click("Let the hours pass") }
  expect is_stopped_at(tab, "14:{minute}")
  wait(1400ms)
  expect open_stones(tab) == 0 and is_stopped_at(tab, "14:{minute}")
  wait(150ms)
  expect open_stones(tab) == 1 and is_stopped_at(tab, "14:{minute}")
}

test "a P that was meant to stop the hours doesn't start them, then or after the discovery" {
  set_time_limit(120s)
  tab = at_the_second_step()
  pass_from(tab, 83, 14, 40)
  wait(900ms)
  expect is_stopped_at(tab, "14:44")
  tab.press("p")
  wait(2s)
  expect caption(tab) == "The stone slides open."
  tab.press("p")
  wait(12s)
  expect tab.is_visible("Behind the spiral on the second step") and is_stopped_at(tab, "14:44")
  tab.click("Walk on")
  wait(2s)
  expect is_stopped_at(tab, "14:44")
  tab.press("p")
  wait(20ms)
  expect time_until(tab, 14, 49) == 200ms
}

test "once she has looked away, she can start the hours as usual" {
  set_time_limit(120s)
  tab = at_the_second_step()
  set_dials(tab, 83, 14, 44)
  tab.focus("Inside the chapel")  // On the dial, the arrow would turn the hour.
  tab.key_down("left")
  wait(1s)
  tab.key_up("left")
  tab.press("p")
  wait(20ms)
  expect time_until(tab, 14, 54) == 2s
  expect is_running(tab) and open_stones(tab) == 0
}

test "the guide says that the hours linger" {
  tab = enter()
  tab.click("Help")
  expect tab.has_text(css(".help"), "Let the hours pass, and they linger")
}
