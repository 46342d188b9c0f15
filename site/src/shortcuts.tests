import test_tabs { BrowserTab, css, wait }
import ./helpers { enter, is_running, is_stopped_at, minute_shown, reading, set_dials }

with test_tabs

test "the shortcuts that the guide lists turn the dials" {
  tab = enter()
  for key in ["l", "l", "j", "k", "k", "i"] { tab.press(key) }
  expect reading(tab, "Hour") == "12:24, about Sext" and reading(tab, "Day") == "6 April, spring"
  tab.press("?")
  expect tab.is_visible("Four minutes later")
}

test "a shortcut that turns the hour past midnight leaves the day alone" {
  tab = enter()
  set_dials(tab, "25 March", "23:58")
  for (key, clock) in [("l", "0:02"), ("j", "23:58")] {
    tab.press(key)
    expect is_stopped_at(tab, clock) and reading(tab, "Day") == "25 March, Lady Day"
  }
}

// What a key can change, apart from where she is.
fn controls(tab: BrowserTab) -> (Text, Text, Text?, List<Text>, Int) {
  (
    reading(tab, "Day"),
    reading(tab, "Hour"),
    tab.attribute(css(".pass"), "aria-pressed"),
    tab.texts(css(".advice")),
    tab.count(css("dialog[open]")),
  )
}

// Holds a key, and expects each repeat to change something, or each to change nothing.
fn expect_repeats(tab: BrowserTab, key: Str, goes_on: Bool) {
  tab.key_down(key)
  for _ in 0..2 {
    before = controls(tab)
    tab.key_repeat(key)
    expect (controls(tab) != before) == goes_on
  }

  tab.key_up(key)
  tab.press("escape")
}

test "a held shortcut keeps turning a dial, and counts once for anything else" {
  set_time_limit(120s)
  tab = enter()
  for command in commands {
    expect_repeats(tab, command.keys, command.id is :add_minutes(_) | :add_days(_))
  }
}

test "a held Enter counts once on every button" {
  set_time_limit(120s)
  tab = enter()
  tab.focus("Inside the chapel")
  for _ in 0..tab.count(css("aside button, aside [role=slider]")) {
    tab.press("tab")
    expect tab.count(css("aside button:focus, aside [role=slider]:focus")) == 1
    expect_repeats(tab, "enter", false)
  }
}

test "a held P starts or stops the hours once, and a held L keeps turning the dial" {
  set_time_limit(120s)
  tab = enter()
  set_dials(tab, "25 March", "9:00")
  for is_started in [true, false] {
    tab.key_down("p")
    for _ in 0..5 {
      wait(80ms)
      tab.key_repeat("p")
      expect is_running(tab) == is_started
    }

    tab.key_up("p")
    minute = minute_shown(tab)
    wait(400ms)
    expect is_running(tab) == is_started and (minute_shown(tab) > minute) == is_started
  }

  set_dials(tab, "25 March", "9:00")
  tab.key_down("l")
  for _ in 0..5 { tab.key_repeat("l") }
  tab.key_up("l")
  expect is_stopped_at(tab, "9:24")
}
