import test_tabs { BrowserTab, css }
import ./helpers { enter, reading }

with test_tabs

// What a key can change, apart from where she is.
fn controls(tab: BrowserTab) -> (Text, Text, Text?, List<Text>, Int) {
  (
    reading(tab, "Day"),
    reading(tab, "Hour"),
    tab.attribute(css(".pass"), "aria-pressed"),
    tab.texts(css(".advice")),
    tab.count(css("dialog[open]")),
  )
}

// Holds a key, and expects each repeat to change something, or each to change nothing.
fn expect_repeats(tab: BrowserTab, key: Str, goes_on: Bool) {
  tab.key_down(key)
  for _ in 0..2 {
    before = controls(tab)
    tab.key_repeat(key)
    expect (controls(tab) != before) == goes_on
  }

  tab.key_up(key)
  tab.press("escape")
}

test "a held shortcut keeps turning a dial, and counts once for anything else" {
  set_time_limit(120s)
  tab = enter()
  for command in commands {
    expect_repeats(tab, command.keys, command.id is :add_minutes(_) | :add_days(_))
  }
}

test "a held Enter counts once on every button" {
  set_time_limit(120s)
  tab = enter()
  tab.focus("Inside the chapel")
  for _ in 0..tab.count(css("aside button, aside [role=slider]")) {
    tab.press("tab")
    expect tab.count(css("aside button:focus, aside [role=slider]:focus")) == 1
    expect_repeats(tab, "enter", false)
  }
}
