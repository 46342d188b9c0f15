import test_tabs { BrowserTab, css, wait }
import ./helpers { enter, her_pose, her_spot, hold, reading, settle, stand }

with test_tabs

test "she walks the way she faces while a key is held, and stops when it's let go" {
  tab = enter()
  hold(tab, each("w", "up"), 600ms)
  stopped = her_spot(tab)
  expect ((stopped - on_arrival.at).normalize_or_zero() - heading(on_arrival.yaw)).length() < 0.01
  settle()
  expect her_spot(tab) == stopped
}

test "brushing the up arrow doesn't stop her while W is held" {
  tab = enter()
  tab.key_down("w")
  tab.press("up")
  wait(600ms)
  expect her_spot(tab) != on_arrival.at
}

test "a held key goes on moving her, whichever other key is pressed and let go" {
  set_time_limit(5m)
  tab = enter()
  moving_keys: List<Text> = ["w", "s", "up", "down", "a", "d", "left", "right"]
  for tapped in moving_keys + ["r", "f"] {
    for key in moving_keys.filter(other => other != tapped) {
      tab.key_down(key)
      tab.press(tapped)
      before = her_pose(tab)
      wait(400ms)
      expect her_pose(tab) != before
      tab.key_up(key)
    }
  }
}

type SecondThought = key | drag | guide

test "a key, a drag or the guide cuts a walk short" {
  set_time_limit(120s)
  thought = each(SecondThought.all)
  tab = enter()
  tab.click("Walk to the cross on the altar")
  wait(600ms)
  stopped = her_spot(tab)
  expect on_arrival.at.x < stopped.x < 13.0
  match thought {
    :key => tab.press("r")
    :drag => {
      tab.point_at("Inside the chapel", 200.0, 600.0)
      tab.pointer_down()
      tab.point_at("Inside the chapel", 300.0, 600.0)
      tab.pointer_up()
    }
    :guide => {
      tab.press("?")
      tab.press("escape")
    }
  }

  wait(3s)
  expect her_spot(tab) == stopped
}

// A whole second's stride would take her from y = 0.5 to the free floor behind the pillar.
test "a slow frame doesn't carry her through a pillar" {
  set_time_limit(120s)
  tab = enter()
  _ = stand(tab, spot(8.0, 0.5), Stone.middle_pillar.center)
  tab.set_frame_rate(1)
  hold(tab, "w", 4s)
  expect 0.5 < her_spot(tab).y <= 1.38
}

test "the arrow keys turn a dial that has the focus, and don't also move her" {
  tab = enter()
  tab.focus("Day")
  hold(tab, "up", 600ms)
  expect reading(tab, "Day") == "8 April, spring"
  expect her_spot(tab) == on_arrival.at
}
