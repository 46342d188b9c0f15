import test_tabs { BrowserTab, css, wait }
import ./helpers { enter, her_pose, her_spot, hold, reading, settle, stand }

with test_tabs

test "she walks the way she faces while a key is held, and stops when it's let go" {
  tab = enter()
  hold(tab, each("w", "up"), 600ms)
  stopped = her_spot(tab)
  expect ((stopped - on_arrival.at).normalize_or_zero() - heading(on_arrival.yaw)).length() < 0.01
  settle()
  expect her_spot(tab) == stopped
}

test "brushing the up arrow doesn't stop her while W is held" {
  tab = enter()
  tab.key_down("w")
  tab.press("up")
  wait(600ms)
  expect her_spot(tab) != on_arrival.at
}

test "a held key goes on moving her, whichever other key is pressed and let go" {
  set_time_limit(5m)
  tab = enter()
  moving_keys: List<Text> = ["w", "s", "up", "down", "a", "d", "left", "right"]
  for tapped in moving_keys + ["r", "f"] {
    for key in moving_keys.filter(other => other != tapped) {
      tab.key_down(key)
      tab.press(tapped)
      before = her_pose(tab)
      wait(400ms)
      expect her_pose(tab) != before
      tab.key_up(key)
    }
  }
}

// A key that's let go during any of these may never be reported.
type Interruption = another_tab | letter | guide | context_menu | command_key

fn interrupt(tab: BrowserTab, interruption: Interruption) {
  match interruption {
    :another_tab => {
      tab.hide()
      tab.show()
    }
    :letter => {
      tab.press("b")
      tab.press("escape")
    }
    :guide => {
      tab.press("?")
      tab.press("escape")
    }
    :context_menu => tab.right_click("Inside the chapel")
    :command_key => tab.press("meta")
  }
}

test "whatever might hide a key's release stops her, until a key goes down again" {
  set_time_limit(5m)
  interruption = each(Interruption.all)
  tab = enter()
  for key in ["w", "s", "a", "d", "up", "down", "left", "right"] {
    before = her_pose(tab)
    tab.key_down(key)
    settle()
    stopped = her_pose(tab)
    expect stopped != before
    interrupt(tab, interruption)
    settle()
    expect her_pose(tab) == stopped
    tab.key_up(key)
  }
}

// The test never lets the pointer up, as if the page hadn't heard that.
test "a drag goes on until she turns to another tab, the letter or the guide" {
  set_time_limit(120s)
  (target, x, y) = each(("Hour", -86.0, 0.0), ("Inside the chapel", 200.0, 200.0))
  interruption = each(Interruption.another_tab, :letter, :guide)
  tab = enter()
  tab.point_at(target, x, y)
  tab.pointer_down()
  grabbed = (reading(tab, "Hour"), her_pose(tab))
  tab.point_at(target, x + 30.0, y - 60.0)
  dragged = (reading(tab, "Hour"), her_pose(tab))
  expect dragged != grabbed
  interrupt(tab, interruption)
  tab.point_at(target, x + 30.0, y + 60.0)
  expect (reading(tab, "Hour"), her_pose(tab)) == dragged
}

type SecondThought = key | drag | guide

test "a key, a drag or the guide cuts a walk short" {
  set_time_limit(120s)
  thought = each(SecondThought.all)
  tab = enter()
  tab.click("Walk to the cross on the altar")
  wait(600ms)
  stopped = her_spot(tab)
  expect on_arrival.at.x < stopped.x < 13.0
  match thought {
    :key => tab.press("r")
    :drag => {
      tab.point_at("Inside the chapel", 200.0, 600.0)
      tab.pointer_down()
      tab.point_at("Inside the chapel", 300.0, 600.0)
      tab.pointer_up()
    }
    :guide => {
      tab.press("?")
      tab.press("escape")
    }
  }

  wait(3s)
  expect her_spot(tab) == stopped
}

test "a walk that she asked for goes on when she's back from another tab" {
  tab = enter()
  tab.click("Walk to the ring on the third step")
  tab.hide()
  tab.show()
  wait(3s)
  expect (her_spot(tab) - Stone.third_step.center.xy()).length() < 3.0
}

// A whole second's stride would take her from y = 0.5 to the free floor behind the pillar.
test "a slow frame doesn't carry her through a pillar" {
  set_time_limit(120s)
  tab = enter()
  _ = stand(tab, spot(8.0, 0.5), Stone.middle_pillar.center)
  tab.set_frame_rate(1)
  hold(tab, "w", 4s)
  expect 0.5 < her_spot(tab).y <= 1.38
}

test "the arrow keys turn a dial that has the focus, and don't also move her" {
  tab = enter()
  tab.focus("Day")
  hold(tab, "up", 600ms)
  expect reading(tab, "Day") == "8 April, spring"
  expect her_spot(tab) == on_arrival.at
}
