import test_tabs { BrowserTab, wait }
import ./helpers { at_the_second_step, enter, her_pose, her_spot, reading, set_dials, settle }
import ./rules/stones { Stone }

with test_tabs

// A key that's let go during any of these may never be reported.
type Interruption = another_tab | letter | guide | context_menu | command_key

fn interrupt(tab: BrowserTab, interruption: Interruption) {
  match interruption {
    :another_tab => {
      tab.hide()
      tab.show()
    }
    :letter => {
      tab.press("b")
      tab.press("escape")
    }
    :guide => {
      tab.press("?")
      tab.press("escape")
    }
    :context_menu => tab.right_click("Inside the chapel")
    :command_key => tab.press("meta")
  }
}

test "whatever might hide a key's release stops her, until a key goes down again" {
  set_time_limit(5m)
  interruption = each(Interruption.all)
  tab = enter()
  for key in ["w", "s", "a", "d", "up", "down", "left", "right"] {
    before = her_pose(tab)
    tab.key_down(key)
    settle()
    stopped = her_pose(tab)
    expect stopped != before
    interrupt(tab, interruption)
    settle()
    expect her_pose(tab) == stopped
    tab.key_up(key)
  }
}

test "a walk that she asked for goes on when she's back from another tab" {
  tab = enter()
  tab.click("Walk to the ring on the third step")
  tab.hide()
  tab.show()
  wait(3s)
  expect (her_spot(tab) - Stone.third_step.center.xy()).length() < 3.0
}

// The test never lets the pointer up, as if the page hadn't heard that.
test "a drag goes on until she turns to another tab, the letter or the guide" {
  set_time_limit(120s)
  (target, x, y) = each(("Hour", -86.0, 0.0), ("Inside the chapel", 200.0, 200.0))
  interruption = each(Interruption.another_tab, :letter, :guide)
  tab = enter()
  tab.point_at(target, x, y)
  tab.pointer_down()
  grabbed = (reading(tab, "Hour"), her_pose(tab))
  tab.point_at(target, x + 30.0, y - 60.0)
  dragged = (reading(tab, "Hour"), her_pose(tab))
  expect dragged != grabbed
  interrupt(tab, interruption)
  tab.point_at(target, x + 30.0, y + 60.0)
  expect (reading(tab, "Hour"), her_pose(tab)) == dragged
}

test "a drag that a discovery interrupts is over afterward" {
  set_time_limit(120s)
  (target, x, y) = each(("Hour", 59.5, -62.1), ("Inside the chapel", 50.0, 50.0))
  tab = at_the_second_step()
  set_dials(tab, "25 March", "14:55")
  tab.point_at(target, x, y)
  tab.pointer_down()
  wait(4s)
  tab.pointer_up()
  tab.click("Walk on")
  pose = her_pose(tab)
  tab.point_at(target, 80.0, 10.0)
  expect reading(tab, "Hour") == "14:55, about Nones"
  expect her_pose(tab) == pose
}
