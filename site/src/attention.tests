import test_tabs { wait }
import ./helpers { at_the_second_step, open_stones, reading, set_dials }

with test_tabs

test "hours that are left passing open no stone while she's in another tab" {
  set_time_limit(120s)
  tab = at_the_second_step()
  set_dials(tab, "25 March", "14:41")
  tab.click("Let the hours pass")
  tab.hide()
  wait(4s)
  expect open_stones(tab) == 0
}

type Distraction = another_tab | letter | guide

test "while she can't see the chapel the hours wait and no stone opens, until she's back" {
  set_time_limit(5m)
  (distraction, is_passing) = (each(Distraction.all), each(false, true))
  tab = at_the_second_step()
  set_dials(tab, "25 March", if is_passing { "14:41" } else { "14:55" })
  if is_passing { tab.click("Let the hours pass") }
  match distraction {
    :another_tab => tab.hide()
    :letter => tab.click("Letter")
    :guide => tab.click("Help")
  }

  hour = reading(tab, "Hour")
  wait(4s)
  expect open_stones(tab) == 0 and reading(tab, "Hour") == hour
  if distraction == :another_tab { tab.show() } else { tab.click("Back to the chapel") }
  wait(1s)
  expect open_stones(tab) == 0
  wait(2s)
  expect open_stones(tab) == 1
}
