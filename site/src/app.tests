import test_tabs { css, open_tab, wait }

with test_tabs

test "the page opens on a picture of the chapel" {
  tab = open_tab("/")
  wait(100ms)
  expect tab.color_at(css("canvas"), 300.0, 300.0).r > 10
}
