import test_tabs { css, open_tab, wait }

with test_tabs

test "the page draws the kitchen" {
  tab = open_tab("/")
  wait(100ms)
  expect tab.color_at(css("canvas"), 100.0, 100.0).a == 255
}
