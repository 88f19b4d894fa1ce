import test_tabs { css, open_tab }

with test_tabs

test "the shop fits a desk and a phone" {
  tab = open_tab("/")
  tab.resize(each(1280, 700, 360), 800)
  expect tab.is_visible(css("canvas"))
  expect not tab.overflows_horizontally(css("html"))
}
