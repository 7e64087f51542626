import test_tabs { css, open_tab, wait }

test "the amber hollow turns sea green" with test_tabs {
  tab = open_tab("/")
  before = tab.color_at(css("canvas"), 690.0, 420.0)
  expect before.r > before.g > before.b
  wait(5s)
  after = tab.color_at(css("canvas"), 690.0, 420.0)
  expect after.g > after.b > after.r
}
