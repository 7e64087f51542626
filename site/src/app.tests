import test_tabs { css, open_tab }

test "the curds are cream and amber" with test_tabs {
  color = open_tab("/").color_at(css("canvas"), 663.0, 372.0)
  expect color.r > 200 and color.r > color.g > color.b
}
