import test_tabs { css, open_tab, wait }

test "the island is drawn in the sea, under the sky" with test_tabs {
  tab = open_tab("/")
  wait(100ms)
  (sky, land) =
    (tab.color_at(css("canvas"), 900.0, 20.0), tab.color_at(css("canvas"), 280.0, 520.0))
  expect sky.b > sky.g > sky.r and land.g > land.b
}
