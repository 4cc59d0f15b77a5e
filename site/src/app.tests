import test_tabs { css, open_tab }

test "the map shows a lake at the end of the valley" with test_tabs {
  tab = open_tab("/")
  scale = tab.bounding_box(css("#land")).width / 1080.0
  water = tab.color_at(css("#land"), 975.0 * scale, 545.0 * scale)
  expect water.b > water.r + 60
}
