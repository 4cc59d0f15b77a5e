import test_tabs { BrowserTab, TestColor, css, open_tab }

with test_tabs

// The color of one of the map's canvases, at a point in the map's own units.
fn color_on(tab: BrowserTab, canvas: Str, x: F64, y: F64) -> TestColor {
  scale = tab.bounding_box(css(canvas)).width / 1080.0
  tab.color_at(css(canvas), x * scale, y * scale)
}

test "the map shows a lake at the end of the valley" {
  water = color_on(open_tab("/"), "#land", 975.0, 545.0)
  expect water.b > water.r + 60
}

test "the map shows the ice, and marks the lower route with a blue sign" {
  tab = open_tab("/")
  expect color_on(tab, "#scene", 110.0, 255.0) == TestColor { r: 240, g: 250, b: 255, a: 255 }
  expect color_on(tab, "#scene", 459.0, 416.0) == TestColor { r: 23, g: 98, b: 156, a: 255 }
}
