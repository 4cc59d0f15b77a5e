import ./campaign { levels }

test "a segment runs from the middle of one cell to the middle of the next" {
  chart = Chart(levels[0], false)
  for segment in chart.segments {
    expect distance(chart.along(segment, 0.0), chart.centers[segment.from]) < 0.001
    expect distance(chart.along(segment, 1.0), chart.centers[segment.to]) < 0.001
  }
}

test "a map can be mirrored, and stood upright for a phone" {
  expect distance(Chart(levels[0], false).centers[0], point(110.0, 260.0)) < 0.001
  expect distance(Chart(levels[2], false).centers[0], point(110.0, 420.0)) < 0.001
  expect distance(Chart(levels[2], true).centers[0], point(420.0, 110.0)) < 0.001
}
